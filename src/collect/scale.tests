import /share/mesh { max_coordinate }

fn written(unit: Unit, decimals: Int?, x: Coordinate, y: Coordinate, z: Coordinate) -> Text? {
  scale = try Scale.of(unit, decimals)
  scale.text(scale.round_point(Point { x, y, z }))
}

test "the default decimals round nothing" {
  expect written(:mm, none, 224646, 57142, -248333) == "224.646 57.142 -248.333"
  expect written(:m, none, -8492, -156616, 326050) == "-0.008492 -0.156616 0.326050"
  expect written(:m, none, max_coordinate, -max_coordinate, -1)
    == "500.000000 -500.000000 -0.000001"
}

test "a half goes away from zero" {
  expect written(:mm, 1, -97650, -244121, 326050) == "-97.7 -244.1 326.1"
  expect written(:mm, 0, 2500, -2500, 2499) == "3 -3 2"
  expect written(:m, 2, 995000, -995000, 499_999_999) == "1.00 -1.00 500.00"
}

test "a zero has no minus sign" {
  expect written(:mm, 1, -49, -50, 0) == "0.0 -0.1 0.0"
  expect written(:m, 0, -499_999, -500_000, 499_999) == "0 -1 0"
}

test "decimals that are out of range are refused" {
  (unit, decimals) = each((Unit.mm, -1), (Unit.mm, 4), (Unit.m, -1), (Unit.m, 7))
  expect Scale.of(unit, decimals) is none
}
