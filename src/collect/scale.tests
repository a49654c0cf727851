import server/scenarios { read_file, read_file_bytes }
import /share/mesh { max_coordinate }
import ./helpers { collect, collect_over, head, sound, with_collector }

fn written(unit: Unit, decimals: Int?, x: Coordinate, y: Coordinate, z: Coordinate) -> Text? {
  scale = try Scale.of(unit, decimals)
  scale.text(scale.round_point(Point { x, y, z }))
}

test "the default decimals round nothing" {
  expect written(:mm, none, 224646, 57142, -248333) == "224.646 57.142 -248.333"
  expect written(:m, none, -8492, -156616, 326050) == "-0.008492 -0.156616 0.326050"
  expect written(:m, none, max_coordinate, -max_coordinate, -1)
    == "500.000000 -500.000000 -0.000001"
}

test "a half goes away from zero" {
  expect written(:mm, 1, -97650, -244121, 326050) == "-97.7 -244.1 326.1"
  expect written(:mm, 0, 2500, -2500, 2499) == "3 -3 2"
  expect written(:m, 2, 995000, -995000, 499_999_999) == "1.00 -1.00 500.00"
}

test "a zero has no minus sign" {
  expect written(:mm, 1, -49, -50, 0) == "0.0 -0.1 0.0"
  expect written(:m, 0, -499_999, -500_000, 499_999) == "0 -1 0"
}

test "decimals that are out of range are refused" {
  (unit, decimals) = each((Unit.mm, -1), (Unit.mm, 4), (Unit.m, -1), (Unit.m, 7))
  expect Scale.of(unit, decimals) is none
}

// A slow model of README.md's rules for units, which rounds digits as one would on paper.
fn model_number(micrometers: Str, places_in_unit: Int, decimals: Int) -> Text {
  digits = micrometers.trim_prefix("-").pad_start(places_in_unit + 1, '0') + "0"
  cut = digits.size - 1 - places_in_unit + decimals
  kept = (digits[..cut].to_int() else panic("digits")) + if digits[cut] >= '5' { 1 } else { 0 }
  var text = kept.zero_pad(decimals + 1)
  if decimals > 0 { text.insert(text.size - decimals, ".") }
  if micrometers.starts_with("-") and kept > 0 { "-{text}" } else { text }
}

fn model_file(exact: Str, places_in_unit: Int, decimals: Int) -> Text {
  var points = List<Text>(), numbers = Map<Text, Int>(), faces = ""
  for at, line in exact.lines() {
    fields: List<Text> = line[2..].words().map(word => "{word}")
    if line.starts_with("v ") {
      point = fields.map(field => model_number(field, places_in_unit, decimals)).join(" ")
      _ = points.push_unique(point)
      numbers["{at + 1}"] = 1 + (points.find(point) else panic("it's there"))
    } else {
      corners = fields.map(field => numbers[field])
      if Set.of(corners).size == 3 { faces += "f {corners[0]} {corners[1]} {corners[2]}\n" }
    }
  }

  points.map(point => "v {point}\n").join("") + faces
}

test "any shape is written as the model says, with every unit and decimals" with scenarios {
  with_collector(() => {
    shape = each("", "--batches 0", "--look 0,0,400000 --sharpness 3")
    exact = collect(shape).stdout
    for (unit, places) in [("mm", 3), ("m", 6)] {
      expect collect("{shape} --unit {unit}").stdout == model_file(exact, places, places)
      for decimals in 0..=places {
        run = collect("{shape} --unit {unit} --decimals {decimals}")
        expect run.exit_code == 0 and run.stdout == model_file(exact, places, decimals)
      }
    }
  })
}

test "in whole meters, the head is one point and has no triangle" with scenarios {
  with_collector(() => {
    expect collect("--unit m --decimals 0 --out o").exit_code == 0
    expect read_file("o") == "v 0 0 0\n"
  })
}

test "a unit changes nothing that's asked for or kept" with scenarios {
  with_collector(() => {
    shape = each("--batch-size 30 --batches 2", "--look 0,0,400000 --sharpness 3", "")
    capacity = each(sound, 8_000)
    plain = collect_over(head, "{shape} --keep plain", _ => capacity)
    run = collect_over(head, "{shape} --keep k --unit m --decimals 1", _ => capacity)
    expect run.exit_code == 0 and run.requests == plain.requests
    expect read_file_bytes("k") == read_file_bytes("plain")
    expect collect("--keep k --batches 0 --unit mm").stdout == model_file(plain.stdout, 3, 3)
    expect collect("--keep k").stdout == collect("").stdout
  })
}

test "a unit doesn't change a quote" with scenarios {
  with_collector(() => {
    quote = "--look 0,0,400000 --sharpness 3 --quote"
    expect collect("{quote} --unit m --decimals 1") == collect(quote)
  })
}
