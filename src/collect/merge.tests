import /share/samples { gem, point }

fn on_a_line(xs: [u8]) -> List<Point> { xs.map(x => point(x, 0, 0)) }

expect merge_equal_points(gem()) == gem()

test "triangles use the first of equal points, and the numbers close up" {
  mesh = Mesh { points: on_a_line([7, 3, 7, 5, 3, 1]), triangles: [[5, 4, 2], [0, 1, 3]] }
  expect merge_equal_points(mesh)
    == Mesh { points: on_a_line([7, 3, 5, 1]), triangles: [[3, 1, 0], [0, 1, 2]] }
}

test "a triangle with two corners in one place is left out, and its points stay" {
  flat: Triangle = each([0, 1, 2], [2, 0, 1], [1, 2, 0])
  mesh = Mesh { points: on_a_line([7, 7, 3, 4, 5]), triangles: [[4, 3, 1], flat, [0, 3, 4]] }
  expect merge_equal_points(mesh)
    == Mesh { points: on_a_line([7, 3, 4, 5]), triangles: [[3, 2, 0], [0, 2, 3]] }
}
