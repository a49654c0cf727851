import /test/shapes { is_closed, volume }

test "a scan is a closed surface that faces outward, with about as many triangles as were asked for" {
  detail = each(1_000, 1_279, 20_000)
  scan = each(Model.all).scan(detail)
  expect detail * 8 / 10 <= scan.triangles.size <= detail
  expect is_closed(scan.triangles)
  expect volume(scan.points, scan.triangles) > 10.0
  expect Set.of(scan.points).size == scan.points.size
}
