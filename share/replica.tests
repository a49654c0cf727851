import ./samples { face, gem, gem_patches, large_patch, point }
import /test/shapes { is_closed }

fn rough_gem() -> Replica {
  var replica = Replica(3, 6, 8)
  replica.apply(gem_patches()[0])
  replica
}

test "the patches build the original, through closed shapes" {
  var replica = Replica(3, 6, 8)
  for patch in gem_patches() {
    replica.apply(patch)
    expect is_closed(replica.to_mesh().triangles)
  }

  expect replica.to_mesh() == gem()
}

test "a partial mesh has no gaps in its ids" {
  expect rough_gem().to_mesh()
    == Mesh { points: gem().points[1..5], triangles: [[2, 1, 0], [0, 1, 3], [1, 2, 3], [2, 0, 3]] }
}

test "a patch that doesn't fit is rejected, and changes nothing" {
  [rough, first, second] = gem_patches() else panic("the gem has three patches")
  (patch, reason) = each(
    (rough, Rejection.repeated),
    (second, Rejection.too_early),
    (Patch { ..first, number: 3 }, Rejection.unknown_id),
    (Patch { ..first, vertices: [Vertex { id: 6, point: point(0, 0, 0) }] }, Rejection.unknown_id),
    (Patch { ..first, faces: [face(8, 0, 1, 2)] }, Rejection.unknown_id),
    (Patch { ..first, faces: [face(4, 0, 1, 0)] }, Rejection.bad_triangle),
    (Patch { ..first, faces: [face(4, 0, 1, 5)] }, Rejection.bad_triangle),
    (Patch { ..first, faces: [face(4, 0, 1, 6)] }, Rejection.bad_triangle),
  )

  var replica = rough_gem()
  expect replica.apply(patch) fails reason
  expect replica.to_mesh() == rough_gem().to_mesh() and replica.held.list() == [0]
}

// This fits in one reply of 4 MB.
test "a huge rough shape doesn't hang the collector" {
  var replica = Replica(1, 500_000, 500_000)
  replica.apply(large_patch(500_000, 500_000))
  expect replica.to_mesh().triangles.size == 500_000
}
