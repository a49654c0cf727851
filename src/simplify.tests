import /share/replica { Replica }
import /share/samples { gem, point }
import /test/shapes { is_closed, volume }
import ./sculpture { Sculpture }
import ./studio { Model }

fn replica_of(scan: Mesh, patches: [Patch]) -> Replica {
  var replica = Replica(patches.size, scan.points.size, scan.triangles.size)
  for patch in patches {
    replica.apply(patch) catch e { panic("rejected: {e}") }
  }

  replica
}

test "undoing every merge gives back the scan" {
  scan = each(Model.all).scan(4_000)
  patches = simplify(scan, 300)
  expect patches[0].vertices.size == 300
  expect patches[1..].all(patch => patch.vertices.size == 1 and patch.faces.size <= max_fan_size)
  expect replica_of(scan, patches).to_mesh() == scan
  expect Sculpture.of(scan, patches) is not none
}

test "the rough shape is closed, and has most of the scan's volume" {
  scan = each(Model.all).scan(10_000)
  rough = simplify(scan, 300)[0].faces.map(face => face.corners)
  expect is_closed(rough)
  expect 0.6 < volume(scan.points, rough) / volume(scan.points, scan.triangles) < 1.1
}

test "merging stops while the surface is still closed" {
  scan = each(gem(), Model.head.scan(1_000), Model.knot.scan(1_000))
  patches = simplify(scan, 0)
  expect patches[0].vertices.size >= 4 and patches.size > 1
  expect is_closed(patches[0].faces.map(face => face.corners))
  expect replica_of(scan, patches).to_mesh() == scan
}

type Id = u32 where it < 8

test "any mesh comes back, even with holes, fins and points that coincide" (
  positions: [(i8, i8, i8); 8],
  extra: List<[Id; 3]>,
  keeps_gem: Bool,
) {
  var triangles = if keeps_gem { gem().triangles } else { List<Triangle>() }
  for [a, b, c] in extra {
    if a != b and b != c and a != c { triangles.push([a, b, c]) }
  }

  scan = Mesh { points: positions.map(((x, y, z)) => point(x, y, z)), triangles }
  patches = simplify(scan, 0)
  expect replica_of(scan, patches).to_mesh() == scan
  expect Sculpture.of(scan, patches) is not none
}
