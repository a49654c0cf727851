import random
import /share/patch { Patch }
import /share/replica { Replica }
import /share/samples { point }
import /share/shapes { is_closed }
import ./studio { Model }

// The refinements that aren't held, nearest first.
fn by_distance(patches: [Patch], held: BitSet, focus: Point) -> List<u32> {
  patches
    .filter(patch => not held.has(patch.number))
    .sorted_by(patch => (patch.vertices[0].point.distance_squared(focus), patch.number))
    .map(patch => patch.number)
}

// Adds a refinement and any that it requires, unless they're held.
fn add_required(patches: [Patch], held: BitSet, number: u32, edit required: Set<u32>) {
  if held.has(number) or not required.add(number) { return }
  for need in patches[number].needs { add_required(patches, held, need, edit required) }
}

// A batch has the nearest refinements with what they require, and then part of what the next does.
fn expect_nearest_first(patches: [Patch], held: BitSet, focus: Point, batch: [u32]) {
  var required = Set<u32>()
  for number in by_distance(patches, held, focus) {
    expect Set.of(batch.first_items(required.size)) == required
    add_required(patches, held, number, edit required)
    if required.size >= batch.size { break }
  }

  expect required.has_all(Set.of(batch))
}

test "wherever a collector looks, that part comes first, and the end is the original" {
  model = each(Model.all)
  exhibit = Exhibit(model, 3_000)
  patches = exhibit.sculpture.patches
  var rng = random.new(each(1, 2)), download = Download.start(exhibit)
  var replica = Replica(patches.size, exhibit.summary.point_count, exhibit.summary.triangle_count)
  replica.apply(patches[0])

  while download.missing_count > 0 {
    [x, y, z] = List.filled_by(3, _ => i32(rng.below(1_000_000) - 500_000)) else panic("three")
    limit = 1 + rng.below(60)
    batch = download.next_batch(point(x, y, z), limit)
    expect batch.size == min(limit, patches.size - replica.held.count())
    expect_nearest_first(patches, replica.held, point(x, y, z), batch)

    for number in batch { replica.apply(patches[number]) }
    expect is_closed(replica.to_mesh().triangles)
  }

  expect replica.to_mesh() == model.scan(3_000)
}

test "one spot reaches full detail while most of the model is still missing" {
  exhibit = Exhibit(each(Model.all), 20_000)
  patches = exhibit.sculpture.patches
  focus = exhibit.sculpture.original.points[1_234]
  var download = Download.start(exhibit)
  nearest = by_distance(patches, download.held, focus)[..100]
  _ = download.next_batch(focus, 500)
  expect nearest.all(number => download.held.has(number))
  expect download.missing_count > patches.size * 9 / 10
}
