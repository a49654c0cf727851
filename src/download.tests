import random
import /share/patch { Patch }
import /share/replica { Replica }
import /share/samples { point }
import /test/shapes { is_closed }
import ./studio { Model }
import ./views { quote }

// The refinements that aren't held, nearest first.
fn by_distance(patches: [Patch], held: BitSet, focus: Point) -> List<u32> {
  patches
    .filter(patch => not held.has(patch.number))
    .sorted_by(patch => (patch.vertices[0].point.distance_squared(focus), patch.number))
    .map(patch => patch.number)
}

// Adds a refinement and any that it requires, unless they're held.
fn add_required(patches: [Patch], held: BitSet, number: u32, edit required: Set<u32>) {
  if held.has(number) or not required.add(number) { return }
  for need in patches[number].needs { add_required(patches, held, need, edit required) }
}

// A batch has the first of the goals with what they require, and then part of what the next does.
fn expect_in_turn(patches: [Patch], held: BitSet, goals: [u32], batch: [u32]) {
  var required = Set<u32>()
  for number in goals {
    expect Set.of(batch.first_items(required.size)) == required
    add_required(patches, held, number, edit required)
    if required.size >= batch.size { break }
  }

  expect required.has_all(Set.of(batch))
}

test "wherever a collector looks, that part comes first, and the end is the original" {
  model = each(Model.all)
  exhibit = Exhibit(model, 3_000)
  patches = exhibit.sculpture.patches
  var rng = random.new(each(1, 2)), download = Download.start(exhibit)
  var replica = Replica(patches.size, exhibit.summary.point_count, exhibit.summary.triangle_count)
  replica.apply(patches[0])

  while download.missing_count > 0 {
    [x, y, z] = List.filled_by(3, _ => i32(rng.below(1_000_000) - 500_000)) else panic("three")
    limit = 1 + rng.below(60)
    batch = download.next_batch(point(x, y, z), limit)
    expect batch.size == min(limit, patches.size - replica.held.count())
    expect_in_turn(patches, replica.held, by_distance(patches, replica.held, point(x, y, z)), batch)

    for number in batch { replica.apply(patches[number]) }
    expect is_closed(replica.to_mesh().triangles)
  }

  expect replica.to_mesh() == model.scan(3_000)
}

test "one spot reaches full detail while most of the model is still missing" {
  exhibit = Exhibit(each(Model.all), 20_000)
  patches = exhibit.sculpture.patches
  focus = exhibit.sculpture.original.points[1_234]
  var download = Download.start(exhibit)
  nearest = by_distance(patches, download.held, focus)[..100]
  _ = download.next_batch(focus, 500)
  expect nearest.all(number => download.held.has(number))
  expect download.missing_count > patches.size * 9 / 10
}

// The refinements that a view wants and that aren't held, lowest fineness first.
fn wanted_by(exhibit: Exhibit, held: BitSet, view: View) -> List<u32> {
  var ranks = List<(Int, u32)>()
  for patch in exhibit.sculpture.patches {
    if held.has(patch.number) { continue }
    own = patch.vertices[0].point
    corners =
      patch.faces.flat_map(face => face.corners.map(id => exhibit.sculpture.original.points[id]))
    size_squared =
      corners.map(corner => corner.distance_squared(own)).max() else panic("it has corners")

    var fineness = 0
    while (fineness + 1).pow(2) * size_squared <= own.distance_squared(view.focus) { fineness += 1 }
    if fineness < view.sharpness { ranks.push((fineness, patch.number)) }
  }

  ranks.sorted().map(rank => rank.1)
}

test "any mix of views and nearest-first batches follows the plain rules, and ends with the original" {
  model = each(Model.all)
  exhibit = Exhibit(model, 3_000)
  patches = exhibit.sculpture.patches
  var rng = random.new(each(1, 2)), download = Download.start(exhibit)
  var replica = Replica(patches.size, exhibit.summary.point_count, exhibit.summary.triangle_count)
  replica.apply(patches[0])

  var batch_count = 0, sharp_count = 0
  while download.missing_count > 0 {
    [x, y, z] = List.filled_by(3, _ => i32(rng.below(1_000_000) - 500_000)) else panic("three")
    view = View { focus: point(x, y, z), sharpness: 1 + rng.below(10) }
    for number in download.next_batch(view.focus, 1 + rng.below(30)) {
      replica.apply(patches[number])
    }

    batch_count += 1

    for _ in 0..rng.below(5) {
      wanted = wanted_by(exhibit, replica.held, view)
      var required = Set<u32>()
      for number in wanted { add_required(patches, replica.held, number, edit required) }
      expect quote(exhibit, view, download.held) == required.size

      limit = 1 + rng.below(60)
      batch = download.sharpen(view, limit)
      expect batch.size == min(limit, required.size)
      expect_in_turn(patches, replica.held, wanted, batch)
      if wanted.is_empty() { sharp_count += 1 } else { batch_count += 1 }
      expect download.last_batch == batch_count

      for number in batch { replica.apply(patches[number]) }
      expect is_closed(replica.to_mesh().triangles)
    }
  }

  expect sharp_count > 0 and replica.to_mesh() == model.scan(3_000)
}
