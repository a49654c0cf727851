import random
import /share/mesh { max_coordinate }
import /share/samples { point }

// The most whole sizes that fit in the distance, found a bit at a time.
fn plain_fineness(distance_squared: Int, size_squared: Int) -> Int {
  var count = 0
  for bit in reverse 0..31 {
    more = count + (1 << bit)
    if i128(more * more) * size_squared <= distance_squared { count = more }
  }

  count
}

fn plain_nearest(
  measure: Measure,
  sites: [Site],
  focus: Point,
  count: Size,
  held: BitSet,
) -> List<u32> {
  ranks = sites.filter(site => not held.has(site.patch)).map(site => {
    gaps = [(site.point.x, focus.x), (site.point.y, focus.y), (site.point.z, focus.z)]
    distance_squared = gaps.sum(((a, b)) => (Int(a) - b).pow(2))
    match measure {
      :distance => (distance_squared, site.patch)
      :fineness => (plain_fineness(distance_squared, site.size_squared), site.patch)
    }
  })

  ranks.sorted().first_items(count).map(rank => rank.1)
}

// With a small spread there are many ties, and with a large one there are none.
fn scattered(edit rng: random.Rng, spread: Int) -> Point {
  [x, y, z] = List.filled_by(3, _ => i32(rng.below(2 * spread + 1) - spread)) else panic("three")
  point(x, y, z)
}

test "each search of a download matches a plain sort" {
  size = each(0, 1, leaf_size, leaf_size + 1, 700)
  spread = each(0, 3, max_coordinate)
  var rng = random.new(each(1, 2, 3))
  sites = List.filled_by(size, at => {
    size_squared = 1 + (rng.below(spread * spread + 1) >> rng.below(20))
    Site { patch: u32(at + 1), point: scattered(edit rng, spread), size_squared }
  })

  measure = each(Measure.all)
  locator = Locator(measure, sites)

  var held = BitSet.new(), finished = Finished(), focus = point(0, 0, 0)
  loop {
    if rng.below(3) == 0 { focus = scattered(edit rng, spread) }
    count = 1 + rng.below(40)
    found = locator.nearest_missing(focus, count, held, edit finished).map(rank => rank.1)
    expect found == plain_nearest(measure, sites, focus, count, held)
    if found.is_empty() { break }

    // A batch may hold only some of what was found, and others that those need.
    for patch in found.first_items(1 + rng.below(count)) { held.add(patch) }
    held.add(1 + rng.below(size))
  }

  expect held.count() == size
}

test "the furthest possible point of interest doesn't overflow" {
  far = point(max_coordinate, max_coordinate, max_coordinate)
  site = Site { patch: 1, point: point(-far.x, -far.y, -far.z), size_squared: 1 }
  (measure, score) = each((Measure.distance, 3 * 10.pow(18)), (Measure.fineness, 1_732_050_807))
  locator = Locator(measure, [site])
  var finished = Finished()
  expect locator.nearest_missing(far, 5, BitSet.new(), edit finished) == [(score, 1)]
}
