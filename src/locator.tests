import random
import /share/mesh { max_coordinate }
import /share/samples { point }

fn plain_nearest(sites: [Site], focus: Point, count: Size, held: BitSet) -> List<u32> {
  var missing = sites.filter(site => not held.has(site.patch))
  missing.sort_by(site => {
    gaps = [(site.point.x, focus.x), (site.point.y, focus.y), (site.point.z, focus.z)]
    (gaps.sum(((a, b)) => (Int(a) - b).pow(2)), site.patch)
  })

  missing.first_items(count).map(site => site.patch)
}

// With a small spread there are many ties, and with a large one there are none.
fn scattered(edit rng: random.Rng, spread: Int) -> Point {
  [x, y, z] = List.filled_by(3, _ => i32(rng.below(2 * spread + 1) - spread)) else panic("three")
  point(x, y, z)
}

test "each search of a download matches a plain sort" {
  size = each(0, 1, leaf_size, leaf_size + 1, 700)
  spread = each(0, 3, max_coordinate)
  var rng = random.new(each(1, 2, 3))
  sites =
    List.filled_by(size, at => Site { patch: u32(at + 1), point: scattered(edit rng, spread) })
  locator = Locator(sites)

  var held = BitSet.new(), finished = Finished(), focus = point(0, 0, 0)
  loop {
    if rng.below(3) == 0 { focus = scattered(edit rng, spread) }
    count = 1 + rng.below(40)
    found = locator.nearest_missing(focus, count, held, edit finished).map(rank => rank.1)
    expect found == plain_nearest(sites, focus, count, held)
    if found.is_empty() { break }

    // A batch may hold only some of what was found, and others that those need.
    for patch in found.first_items(1 + rng.below(count)) { held.add(patch) }
    held.add(1 + rng.below(size))
  }

  expect held.count() == size
}

test "the furthest possible point of interest doesn't overflow" {
  far = point(max_coordinate, max_coordinate, max_coordinate)
  locator = Locator([Site { patch: 1, point: point(-far.x, -far.y, -far.z) }])
  var finished = Finished()
  expect locator.nearest_missing(far, 5, BitSet.new(), edit finished) == [(3 * 10.pow(18), 1)]
}
