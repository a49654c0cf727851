// Finds the missing refinements that are nearest to a point of interest, with a k-d tree. All
// callers share the tree, so a collector can look somewhere else for each batch at no extra cost.
import bitset { BitSet }
import /share/held { will_hold }
import /share/mesh { Coordinate, Point }
import /share/wire { max_batch_size }
import ./measure { Measure, SizeSquared, nearer_and_larger_is_lower }

const leaf_size = 32

// About how far a point of interest is from most of a model. Only speed depends on it.
const typical_distance = 500_000.0

// A refinement, the point that it adds, and its size.
pub data Site { patch: u32, point: Point, size_squared: SizeSquared }

pub type Locator {
  pub readonly measure: Measure,
  pub readonly sites: List<Site>,
  nodes: List<Node>,
}
  claim every at in 0..@nodes.size { is_sound_node(@sites, @nodes, at) }
  // The root is the last node, and has every site.
  claim @sites.is_empty()
    or (@nodes.last() is some(root) and root.start == 0 and root.end == @sites.size)

// The sites from `start` up to `end`, the corners of a box that holds them, and their largest size.
data Node {
  start: Size,
  end: Size,
  low: Point,
  high: Point,
  largest: SizeSquared,
  halves: (Size, Size)?,
}

spec fn is_sound_node(sites: [Site], nodes: [Node], at: Int) -> Bool {
  require 0 <= at < nodes.size

  node = nodes[at]
  node.start < node.end <= sites.size
    and (every index in node.start..node.end { is_in_box(sites[index].point, node.low, node.high) })
    and (every index in node.start..node.end { sites[index].size_squared <= node.largest })
    and if node.halves is some((left, right)) {
      left < at
        and right < at
        and nodes[left].start == node.start
        and nodes[left].end == nodes[right].start
        and nodes[right].end == node.end
    }
}

spec fn is_in_box(point: Point, low: Point, high: Point) -> Bool {
  low.x <= point.x <= high.x and low.y <= point.y <= high.y and low.z <= point.z <= high.z
}

pub fn Locator.new(measure: Measure, take sites: List<Site>) -> Locator {
  claim result.measure == measure and is_permutation(result.sites, old sites)

  var nodes = List<Node>()
  if not sites.is_empty() { _ = add_node(measure, edit sites, edit nodes, 0, sites.size) }
  Locator { measure, sites, nodes }
}

// Adds the node for these sites after its descendants, and returns its position.
fn add_node(
  measure: Measure,
  edit sites: [Site],
  edit nodes: List<Node>,
  start: Size,
  end: Size,
) -> Size {
  require start < end <= sites.size
  decreases end - start
  claim is_shuffled_within(old sites, sites, start, end)
  claim (old nodes).is_prefix_of(nodes) and old nodes.size <= result and result == nodes.size - 1
  claim nodes[result].start == start and nodes[result].end == end
  claim every at in old nodes.size..nodes.size {
    is_sound_node(sites, nodes, at) and start <= nodes[at].start and nodes[at].end <= end
  }

  (low, high) = box_around(sites[start..end])
  (smallest, largest) = size_range(sites[start..end])
  var halves: (Size, Size)? = none
  if end - start > leaf_size {
    axis = longest_axis(low, high)
    half = (end - start) / 2

    // select_nth would do, but proofs don't know that it keeps every item.
    if measure is :fineness and is_size_wider(smallest, largest, axis.of(high) - axis.of(low)) {
      sites[start..end].sort_by_int(site => site.size_squared)
    } else {
      sites[start..end].sort_by_int(site => axis.of(site.point))
    }

    // Each half only shuffles its own sites, so the box still holds them all.
    left = add_node(measure, edit sites, edit nodes, start, start + half)
    right = add_node(measure, edit sites, edit nodes, start + half, end)
    halves = (left, right)
  }

  nodes.push(Node { start, end, low, high, largest, halves })
  nodes.size - 1
}

spec fn is_shuffled_within(was: [Site], now: [Site], start: Int, end: Int) -> Bool {
  now.size == was.size
    and 0 <= start <= end <= now.size
    and now[..start] == was[..start]
    and now[end..] == was[end..]
    and is_permutation(now[start..end], was[start..end])
}

fn box_around(sites: [Site]) -> (Point, Point) {
  require not sites.is_empty()
  claim every site in sites { is_in_box(site.point, result.0, result.1) }

  var low = sites[0].point, high = sites[0].point
  for Site { point, .. } in sites {
    low = Point { x: min(low.x, point.x), y: min(low.y, point.y), z: min(low.z, point.z) }
    high = Point { x: max(high.x, point.x), y: max(high.y, point.y), z: max(high.z, point.z) }
  }

  (low, high)
}

fn size_range(sites: [Site]) -> (SizeSquared, SizeSquared) {
  require not sites.is_empty()
  claim every site in sites { site.size_squared <= result.1 }

  var smallest = sites[0].size_squared, largest = sites[0].size_squared
  for Site { size_squared, .. } in sites {
    smallest = min(smallest, size_squared)
    largest = max(largest, size_squared)
  }

  (smallest, largest)
}

// Returns true if a node's sizes spread its sites' fineness more than the length of its box does.
// If large and small sites shared a leaf, every search would visit it until the last was held.
fn is_size_wider(smallest: SizeSquared, largest: SizeSquared, length: Int) -> Bool {
  (F64(largest) / F64(smallest)).sqrt() > 1.0 + F64(length) / typical_distance
}

type Axis = x | y | z

fn Axis.of(self, point: Point) -> Coordinate {
  match self {
    :x => point.x
    :y => point.y
    :z => point.z
  }
}

fn longest_axis(low: Point, high: Point) -> Axis {
  Axis.all.max_by(axis => axis.of(high) - axis.of(low)) else panic("there are three axes")
}

// The nodes where searches have found nothing missing, which later ones skip.
pub type Finished { nodes: BitSet }

pub fn Finished.new() -> Finished { Finished { nodes: BitSet.new() } }

// Every site of a finished node is held.
pub spec fn Locator.may_skip(self, finished: Finished, held: BitSet) -> Bool {
  every at, node in @nodes {
    if finished.nodes.has(at) {
      every index in node.start..node.end { held.has(@sites[index].patch) }
    }
  }
}

// A site's score, and its patch's number. The lowest rank comes first, so a tie goes to the coarser
// refinement.
pub type Rank = (Int, u32)

pub fn Locator.rank_of(self, site: Site, focus: Point) -> Rank {
  (@measure.score(focus.distance_squared(site.point), site.size_squared), site.patch)
}

// Returns the ranks of up to `count` refinements that aren't held, nearest first.
pub fn Locator.nearest_missing(
  self,
  focus: Point,
  count: Size,
  held: BitSet,
  edit finished: Finished,
) -> List<Rank> {
  require count > 0
  proved require @may_skip(finished, held)
  claim @may_skip(finished, held)
  claim @has_found(result, focus, count, held)

  var search = Search { focus, count }
  if not @nodes.is_empty() { @visit(@nodes.size - 1, held, edit finished, edit search) }

  search.best.unordered().sorted()
}

// The ranks are those of missing refinements, in order. One is only left out if there are `count`
// ranks that come before it.
pub spec fn Locator.has_found(self, ranks: [Rank], focus: Point, count: Int, held: BitSet) -> Bool {
  ranks.size <= count
    and ranks.is_sorted()
    and @are_missing(ranks, focus, held)
    and every site in @sites {
      held.has(site.patch) or is_covered(ranks, count, @rank_of(site, focus))
    }
}

spec fn Locator.are_missing(self, ranks: [Rank], focus: Point, held: BitSet) -> Bool {
  every rank in ranks {
    not held.has(rank.1) and any site in @sites { rank == @rank_of(site, focus) }
  }
}

spec fn is_covered(best: [Rank], count: Int, rank: Rank) -> Bool {
  best.has(rank) or (best.size == count and every other in best { other <= rank })
}

fn Locator.visit(self, node: Size, held: BitSet, edit finished: Finished, edit search: Search) {
  require node < @nodes.size
  proved require @may_skip(finished, held) and @are_missing(search.best.items(), search.focus, held)
  decreases node
  claim terminates
  claim @may_skip(finished, held) and @are_missing(search.best.items(), search.focus, held)
  claim search.keeps(old search)
  claim every index in @nodes[node].start..@nodes[node].end {
    held.has(@sites[index].patch) or search.covers(@rank_of(@sites[index], search.focus))
  }

  if finished.nodes.has(node) or search.is_too_far(@least_score(node, search.focus)) { return }
  Node { start, end, halves, .. } = @nodes[node]
  if halves is some((left, right)) {
    is_left_nearer = @least_score(left, search.focus) <= @least_score(right, search.focus)
    (nearer, further) = if is_left_nearer { (left, right) } else { (right, left) }

    // allow(deep-input): each level of the tree has half as many sites
    @visit(nearer, held, edit finished, edit search)
    @visit(further, held, edit finished, edit search)
    if finished.nodes.has(left) and finished.nodes.has(right) { finished.nodes.add(node) }
  } else {
    var is_finished = true
    for at in start..end {
      invariant every index in start..at {
        held.has(@sites[index].patch)
          or (not is_finished and search.covers(@rank_of(@sites[index], search.focus)))
      }

      if held.has(@sites[at].patch) { continue }
      is_finished = false
      search.offer(@rank_of(@sites[at], search.focus))
    }

    if is_finished { finished.nodes.add(node) }
  }
}

// Returns the score that a node's largest site would have in the nearest part of its box.
fn Locator.least_score(self, node: Size, focus: Point) -> Int {
  require node < @nodes.size
  claim every index in @nodes[node].start..@nodes[node].end {
    result <= @rank_of(@sites[index], focus).0
  }

  Node { start, end, low, high, largest, .. } = @nodes[node]
  nearest = Point {
    x: focus.x.clamp(low.x, high.x),
    y: focus.y.clamp(low.y, high.y),
    z: focus.z.clamp(low.z, high.z),
  }

  gap = focus.distance_squared(nearest)
  score = @measure.score(gap, largest)
  prove every index in start..end { score <= @rank_of(@sites[index], focus).0 } by {
    between_is_nearer(focus.x, nearest.x, @sites[index].point.x)
    between_is_nearer(focus.y, nearest.y, @sites[index].point.y)
    between_is_nearer(focus.z, nearest.z, @sites[index].point.z)
    nearer_and_larger_is_lower(
      gap,
      largest,
      focus.distance_squared(@sites[index].point),
      @sites[index].size_squared,
    )
  }

  score
}

proof fn between_is_nearer(from: Int, between: Int, to: Int) {
  require from <= between <= to or to <= between <= from
  claim (from - between) * (from - between) <= (from - to) * (from - to)
}

// `best` has the ranks of the best sites so far, with the worst on top.
type Search { focus: Point, count: Size, best: Heap<Rank> = Heap() }
  claim @best.size <= @count and is_heap(@best.items(), is_worse)

fn is_worse(a: Rank, b: Rank) -> Bool { a > b }

spec fn Search.covers(self, rank: Rank) -> Bool { is_covered(@best.items(), @count, rank) }

spec fn Search.keeps(self, was: Search) -> Bool {
  @focus == was.focus and @count == was.count and every rank: Rank {
    if was.covers(rank) { @covers(rank) }
  }
}

fn Search.is_too_far(self, score: Int) -> Bool {
  claim every rank: Rank {
    if result and rank.0 >= score { @covers(rank) }
  }

  @best.size == @count and @best.peek() is some((worst, _)) and score > worst
}

fn Search.offer(edit self, candidate: Rank) {
  claim @keeps(old self) and @covers(candidate)
  claim every rank in @best.items() { rank == candidate or (old @best).items().has(rank) }

  if @best.size < @count {
    @best.push(candidate, is_worse)
  } else if @best.peek() is some(worst) and candidate < worst {
    @best.replace_first(candidate, is_worse)
  }
}

// Of the refinements that were found, the first that's still lacking has the lowest rank of all
// that are lacking.
pub proof fn first_lacking_is_lowest(
  locator: Locator,
  held: BitSet,
  sent: [u32],
  focus: Point,
  limit: Int,
  nearest: [Rank],
  turn: Int,
) {
  require nearest.size <= max_batch_size, locator.has_found(nearest, focus, limit, held)
  require 0 <= turn < nearest.size
  require every index in 0..turn { will_hold(held, sent, nearest[index].1) }
  claim every site in locator.sites {
    will_hold(held, sent, site.patch) or nearest[turn] <= locator.rank_of(site, focus)
  }

  // Any other that's lacking was found later, or wasn't found since it comes after them all.
  prove every index in turn..nearest.size { nearest[turn] <= nearest[index] }
}
