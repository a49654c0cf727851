// Finds the missing refinements that are nearest to a point of interest, with a k-d tree. All
// callers share the tree, so a collector can look somewhere else for each batch at no extra cost.
import bitset { BitSet }
import sorted
import /share/mesh { Coordinate, Point }

const leaf_size = 32

// A refinement, and the point that it adds.
pub data Site { patch: u32, point: Point }

// The root is the last node.
pub type Locator { sites: List<Site>, nodes: List<Node> }

// The corners of a box that holds all of a node's sites.
data Node { low: Point, high: Point, contents: Contents }

type Contents = sites(start: Size, end: Size) | halves(Size, Size)

pub fn Locator.new(take sites: List<Site>) -> Locator {
  var locator = Locator { sites, nodes: [] }
  if not locator.sites.is_empty() { _ = locator.add_node(0, locator.sites.size) }
  locator
}

fn Locator.add_node(edit self, start: Size, end: Size) -> Size {
  decreases end - start

  var low = @sites[start].point, high = @sites[start].point
  for Site { point, .. } in @sites[start..end] {
    low = Point { x: min(low.x, point.x), y: min(low.y, point.y), z: min(low.z, point.z) }
    high = Point { x: max(high.x, point.x), y: max(high.y, point.y), z: max(high.z, point.z) }
  }

  var contents = Contents.sites(start, end)
  if end - start > leaf_size {
    axis = longest_axis(low, high)
    half = (end - start) / 2
    sorted.select_nth(edit @sites[start..end], half, (a, b) => axis.of(a.point) < axis.of(b.point))
    contents = :halves(@add_node(start, start + half), @add_node(start + half, end))
  }

  @nodes.push(Node { low, high, contents })
  @nodes.size - 1
}

type Axis = x | y | z

fn Axis.of(self, point: Point) -> Coordinate {
  match self {
    :x => point.x
    :y => point.y
    :z => point.z
  }
}

fn longest_axis(low: Point, high: Point) -> Axis {
  Axis.all.max_by(axis => axis.of(high) - axis.of(low)) else panic("there are three axes")
}

// The nodes where searches have found nothing missing, which later ones skip. It's only right for
// one locator, and for a set of held patches that never loses any.
pub type Finished { nodes: BitSet }

pub fn Finished.new() -> Finished { Finished { nodes: BitSet.new() } }

// Returns up to `count` refinements that aren't held, nearest first. A tie goes to the coarser one.
pub fn Locator.nearest_missing(
  self,
  focus: Point,
  count: Size,
  held: BitSet,
  edit finished: Finished,
) -> List<u32> {
  require count > 0

  var search = Search { focus, count }
  if not @nodes.is_empty() {
    @visit(@nodes.size - 1, held, edit finished.nodes, edit search)
  }

  search.best.unordered().sorted().map(((_, patch)) => patch)
}

fn Locator.visit(self, node: Size, held: BitSet, edit finished: BitSet, edit search: Search) {
  if finished.has(node) or search.is_too_far(@distance_to(node, search.focus)) { return }
  match @nodes[node].contents {
    :sites(start, end) => {
      var is_finished = true
      for site in @sites[start..end] {
        if held.has(site.patch) { continue }
        is_finished = false
        search.offer(site)
      }

      if is_finished { finished.add(node) }
    }
    :halves(left, right) => {
      is_left_nearer = @distance_to(left, search.focus) <= @distance_to(right, search.focus)
      for half in if is_left_nearer { [left, right] } else { [right, left] } {
        // allow(may-not-terminate): each level of the tree has half as many sites
        @visit(half, held, edit finished, edit search)
      }

      if finished.has(left) and finished.has(right) { finished.add(node) }
    }
  }
}

// Returns the square of the distance to the nearest part of a node's box.
fn Locator.distance_to(self, node: Size, focus: Point) -> Int {
  Node { low, high, .. } = @nodes[node]
  focus.distance_squared(Point {
    x: focus.x.clamp(low.x, high.x),
    y: focus.y.clamp(low.y, high.y),
    z: focus.z.clamp(low.z, high.z),
  })
}

// `best` has the squared distances and numbers of the best sites so far, with the worst on top.
type Search { focus: Point, count: Size, best: Heap<(Int, u32)> = Heap() }

fn Search.is_too_far(self, distance_squared: Int) -> Bool {
  @best.size == @count and @best.peek() is some((worst, _)) and distance_squared > worst
}

fn Search.offer(edit self, site: Site) {
  candidate = (@focus.distance_squared(site.point), site.patch)
  if @best.size < @count {
    @best.push(candidate, (a, b) => a > b)
  } else if @best.peek() is some(worst) and candidate < worst {
    @best.replace_first(candidate, (a, b) => a > b)
  }
}
