// Simplifies a scan by merging points into their neighbors, and records how to undo each merge.
//
// It works in rounds, and the merges of one round don't touch each other. That keeps the chains of
// dependencies short, so sharpening one spot brings in little of the rest.
import bitset { BitSet }
import vectors { Vec3 }
import /share/mesh { Mesh, Triangle }
import /share/patch { Face, Patch, Vertex }
import ./quadric { Quadric }

// A point that has more triangles than this makes too many refinements depend on each other.
const max_fan_size = 12

// The cosine of the furthest that a merge may tilt a triangle.
const min_alignment = 0.3

// How much a merge's length counts against it. Without this, flat parts would become slivers.
const length_weight = 0.002

// Returns the rough shape, and then the refinements, in the opposite order to their merges. The
// rough shape has `rough_size` points, or more if no other merge would keep the surface sound.
pub fn simplify(scan: Mesh, rough_size: Size) -> List<Patch> {
  var clay = Clay(scan), patches = List<Patch>()
  while clay.remaining.size > rough_size {
    undoings = clay.merge_round(scan, clay.remaining.size - rough_size)
    if undoings.is_empty() { break }
    patches.append(undoings)
  }

  patches.push(clay.patch_of(scan, clay.remaining))
  patches.reverse()
  link(edit patches, scan)
  patches
}

// The mesh while it's being simplified.
type Clay {
  positions: List<Vec3<F64>>,
  triangles: List<Triangle>,  // A triangle that's gone stays here, but is in no fan.
  fans: List<List<u32>>,      // the triangles around each point
  quadrics: List<Quadric>,    // the part of the scan that each point stands for
  remaining: List<u32>,       // the points that haven't been merged away
}

// `point` goes away, and `target` takes its place without moving.
data Merge { point: u32, target: u32, cost: F64 }

fn Clay.new(scan: Mesh) -> Clay {
  var clay = Clay {
    positions: scan.points.map(point => point.to_vector()),
    triangles: scan.triangles,
    fans: List.filled(scan.points.size, List<u32>()),
    quadrics: List.filled(scan.points.size, Quadric.zero()),
    remaining: List.filled_by(scan.points.size, id => u32(id)),
  }

  for id, [a, b, c] in scan.triangles {
    quadric = Quadric.of_triangle(clay.positions[a], clay.positions[b], clay.positions[c])
    for corner in [a, b, c] {
      clay.fans[corner].push(u32(id))
      clay.quadrics[corner].add(quadric)
    }
  }

  clay
}

// Makes up to `limit` of the cheapest merges, and returns the patches that undo them.
fn Clay.merge_round(edit self, scan: Mesh, limit: Int) -> List<Patch> {
  var merges = @remaining.filter_map(point => @best_merge(point))
  merges.sort_by(merge => merge.cost)

  var undoings = List<Patch>(), touched = BitSet.new(), gone = BitSet.new()
  for merge in merges.first_items(merges.size.ceil_div(2)) {
    if undoings.size == limit { break }

    // A merge was only found to be safe for the fans that its two points had then.
    if touched.has(merge.point) or touched.has(merge.target) { continue }
    undoing = @patch_of(scan, [merge.point])
    for face in undoing.faces {
      for corner in face.corners { touched.add(corner) }
    }

    undoings.push(undoing)
    gone.add(merge.point)
    @merge(merge)
  }

  @remaining.retain(point => not gone.has(point))
  undoings
}

fn Clay.merge(edit self, merge: Merge) {
  Merge { point, target, .. } = merge
  @quadrics[target].add(@quadrics[point])
  for id in replace(edit @fans[point], []) {
    if @triangles[id].has(target) {
      for corner in @triangles[id] { @fans[corner].retain(other => other != id) }
    } else {
      @triangles[id] = replace_corner(@triangles[id], point, target)
      @fans[target].push(id)
    }
  }
}

fn Clay.best_merge(self, point: u32) -> Merge? {
  var best: Merge? = none
  for id in @fans[point] {
    target = @neighbor(point, id)
    position = @positions[target]
    cost = @quadrics[point].error_at(position)
      + length_weight * (position - @positions[point]).length_squared().powi(2)
    if best is some(other) and other.cost <= cost { continue }
    if @keeps_surface_closed(point, target) and @keeps_triangles_upright(point, target) {
      best = Merge { point, target, cost }
    }
  }

  best
}

// Returns the corner that follows `point` in a triangle. On a closed surface, a point's fan gives
// each of its neighbors once.
fn Clay.neighbor(self, point: u32, triangle: u32) -> u32 {
  [a, b, c] = @triangles[triangle]
  if point == a { b } else if point == b { c } else { a }
}

// A third shared neighbor would pinch the surface, and a fan of two would lie back to back.
fn Clay.keeps_surface_closed(self, point: u32, target: u32) -> Bool {
  shared = @fans[point].count(id => {
    neighbor = @neighbor(point, id)
    @fans[target].any(other => @neighbor(target, other) == neighbor)
  })

  shared == 2 and 3 <= @fans[point].size + @fans[target].size - 4 <= max_fan_size
}

fn Clay.keeps_triangles_upright(self, point: u32, target: u32) -> Bool {
  @fans[point].all(id => {
    corners = @triangles[id]
    if corners.has(target) { return true }
    before = @normal(corners)
    after = @normal(replace_corner(corners, point, target))
    before.dot(after) > min_alignment * (before.length_squared() * after.length_squared()).sqrt()
  })
}

fn Clay.normal(self, corners: Triangle) -> Vec3<F64> {
  origin = @positions[corners[0]]
  (@positions[corners[1]] - origin).cross(@positions[corners[2]] - origin)
}

fn replace_corner(corners: Triangle, point: u32, target: u32) -> Triangle {
  var replaced = corners
  for edit corner in replaced {
    if corner == point { corner = target }
  }

  replaced
}

// Returns these points and the triangles around them, as they are now. `link` fills in the rest.
fn Clay.patch_of(self, scan: Mesh, points: [u32]) -> Patch {
  var ids = points.flat_map(point => @fans[point])
  ids.sort()
  ids.dedup()
  Patch {
    number: 0,
    needs: [],
    vertices: points.map(id => Vertex { id, point: scan.points[id] }),
    faces: ids.map(id => Face { id, corners: @triangles[id] }),
  }
}

// Numbers the patches. Each needs those that added its triangles' corners, and those that last set
// the triangles that it replaces.
fn link(edit patches: [Patch], scan: Mesh) {
  var added_by: List<u32?> = List.filled(scan.points.size, none)
  var set_by: List<u32?> = List.filled(scan.triangles.size, none)
  for at, edit patch in patches {
    patch.number = u32(at)
    for face in patch.faces {
      if replace(edit set_by[face.id], patch.number) is some(need) { patch.needs.push_unique(need) }
      for corner in face.corners {
        if added_by[corner] is some(need) { patch.needs.push_unique(need) }
      }
    }

    patch.needs.sort()
    for vertex in patch.vertices { added_by[vertex.id] = patch.number }
  }
}
