// A collector's copy of a model, which checks each patch before it takes it.
import bitset { BitSet }
import ./mesh { Mesh, Point, Triangle, has_sound_triangles, is_sound }
import ./patch { Face, Patch, Vertex }

pub type Replica {
  pub readonly patch_count: Size,
  pub readonly held: BitSet,  // the numbers of the patches that it has taken
  pub readonly points: List<Point?>,
  pub readonly triangles: List<Triangle?>,
}
  // Each triangle refers to three distinct points that the collector holds.
  claim every slot in @triangles {
    if slot is some(corners) {
      corners[0] != corners[1]
        and corners[1] != corners[2]
        and corners[0] != corners[2]
        and every corner in corners { corner < @points.size and @points[corner] is not none }
    }
  }

pub type Rejection = unknown_id | repeated | too_early | bad_triangle

pub fn Replica.new(patch_count: Size, point_count: Size, triangle_count: Size) -> Replica {
  Replica {
    patch_count,
    held: BitSet.new(),
    points: List.filled(point_count, none),
    triangles: List.filled(triangle_count, none),
  }
}

pub fn Replica.apply(edit self, patch: Patch) fails Rejection {
  // A patch that's rejected changes nothing.
  claim if fails { identical(self, old self) }
  claim succeeds == ((old self).rejection(patch) is none)
  claim if succeeds {
    has_set_points(old @points, patch.vertices, @points)
      and has_set_triangles(old @triangles, patch.faces, @triangles)
      and @patch_count == old @patch_count
      and every number: Int {
        @held.has(number) == ((old @held).has(number) or number == patch.number)
      }
  }

  if @rejection(patch) is some(reason) { fail reason }
  set_points(edit @points, patch.vertices)
  set_triangles(edit @triangles, patch.faces)
  @held.add(patch.number)
}

fn set_points(edit points: [Point?], vertices: [Vertex]) {
  claim has_set_points(old points, vertices, points)

  for vertex in vertices { points[vertex.id] = vertex.point }
}

fn set_triangles(edit triangles: [Triangle?], faces: [Face]) {
  claim has_set_triangles(old triangles, faces, triangles)

  for face in faces { triangles[face.id] = face.corners }
}

pub spec fn has_set_points(was: [Point?], vertices: [Vertex], now: [Point?]) -> Bool {
  now.size == was.size and every id in 0..now.size {
    (any vertex in vertices { vertex.id == id and now[id] == vertex.point })
      or (now[id] == was[id] and every vertex in vertices { vertex.id != id })
  }
}

pub spec fn has_set_triangles(was: [Triangle?], faces: [Face], now: [Triangle?]) -> Bool {
  now.size == was.size and every id in 0..now.size {
    (any face in faces { face.id == id and now[id] == face.corners })
      or (now[id] == was[id] and every face in faces { face.id != id })
  }
}

pub fn Replica.rejection(self, patch: Patch) -> Rejection? {
  if patch.number >= @patch_count { return :unknown_id }
  if patch.vertices.any(vertex => vertex.id >= @points.size) { return :unknown_id }
  if patch.faces.any(face => face.id >= @triangles.size) { return :unknown_id }
  if @held.has(patch.number) { return :repeated }
  if not patch.needs.all(need => @held.has(need)) { return :too_early }

  added = Set.of(patch.vertices.map(vertex => vertex.id))
  if not patch.faces.all(face => @can_draw(face, added)) { return :bad_triangle }
  none
}

fn Replica.can_draw(self, face: Face, added: Set<u32>) -> Bool {
  face.has_distinct_corners()
    and face.corners.all(corner => @has_point(corner) or added.has(corner))
}

pub fn Replica.has_point(self, id: u32) -> Bool { id < @points.size and @points[id] is not none }

// Returns what it holds so far. Points keep their order, and are numbered again without the gaps,
// so the ids are the original ones once none is missing.
pub fn Replica.to_mesh(self) -> Mesh {
  // It has the points and triangles that are held and no others, each under its new id.
  claim result.points.size == count_held(@points, @points.size)
  claim result.triangles.size == count_held(@triangles, @triangles.size)
  claim has_points_below(@points, @points.size, result.points)
  claim has_triangles_below(self, @triangles.size, result.triangles)

  claim has_sound_triangles(result)
  claim every original: Mesh {
    if is_copy_of(self, original) { result == original }
  }

  var points = List<Point>(), new_ids = List<u32>()
  for at, slot in @points {
    invariant points.size == count_held(@points, at) and has_points_below(@points, at, points)
    invariant new_ids.size == at and every id in 0..at { new_ids[id] == count_held(@points, id) }

    new_ids.push(u32(points.size))
    if slot is some(point) { points.push(point) }
  }

  var triangles = List<Triangle>()
  for at, slot in @triangles {
    invariant triangles.size == count_held(@triangles, at)
    invariant has_triangles_below(self, at, triangles)

    if slot is some([a, b, c]) { triangles.push([new_ids[a], new_ids[b], new_ids[c]]) }
  }

  proof keeps_ids_without_gaps(@points, @points.size)
  proof keeps_ids_without_gaps(@triangles, @triangles.size)
  Mesh { points, triangles }
}

pub spec fn is_copy_of(replica: Replica, original: Mesh) -> Bool {
  replica.points.size == original.points.size
    and replica.triangles.size == original.triangles.size
    and (every id, point in original.points { replica.points[id] == point })
    and (every id, corners in original.triangles { replica.triangles[id] == corners })
}

// How many of the first `end` slots are filled. That's also the new id of what's in slot `end`.
pub spec fn count_held<T: Exact>(slots: [T?], end: Int) -> Int {
  claim 0 <= result <= max(end, 0)

  if end <= 0 { return 0 }
  count_held(slots, end - 1) + if end <= slots.size and slots[end - 1] is not none { 1 } else { 0 }
}

pub spec fn has_points_below(slots: [Point?], end: Int, points: [Point]) -> Bool {
  every id, slot in slots {
    if id < end and slot is some(point) {
      count_held(slots, id) < points.size and points[count_held(slots, id)] == point
    }
  }
}

pub spec fn has_triangles_below(replica: Replica, end: Int, triangles: [Triangle]) -> Bool {
  every id, slot in replica.triangles {
    if id < end and slot is some(corners) {
      new_id = count_held(replica.triangles, id)
      new_id < triangles.size and every at in 0..3 {
        triangles[new_id][at] == count_held(replica.points, corners[at])
      }
    }
  }
}

proof fn new_ids_keep_order<T: Exact>(slots: [T?], id: Int, later: Int) {
  about count_held(slots, id), count_held(slots, later)
  claim if 0 <= id < later and id < slots.size and slots[id] is not none {
    count_held(slots, id) < count_held(slots, later)
  }

  if later > 0 { new_ids_keep_order(slots, id, later - 1) }
}

proof fn keeps_ids_without_gaps<T: Exact>(slots: [T?], end: Int) {
  require 0 <= end <= slots.size
  claim if slots.all(slot => slot is not none) {
    every id in 0..=end { count_held(slots, id) == id }
  }

  if end > 0 { keeps_ids_without_gaps(slots, end - 1) }
}
