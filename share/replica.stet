// A collector's copy of a model, which checks each patch before it takes it.
import bitset { BitSet }
import ./mesh { Mesh, Point, Triangle }
import ./patch { Face, Patch, Vertex }

pub type Replica {
  pub readonly patch_count: Size,
  pub readonly held: BitSet,  // the numbers of the patches that it has taken
  pub readonly points: List<Point?>,
  pub readonly triangles: List<Triangle?>,
}
  // Each triangle refers to three distinct points that the collector holds.
  claim every slot in @triangles {
    if slot is some(corners) {
      corners[0] != corners[1]
        and corners[1] != corners[2]
        and corners[0] != corners[2]
        and every corner in corners { corner < @points.size and @points[corner] is not none }
    }
  }

pub type Rejection = unknown_id | repeated | too_early | bad_triangle

pub fn Replica.new(patch_count: Size, point_count: Size, triangle_count: Size) -> Replica {
  Replica {
    patch_count,
    held: BitSet.new(),
    points: List.filled(point_count, none),
    triangles: List.filled(triangle_count, none),
  }
}

pub fn Replica.apply(edit self, patch: Patch) fails Rejection {
  // A patch that's rejected changes nothing.
  claim if fails { identical(self, old self) }
  claim succeeds == ((old self).rejection(patch) is none)
  claim if succeeds {
    has_set_points(old @points, patch.vertices, @points)
      and has_set_triangles(old @triangles, patch.faces, @triangles)
      and @patch_count == old @patch_count
      and every number: Int {
        @held.has(number) == ((old @held).has(number) or number == patch.number)
      }
  }

  if @rejection(patch) is some(reason) { fail reason }
  set_points(edit @points, patch.vertices)
  set_triangles(edit @triangles, patch.faces)
  @held.add(patch.number)
}

fn set_points(edit points: [Point?], vertices: [Vertex]) {
  claim has_set_points(old points, vertices, points)

  for at, vertex in vertices {
    invariant has_set_points(old points, vertices[..at], points)

    points[vertex.id] = vertex.point
  }
}

fn set_triangles(edit triangles: [Triangle?], faces: [Face]) {
  claim has_set_triangles(old triangles, faces, triangles)

  for at, face in faces {
    invariant has_set_triangles(old triangles, faces[..at], triangles)

    triangles[face.id] = face.corners
  }
}

pub spec fn has_set_points(was: [Point?], vertices: [Vertex], now: [Point?]) -> Bool {
  now.size == was.size and every id in 0..now.size {
    (any vertex in vertices { vertex.id == id and now[id] == vertex.point })
      or (now[id] == was[id] and every vertex in vertices { vertex.id != id })
  }
}

pub spec fn has_set_triangles(was: [Triangle?], faces: [Face], now: [Triangle?]) -> Bool {
  now.size == was.size and every id in 0..now.size {
    (any face in faces { face.id == id and now[id] == face.corners })
      or (now[id] == was[id] and every face in faces { face.id != id })
  }
}

pub fn Replica.rejection(self, patch: Patch) -> Rejection? {
  if patch.number >= @patch_count { return :unknown_id }
  if patch.vertices.any(vertex => vertex.id >= @points.size) { return :unknown_id }
  if patch.faces.any(face => face.id >= @triangles.size) { return :unknown_id }
  if @held.has(patch.number) { return :repeated }
  if not patch.needs.all(need => @held.has(need)) { return :too_early }
  if not patch.faces.all(face => @can_draw(face, patch)) { return :bad_triangle }
  none
}

fn Replica.can_draw(self, face: Face, patch: Patch) -> Bool {
  face.has_distinct_corners()
    and face.corners.all(corner => @has_point(corner) or patch.adds_point(corner))
}

pub fn Replica.has_point(self, id: u32) -> Bool { id < @points.size and @points[id] is not none }

// Returns what it holds so far. Points keep their order, and are numbered again without the gaps,
// so the ids are the original ones once none is missing.
pub fn Replica.to_mesh(self) -> Mesh {
  var points = List<Point>(), new_ids = List<u32>()
  for slot in @points {
    new_ids.push(u32(points.size))
    if slot is some(point) { points.push(point) }
  }

  var triangles = List<Triangle>()
  for slot in @triangles {
    if slot is some([a, b, c]) { triangles.push([new_ids[a], new_ids[b], new_ids[c]]) }
  }

  Mesh { points, triangles }
}
