// The bytes of a patch. Its ids tend to be close together, so each is written as its difference
// from the last one of its kind.
part of wire

pub spec fn patch_bytes(patch: Patch) -> List<u8> {
  leb128.encoding(patch.number)
    + needs_bytes(patch.needs)
    + vertices_bytes(patch.vertices)
    + faces_bytes(patch.faces, last_vertex(patch.vertices, patch.vertices.size))
}

fn put_patch(edit out: List<u8>, patch: Patch) {
  claim out == old out + patch_bytes(patch)

  leb128.put(edit out, patch.number)
  put_needs(edit out, patch.needs)
  put_vertices(edit out, patch.vertices)
  put_faces(edit out, patch.faces, patch.vertices.last()?.id else 0)
}

fn read_patch(edit input: Cursor) -> Patch {
  claim every patch: Patch {
    if (old input.rest).starts_with(patch_bytes(patch)) {
      succeeds and result == patch and old input.rest == patch_bytes(patch) + input.rest
    }
  }

  number = read_u32(edit input)
  needs = read_needs(edit input)
  vertices = read_vertices(edit input)
  faces = read_faces(edit input, vertices.last()?.id else 0)
  Patch { number, needs, vertices, faces }
}

// ## An id

spec fn id_bytes(id: Int, last: Int) -> List<u8> { signed_bytes(id - last) }

fn put_id(edit out: List<u8>, id: u32, last: u32) {
  claim out == old out + id_bytes(id, last)

  put_signed(edit out, Int(id) - last)
}

fn read_id(edit input: Cursor, last: u32) -> u32 {
  claim every expected: u32 {
    if (old input.rest).starts_with(id_bytes(expected, last)) {
      succeeds and result == expected and old input.rest == id_bytes(expected, last) + input.rest
    }
  }

  id = read_signed(edit input).checked_add(last) else fail Malformed {}
  u32.of(id) else fail Malformed {}
}

// ## The patches that it needs

spec fn needs_bytes(needs: [u32]) -> List<u8> {
  leb128.encoding(needs.size) + first_needs_bytes(needs, needs.size)
}

spec fn first_needs_bytes(needs: [u32], count: Int) -> List<u8> {
  if not 0 < count <= needs.size { return [] }
  first_needs_bytes(needs, count - 1) + id_bytes(needs[count - 1], last_need(needs, count - 1))
}

spec fn last_need(needs: [u32], count: Int) -> Int { needs.get(count - 1) else 0 }

fn put_needs(edit out: List<u8>, needs: [u32]) {
  claim out == old out + needs_bytes(needs)

  leb128.put(edit out, u64(needs.size))
  var last: u32 = 0
  for at, need in needs {
    invariant out == old out + leb128.encoding(needs.size) + first_needs_bytes(needs, at)
    invariant last == last_need(needs, at)

    put_id(edit out, need, last)
    last = need
  }
}

// Each list grows as its items are read, so a false count can't make it take much memory.
fn read_needs(edit input: Cursor) -> List<u32> {
  claim every needs: List<u32> {
    if (old input.rest).starts_with(needs_bytes(needs)) {
      succeeds and result == needs and old input.rest == needs_bytes(needs) + input.rest
    }
  }

  count = input.varint_size()
  var found = List<u32>()
  for at in 0..count {
    invariant found.size + input.rest.size < old input.rest.size
    invariant every needs: List<u32> {
      if (old input.rest).starts_with(needs_bytes(needs)) {
        count == needs.size
          and found == needs[..at]
          and old input.rest == leb128.encoding(count) + first_needs_bytes(needs, at) + input.rest
      }
    }

    proof needs_start_alike(at + 1, count)
    found.push(read_id(edit input, found.last() else 0))
  }

  found
}

proof fn needs_start_alike(count: Int, total: Int) {
  claim every needs: List<u32> {
    if count <= total <= needs.size {
      first_needs_bytes(needs, count).is_prefix_of(first_needs_bytes(needs, total))
    }
  }

  if total > 0 { needs_start_alike(count, total - 1) }
}

// ## Its points

spec fn vertices_bytes(vertices: [Vertex]) -> List<u8> {
  leb128.encoding(vertices.size) + first_vertices_bytes(vertices, vertices.size)
}

spec fn first_vertices_bytes(vertices: [Vertex], count: Int) -> List<u8> {
  if not 0 < count <= vertices.size { return [] }
  first_vertices_bytes(vertices, count - 1)
    + vertex_bytes(vertices[count - 1], last_vertex(vertices, count - 1))
}

spec fn last_vertex(vertices: [Vertex], count: Int) -> Int { vertices.get(count - 1)?.id else 0 }

spec fn vertex_bytes(vertex: Vertex, last: Int) -> List<u8> {
  id_bytes(vertex.id, last) + point_bytes(vertex.point)
}

fn put_vertices(edit out: List<u8>, vertices: [Vertex]) {
  claim out == old out + vertices_bytes(vertices)

  leb128.put(edit out, u64(vertices.size))
  var last: u32 = 0
  for at, vertex in vertices {
    invariant out == old out + leb128.encoding(vertices.size) + first_vertices_bytes(vertices, at)
    invariant last == last_vertex(vertices, at)

    put_id(edit out, vertex.id, last)
    put_point(edit out, vertex.point)
    last = vertex.id
  }
}

fn read_vertices(edit input: Cursor) -> List<Vertex> {
  claim every vertices: List<Vertex> {
    if (old input.rest).starts_with(vertices_bytes(vertices)) {
      succeeds and result == vertices and old input.rest == vertices_bytes(vertices) + input.rest
    }
  }

  count = input.varint_size()
  var found = List<Vertex>()
  for at in 0..count {
    invariant found.size + input.rest.size < old input.rest.size
    invariant every vertices: List<Vertex> {
      if (old input.rest).starts_with(vertices_bytes(vertices)) {
        count == vertices.size
          and found == vertices[..at]
          and old input.rest
            == leb128.encoding(count) + first_vertices_bytes(vertices, at) + input.rest
      }
    }

    proof vertices_start_alike(at + 1, count)
    found.push(read_vertex(edit input, found.last()?.id else 0))
  }

  found
}

fn read_vertex(edit input: Cursor, last: u32) -> Vertex {
  claim every vertex: Vertex {
    if (old input.rest).starts_with(vertex_bytes(vertex, last)) {
      succeeds and result == vertex and old input.rest == vertex_bytes(vertex, last) + input.rest
    }
  }

  Vertex { id: read_id(edit input, last), point: read_point(edit input) }
}

proof fn vertices_start_alike(count: Int, total: Int) {
  claim every vertices: List<Vertex> {
    if count <= total <= vertices.size {
      first_vertices_bytes(vertices, count).is_prefix_of(first_vertices_bytes(vertices, total))
    }
  }

  if total > 0 { vertices_start_alike(count, total - 1) }
}

// ## Its triangles

// `start` is the point's id that came last before the triangles.
spec fn faces_bytes(faces: [Face], start: Int) -> List<u8> {
  leb128.encoding(faces.size) + first_faces_bytes(faces, start, faces.size)
}

spec fn first_faces_bytes(faces: [Face], start: Int, count: Int) -> List<u8> {
  if not 0 < count <= faces.size { return [] }
  first_faces_bytes(faces, start, count - 1) + face_bytes(
    faces[count - 1],
    last_face(faces, count - 1),
    last_corner(faces, start, count - 1),
  )
}

spec fn last_face(faces: [Face], count: Int) -> Int { faces.get(count - 1)?.id else 0 }

spec fn last_corner(faces: [Face], start: Int, count: Int) -> Int {
  if faces.get(count - 1) is some(face) { face.corners[2] } else { start }
}

spec fn face_bytes(face: Face, last_id: Int, last_point: Int) -> List<u8> {
  [a, b, c] = face.corners
  id_bytes(face.id, last_id) + id_bytes(a, last_point) + id_bytes(b, a) + id_bytes(c, b)
}

fn put_faces(edit out: List<u8>, faces: [Face], start: u32) {
  claim out == old out + faces_bytes(faces, start)

  leb128.put(edit out, u64(faces.size))
  var last_id: u32 = 0, last_point = start
  for at, face in faces {
    invariant out == old out + leb128.encoding(faces.size) + first_faces_bytes(faces, start, at)
    invariant last_id == last_face(faces, at) and last_point == last_corner(faces, start, at)

    [a, b, c] = face.corners
    put_id(edit out, face.id, last_id)
    put_id(edit out, a, last_point)
    put_id(edit out, b, a)
    put_id(edit out, c, b)
    (last_id, last_point) = (face.id, c)
  }
}

fn read_faces(edit input: Cursor, start: u32) -> List<Face> {
  claim every faces: List<Face> {
    if (old input.rest).starts_with(faces_bytes(faces, start)) {
      succeeds and result == faces and old input.rest == faces_bytes(faces, start) + input.rest
    }
  }

  count = input.varint_size()
  var found = List<Face>(), last_id: u32 = 0, last_point = start
  for at in 0..count {
    invariant found.size + input.rest.size < old input.rest.size
    invariant every faces: List<Face> {
      if (old input.rest).starts_with(faces_bytes(faces, start)) {
        count == faces.size
          and found == faces[..at]
          and last_id == last_face(faces, at)
          and last_point == last_corner(faces, start, at)
          and old input.rest
            == leb128.encoding(count) + first_faces_bytes(faces, start, at) + input.rest
      }
    }

    proof faces_start_alike(start, at + 1, count)
    face = read_face(edit input, last_id, last_point)
    found.push(face)
    (last_id, last_point) = (face.id, face.corners[2])
  }

  found
}

fn read_face(edit input: Cursor, last_id: u32, last_point: u32) -> Face {
  claim every face: Face {
    if (old input.rest).starts_with(face_bytes(face, last_id, last_point)) {
      succeeds
        and result == face
        and old input.rest == face_bytes(face, last_id, last_point) + input.rest
    }
  }

  id = read_id(edit input, last_id)
  a = read_id(edit input, last_point)
  b = read_id(edit input, a)
  Face { id, corners: [a, b, read_id(edit input, b)] }
}

proof fn faces_start_alike(start: Int, count: Int, total: Int) {
  claim every faces: List<Face> {
    if count <= total <= faces.size {
      first_faces_bytes(faces, start, count).is_prefix_of(first_faces_bytes(faces, start, total))
    }
  }

  if total > 0 { faces_start_alike(start, count, total - 1) }
}
