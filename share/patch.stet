// A model is sent in numbered patches. Patch 0 is the rough shape. Each of the others is a
// refinement, which undoes one merge: it brings back a point, and sets the triangles around it.
import ./mesh { Point, Triangle }

pub data Patch {
  number: u32,
  needs: List<u32>,  // the patches that this one depends on
  vertices: List<Vertex>,
  faces: List<Face>,
}

pub data Vertex { id: u32, point: Point }

// It replaces any triangle that has the same id.
pub data Face { id: u32, corners: Triangle }

pub fn Patch.adds_point(self, id: Int) -> Bool { @vertices.any(vertex => vertex.id == id) }

pub fn Patch.sets_triangle(self, id: Int) -> Bool { @faces.any(face => face.id == id) }

pub fn Face.has_distinct_corners(self) -> Bool {
  @corners[0] != @corners[1] and @corners[1] != @corners[2] and @corners[0] != @corners[2]
}
