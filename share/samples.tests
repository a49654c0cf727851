// A small model that's written out by hand: a tetrahedron, with a point added on one side,
// and then another beside that.
import ./mesh { Coordinate, Mesh, Point }
import ./patch { Face, Patch, Vertex }
import ./wire { Summary, edition_of }

pub fn point(x: Coordinate, y: Coordinate, z: Coordinate) -> Point { Point { x, y, z } }

pub fn face(id: u32, a: u32, b: u32, c: u32) -> Face { Face { id, corners: [a, b, c] } }

pub fn gem() -> Mesh {
  Mesh {
    points: [
      point(3, 3, -3),
      point(0, 0, 0),
      point(9, 0, 0),
      point(0, 9, 0),
      point(0, 0, 9),
      point(5, 1, -3),
    ],
    triangles: [
      [5, 2, 1],
      [1, 2, 4],
      [2, 3, 4],
      [3, 1, 4],
      [0, 1, 3],
      [0, 3, 2],
      [5, 0, 2],
      [5, 1, 0],
    ],
  }
}

pub fn gem_patches() -> List<Patch> {
  vertices = List.filled_by(6, id => Vertex { id: u32(id), point: gem().points[id] })
  rough = [face(0, 3, 2, 1), face(1, 1, 2, 4), face(2, 2, 3, 4), face(3, 3, 1, 4)]
  first = [face(0, 0, 2, 1), face(4, 0, 1, 3), face(5, 0, 3, 2)]
  second = [face(0, 5, 2, 1), face(6, 5, 0, 2), face(7, 5, 1, 0)]
  [
    Patch { number: 0, needs: [], vertices: vertices[1..5], faces: rough },
    Patch { number: 1, needs: [0], vertices: [vertices[0]], faces: first },
    Patch { number: 2, needs: [0, 1], vertices: [vertices[5]], faces: second },
  ]
}

pub const gem_summary = Summary {
  name: "gem",
  point_count: 6,
  triangle_count: 8,
  patch_count: 3,
  digest: gem().digest(),
  edition: edition_of(gem_patches()),
}

// Each triangle uses the last points, which a search from the front would find last.
pub fn large_patch(point_count: Size, triangle_count: Size) -> Patch {
  last = u32(point_count - 1)
  Patch {
    number: 0,
    needs: [],
    vertices: List.filled_by(point_count, id => Vertex { id: u32(id), point: point(0, 0, 0) }),
    faces: List.filled_by(triangle_count, id => face(u32(id), last - 2, last - 1, last)),
  }
}
