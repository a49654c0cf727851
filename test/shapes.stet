// Measurements of meshes, for tests and scripts.
import /share/mesh { Point, Triangle }

// Returns true if each edge is used once in each direction, so there's no hole or seam.
pub fn is_closed(triangles: [Triangle]) -> Bool {
  var edges = Set<(u32, u32)>()
  for triangle in triangles {
    for at in 0..3 {
      if not edges.add((triangle[at], triangle[(at + 1) % 3])) { return false }
    }
  }

  edges.all(((from, to)) => from != to and edges.has((to, from)))
}

// The volume in liters, which is negative if the triangles face inward.
pub fn volume(points: [Point], triangles: [Triangle]) -> F64 {
  var total = 0.0
  for [a, b, c] in triangles {
    total += points[a].to_vector().dot(points[b].to_vector().cross(points[c].to_vector()))
  }

  total / 6e15
}
