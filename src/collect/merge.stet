// Merges the points that rounding has put in the same place.
import /share/mesh { Mesh, Point, Triangle }

// Keeps the first of each set of equal points. A triangle that's left with fewer than three
// distinct corners has no area, and is left out.
pub fn merge_equal_points(mesh: Mesh) -> Mesh {
  var ids = Map<Point, u32>(), points = List<Point>(), new_ids = List<u32>()
  for point in mesh.points {
    id = ids.get_or_insert(point, u32(points.size))
    if id == points.size { points.push(point) }
    new_ids.push(id)
  }

  var triangles = List<Triangle>()
  for corners in mesh.triangles {
    (a, b, c) = (new_ids[corners[0]], new_ids[corners[1]], new_ids[corners[2]])
    if a != b and b != c and a != c { triangles.push([a, b, c]) }
  }

  Mesh { points, triangles }
}
