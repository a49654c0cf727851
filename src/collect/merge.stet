// Merges the points that rounding has put in the same place.
import /share/mesh { Mesh, Point, Triangle, has_sound_triangles, is_sound }

// Keeps the first of each set of equal points. A triangle that's left with fewer than three
// distinct corners has no area, and is left out.
pub fn merge_equal_points(mesh: Mesh) -> Mesh {
  proved require has_sound_triangles(mesh)
  claim is_merging_of(result, mesh)
  claim has_no_repeats(result.points) and has_sound_triangles(result)

  var ids = Map<Point, u32>(), points = List<Point>(), new_ids = List<u32>()
  for at, point in mesh.points {
    invariant points == firsts(mesh.points[..at]) and has_no_repeats(points)
    invariant every known, id in ids { id < points.size and points[id] == known }
    invariant every known in points { ids.has(known) }
    invariant new_ids.size == at
      and every old_id, id in new_ids { id < points.size and points[id] == mesh.points[old_id] }

    id = ids.get_or_insert(point, u32(points.size))
    if id == points.size { points.push(point) }
    new_ids.push(id)
  }

  var triangles = List<Triangle>()
  for at, corners in mesh.triangles {
    invariant every kept in triangles { is_sound(kept, points.size) }
    invariant places(points, triangles)
      == places(mesh.points, mesh.triangles[..at]).filter(is_spread)

    (a, b, c) = (new_ids[corners[0]], new_ids[corners[1]], new_ids[corners[2]])
    if a != b and b != c and a != c { triangles.push([a, b, c]) }
  }

  Mesh { points, triangles }
}

// The points are the first of each, in order. So are the triangles whose corners are in three
// different places, and each corner is where it was.
pub spec fn is_merging_of(merged: Mesh, mesh: Mesh) -> Bool {
  merged.points == firsts(mesh.points)
    and places(merged.points, merged.triangles)
      == places(mesh.points, mesh.triangles).filter(is_spread)
}

pub spec fn has_no_repeats(points: [Point]) -> Bool {
  every i in 0..points.size {
    every j in 0..i { points[i] != points[j] }
  }
}

spec fn firsts(points: [Point]) -> [Point] {
  claim every point: Point { result.has(point) == points.has(point) }

  last = points.last() else return []
  earlier = points[..points.size - 1]
  if earlier.has(last) { firsts(earlier) } else { firsts(earlier) + [last] }
}

// Where each triangle's corners are.
spec fn places(points: [Point], triangles: [Triangle]) -> [(Point?, Point?, Point?)] {
  triangles.map(corners => (points.get(corners[0]), points.get(corners[1]), points.get(corners[2])))
}

spec fn is_spread(place: (Point?, Point?, Point?)) -> Bool {
  (a, b, c) = place
  a != b and b != c and a != c
}
