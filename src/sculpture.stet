// A scan, with patches that rebuild it in any order that respects their needs. The simplifier
// proposes the patches, and nothing is served unless they pass the checks here.
import bitset { BitSet }
import /share/mesh { Mesh, Triangle }
import /share/patch { Face, Patch }
import /share/replica { Replica }

pub type Sculpture { pub readonly original: Mesh, pub readonly patches: List<Patch> }
  claim @patches.size > 0
  claim every number in 0..@patches.size { is_well_formed(@original, @patches, number) }
  // Every point and every triangle is in some patch.
  claim every id in 0..@original.points.size {
    any patch in @patches { patch.adds_point(id) }
  }
  claim every id in 0..@original.triangles.size {
    any patch in @patches { patch.sets_triangle(id) }
  }
  // A triangle that isn't yet as it was in the scan is replaced by a patch that has to come later.
  claim every number, patch in @patches {
    every face in patch.faces {
      @original.triangles.get(face.id) == face.corners or is_replaced(@patches, number, face.id)
    }
  }

pub spec fn is_replaced(patches: [Patch], number: Int, triangle: Int) -> Bool {
  any later in patches {
    later.sets_triangle(triangle) and any need in later.needs { need == number }
  }
}

// The replica has the points of the patches that it holds, and all that those need. Each of its
// triangles is either as it was in the scan, or is still to be set by a patch that it lacks.
pub spec fn is_part_of(replica: Replica, sculpture: Sculpture) -> Bool {
  patches = sculpture.patches
  original = sculpture.original
  replica.patch_count == patches.size
    and replica.points.size == original.points.size
    and replica.triangles.size == original.triangles.size
    and (every number: Int {
      if replica.held.has(number) { 0 <= number < patches.size }
    })
    and (every number, patch in patches {
      if replica.held.has(number) {
        (every need in patch.needs { replica.held.has(need) }) and every vertex in patch.vertices {
          vertex.id < replica.points.size and replica.points[vertex.id] == vertex.point
        }
      }
    })
    and (every id, corners in original.triangles {
      replica.triangles[id] == corners
        or any number, patch in patches { not replica.held.has(number) and patch.sets_triangle(id) }
    })
}

pub fn Sculpture.of(take original: Mesh, take patches: List<Patch>) -> Sculpture? {
  claim if result is some(made) {
    made.original == old original and made.patches == old patches
  }

  if patches.is_empty() { return none }
  for number in 0..patches.size {
    if not is_well_formed(original, patches, number) { return none }
  }

  if not adds_every_point(original, patches) { return none }
  if not ends_with_original_triangles(original, patches) { return none }
  Sculpture { original, patches }
}

pub fn is_well_formed(original: Mesh, patches: [Patch], number: Size) -> Bool {
  require number < patches.size

  patch = patches[number]
  patch.number == number
    and patch.needs.all(need => need < number)
    and patch.vertices.all(vertex => original.points.get(vertex.id) == vertex.point)
    and patch.faces.all(face => face.id < original.triangles.size and face.has_distinct_corners())
    and patch.faces.all(face => face.corners.all(corner => is_supplied(corner, patch, patches)))
}

// Returns true if a collector is sure to have a point once it has `patch`.
fn is_supplied(point: u32, patch: Patch, patches: [Patch]) -> Bool {
  patch.adds_point(point)
    or patch.needs.any(need => need < patches.size and patches[need].adds_point(point))
}

fn adds_every_point(original: Mesh, patches: [Patch]) -> Bool {
  claim if result {
    every id in 0..original.points.size {
      any patch in patches { patch.adds_point(id) }
    }
  }

  var added = BitSet.new()
  for patch in patches {
    invariant every id: Int {
      if added.has(id) {
        any other in patches { other.adds_point(id) }
      }
    }

    for vertex in patch.vertices { added.add(vertex.id) }
  }

  every id in 0..original.points.size { added.has(id) }
}

// The corners that a patch gave to a triangle.
data Version { patch: Size, corners: Triangle }

// Replays the patches. Each that replaces a triangle has to need the one that last set it.
fn ends_with_original_triangles(original: Mesh, patches: [Patch]) -> Bool {
  claim if result {
    every id in 0..original.triangles.size {
      any patch in patches { patch.sets_triangle(id) }
    }
  }

  claim if result {
    every number, patch in patches {
      every face in patch.faces {
        original.triangles.get(face.id) == face.corners or is_replaced(patches, number, face.id)
      }
    }
  }

  var latest: List<Version?> = List.filled(original.triangles.size, none)
  for number, patch in patches {
    invariant is_tracked_below(latest, patches, number)

    for at, face in patch.faces {
      invariant latest.size == original.triangles.size and has_real_versions(latest, patches)
      invariant every done in patch.faces[..at] { is_tracked(latest, patches, number, done) }

      if latest[face.id] is some(last) and not patch.needs.any(need => need == last.patch) {
        return false
      }

      latest[face.id] = Version { patch: number, corners: face.corners }
    }
  }

  every id, corners in original.triangles { latest[id] is some(last) and last.corners == corners }
}

spec fn has_real_versions(latest: [Version?], patches: [Patch]) -> Bool {
  every id, slot in latest {
    slot is none or any patch in patches { patch.sets_triangle(id) }
  }
}

spec fn is_tracked_below(latest: [Version?], patches: [Patch], end: Int) -> Bool {
  every number, patch in patches {
    if number < end {
      every face in patch.faces { is_tracked(latest, patches, number, face) }
    }
  }
}

spec fn is_tracked(latest: [Version?], patches: [Patch], number: Int, face: Face) -> Bool {
  (face.id < latest.size
      and latest[face.id] is some(last)
      and last.patch == number
      and last.corners == face.corners)
    or is_replaced(patches, number, face.id)
}
