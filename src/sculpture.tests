import /share/samples { face, gem, gem_patches, point }

expect Sculpture.of(gem(), gem_patches()) is not none
expect Sculpture.of(Mesh { points: [], triangles: [] }, []) is none

type Flaw =
  | wrong_number
  | needs_itself
  | moved_point
  | missing_point
  | missing_triangle
  | extra_triangle
  | repeated_corner
  | corner_that_comes_later
  | wrong_last_version
  | unordered_versions

test "patches with a flaw are refused" {
  var original = gem(), patches = gem_patches()
  match each(Flaw.all) {
    :wrong_number => patches[2].number = 3
    :needs_itself => patches[1].needs.push(1)
    :moved_point => patches[2].vertices[0].point.x += 1
    :missing_point => original.points.push(point(7, 7, 7))
    :missing_triangle => _ = patches[2].faces.pop()
    :extra_triangle => patches[2].faces.push(face(8, 5, 1, 2))
    :repeated_corner => patches[1].faces[0] = face(0, 0, 2, 2)
    :corner_that_comes_later => patches[1].faces[0] = face(0, 5, 2, 1)
    :wrong_last_version => patches[2].faces[0] = face(0, 5, 1, 2)
    // Patch 2 could come after this one, and undo it.
    :unordered_versions => {
      patches.push(Patch { number: 3, needs: [0], vertices: [], faces: [face(0, 1, 2, 3)] })
      original.triangles[0] = [1, 2, 3]
    }
  }

  expect Sculpture.of(original, patches) is none
}
