import /share/samples { gem_patches, gem_summary, large_patch }

// Work that grew with the product of any two of these sizes would run out of a test's steps.
const huge = 400_000

test "replies are taken quickly, however long each of their lists is" {
  summary = Summary {
    name: "heap",
    point_count: 2 * huge,
    triangle_count: huge,
    patch_count: huge + 2,
    digest: [0; 32],
    edition: [0; 32],
  }

  // The last refinement needs all the others, and replaces each triangle with one of new points.
  var last = large_patch(2 * huge, huge)
  last.number = huge
  last.needs = List.filled_by(huge, number => u32(number))
  last.vertices.remove_range(0, huge)
  others = last.needs[1..].map(number => Patch { number, needs: [0], vertices: [], faces: [] })
  batch = Batch { number: 1, missing_count: 1, patches: others + [last] }
  expect Reply.decode(Reply.batch(batch).encode()) == :batch(batch)

  var progress = Progress.open("heap", summary, large_patch(huge, huge))
  progress.add(batch)
  expect progress.checked_mesh().triangles == last.faces.map(face => face.corners)
}

test "a quote can't be for more than is missing, or vouch for a wrong copy" {
  is_right = each(true, false)
  summary = if is_right { gem_summary } else { Summary { ..gem_summary, digest: [0; 32] } }
  var progress = Progress.open("gem", summary, gem_patches()[0])
  expect progress.checked_quote(:quoted(2)) == 2
  expect progress.checked_quote(each(Reply.quoted(3), Reply.sharp(2))) fails _

  progress.add(Batch { number: 1, missing_count: 0, patches: gem_patches()[1..] })
  if is_right {
    expect progress.checked_quote(:quoted(0)) == 0
  } else {
    expect progress.checked_quote(:quoted(0)) fails _
  }
}
