import ./samples { gem_patches, point }

test "a request reads back, and no part of one does" (request: Request) {
  body = request.encode()
  expect Request.decode(body) == request
  for size in 0..body.size { expect Request.decode(body[..size]) fails Malformed {} }
  expect Request.decode(body + [0]) fails Malformed {}
}

test "a reply reads back, and no part of one does" (reply: Reply) {
  body = reply.encode()
  expect Reply.decode(body) == reply
  for size in 0..body.size { expect Reply.decode(body[..size]) fails Malformed {} }
  expect Reply.decode(body + [0]) fails Malformed {}
}

test "no bytes make a decoder panic" (kind: u8, rest: List<u8>) {
  _ = Request.decode([kind] + rest) catch _ {}
  _ = Reply.decode([kind] + rest) catch _ {}
}

// These bytes were worked out by hand from PROTOCOL.md, since other people's programs rely on it.
test "requests have the documented bytes" {
  expect Request.list.encode() == "L"
  expect Request.open("head").encode() == concat(["O", [4], "head"])
  expect Request.next(point(1, -2, 64), 300).encode() == ['N', 2, 3, 0x80, 1, 0xac, 2]

  view = View { focus: point(1, -2, 64), sharpness: 1_000_000 }
  expect Request.sharpen(view, 300).encode() == ['V', 2, 3, 0x80, 1, 0xc0, 0x84, 0x3d, 0xac, 2]
  expect Request.quote(view).encode() == ['Q', 2, 3, 0x80, 1, 0xc0, 0x84, 0x3d]

  bookmark = Bookmark { name: "gem", edition: [7; 32], last_batch: 1, held: [3] }
  expect Request.resume(bookmark).encode() == concat(["R", [3], "gem", bookmark.edition, [1, 1, 3]])
}

test "replies have the documented bytes" {
  summary = Summary {
    name: "gem",
    point_count: 6,
    triangle_count: 8,
    patch_count: 3,
    digest: [1; 32],
    edition: [2; 32],
  }

  summary_bytes = concat([[3], "gem", [6, 8, 3], summary.digest, summary.edition])
  patch = gem_patches()[2]
  patch_bytes = concat([
    [2],
    [2, 0, 2],                                 // It needs 0 and 1.
    [1, 10, 10, 2, 5],                         // Point 5 is at (5, 1, -3).
    [3, 0, 0, 5, 1, 12, 8, 9, 4, 2, 6, 7, 1],  // Triangles 0, 6 and 7 are 5 2 1, 5 0 2 and 5 1 0.
  ])

  expect Reply.catalog([summary]).encode() == concat(["C", [1], summary_bytes])
  expect Reply.rough(summary, patch).encode() == concat(["S", summary_bytes, patch_bytes])
  expect Reply.batch(Batch { number: 4, missing_count: 9, patches: [patch] }).encode()
    == concat(["B", [4, 9, 1], patch_bytes])
  expect Reply.complete.encode() == "D"
  expect Reply.sharp(300).encode() == ['E', 0xac, 2]
  expect Reply.quoted(0).encode() == ['W', 0]
  expect Reply.resumed(9).encode() == ['A', 9]
  expect Reply.refused(:busy).encode() == concat(["X", [4], "busy"])
}

type Change =
  | number
  | need
  | one_more_need
  | one_less_need
  | point_id
  | x
  | y
  | z
  | one_more_point
  | triangle_id
  | first_corner
  | second_corner
  | third_corner
  | one_less_triangle
  | order_of_triangles
  | triangle_moved_to_another_patch
  | one_more_patch
  | one_less_patch
  | order_of_patches

test "the edition changes with every kind of change to a patch" {
  var patches = gem_patches()
  at = each(1, 2)
  match each(Change.all) {
    :number => patches[at].number += 1
    :need => patches[at].needs[0] += 1
    :one_more_need => patches[at].needs.push(0)
    :one_less_need => _ = patches[at].needs.pop()
    :point_id => patches[at].vertices[0].id += 1
    :x => patches[at].vertices[0].point.x *= -1
    :y => patches[at].vertices[0].point.y *= -1
    :z => patches[at].vertices[0].point.z *= -1
    :one_more_point => patches[at].vertices.push(Vertex { id: 0, point: point(0, 0, 0) })
    :triangle_id => patches[at].faces[2].id += 1
    :first_corner => patches[at].faces[2].corners[0] += 1
    :second_corner => patches[at].faces[2].corners[1] += 1
    :third_corner => patches[at].faces[2].corners[2] += 1
    :one_less_triangle => _ = patches[at].faces.pop()
    :order_of_triangles => patches[at].faces.swap(0, 1)
    :triangle_moved_to_another_patch => {
      moved = patches[at - 1].faces.remove(2)
      patches[at].faces.insert(0, moved)
    }
    :one_more_patch =>
      patches.insert(at + 1, Patch { number: 0, needs: [], vertices: [], faces: [] })
    :one_less_patch => _ = patches.remove(at)
    :order_of_patches => patches.swap(at - 1, at)
  }

  expect edition_of(patches) != edition_of(gem_patches())
}
