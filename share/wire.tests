import ./samples { gem_patches, point }

test "a request reads back, and no part of one does" (request: Request) {
  body = request.encode()
  expect Request.decode(body) == request
  for size in 0..body.size { expect Request.decode(body[..size]) fails Malformed {} }
  expect Request.decode(body + [0]) fails Malformed {}
}

test "a reply reads back, and no part of one does" (reply: Reply) {
  body = reply.encode()
  expect Reply.decode(body) == reply
  for size in 0..body.size { expect Reply.decode(body[..size]) fails Malformed {} }
  expect Reply.decode(body + [0]) fails Malformed {}
}

test "no bytes make a decoder panic" (kind: u8, rest: List<u8>) {
  _ = Request.decode([kind] + rest) catch _ {}
  _ = Reply.decode([kind] + rest) catch _ {}
}

// These bytes were worked out by hand from PROTOCOL.md, since other people's programs rely on it.
test "requests have the documented bytes" {
  expect Request.list.encode() == "L"
  expect Request.open("head").encode() == concat(["O", [4], "head"])
  expect Request.next(point(1, -2, 64), 300).encode() == ['N', 2, 3, 0x80, 1, 0xac, 2]

  bookmark = Bookmark { name: "gem", edition: [7; 32], last_batch: 1, held: [3] }
  expect Request.resume(bookmark).encode() == concat(["R", [3], "gem", bookmark.edition, [1, 1, 3]])
}

test "replies have the documented bytes" {
  summary = Summary {
    name: "gem",
    point_count: 6,
    triangle_count: 8,
    patch_count: 3,
    digest: [1; 32],
    edition: [2; 32],
  }

  summary_bytes = concat([[3], "gem", [6, 8, 3], summary.digest, summary.edition])
  patch = gem_patches()[2]
  patch_bytes = concat([
    [2],
    [2, 0, 2],                                 // It needs 0 and 1.
    [1, 10, 10, 2, 5],                         // Point 5 is at (5, 1, -3).
    [3, 0, 0, 5, 1, 12, 8, 9, 4, 2, 6, 7, 1],  // Triangles 0, 6 and 7 are 5 2 1, 5 0 2 and 5 1 0.
  ])

  expect Reply.catalog([summary]).encode() == concat(["C", [1], summary_bytes])
  expect Reply.rough(summary, patch).encode() == concat(["S", summary_bytes, patch_bytes])
  expect Reply.batch(Batch { number: 4, missing_count: 9, patches: [patch] }).encode()
    == concat(["B", [4, 9, 1], patch_bytes])
  expect Reply.complete.encode() == "D"
  expect Reply.resumed(9).encode() == ['A', 9]
  expect Reply.refused(:busy).encode() == concat(["X", [4], "busy"])
}
