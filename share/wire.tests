test "a request reads back, and no part of one does" (request: Request) {
  body = request.encode()
  expect Request.decode(body) == request
  for size in 0..body.size { expect Request.decode(body[..size]) fails Malformed {} }
  expect Request.decode(body + [0]) fails Malformed {}
}

test "a reply reads back, and no part of one does" (reply: Reply) {
  body = reply.encode()
  expect Reply.decode(body) == reply
  for size in 0..body.size { expect Reply.decode(body[..size]) fails Malformed {} }
  expect Reply.decode(body + [0]) fails Malformed {}
}

test "no bytes make a decoder panic" (kind: u8, rest: List<u8>) {
  _ = Request.decode([kind] + rest) catch _ {}
  _ = Reply.decode([kind] + rest) catch _ {}
}
