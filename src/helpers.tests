// What tests use to call the real server in a scene.
import server/scenarios { write_bytes }
import /share/frame
import /share/mesh { Mesh, Point }
import /share/wire { Batch, BatchLimit, Reply, Request }
import /test/shapes { is_closed }
import /test/viewer { Viewer }
import ./studio { Model }

pub const nose = Point { x: 0, y: -50_000, z: 400_000 }
pub const crown = Point { x: 0, y: 430_000, z: 0 }

pub type Break = dropped_connection | crash | shutdown

pub fn original(model: Model) -> Mesh { model.scan(1_000) }

pub fn framed(request: Request) -> List<u8> { frame.wrap(request.encode()) }

// Decodes bytes that have to be whole, undamaged frames.
pub fn replies_in(bytes: [u8]) -> List<Reply> {
  var replies = List<Reply>(), at = 0
  while bytes.be32(at) is some(size) {
    body = bytes[at + 4..at + 4 + size]
    expect bytes[at..at + size + 8] == frame.wrap(body)
    replies.push(Reply.decode(body))
    at += size + 8
  }

  expect at == bytes.size
  replies
}

// Sends a request on the named connection, which stays open, and returns the reply.
pub fn ask(connection: Str, request: Request) -> Reply {
  [reply] = replies_in(write_bytes(connection, framed(request), 1s).bytes())
    else panic("a request gets one reply")
  reply
}

pub fn open(connection: Str, model: Model) -> Viewer { Viewer(ask(connection, :open(model.name))) }

pub fn refine(connection: Str, edit viewer: Viewer, focus: Point, limit: BatchLimit) -> Batch {
  batch = viewer.add(ask(connection, :next(focus, limit)))
  expect is_closed(viewer.mesh().triangles)
  batch
}
