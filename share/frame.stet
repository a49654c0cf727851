// Every message travels in a frame: the size of its body, the body, and the body's CRC-32. Both
// numbers have four bytes, with the highest first.
import crc
import server/listener

pub type Error = too_large | damaged

// How much larger a frame is than its body.
pub const overhead = 8

pub spec fn frame_bytes(body: [u8]) -> List<u8> {
  big_endian_bytes(body.size, 4) + body + big_endian_bytes(crc.crc32_of(0, body), 4)
}

pub fn wrap(body: [u8]) -> List<u8> {
  claim result == frame_bytes(body)

  var frame = List<u8>()
  frame.put_be32(u32(body.size))
  frame.extend(body)
  frame.put_be32(crc.crc32(0, body))
  frame
}

// Returns the body of the next frame, once all of it has arrived and passed its check.
pub fn read(edit connection: listener.Connection, max_size: Size) -> List<u8> {
  // What it took from the connection is exactly the frame of what it returns, CRC included.
  claim if succeeds {
    connection.consumed == old connection.consumed + frame_bytes(result)
  }

  // It only calls a frame damaged if it is.
  claim if fails Error.damaged {
    every sent: List<u8> {
      connection.consumed != old connection.consumed + frame_bytes(sent)
    }
  }

  size = read_number(edit connection)
  if size > max_size { fail Error.too_large }
  body = connection.read_exact(size)
  if read_number(edit connection) != crc.crc32(0, body) { fail Error.damaged }
  body
}

// Returns the body of the frame that the bytes start with, if it's whole and passes its check.
pub fn first_in(bytes: [u8]) -> [u8]? {
  claim if result is some(found) { bytes.starts_with(frame_bytes(found)) }
  claim every sent: List<u8> {
    if sent.size < 1 << 32 and bytes.starts_with(frame_bytes(sent)) { result is not none }
  }

  end = 4 + Int(try bytes.be32(0))
  body = try bytes.slice(4, end)
  if bytes.be32(end) == crc.crc32(0, body) { body } else { none }
}

fn read_number(edit connection: listener.Connection) -> u32 {
  claim if succeeds {
    connection.consumed == old connection.consumed + big_endian_bytes(result, 4)
  }

  connection.read_exact(4).be32(0) else panic("four bytes were read")
}

// 0xcbf43926 is the standard check value of CRC-32.
expect wrap("123456789") == concat([[0, 0, 0, 9], "123456789", [0xcb, 0xf4, 0x39, 0x26]])
