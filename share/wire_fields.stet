// The bytes of the simple fields: numbers, points, hashes and texts.
part of wire

spec fn signed_bytes(number: Int) -> List<u8> {
  leb128.encoding(if number >= 0 { 2 * number } else { -2 * number - 1 })
}

fn put_signed(edit out: List<u8>, number: Int) {
  claim out == old out + signed_bytes(number)

  leb128.put_zigzag(edit out, number)
}

fn read_signed(edit input: Cursor) -> Int {
  claim every number: Int {
    if (old input.rest).starts_with(signed_bytes(number)) {
      succeeds and result == number and old input.rest == signed_bytes(number) + input.rest
    }
  }

  input.zigzag_varint()
}

spec fn point_bytes(point: Point) -> List<u8> {
  signed_bytes(point.x) + signed_bytes(point.y) + signed_bytes(point.z)
}

fn put_point(edit out: List<u8>, point: Point) {
  claim out == old out + point_bytes(point)

  for coordinate in [point.x, point.y, point.z] { put_signed(edit out, coordinate) }
}

fn read_point(edit input: Cursor) -> Point {
  claim every point: Point {
    if (old input.rest).starts_with(point_bytes(point)) {
      succeeds and result == point and old input.rest == point_bytes(point) + input.rest
    }
  }

  Point {
    x: read_coordinate(edit input),
    y: read_coordinate(edit input),
    z: read_coordinate(edit input),
  }
}

fn read_coordinate(edit input: Cursor) -> Coordinate {
  claim every coordinate: Coordinate {
    if (old input.rest).starts_with(signed_bytes(coordinate)) {
      succeeds and result == coordinate and old input.rest == signed_bytes(coordinate) + input.rest
    }
  }

  Coordinate.of(read_signed(edit input)) else fail Malformed {}
}

fn read_digest(edit input: Cursor) -> Digest {
  claim every expected: Digest {
    if (old input.rest).starts_with(expected) {
      succeeds and result == expected and old input.rest == expected + input.rest
    }
  }

  var digest: Digest = [0; 32]
  digest.copy_from(input.bytes(digest.size))
  digest
}

fn read_u32(edit input: Cursor) -> u32 {
  claim every number: u32 {
    if (old input.rest).starts_with(leb128.encoding(number)) {
      succeeds and result == number and old input.rest == leb128.encoding(number) + input.rest
    }
  }

  u32.of(input.varint()) else fail Malformed {}
}

fn read_count(edit input: Cursor) -> Count {
  claim every count: Count {
    if (old input.rest).starts_with(leb128.encoding(count)) {
      succeeds and result == count and old input.rest == leb128.encoding(count) + input.rest
    }
  }

  Count.of(input.varint()) else fail Malformed {}
}

spec fn sized_bytes(bytes: [u8]) -> List<u8> { leb128.encoding(bytes.size) + bytes }

fn read_bytes(edit input: Cursor) -> List<u8> {
  claim every bytes: List<u8> {
    if (old input.rest).starts_with(sized_bytes(bytes)) {
      succeeds and result == bytes and old input.rest == sized_bytes(bytes) + input.rest
    }
  }

  input.length_prefixed()
}

fn read_text(edit input: Cursor) -> Text {
  claim every text: Text {
    if (old input.rest).starts_with(sized_bytes(text.bytes)) {
      succeeds and result == text and old input.rest == sized_bytes(text.bytes) + input.rest
    }
  }

  input.length_prefixed().utf8() else fail Malformed {}
}
