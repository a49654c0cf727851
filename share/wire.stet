// The messages that callers and the server exchange, and their bytes. Each starts with a letter
// that says what it is. Numbers are LEB128 varints.
import cursor { Cursor }
import leb128

pub type Request = list

pub type Reply = catalog(List<Summary>) | refused(Refusal)

pub data Summary { name: Text, point_count: u32, triangle_count: u32 }

// The server closes the connection after any of these.
pub type Refusal = bad_request | damaged_request | busy

pub data Malformed {}

pub fn Request.encode(self) -> List<u8> {
  var out = List<u8>()
  match self {
    :list => out.push('L')
  }

  out
}

pub fn Request.decode(body: [u8]) -> Request {
  read_whole(body, (edit input) => match input.u8() {
    'L' => Request.list
    else => fail Malformed {}
  })
}

pub fn Reply.encode(self) -> List<u8> {
  var out = List<u8>()
  match self {
    :catalog(summaries) => {
      out.push('C')
      put_list(edit out, summaries, put_summary)
    }
    :refused(refusal) => {
      out.push('X')
      cursor.put_length_prefixed(edit out, refusal.name)
    }
  }

  out
}

pub fn Reply.decode(body: [u8]) -> Reply {
  read_whole(body, (edit input) => match input.u8() {
    'C' => Reply.catalog(read_list(edit input, read_summary))
    'X' => Reply.refused(Refusal.from_name(read_text(edit input)) else fail Malformed {})
    else => fail Malformed {}
  })
}

fn put_summary(edit out: List<u8>, summary: Summary) {
  cursor.put_length_prefixed(edit out, summary.name)
  leb128.put(edit out, summary.point_count)
  leb128.put(edit out, summary.triangle_count)
}

fn read_summary(edit input: Cursor) -> Summary {
  Summary {
    name: read_text(edit input),
    point_count: read_u32(edit input),
    triangle_count: read_u32(edit input),
  }
}

fn put_list<T>(edit out: List<u8>, items: [T], put_item: fn(edit List<u8>, T)) {
  leb128.put(edit out, u64(items.size))
  for item in items { put_item(edit out, item) }
}

// The list grows as its items are read, so a false count can't make it take much memory.
fn read_list<T: Owned, E>(edit input: Cursor, read_item: fn(edit Cursor) -> T fails E) -> List<T> {
  var items = List<T>()
  for _ in 0..input.varint_size() { items.push(read_item(edit input)) }
  items
}

fn read_u32(edit input: Cursor) -> u32 { u32.of(input.varint()) else fail Malformed {} }

fn read_text(edit input: Cursor) -> Text { input.length_prefixed().utf8() else fail Malformed {} }

fn read_whole<T: Owned>(
  body: [u8],
  read_message: fn(edit Cursor) -> T fails Malformed | cursor.Error,
) -> T {
  var input = cursor.new(body)
  message = read_message(edit input) catch _ { fail Malformed {} }
  if not input.is_at_end() { fail Malformed {} }
  message
}
