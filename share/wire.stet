// The messages that callers and the server exchange, and their bytes. Each starts with a letter
// that says what it is. Numbers are LEB128 varints.
import cursor { Cursor }
import leb128
import sha256 { Sha256 }
import ./mesh { Coordinate, Digest, Point, max_triangles }
import ./patch { Face, Patch, Vertex }

part wire_edition, wire_fields, wire_patch

pub const max_batch_size = 4096

// A collector takes a reply with more bytes than this to be damaged.
pub const max_reply_size = 4 << 20

// The most refinements that a caller wants in one batch.
pub type BatchLimit = Int where 1 <= it <= max_batch_size

pub type Sharpness = Int where 1 <= it <= 1_000_000

// It wants each refinement whose fineness from `focus` is below `sharpness`.
pub data View { focus: Point, sharpness: Sharpness }

pub type Request =
  | list
  | open(name: Text)
  | next(focus: Point, limit: BatchLimit)
  | sharpen(view: View, limit: BatchLimit)
  | quote(View)
  | resume(Bookmark)

pub type Reply =
  | catalog(List<Summary>)
  | rough(Summary, Patch)
  | batch(Batch)
  | complete
  | sharp(missing_count: u32)
  | quoted(count: u32)
  | resumed(missing_count: u32)
  | refused(Refusal)

// A collector sets aside memory for these, so they have a limit.
pub type Count = u32 where it <= max_triangles

pub data Summary {
  name: Text,
  point_count: Count,
  triangle_count: Count,
  patch_count: Count,
  digest: Digest,   // of the finished mesh
  edition: Digest,  // changes if any patch does
}

pub data Batch {
  number: u32,
  missing_count: u32,  // how many refinements are still to come
  patches: List<Patch>,
}

pub spec fn numbers_in(batch: Batch) -> List<u32> { batch.patches.map(patch => patch.number) }

// All that the server needs to carry on with a download, since it keeps nothing about old ones.
pub data Bookmark {
  name: Text,
  edition: Digest,
  last_batch: u32,
  held: List<u8>,  // a bitmap of the patches' numbers
}

// The server closes the connection after any of these.
pub type Refusal =
  | bad_request
  | damaged_request
  | unknown_model
  | nothing_open
  | other_edition
  | bad_bookmark
  | busy

pub data Malformed {}

// Each part of a message has a spec function that gives its bytes. Its writer claims to add those,
// and its reader claims that if they come next, it returns the same value and moves past them.
pub spec fn request_bytes(request: Request) -> List<u8> {
  match request {
    :list => ['L']
    :open(name) => ['O'] + sized_bytes(name.bytes)
    :next(focus, limit) => ['N'] + point_bytes(focus) + leb128.encoding(limit)
    :sharpen(view, limit) => ['V'] + view_bytes(view) + leb128.encoding(limit)
    :quote(view) => ['Q'] + view_bytes(view)
    :resume(bookmark) => ['R'] + bookmark_bytes(bookmark)
  }
}

pub fn Request.encode(self) -> List<u8> {
  claim result == request_bytes(self)

  var out = List<u8>()
  match self {
    :list => out.push('L')
    :open(name) => {
      out.push('O')
      cursor.put_length_prefixed(edit out, name)
    }
    :next(focus, limit) => {
      out.push('N')
      put_point(edit out, focus)
      leb128.put(edit out, u64(limit))
    }
    :sharpen(view, limit) => {
      out.push('V')
      put_view(edit out, view)
      leb128.put(edit out, u64(limit))
    }
    :quote(view) => {
      out.push('Q')
      put_view(edit out, view)
    }
    :resume(bookmark) => {
      out.push('R')
      put_bookmark(edit out, bookmark)
    }
  }

  out
}

pub fn Request.decode(body: [u8]) -> Request {
  claim every request: Request {
    if body == request_bytes(request) { succeeds and result == request }
  }

  read_whole(body, (edit input) => match input.u8() {
    'L' => Request.list
    'O' => Request.open(read_text(edit input))
    'N' => Request.next(
      read_point(edit input),
      BatchLimit.of(input.varint()) else fail Malformed {},
    )
    'V' => Request.sharpen(
      read_view(edit input),
      BatchLimit.of(input.varint()) else fail Malformed {},
    )
    'Q' => Request.quote(read_view(edit input))
    'R' => Request.resume(read_bookmark(edit input))
    else => fail Malformed {}
  })
}

// A request reads back as it was written.
pub proof fn request_reads_back(request: Request) {
  claim Request.decode(request.encode()) == request
}

pub spec fn reply_bytes(reply: Reply) -> List<u8> {
  match reply {
    :catalog(summaries) => ['C'] + summaries_bytes(summaries)
    :rough(summary, patch) => ['S'] + summary_bytes(summary) + patch_bytes(patch)
    :batch(batch) => ['B']
      + leb128.encoding(batch.number)
      + leb128.encoding(batch.missing_count)
      + patches_bytes(batch.patches)
    :complete => ['D']
    :sharp(missing_count) => ['E'] + leb128.encoding(missing_count)
    :quoted(count) => ['W'] + leb128.encoding(count)
    :resumed(missing_count) => ['A'] + leb128.encoding(missing_count)
    :refused(refusal) => ['X'] + sized_bytes(refusal.name.bytes)
  }
}

pub fn Reply.encode(self) -> List<u8> {
  claim result == reply_bytes(self)

  var out = List<u8>()
  match self {
    :catalog(summaries) => {
      out.push('C')
      put_summaries(edit out, summaries)
    }
    :rough(summary, patch) => {
      out.push('S')
      put_summary(edit out, summary)
      put_patch(edit out, patch)
    }
    :batch(batch) => {
      out.push('B')
      leb128.put(edit out, batch.number)
      leb128.put(edit out, batch.missing_count)
      put_patches(edit out, batch.patches)
    }
    :complete => out.push('D')
    :sharp(missing_count) => {
      out.push('E')
      leb128.put(edit out, missing_count)
    }
    :quoted(count) => {
      out.push('W')
      leb128.put(edit out, count)
    }
    :resumed(missing_count) => {
      out.push('A')
      leb128.put(edit out, missing_count)
    }
    :refused(refusal) => {
      out.push('X')
      cursor.put_length_prefixed(edit out, refusal.name)
    }
  }

  out
}

pub fn Reply.decode(body: [u8]) -> Reply {
  claim every reply: Reply {
    if body == reply_bytes(reply) { succeeds and result == reply }
  }

  read_whole(body, (edit input) => match input.u8() {
    'C' => Reply.catalog(read_summaries(edit input))
    'S' => Reply.rough(read_summary(edit input), read_patch(edit input))
    'B' => Reply.batch(Batch {
      number: read_u32(edit input),
      missing_count: read_u32(edit input),
      patches: read_patches(edit input),
    })
    'D' => Reply.complete
    'E' => Reply.sharp(read_u32(edit input))
    'W' => Reply.quoted(read_u32(edit input))
    'A' => Reply.resumed(read_u32(edit input))
    'X' => Reply.refused(Refusal.from_name(read_text(edit input)) else fail Malformed {})
    else => fail Malformed {}
  })
}

// A reply reads back as it was written.
pub proof fn reply_reads_back(reply: Reply) { claim Reply.decode(reply.encode()) == reply }

// Whether these bytes read as a reply with a rough shape until they run out, short of its end.
pub fn is_cut_rough_reply(bytes: [u8]) -> Bool {
  var input = cursor.new(bytes)
  {
    if input.u8() == 'S' { _ = (read_summary(edit input), read_patch(edit input)) }
    false
  } catch e {
    e is cursor.Error { kind: :truncated, .. }
  }
}

spec fn view_bytes(view: View) -> List<u8> {
  point_bytes(view.focus) + leb128.encoding(view.sharpness)
}

fn put_view(edit out: List<u8>, view: View) {
  claim out == old out + view_bytes(view)

  put_point(edit out, view.focus)
  leb128.put(edit out, u64(view.sharpness))
}

fn read_view(edit input: Cursor) -> View {
  claim every view: View {
    if (old input.rest).starts_with(view_bytes(view)) {
      succeeds and result == view and old input.rest == view_bytes(view) + input.rest
    }
  }

  View {
    focus: read_point(edit input),
    sharpness: Sharpness.of(input.varint()) else fail Malformed {},
  }
}

spec fn bookmark_bytes(bookmark: Bookmark) -> List<u8> {
  sized_bytes(bookmark.name.bytes)
    + bookmark.edition
    + leb128.encoding(bookmark.last_batch)
    + sized_bytes(bookmark.held)
}

fn put_bookmark(edit out: List<u8>, bookmark: Bookmark) {
  claim out == old out + bookmark_bytes(bookmark)

  cursor.put_length_prefixed(edit out, bookmark.name)
  out.extend(bookmark.edition)
  leb128.put(edit out, bookmark.last_batch)
  cursor.put_length_prefixed(edit out, bookmark.held)
}

fn read_bookmark(edit input: Cursor) -> Bookmark {
  claim every bookmark: Bookmark {
    if (old input.rest).starts_with(bookmark_bytes(bookmark)) {
      succeeds and result == bookmark and old input.rest == bookmark_bytes(bookmark) + input.rest
    }
  }

  Bookmark {
    name: read_text(edit input),
    edition: read_digest(edit input),
    last_batch: read_u32(edit input),
    held: read_bytes(edit input),
  }
}

spec fn summary_bytes(summary: Summary) -> List<u8> {
  sized_bytes(summary.name.bytes)
    + leb128.encoding(summary.point_count)
    + leb128.encoding(summary.triangle_count)
    + leb128.encoding(summary.patch_count)
    + summary.digest
    + summary.edition
}

fn put_summary(edit out: List<u8>, summary: Summary) {
  claim out == old out + summary_bytes(summary)

  cursor.put_length_prefixed(edit out, summary.name)
  leb128.put(edit out, summary.point_count)
  leb128.put(edit out, summary.triangle_count)
  leb128.put(edit out, summary.patch_count)
  out.extend(summary.digest)
  out.extend(summary.edition)
}

fn read_summary(edit input: Cursor) -> Summary {
  claim every summary: Summary {
    if (old input.rest).starts_with(summary_bytes(summary)) {
      succeeds and result == summary and old input.rest == summary_bytes(summary) + input.rest
    }
  }

  Summary {
    name: read_text(edit input),
    point_count: read_count(edit input),
    triangle_count: read_count(edit input),
    patch_count: read_count(edit input),
    digest: read_digest(edit input),
    edition: read_digest(edit input),
  }
}

spec fn summaries_bytes(summaries: [Summary]) -> List<u8> {
  leb128.encoding(summaries.size) + summaries.flat_map(summary_bytes)
}

fn put_summaries(edit out: List<u8>, summaries: [Summary]) {
  claim out == old out + summaries_bytes(summaries)

  leb128.put(edit out, u64(summaries.size))
  for at, summary in summaries {
    invariant out
      == old out + leb128.encoding(summaries.size) + summaries[..at].flat_map(summary_bytes)

    put_summary(edit out, summary)
  }
}

fn read_summaries(edit input: Cursor) -> List<Summary> {
  claim every summaries: List<Summary> {
    if (old input.rest).starts_with(summaries_bytes(summaries)) {
      succeeds and result == summaries and old input.rest == summaries_bytes(summaries) + input.rest
    }
  }

  count = input.varint_size()
  var found = List<Summary>()
  for at in 0..count {
    invariant every summaries: List<Summary> {
      if (old input.rest).starts_with(summaries_bytes(summaries)) {
        count == summaries.size
          and found == summaries[..at]
          and old input.rest
            == leb128.encoding(count) + summaries[..at].flat_map(summary_bytes) + input.rest
      }
    }

    found.push(read_summary(edit input))
  }

  found
}

spec fn patches_bytes(patches: [Patch]) -> List<u8> {
  leb128.encoding(patches.size) + patches.flat_map(patch_bytes)
}

fn put_patches(edit out: List<u8>, patches: [Patch]) {
  claim out == old out + patches_bytes(patches)

  leb128.put(edit out, u64(patches.size))
  for at, patch in patches {
    invariant out == old out + leb128.encoding(patches.size) + patches[..at].flat_map(patch_bytes)

    put_patch(edit out, patch)
  }
}

fn read_patches(edit input: Cursor) -> List<Patch> {
  claim every patches: List<Patch> {
    if (old input.rest).starts_with(patches_bytes(patches)) {
      succeeds and result == patches and old input.rest == patches_bytes(patches) + input.rest
    }
  }

  count = input.varint_size()
  var found = List<Patch>()
  for at in 0..count {
    invariant every patches: List<Patch> {
      if (old input.rest).starts_with(patches_bytes(patches)) {
        count == patches.size
          and found == patches[..at]
          and old input.rest
            == leb128.encoding(count) + patches[..at].flat_map(patch_bytes) + input.rest
      }
    }

    found.push(read_patch(edit input))
  }

  found
}

fn read_whole<T: Owned>(
  body: [u8],
  read_message: fn(edit Cursor) -> T fails Malformed | cursor.Error,
) -> T {
  var input = cursor.new(body)
  message = read_message(edit input) catch _ { fail Malformed {} }
  if not input.is_at_end() { fail Malformed {} }
  message
}
