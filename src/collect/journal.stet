// The bytes of a kept download: a signature, a frame with the reply that brought the rough shape,
// and a frame for each batch. That has the edition and then the reply, since a batch doesn't say
// which model it's from.
import /share/frame
import /share/mesh { Digest }
import /share/patch { Patch }
import /share/wire { Batch, Reply, Summary, max_reply_size }
import /src/sculpture { Sculpture, is_part_of }
import ./progress { Progress, is_about }

pub const signature: [u8] = "kept sculpture 1\n".bytes

// The first byte is written last, so this is what a run leaves if it's killed before then.
pub const unbegun_signature: List<u8> = [0] + signature[1..]

// What a journal holds, up to any damage, and how many of its bytes that takes.
pub data Contents { progress: Progress, size: Size }

pub fn start_bytes(summary: Summary, rough: Patch) -> List<u8> {
  signature + frame.wrap(Reply.rough(summary, rough).encode())
}

pub fn batch_bytes(edition: Digest, take batch: Batch) -> List<u8> {
  frame.wrap(concat([edition, Reply.batch(batch).encode()]))
}

// Whether a run that was killed while it saved the rough shape could have left these bytes.
pub fn is_unbegun(bytes: [u8]) -> Bool {
  // It's never so if a batch is whole, wherever that is and whatever came of the bytes before it.
  claim every at: Size {
    if at > signature.size and has_frame_at(bytes, at) { not result }
  }

  rest = bytes.strip_prefix(unbegun_signature) else return unbegun_signature.starts_with(bytes)
  if not could_start_rough_frame(rest) { return false }

  // Damaged sizes and counts could make a batch read as more of the rough shape.
  for at in signature.size + 1..bytes.size {
    invariant every start: Size {
      if signature.size < start < at { not has_frame_at(bytes, start) }
    }

    if frame.first_in(bytes[at..]) is not none { return false }
  }

  true
}

spec fn has_frame_at(bytes: [u8], at: Size) -> Bool {
  at < bytes.size and any body: List<u8> {
    body.size < 1 << 32 and bytes[at..].starts_with(frame.frame_bytes(body))
  }
}

fn could_start_rough_frame(bytes: [u8]) -> Bool {
  size = bytes.be32(0) else return true
  if size > max_reply_size { return false }
  body = bytes.slice(4, 4 + Int(size)) else return wire.is_cut_rough_reply(bytes[4..])
  reply = Reply.decode(body) catch _ { return false }
  reply is :rough(_, _) and frame.wrap(body).starts_with(bytes)
}

// Each rough shape and batch that has been read so far was this sculpture's.
pub spec fn has_only_read(sculpture: Sculpture) -> Bool {
  every Reply.decode(_) returned reply { is_about(reply, sculpture) }
}

// Checks each batch as if the server had just sent it. Returns none if there's no sound rough
// shape.
pub fn replay(bytes: [u8]) -> Contents? {
  claim every sculpture: Sculpture {
    if has_only_read(sculpture) and result is some(found) {
      is_part_of(found.progress.replica, sculpture)
    }
  }

  // It only takes a batch that was saved with the rough shape's edition.
  claim before Progress.add(progress, added) {
    last read_batch(_, edition) returned some(found)
      and found.0 == added
      and edition == progress.summary.edition
  }

  var contents = try read_start(bytes)
  while read_batch(bytes[contents.size..], contents.progress.summary.edition)
      is some((batch, size)) {
    invariant every sculpture: Sculpture {
      if has_only_read(sculpture) { is_part_of(contents.progress.replica, sculpture) }
    }

    // A rejected batch may have been taken in part, so the only way back is from the start.
    contents.progress.add(batch) catch _ { return replay(bytes[..contents.size]) }
    contents.size += size
  }

  contents
}

fn read_start(bytes: [u8]) -> Contents? {
  claim before Reply.decode(saved) { bytes.starts_with(signature + frame.frame_bytes(saved)) }

  body = try frame.first_in(try bytes.strip_prefix(signature))
  :rough(summary, rough) = (Reply.decode(body) catch _ { return none }) else return none
  progress = Progress.open(summary.name, summary, rough) catch _ { return none }
  Contents { progress, size: signature.size + body.size + frame.overhead }
}

// Returns the batch that the bytes start with, and how many of them it takes.
fn read_batch(bytes: [u8], edition: Digest) -> (Batch, Size)? {
  claim before Reply.decode(saved) { bytes.starts_with(frame.frame_bytes(edition[..] + saved)) }
  claim if result is some(found) {
    last Reply.decode returned :batch(saved) and saved == found.0
  }

  body = try frame.first_in(bytes)
  message = try body.strip_prefix(edition)
  :batch(batch) = (Reply.decode(message) catch _ { return none }) else return none
  (batch, body.size + frame.overhead)
}
