// The file that --keep names, which holds a journal.
import error
import io
import /share/mesh { Digest }
import /share/patch { Patch }
import /share/wire { Batch, Summary }
import /src/sculpture { Sculpture, is_part_of }
import ./journal { has_only_read, signature, unbegun_signature }
import ./progress { Progress }

// It's locked against other runs until it's dropped. Anything after `sound_size` is damage.
pub type KeptFile { file: io.File, sound_size: Size }

// Also returns what the file holds of this model.
pub fn KeptFile.open(path: Path, name: Str) -> (KeptFile, Progress?) {
  claim if succeeds and result.1 is some(held) {
    held.summary.name == name and every sculpture: Sculpture {
      if has_only_read(sculpture) { is_part_of(held.replica, sculpture) }
    }
  }

  // It only starts afresh on what a killed run could have left.
  claim if succeeds and result.1 is none {
    last io.File.read_exact returned some(held) and journal.is_unbegun(held)
  }

  file = io.open_to_write(path)
  file.lock(wait: 0s) catch io.Error { reason: :busy, .. } {
    fail error.other("{path} is in use by another run")
  }

  // Some other file may be too large to read.
  opening = file.read_exact(0, min(file.size(), signature.size)) else fail file.error(:changed)
  if opening != signature and not unbegun_signature.starts_with(opening) { fail unrecognized(path) }

  bytes = file.read_exact(0, file.size()) else fail file.error(:changed)  // A device has no end.
  if journal.is_unbegun(bytes) { return (KeptFile { file, sound_size: 0 }, none) }
  contents = journal.replay(bytes) else fail unrecognized(path)
  held_name = contents.progress.summary.name
  if held_name != name { fail error.other("{path} holds another model, {held_name}") }
  if contents.size < bytes.size {
    count = contents.progress.last_batch
    Log.line("{path} is cut short or damaged after batch {count}, so the rest of it isn't used")
  }

  (KeptFile { file, sound_size: contents.size }, take contents.progress)
}

fn unrecognized(path: Path) -> error.Error {
  error.other("{path} can't be recognized as a kept download")
}

pub fn KeptFile.begin(edit self, summary: Summary, rough: Patch) {
  bytes = journal.start_bytes(summary, rough)
  @file.resize(0)
  @file.write_at(1, bytes[1..])
  @file.write_at(0, bytes[..1])  // Until now, the journal is unbegun.
  @sound_size = bytes.size
  @sync()
}

pub fn KeptFile.cut_damage(self) {
  if @file.size() > @sound_size { @file.resize(@sound_size) }
}

// The batch then survives a kill. It isn't synced, which would be slow for small ones, and what a
// power cut loses can be fetched again.
pub fn KeptFile.add(edit self, edition: Digest, take batch: Batch) {
  bytes = journal.batch_bytes(edition, batch)
  @file.write_at(@sound_size, bytes)
  @sound_size += bytes.size
}

pub fn KeptFile.sync(self) { @file.sync() }
