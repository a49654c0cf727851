// A caller's copy of one model, for tests and scripts that talk to the server themselves. It's
// separate from collect's Progress, so that each can be checked against the other.
import /share/bitmap
import /share/mesh { Mesh }
import /share/replica { Replica }
import /share/wire { Batch, Bookmark, Reply, Summary }

pub data Viewer { summary: Summary, replica: Replica, last_batch: u32 }

// Starts with the reply to a request that opened a model.
pub fn Viewer.new(reply: Reply) -> Viewer {
  :rough(summary, rough) = reply else panic("no rough shape")
  var replica = Replica(summary.patch_count, summary.point_count, summary.triangle_count)
  replica.apply(rough)
  Viewer { summary, replica, last_batch: 0 }
}

// Checks and applies a reply that has to be the next batch.
pub fn Viewer.add(edit self, take reply: Reply) -> Batch {
  :batch(batch) = take reply else panic("no batch")
  if batch.number != @last_batch + 1 { panic("a batch has the wrong number") }
  for patch in batch.patches { @replica.apply(patch) }
  if batch.missing_count != @missing_count() { panic("a batch is wrong about what's missing") }
  @last_batch = batch.number
  batch
}

pub fn Viewer.missing_count(self) -> Int { @replica.patch_count - @replica.held.count() }

pub fn Viewer.mesh(self) -> Mesh { @replica.to_mesh() }

pub fn Viewer.has_original(self) -> Bool { @mesh().digest() == @summary.digest }

pub fn Viewer.bookmark(self) -> Bookmark {
  held = bitmap.encode(@replica.held)
  Bookmark { name: @summary.name, edition: @summary.edition, last_batch: @last_batch, held }
}
