// One caller's progress through one sculpture.
import bitset { BitSet }
import /share/mesh { Point }
import /share/wire { BatchLimit }
import ./gallery { Exhibit }
import ./locator { Finished }
import ./schedule { has_gained, is_in_order, plan_batch }

pub type Download {
  pub readonly exhibit: read Exhibit,
  pub readonly held: BitSet,  // the patches that the caller has, or that are on their way to it
  pub readonly missing_count: Size,
  pub readonly last_batch: u32,  // The rough shape counts as batch 0.
  finished: Finished = Finished(),
}

// The download of a caller who is being sent the rough shape.
pub fn Download.start(exhibit: Exhibit) -> Download {
  Download {
    exhibit,
    held: BitSet.of([0]),
    missing_count: exhibit.sculpture.patches.size - 1,
    last_batch: 0,
  }
}

// Returns the numbers of the next batch's patches, and counts them as sent.
pub fn Download.next_batch(edit self, focus: Point, limit: BatchLimit) -> List<u32> {
  require @missing_count > 0
  claim is_in_order(@exhibit.sculpture.patches, old @held, result)
  claim has_gained(old @held, result, @held)
  claim 1 <= result.size <= limit and @missing_count == old @missing_count - result.size
  claim @last_batch == old @last_batch + 1

  wanted = @exhibit.locator.nearest_missing(focus, limit, @held, edit @finished)
  batch = plan_batch(@exhibit.sculpture, edit @held, wanted, limit)
  if batch.is_empty() {
    panic("the locator finds a refinement whenever one is missing")
  }

  @missing_count -= batch.size
  @last_batch += 1
  batch
}
