// One caller's progress through one sculpture.
import bitset { BitSet }
import /share/mesh { Point }
import /share/patch { Patch }
import /share/wire { BatchLimit }
import ./gallery { Exhibit }
import ./locator { Finished }
import ./schedule { count_missing, has_gained, is_in_order, plan_batch }

pub type Download {
  pub readonly exhibit: read Exhibit,
  pub readonly held: BitSet,  // the patches that the caller has, or that are on their way to it
  pub readonly missing_count: Size,
  pub readonly last_batch: u32,  // The rough shape counts as batch 0.
  finished: Finished = Finished(),
}
  claim is_reachable(@exhibit.sculpture.patches, @held)
  claim @exhibit.locator.may_skip(@finished, @held)
  claim @missing_count == count_missing(@held, @exhibit.sculpture.patches.size)
  claim @last_batch + @missing_count < @exhibit.sculpture.patches.size

// A caller holds the rough shape, only patches that exist, and all that those need.
pub spec fn is_reachable(patches: [Patch], held: BitSet) -> Bool {
  held.has(0) and every number: Int {
    if held.has(number) {
      0 <= number < patches.size and every need in patches[number].needs { held.has(need) }
    }
  }
}

// The download of a caller who is being sent the rough shape.
pub fn Download.start(exhibit: Exhibit) -> Download {
  claim identical(result.exhibit, exhibit) and result.last_batch == 0
  claim every number: Int { result.held.has(number) == (number == 0) }

  Download {
    exhibit,
    held: BitSet.of([0]),
    missing_count: exhibit.sculpture.patches.size - 1,
    last_batch: 0,
  }
}

// Carries on from what a caller says that it holds. Returns none if no download could have left it
// with that.
pub fn Download.resume(exhibit: Exhibit, take held: BitSet, last_batch: u32) -> Download? {
  claim (result is not none)
    == (is_reachable(exhibit.sculpture.patches, old held)
      and last_batch
        < exhibit.sculpture.patches.size - count_missing(old held, exhibit.sculpture.patches.size))
  claim if result is some(resumed) {
    identical(resumed.exhibit, exhibit)
      and identical(resumed.held, old held)
      and resumed.last_batch == last_batch
  }

  patches = exhibit.sculpture.patches
  if not held.has(0) or held.first_from(patches.size) is not none { return none }

  var missing_count: Size = 0
  for number, patch in patches {
    if not held.has(number) {
      missing_count += 1
    } else if not patch.needs.all(need => held.has(need)) {
      return none
    }
  }

  // Each batch after the rough shape has at least one refinement.
  if last_batch >= patches.size - missing_count { return none }
  Download { exhibit, held, missing_count, last_batch }
}

// Returns the numbers of the next batch's patches, and counts them as sent.
pub fn Download.next_batch(edit self, focus: Point, limit: BatchLimit) -> List<u32> {
  require @missing_count > 0
  claim is_in_order(@exhibit.sculpture.patches, old @held, result)
  claim has_gained(old @held, result, @held)
  claim 1 <= result.size <= limit and @missing_count == old @missing_count - result.size
  claim @last_batch == old @last_batch + 1 and identical(@exhibit, old @exhibit)

  nearest = @exhibit.locator.nearest_missing(focus, limit, @held, edit @finished)
  wanted = nearest.map(rank => rank.1)
  batch = plan_batch(@exhibit.sculpture, edit @held, wanted, limit)
  if batch.is_empty() {
    panic("the locator finds a refinement whenever one is missing")
  }

  @missing_count -= batch.size
  @last_batch += 1
  batch
}
