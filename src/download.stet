// One caller's progress through one sculpture.
import bitset { BitSet }
import /share/held {
  count_at_start, count_missing, has_gained, is_in_order, is_reachable, stays_reachable,
}
import /share/mesh { Point }
import /share/wire { BatchLimit, View }
import ./gallery { Exhibit }
import ./locator { Finished }
import ./nearest_first { is_nearest_first, nearest_goals_come_first }
import ./schedule { plan_batch }
import ./views { count_after_batch, count_due, is_lowest_first, is_sharp, lowest_goals_come_first }

pub type Download {
  pub readonly exhibit: read Exhibit,
  pub readonly held: BitSet,  // the patches that the caller has, or that are on their way to it
  pub readonly missing_count: Size,
  pub readonly last_batch: u32,  // The rough shape counts as batch 0.
  finished_by_distance: Finished = Finished(),
  finished_by_fineness: Finished = Finished(),
}
  claim is_reachable(@exhibit.sculpture.patches, @held)
  claim @exhibit.by_distance.may_skip(@finished_by_distance, @held)
  claim @exhibit.by_fineness.may_skip(@finished_by_fineness, @held)
  claim @missing_count == count_missing(@held, @exhibit.sculpture.patches.size)
  claim @last_batch + @missing_count < @exhibit.sculpture.patches.size

// The download of a caller who is being sent the rough shape.
pub fn Download.start(exhibit: Exhibit) -> Download {
  claim identical(result.exhibit, exhibit) and result.last_batch == 0
  claim every number: Int { result.held.has(number) == (number == 0) }

  held = BitSet.of([0])
  proof count_at_start(held, exhibit.sculpture.patches.size)  // This saves a long search.
  Download { exhibit, held, missing_count: exhibit.sculpture.patches.size - 1, last_batch: 0 }
}

// Carries on from what a caller says that it holds. Returns none if no download could have left it
// with that.
pub fn Download.resume(exhibit: Exhibit, take held: BitSet, last_batch: u32) -> Download? {
  claim (result is not none)
    == (is_reachable(exhibit.sculpture.patches, old held)
      and last_batch
        < exhibit.sculpture.patches.size - count_missing(old held, exhibit.sculpture.patches.size))
  claim if result is some(resumed) {
    identical(resumed.exhibit, exhibit)
      and identical(resumed.held, old held)
      and resumed.last_batch == last_batch
  }

  patches = exhibit.sculpture.patches
  if not held.has(0) or held.first_from(patches.size) is not none { return none }

  var missing_count: Size = 0
  for number, patch in patches {
    if not held.has(number) {
      missing_count += 1
    } else if not patch.needs.all(need => held.has(need)) {
      return none
    }
  }

  // Each batch after the rough shape has at least one refinement.
  if last_batch >= patches.size - missing_count { return none }
  Download { exhibit, held, missing_count, last_batch }
}

// Returns the numbers of the patches in the next nearest-first batch, and counts them as sent.
pub fn Download.next_batch(edit self, focus: Point, limit: BatchLimit) -> List<u32> {
  require @missing_count > 0
  claim is_in_order(@exhibit.sculpture.patches, old @held, result)
  claim is_nearest_first(@exhibit.sculpture.patches, old @held, focus, result)
  claim has_gained(old @held, result, @held)
  claim 1 <= result.size <= limit and @missing_count == old @missing_count - result.size
  claim @last_batch == old @last_batch + 1 and identical(@exhibit, old @exhibit)
  claim never panics except ["deep recursion"]
  claim terminates

  nearest = @exhibit.by_distance.nearest_missing(focus, limit, @held, edit @finished_by_distance)
  goals = nearest.map(rank => rank.1)

  // Something is missing, so the locator has found something, and the batch can't be empty.
  prove any site in @exhibit.by_distance.sites { not @held.has(site.patch) }

  batch = plan_batch(@exhibit.sculpture, edit @held, goals, limit)
  proof nearest_goals_come_first(@exhibit, old @held, focus, limit, nearest, goals, batch)

  @missing_count -= batch.size
  @last_batch += 1
  batch
}

// Returns the numbers of the patches in a view's next batch, and counts them as sent. If the view
// is sharp, there are none, and that doesn't count as a batch.
pub fn Download.sharpen(edit self, view: View, limit: BatchLimit) -> List<u32> {
  claim result.is_empty() == is_sharp(@exhibit, view, old @held)
  claim is_in_order(@exhibit.sculpture.patches, old @held, result)
  claim is_lowest_first(@exhibit, view, old @held, result)
  claim has_gained(old @held, result, @held)
  claim count_due(@exhibit, view, @held, 0) == count_due(@exhibit, view, old @held, 0) - result.size
  claim result.size <= limit and @missing_count == old @missing_count - result.size
  claim @last_batch == old @last_batch + min(result.size, 1) and identical(@exhibit, old @exhibit)
  claim never panics except ["deep recursion"]
  claim terminates

  nearest =
    @exhibit.by_fineness.nearest_missing(view.focus, limit, @held, edit @finished_by_fineness)
  wanted_count = nearest.find_where(rank => rank.0 >= view.sharpness) else nearest.size
  goals = nearest[..wanted_count].map(rank => rank.1)
  batch = plan_batch(@exhibit.sculpture, edit @held, goals, limit)
  proof stays_reachable(@exhibit.sculpture.patches, old @held, batch, @held)
  proof lowest_goals_come_first(@exhibit, old @held, view, limit, nearest, goals, batch)
  proof count_after_batch(@exhibit, view, old @held, batch, @held, 0)

  @missing_count -= batch.size
  if not batch.is_empty() { @last_batch += 1 }
  batch
}
