// One caller's progress through one sculpture.
import bitset { BitSet }
import /share/held { count_at_start, count_missing, has_gained, is_in_order }
import /share/mesh { Point }
import /share/patch { Patch }
import /share/wire { BatchLimit, View, max_batch_size }
import ./gallery { Exhibit }
import ./locator { Finished, Locator, Rank }
import ./schedule { follows_goals, is_required_by, plan_batch, will_hold }
import ./views {
  count_after_batch, count_due, is_lowest_first, is_lowest_missing, is_sharp, is_wanted,
}

pub type Download {
  pub readonly exhibit: read Exhibit,
  pub readonly held: BitSet,  // the patches that the caller has, or that are on their way to it
  pub readonly missing_count: Size,
  pub readonly last_batch: u32,  // The rough shape counts as batch 0.
  finished_by_distance: Finished = Finished(),
  finished_by_fineness: Finished = Finished(),
}
  claim is_reachable(@exhibit.sculpture.patches, @held)
  claim @exhibit.by_distance.may_skip(@finished_by_distance, @held)
  claim @exhibit.by_fineness.may_skip(@finished_by_fineness, @held)
  claim @missing_count == count_missing(@held, @exhibit.sculpture.patches.size)
  claim @last_batch + @missing_count < @exhibit.sculpture.patches.size

// A caller holds the rough shape, only patches that exist, and all that those need.
pub spec fn is_reachable(patches: [Patch], held: BitSet) -> Bool {
  held.has(0) and every number: Int {
    if held.has(number) {
      0 <= number < patches.size and every need in patches[number].needs { held.has(need) }
    }
  }
}

// Each patch of the batch is the nearest refinement that the caller lacks at that point, or one
// that this requires.
pub spec fn is_nearest_first(patches: [Patch], held: BitSet, focus: Point, batch: [u32]) -> Bool {
  every at, number in batch {
    any goal: u32 {
      is_nearest_missing(patches, held, batch[..at], focus, goal)
        and is_required_by(patches, number, goal)
    }
  }
}

// Of two that are equally near, the coarser counts as nearer.
pub spec fn is_nearest_missing(
  patches: [Patch],
  held: BitSet,
  sent: [u32],
  focus: Point,
  goal: u32,
) -> Bool {
  goal < patches.size
    and not will_hold(held, sent, goal)
    and patches[goal].vertices is [nearest]
    and every other in patches {
      will_hold(held, sent, other.number) or every vertex in other.vertices {
        (focus.distance_squared(nearest.point), goal)
          <= (focus.distance_squared(vertex.point), other.number)
      }
    }
}

// The download of a caller who is being sent the rough shape.
pub fn Download.start(exhibit: Exhibit) -> Download {
  claim identical(result.exhibit, exhibit) and result.last_batch == 0
  claim every number: Int { result.held.has(number) == (number == 0) }

  held = BitSet.of([0])
  proof count_at_start(held, exhibit.sculpture.patches.size)  // This saves a long search.
  Download { exhibit, held, missing_count: exhibit.sculpture.patches.size - 1, last_batch: 0 }
}

// Carries on from what a caller says that it holds. Returns none if no download could have left it
// with that.
pub fn Download.resume(exhibit: Exhibit, take held: BitSet, last_batch: u32) -> Download? {
  claim (result is not none)
    == (is_reachable(exhibit.sculpture.patches, old held)
      and last_batch
        < exhibit.sculpture.patches.size - count_missing(old held, exhibit.sculpture.patches.size))
  claim if result is some(resumed) {
    identical(resumed.exhibit, exhibit)
      and identical(resumed.held, old held)
      and resumed.last_batch == last_batch
  }

  patches = exhibit.sculpture.patches
  if not held.has(0) or held.first_from(patches.size) is not none { return none }

  var missing_count: Size = 0
  for number, patch in patches {
    if not held.has(number) {
      missing_count += 1
    } else if not patch.needs.all(need => held.has(need)) {
      return none
    }
  }

  // Each batch after the rough shape has at least one refinement.
  if last_batch >= patches.size - missing_count { return none }
  Download { exhibit, held, missing_count, last_batch }
}

// Returns the numbers of the patches in the next nearest-first batch, and counts them as sent.
pub fn Download.next_batch(edit self, focus: Point, limit: BatchLimit) -> List<u32> {
  require @missing_count > 0
  claim is_in_order(@exhibit.sculpture.patches, old @held, result)
  claim is_nearest_first(@exhibit.sculpture.patches, old @held, focus, result)
  claim has_gained(old @held, result, @held)
  claim 1 <= result.size <= limit and @missing_count == old @missing_count - result.size
  claim @last_batch == old @last_batch + 1 and identical(@exhibit, old @exhibit)
  claim never panics except ["deep recursion"]
  claim terminates

  nearest = @exhibit.by_distance.nearest_missing(focus, limit, @held, edit @finished_by_distance)
  goals = nearest.map(rank => rank.1)

  // Something is missing, so the locator has found something, and the batch can't be empty.
  prove any site in @exhibit.by_distance.sites { not @held.has(site.patch) }

  batch = plan_batch(@exhibit.sculpture, edit @held, goals, limit)
  proof nearest_goals_come_first(@exhibit, old @held, focus, limit, nearest, goals, batch)

  @missing_count -= batch.size
  @last_batch += 1
  batch
}

// Returns the numbers of the patches in a view's next batch, and counts them as sent. If the view
// is sharp, there are none, and that doesn't count as a batch.
pub fn Download.sharpen(edit self, view: View, limit: BatchLimit) -> List<u32> {
  claim result.is_empty() == is_sharp(@exhibit, view, old @held)
  claim is_in_order(@exhibit.sculpture.patches, old @held, result)
  claim is_lowest_first(@exhibit, view, old @held, result)
  claim has_gained(old @held, result, @held)
  claim count_due(@exhibit, view, @held, 0) == count_due(@exhibit, view, old @held, 0) - result.size
  claim result.size <= limit and @missing_count == old @missing_count - result.size
  claim @last_batch == old @last_batch + min(result.size, 1) and identical(@exhibit, old @exhibit)
  claim never panics except ["deep recursion"]
  claim terminates

  nearest =
    @exhibit.by_fineness.nearest_missing(view.focus, limit, @held, edit @finished_by_fineness)
  wanted_count = nearest.find_where(rank => rank.0 >= view.sharpness) else nearest.size
  goals = nearest[..wanted_count].map(rank => rank.1)
  batch = plan_batch(@exhibit.sculpture, edit @held, goals, limit)
  proof stays_reachable(@exhibit.sculpture.patches, old @held, batch, @held)
  proof lowest_goals_come_first(@exhibit, old @held, view, limit, nearest, goals, batch)
  proof count_after_batch(@exhibit, view, old @held, batch, @held, 0)

  @missing_count -= batch.size
  if not batch.is_empty() { @last_batch += 1 }
  batch
}

proof fn stays_reachable(patches: [Patch], was: BitSet, batch: [u32], now: BitSet) {
  require is_reachable(patches, was), is_in_order(patches, was, batch), has_gained(was, batch, now)
  claim is_reachable(patches, now)
}

proof fn lowest_goals_come_first(
  exhibit: Exhibit,
  held: BitSet,
  view: View,
  limit: Int,
  nearest: [Rank],
  goals: [u32],
  batch: [u32],
) {
  require nearest.size <= max_batch_size,
    exhibit.by_fineness.has_found(nearest, view.focus, limit, held)
  require goals.size <= nearest.size
  require every turn, goal in goals { goal == nearest[turn].1 and nearest[turn].0 < view.sharpness }

  require follows_goals(exhibit.sculpture.patches, held, goals, batch)
  claim is_lowest_first(exhibit, view, held, batch)

  prove every at in 0..batch.size {
    every turn, goal in goals {
      if not will_hold(held, batch[..at], goal)
          and (every earlier in goals[..turn] { will_hold(held, batch[..at], earlier) }) {
        any site in exhibit.by_fineness.sites {
          site.patch == goal
            and is_wanted(site, view)
            and is_lowest_missing(exhibit, view, held, batch[..at], site)
        }
      }
    }
  } by {
    first_lacking_is_lowest(
      exhibit.by_fineness,
      held,
      batch[..at],
      view.focus,
      limit,
      nearest,
      turn,
    )
  }
}

proof fn nearest_goals_come_first(
  exhibit: Exhibit,
  held: BitSet,
  focus: Point,
  limit: Int,
  nearest: [Rank],
  goals: [u32],
  batch: [u32],
) {
  require nearest.size <= max_batch_size
  require held.has(0), exhibit.by_distance.has_found(nearest, focus, limit, held)
  require goals == nearest.map(rank => rank.1)
  require follows_goals(exhibit.sculpture.patches, held, goals, batch)
  claim is_nearest_first(exhibit.sculpture.patches, held, focus, batch)

  prove every at in 0..batch.size {
    every turn, goal in goals {
      if not will_hold(held, batch[..at], goal)
          and (every earlier in goals[..turn] { will_hold(held, batch[..at], earlier) }) {
        is_nearest_missing(exhibit.sculpture.patches, held, batch[..at], focus, goal)
      }
    }
  } by {
    first_lacking_is_nearest(exhibit, held, batch[..at], focus, limit, nearest, turn)
  }
}

// Of the refinements that the locator found, the first that's still lacking is the nearest of all.
proof fn first_lacking_is_nearest(
  exhibit: Exhibit,
  held: BitSet,
  sent: [u32],
  focus: Point,
  limit: Int,
  nearest: [Rank],
  turn: Int,
) {
  require nearest.size <= max_batch_size
  require held.has(0), exhibit.by_distance.has_found(nearest, focus, limit, held)
  require 0 <= turn < nearest.size, not will_hold(held, sent, nearest[turn].1)
  require every index in 0..turn { will_hold(held, sent, nearest[index].1) }
  claim is_nearest_missing(exhibit.sculpture.patches, held, sent, focus, nearest[turn].1)

  patches = exhibit.sculpture.patches
  (distance, goal) = nearest[turn]
  prove goal < patches.size
    and patches[goal].vertices is [vertex]
    and distance == focus.distance_squared(vertex.point)

  first_lacking_is_lowest(exhibit.by_distance, held, sent, focus, limit, nearest, turn)
  prove every number in 1..patches.size {
    will_hold(held, sent, patches[number].number)
      or (patches[number].vertices is [vertex]
        and nearest[turn] <= (focus.distance_squared(vertex.point), patches[number].number))
  }
}

// By either measure, it has the lowest rank of all that are lacking.
proof fn first_lacking_is_lowest(
  locator: Locator,
  held: BitSet,
  sent: [u32],
  focus: Point,
  limit: Int,
  nearest: [Rank],
  turn: Int,
) {
  require nearest.size <= max_batch_size, locator.has_found(nearest, focus, limit, held)
  require 0 <= turn < nearest.size
  require every index in 0..turn { will_hold(held, sent, nearest[index].1) }
  claim every site in locator.sites {
    will_hold(held, sent, site.patch) or nearest[turn] <= locator.rank_of(site, focus)
  }

  // Any other that's lacking was found later, or wasn't found since it comes after them all.
  prove every index in turn..nearest.size { nearest[turn] <= nearest[index] }
}
