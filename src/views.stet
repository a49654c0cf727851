// What a view wants of an exhibit, in what order, and how many refinements that takes.
import bitset { BitSet }
import /share/held { has_gained, is_in_order, is_reachable, will_hold }
import /share/wire { View, max_batch_size }
import ./gallery { Exhibit }
import ./locator { Rank, Site, first_lacking_is_lowest }
import ./measure { fineness }
import ./schedule { follows_goals, is_required_by }

pub fn fineness_of(site: Site, view: View) -> Int {
  fineness(view.focus.distance_squared(site.point), site.size_squared)
}

pub fn is_wanted(site: Site, view: View) -> Bool { fineness_of(site, view) < view.sharpness }

pub spec fn is_sharp(exhibit: Exhibit, view: View, held: BitSet) -> Bool {
  every site in exhibit.by_fineness.sites {
    if is_wanted(site, view) { held.has(site.patch) }
  }
}

// The view wants this patch, or one that requires it.
pub spec fn is_due(exhibit: Exhibit, view: View, number: Int) -> Bool {
  any site in exhibit.by_fineness.sites {
    is_wanted(site, view) and is_required_by(exhibit.sculpture.patches, number, site.patch)
  }
}

// How many of the patches from `start` on are due, and aren't held.
pub spec fn count_due(exhibit: Exhibit, view: View, held: BitSet, start: Int) -> Int {
  decreases max(exhibit.sculpture.patches.size - start, 0)
  claim result >= 0
  claim (result == 0) == every number in start..exhibit.sculpture.patches.size {
    held.has(number) or not is_due(exhibit, view, number)
  }

  if start >= exhibit.sculpture.patches.size { return 0 }
  count_due(exhibit, view, held, start + 1)
    + if is_due(exhibit, view, start) and not held.has(start) { 1 } else { 0 }
}

// Each patch of the batch is the wanted refinement with the lowest fineness that the caller lacks
// at that point, or one that this requires.
pub spec fn is_lowest_first(exhibit: Exhibit, view: View, held: BitSet, batch: [u32]) -> Bool {
  every at, number in batch {
    any goal in exhibit.by_fineness.sites {
      is_wanted(goal, view)
        and is_lowest_missing(exhibit, view, held, batch[..at], goal)
        and is_required_by(exhibit.sculpture.patches, number, goal.patch)
    }
  }
}

pub spec fn is_lowest_missing(
  exhibit: Exhibit,
  view: View,
  held: BitSet,
  sent: [u32],
  goal: Site,
) -> Bool {
  not will_hold(held, sent, goal.patch) and every other in exhibit.by_fineness.sites {
    will_hold(held, sent, other.patch)
      or (fineness_of(goal, view), goal.patch) <= (fineness_of(other, view), other.patch)
  }
}

// Returns how many more refinements it would take to make a view sharp.
pub fn quote(exhibit: Exhibit, view: View, held: BitSet) -> Size {
  proved require is_reachable(exhibit.sculpture.patches, held)
  claim result == count_due(exhibit, view, held, 0)

  patches = exhibit.sculpture.patches
  var due = wanted_set(exhibit.by_fineness.sites, view), count: Size = 0

  // A patch only needs those with lower numbers, so one pass finds them all.
  for at in reverse 0..patches.size {
    // The patches from `at` on are counted, and `due` has what's wanted and what those need.
    invariant count == count_due(exhibit, view, held, at)
    invariant is_sharp(exhibit, view, due)
    invariant every number: Int {
      if due.has(number) { is_due(exhibit, view, number) }
    }

    invariant every later in at..patches.size {
      if is_due(exhibit, view, later) and not held.has(later) {
        every need in patches[later].needs { due.has(need) }
      }
    }

    proof why_it_is_due(exhibit, view, at)
    if held.has(at) or not due.has(at) { continue }
    count += 1
    proof needs_are_due(exhibit, view, at)
    add_each(edit due, patches[at].needs)
  }

  count
}

fn add_each(edit set: BitSet, numbers: [u32]) {
  claim has_gained(old set, numbers, set)

  for number in numbers { set.add(number) }
}

fn wanted_set(sites: [Site], view: View) -> BitSet {
  claim every number: Int {
    result.has(number) == any site in sites { site.patch == number and is_wanted(site, view) }
  }

  var wanted = BitSet.new()
  for site in sites {
    if is_wanted(site, view) { wanted.add(site.patch) }
  }

  wanted
}

proof fn why_it_is_due(exhibit: Exhibit, view: View, number: Int) {
  claim if is_due(exhibit, view, number) {
    (any site in exhibit.by_fineness.sites { site.patch == number and is_wanted(site, view) })
      or any later, patch in exhibit.sculpture.patches {
        number < later and patch.needs.any(need => need == number) and is_due(exhibit, view, later)
      }
  }
}

proof fn needs_are_due(exhibit: Exhibit, view: View, number: Int) {
  require 0 <= number < exhibit.sculpture.patches.size, is_due(exhibit, view, number)
  claim every need in exhibit.sculpture.patches[number].needs { is_due(exhibit, view, need) }
}

// A view is sharp exactly when its quote is 0.
pub proof fn sharp_costs_nothing(exhibit: Exhibit, view: View, held: BitSet) {
  require is_reachable(exhibit.sculpture.patches, held)
  claim is_sharp(exhibit, view, held) == (count_due(exhibit, view, held, 0) == 0)

  prove every site in exhibit.by_fineness.sites {
    if is_wanted(site, view) { is_due(exhibit, view, site.patch) }
  }

  if is_sharp(exhibit, view, held) { sharp_holds_all_due(exhibit, view, held, 0) }
}

proof fn sharp_holds_all_due(exhibit: Exhibit, view: View, held: BitSet, start: Int) {
  require is_reachable(exhibit.sculpture.patches, held), is_sharp(exhibit, view, held), start >= 0
  decreases max(exhibit.sculpture.patches.size - start, 0)
  claim every number in start..exhibit.sculpture.patches.size {
    if is_due(exhibit, view, number) { held.has(number) }
  }

  if start < exhibit.sculpture.patches.size { sharp_holds_all_due(exhibit, view, held, start + 1) }
}

// Each patch that's due comes off the quote when it's sent.
pub proof fn count_after_batch(
  exhibit: Exhibit,
  view: View,
  was: BitSet,
  batch: [u32],
  now: BitSet,
  start: Int,
) {
  require is_in_order(exhibit.sculpture.patches, was, batch), has_gained(was, batch, now)
  require 0 <= start <= exhibit.sculpture.patches.size,
    every number in batch { is_due(exhibit, view, number) }
  decreases exhibit.sculpture.patches.size - start
  claim count_due(exhibit, view, now, start)
    == count_due(exhibit, view, was, start) - batch.count(number => number >= start)

  if start < exhibit.sculpture.patches.size {
    count_after_batch(exhibit, view, was, batch, now, start + 1)
    count_of_distinct(batch, start)
  }
}

proof fn count_of_distinct(batch: [u32], start: Int) {
  require every at, number in batch { not batch[..at].has(number) }
  claim batch.count(number => number >= start)
    == batch.count(number => number >= start + 1)
      + if batch.any(number => number == start) { 1 } else { 0 }

  if batch.size > 0 { count_of_distinct(batch[..batch.size - 1], start) }
}

pub proof fn lowest_goals_come_first(
  exhibit: Exhibit,
  held: BitSet,
  view: View,
  limit: Int,
  nearest: [Rank],
  goals: [u32],
  batch: [u32],
) {
  require nearest.size <= max_batch_size,
    exhibit.by_fineness.has_found(nearest, view.focus, limit, held)
  require goals.size <= nearest.size
  require every turn, goal in goals { goal == nearest[turn].1 and nearest[turn].0 < view.sharpness }

  require follows_goals(exhibit.sculpture.patches, held, goals, batch)
  claim is_lowest_first(exhibit, view, held, batch)

  prove every at in 0..batch.size {
    every turn, goal in goals {
      if not will_hold(held, batch[..at], goal)
          and (every earlier in goals[..turn] { will_hold(held, batch[..at], earlier) }) {
        any site in exhibit.by_fineness.sites {
          site.patch == goal
            and is_wanted(site, view)
            and is_lowest_missing(exhibit, view, held, batch[..at], site)
        }
      }
    }
  } by {
    first_lacking_is_lowest(
      exhibit.by_fineness,
      held,
      batch[..at],
      view.focus,
      limit,
      nearest,
      turn,
    )
  }
}
