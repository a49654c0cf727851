// Puts the refinements that a caller wants in order, with those that they need.
import bitset { BitSet }
import /share/patch { Patch }
import ./sculpture { Sculpture }

// No patch is one that the caller has already, and each comes after all that it needs.
pub spec fn is_in_order(patches: [Patch], held: BitSet, batch: [u32]) -> Bool {
  every at, number in batch {
    number < patches.size
      and not held.has(number)
      and not batch[..at].has(number)
      and every need in patches[number].needs { held.has(need) or batch[..at].has(need) }
  }
}

pub spec fn has_gained(was: BitSet, batch: [u32], now: BitSet) -> Bool {
  every number: Int {
    now.has(number) == (was.has(number) or any sent in batch { sent == number })
  }
}

// `number` is `goal` itself, or one that it needs, directly or through others.
pub spec fn is_required_by(patches: [Patch], number: Int, goal: Int) -> Bool {
  decreases max(goal - number, 0)

  number == goal or any later, patch in patches {
    number < later <= goal
      and patch.needs.any(need => need == number)
      and is_required_by(patches, later, goal)
  }
}

// Once it has been sent `sent`, the caller has this patch.
pub spec fn will_hold(held: BitSet, sent: [u32], number: u32) -> Bool {
  held.has(number) or sent.has(number)
}

// Each patch is required by the first of `wanted` that the caller lacks at that point.
pub spec fn follows_wishes(patches: [Patch], held: BitSet, wanted: [u32], batch: [u32]) -> Bool {
  every at, number in batch {
    any turn, goal in wanted {
      is_required_by(patches, number, goal)
        and not will_hold(held, batch[..at], goal)
        and every earlier in wanted[..turn] { will_hold(held, batch[..at], earlier) }
    }
  }
}

pub spec fn count_missing(held: BitSet, end: Int) -> Int {
  claim 0 <= result <= max(end, 0)
  claim (result == 0) == every number in 0..end { held.has(number) }

  if end <= 0 {
    0
  } else {
    count_missing(held, end - 1) + if held.has(end - 1) { 0 } else { 1 }
  }
}

proof fn count_after_adding(was: BitSet, added: Int, now: BitSet, end: Int) {
  require not was.has(added)
    and every number: Int { now.has(number) == (was.has(number) or number == added) }
  claim count_missing(now, end) == count_missing(was, end) - if 0 <= added < end { 1 } else { 0 }

  if end > 0 { count_after_adding(was, added, now, end - 1) }
}

pub proof fn fewer_are_missing(was: BitSet, now: BitSet, end: Int) {
  require every number: Int {
    if was.has(number) { now.has(number) }
  }

  claim count_missing(now, end) <= count_missing(was, end)

  if end > 0 { fewer_are_missing(was, now, end - 1) }
}

// Returns up to `limit` patches that work toward each of `wanted` in turn, and adds them to `held`.
pub fn plan_batch(
  sculpture: Sculpture,
  edit held: BitSet,
  wanted: [u32],
  limit: Size,
) -> List<u32> {
  claim is_in_order(sculpture.patches, old held, result)
  claim has_gained(old held, result, held)
  claim follows_wishes(sculpture.patches, old held, wanted, result)
  claim count_missing(held, sculpture.patches.size)
    == count_missing(old held, sculpture.patches.size) - result.size

  // The batch is full, unless it has all that was wanted.
  claim result.size == limit or (result.size < limit and every goal in wanted { held.has(goal) })

  var batch = List<u32>()
  for at, goal in wanted {
    invariant is_in_order(sculpture.patches, old held, batch) and has_gained(old held, batch, held)
    invariant batch.size <= limit and every done in wanted[..at] { held.has(done) }
    invariant follows_wishes(sculpture.patches, old held, wanted, batch)

    while not held.has(goal) {
      invariant is_in_order(sculpture.patches, old held, batch)
        and has_gained(old held, batch, held)
      invariant count_missing(held, sculpture.patches.size)
        == count_missing(old held, sculpture.patches.size) - batch.size
      invariant batch.size <= limit and every done in wanted[..at] { held.has(done) }
      invariant follows_wishes(sculpture.patches, old held, wanted, batch)

      if batch.size == limit { return batch }
      number = next_toward(sculpture, held, goal)
      spec was = held
      held.add(number)
      proof count_after_adding(was, number, held, sculpture.patches.size)
      batch.push(number)
    }
  }

  batch
}

// Returns `goal` if it can be sent now, or else a patch that can be and that it's waiting for.
fn next_toward(sculpture: Sculpture, held: BitSet, goal: u32) -> u32 {
  require not held.has(goal)
  claim result < sculpture.patches.size and not held.has(result)
  claim every need in sculpture.patches[result].needs { held.has(need) }
  claim is_required_by(sculpture.patches, result, goal)
  claim terminates

  var number = goal
  while sculpture.patches[number].needs.first_where(need => not held.has(need)) is some(need) {
    decreases number
    invariant number <= goal and is_required_by(sculpture.patches, number, goal)

    number = need
  }

  number
}
