// Plans a batch from its goals, which are the refinements to work toward, and those that they need.
import bitset { BitSet }
import /share/held { count_after_adding, count_missing, has_gained, is_in_order, will_hold }
import /share/patch { Patch }
import ./sculpture { Sculpture }

// `number` is `goal` itself, or one that it needs, directly or through others.
pub spec fn is_required_by(patches: [Patch], number: Int, goal: Int) -> Bool {
  decreases max(goal - number, 0)

  number == goal or any later, patch in patches {
    number < later <= goal
      and patch.needs.any(need => need == number)
      and is_required_by(patches, later, goal)
  }
}

// Each patch is required by the first of `goals` that the caller lacks at that point.
pub spec fn follows_goals(patches: [Patch], held: BitSet, goals: [u32], batch: [u32]) -> Bool {
  every at, number in batch {
    any turn, goal in goals {
      is_required_by(patches, number, goal)
        and not will_hold(held, batch[..at], goal)
        and every earlier in goals[..turn] { will_hold(held, batch[..at], earlier) }
    }
  }
}

// Returns up to `limit` patches that work toward each of `goals` in turn, and adds them to `held`.
pub fn plan_batch(sculpture: Sculpture, edit held: BitSet, goals: [u32], limit: Size) -> List<u32> {
  claim is_in_order(sculpture.patches, old held, result)
  claim has_gained(old held, result, held)
  claim follows_goals(sculpture.patches, old held, goals, result)
  claim count_missing(held, sculpture.patches.size)
    == count_missing(old held, sculpture.patches.size) - result.size

  // The batch is full, unless it has all of the goals.
  claim result.size == limit or (result.size < limit and every goal in goals { held.has(goal) })

  var batch = List<u32>()
  for at, goal in goals {
    while not held.has(goal) {
      invariant is_in_order(sculpture.patches, old held, batch)
        and has_gained(old held, batch, held)
      invariant count_missing(held, sculpture.patches.size)
        == count_missing(old held, sculpture.patches.size) - batch.size
      invariant batch.size <= limit and every done in goals[..at] { held.has(done) }
      invariant follows_goals(sculpture.patches, old held, goals, batch)

      if batch.size == limit { return batch }
      number = next_toward(sculpture, held, goal)
      spec was = held
      held.add(number)
      proof count_after_adding(was, number, held, sculpture.patches.size)
      batch.push(number)
    }
  }

  batch
}

// Returns `goal` if it can be sent now, or else a patch that can be and that it's waiting for.
fn next_toward(sculpture: Sculpture, held: BitSet, goal: u32) -> u32 {
  require not held.has(goal)
  claim result < sculpture.patches.size and not held.has(result)
  claim every need in sculpture.patches[result].needs { held.has(need) }
  claim is_required_by(sculpture.patches, result, goal)
  claim terminates

  var number = goal
  while sculpture.patches[number].needs.first_where(need => not held.has(need)) is some(need) {
    decreases number

    number = need
  }

  number
}
