// What claims say about the patches that a caller holds, on both sides of the connection.
import bitset { BitSet }
import ./patch { Patch }

// No patch is one that the caller has already, and each comes after all that it needs.
pub spec fn is_in_order(patches: [Patch], held: BitSet, batch: [u32]) -> Bool {
  every at, number in batch {
    number < patches.size
      and not held.has(number)
      and not batch[..at].has(number)
      and every need in patches[number].needs { held.has(need) or batch[..at].has(need) }
  }
}

pub spec fn has_gained(was: BitSet, batch: [u32], now: BitSet) -> Bool {
  every number: Int {
    now.has(number) == (was.has(number) or any sent in batch { sent == number })
  }
}

// Once it has been sent `sent`, the caller has this patch.
pub spec fn will_hold(held: BitSet, sent: [u32], number: u32) -> Bool {
  held.has(number) or sent.has(number)
}

// A caller holds the rough shape, only patches that exist, and all that those need.
pub spec fn is_reachable(patches: [Patch], held: BitSet) -> Bool {
  held.has(0) and every number: Int {
    if held.has(number) {
      0 <= number < patches.size and every need in patches[number].needs { held.has(need) }
    }
  }
}

pub proof fn stays_reachable(patches: [Patch], was: BitSet, batch: [u32], now: BitSet) {
  require is_reachable(patches, was), is_in_order(patches, was, batch), has_gained(was, batch, now)
  claim is_reachable(patches, now)
}

pub spec fn count_missing(held: BitSet, end: Int) -> Int {
  claim 0 <= result <= max(end, 0)
  claim (result == 0) == every number in 0..end { held.has(number) }

  if end <= 0 {
    0
  } else {
    count_missing(held, end - 1) + if held.has(end - 1) { 0 } else { 1 }
  }
}

pub proof fn count_at_start(held: BitSet, end: Int) {
  require end > 0, every number: Int { held.has(number) == (number == 0) }
  claim count_missing(held, end) == end - 1

  if end > 1 { count_at_start(held, end - 1) }
}

pub proof fn count_after_adding(was: BitSet, added: Int, now: BitSet, end: Int) {
  require not was.has(added)
    and every number: Int { now.has(number) == (was.has(number) or number == added) }
  claim count_missing(now, end) == count_missing(was, end) - if 0 <= added < end { 1 } else { 0 }

  if end > 0 { count_after_adding(was, added, now, end - 1) }
}

pub proof fn fewer_are_missing(was: BitSet, now: BitSet, end: Int) {
  require every number: Int {
    if was.has(number) { now.has(number) }
  }

  claim count_missing(now, end) <= count_missing(was, end)

  if end > 0 { fewer_are_missing(was, now, end - 1) }
}
