// What it means for a batch to be nearest-first, and why the server's batches are.
import bitset { BitSet }
import /share/held { will_hold }
import /share/mesh { Point }
import /share/patch { Patch }
import /share/wire { max_batch_size }
import ./gallery { Exhibit }
import ./locator { Rank, first_lacking_is_lowest }
import ./schedule { follows_goals, is_required_by }

// Each patch of the batch is the nearest refinement that the caller lacks at that point, or one
// that this requires.
pub spec fn is_nearest_first(patches: [Patch], held: BitSet, focus: Point, batch: [u32]) -> Bool {
  every at, number in batch {
    any goal: u32 {
      is_nearest_missing(patches, held, batch[..at], focus, goal)
        and is_required_by(patches, number, goal)
    }
  }
}

// Of two that are equally near, the coarser counts as nearer.
pub spec fn is_nearest_missing(
  patches: [Patch],
  held: BitSet,
  sent: [u32],
  focus: Point,
  goal: u32,
) -> Bool {
  goal < patches.size
    and not will_hold(held, sent, goal)
    and patches[goal].vertices is [nearest]
    and every other in patches {
      will_hold(held, sent, other.number) or every vertex in other.vertices {
        (focus.distance_squared(nearest.point), goal)
          <= (focus.distance_squared(vertex.point), other.number)
      }
    }
}

pub proof fn nearest_goals_come_first(
  exhibit: Exhibit,
  held: BitSet,
  focus: Point,
  limit: Int,
  nearest: [Rank],
  goals: [u32],
  batch: [u32],
) {
  require nearest.size <= max_batch_size
  require held.has(0), exhibit.by_distance.has_found(nearest, focus, limit, held)
  require goals == nearest.map(rank => rank.1)
  require follows_goals(exhibit.sculpture.patches, held, goals, batch)
  claim is_nearest_first(exhibit.sculpture.patches, held, focus, batch)

  prove every at in 0..batch.size {
    every turn, goal in goals {
      if not will_hold(held, batch[..at], goal)
          and (every earlier in goals[..turn] { will_hold(held, batch[..at], earlier) }) {
        is_nearest_missing(exhibit.sculpture.patches, held, batch[..at], focus, goal)
      }
    }
  } by {
    first_lacking_is_nearest(exhibit, held, batch[..at], focus, limit, nearest, turn)
  }
}

// Of the refinements that the locator found, the first that's still lacking is the nearest of all.
proof fn first_lacking_is_nearest(
  exhibit: Exhibit,
  held: BitSet,
  sent: [u32],
  focus: Point,
  limit: Int,
  nearest: [Rank],
  turn: Int,
) {
  require nearest.size <= max_batch_size
  require held.has(0), exhibit.by_distance.has_found(nearest, focus, limit, held)
  require 0 <= turn < nearest.size, not will_hold(held, sent, nearest[turn].1)
  require every index in 0..turn { will_hold(held, sent, nearest[index].1) }
  claim is_nearest_missing(exhibit.sculpture.patches, held, sent, focus, nearest[turn].1)

  patches = exhibit.sculpture.patches
  (distance, goal) = nearest[turn]
  prove goal < patches.size
    and patches[goal].vertices is [vertex]
    and distance == focus.distance_squared(vertex.point)

  first_lacking_is_lowest(exhibit.by_distance, held, sent, focus, limit, nearest, turn)
  prove every number in 1..patches.size {
    will_hold(held, sent, patches[number].number)
      or (patches[number].vertices is [vertex]
        and nearest[turn] <= (focus.distance_squared(vertex.point), patches[number].number))
  }
}
