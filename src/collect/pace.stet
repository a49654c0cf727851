// How many refinements a run asks for at a time, and when it has enough.
import /share/mesh { max_triangles }
import /share/wire { BatchLimit }
import ./order { Order }

pub type Pace {
  pub readonly batch_size: BatchLimit,
  pub readonly limit: BatchLimit,  // what the link is thought to manage in one batch
  pub readonly stop_at: Size?,     // how many refinements to end up with, if --batches limits that
}
  claim @limit <= @batch_size

// `held_count` is how many refinements the run starts with.
pub fn Pace.new(order: Order, held_count: Size) -> Pace {
  // No model has as many refinements as `max_triangles`, and a much larger count would overflow.
  stop_at = if order.job is :shape(_, some(count)) and count < max_triangles {
    Size(held_count + count * order.batch_size)
  } else {
    none
  }

  Pace { batch_size: order.batch_size, limit: order.batch_size, stop_at }
}

// Returns none if the run holds enough.
pub fn Pace.next_limit(self, held_count: Size) -> BatchLimit? {
  stop_at = @stop_at else return @limit
  if held_count < stop_at { min(@limit, stop_at - held_count) } else { none }
}

// `lost_size` is the most refinements that the lost batch could have had.
pub fn Pace.slow_down(edit self, lost_size: BatchLimit) {
  require lost_size <= @limit

  @limit = lost_size.ceil_div(2)
}

pub fn Pace.speed_up(edit self) { @limit = min(2 * @limit, @batch_size) }
