// The two ways to say how near a refinement is to a point of interest.
import /share/mesh { square }

// Fineness is the distance in units of the refinement's own size, so it's lowest for those that
// look largest.
pub type Measure = distance | fineness

// The square of a refinement's size. Lengths are kept as squares, which need no rounding.
pub type SizeSquared = Int where it > 0

// A lower score is nearer.
pub fn Measure.score(self, distance_squared: Int, size_squared: SizeSquared) -> Int {
  require distance_squared >= 0

  match self {
    :distance => distance_squared
    :fineness => fineness(distance_squared, size_squared)
  }
}

pub fn fineness(distance_squared: Int, size_squared: SizeSquared) -> Int {
  require distance_squared >= 0

  // It's the distance divided by the size, and rounded down.
  claim result >= 0
  claim square(result) * size_squared <= distance_squared < square(result + 1) * size_squared

  (distance_squared / size_squared).isqrt()
}

// A refinement's fineness is no higher for being nearer or larger.
pub proof fn nearer_and_larger_is_lower(
  near: Int,
  large: SizeSquared,
  far: Int,
  small: SizeSquared,
) {
  require 0 <= near <= far, small <= large
  claim fineness(near, large) <= fineness(far, small)
}

expect fineness(0, 7) == 0 and fineness(6, 7) == 0 and fineness(7, 7) == 1
expect fineness(2 * 10.pow(12) - 1, 2) == 999_999 and fineness(2 * 10.pow(12), 2) == 1_000_000
expect fineness(10.pow(18) - 1, 1) == 999_999_999
