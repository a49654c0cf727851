// The unit and the decimal places that a shape is written with.
import decimal
import /share/mesh { Coordinate, Mesh, Point, has_sound_triangles }
import ./merge { has_no_repeats, is_merging_of, merge_equal_points }

// With `max_decimals`, the last place is a micrometer, so nothing is rounded.
pub table Unit | max_decimals: Int {
  mm           | 3
  m            | 6
}

pub data Scale { unit: Unit, decimals: Int } where 0 <= decimals <= unit.max_decimals

// Returns none if the unit can't have that many decimals.
pub fn Scale.of(unit: Unit, decimals: Int?) -> Scale? {
  claim (result is none) == (decimals is some(asked) and not 0 <= asked <= unit.max_decimals)
  claim if result is some(scale) { scale.is_as_asked(unit, decimals) }

  count = decimals else unit.max_decimals
  if 0 <= count <= unit.max_decimals { Scale { unit, decimals: count } } else { none }
}

// Unless fewer decimals were asked for, the last place is a micrometer.
pub spec fn Scale.is_as_asked(self, unit: Unit, decimals: Int?) -> Bool {
  @unit == unit
    and if decimals is some(asked) {
      @decimals == asked
    } else {
      pow10(@decimals) == micrometers_in(unit)
    }
}

spec fn micrometers_in(unit: Unit) -> Int {
  match unit {
    :mm => 1_000
    :m => 1_000_000
  }
}

// Returns a count of the last place, such as 2246 for 224.6 mm.
fn Scale.round(self, micrometers: Coordinate) -> Coordinate {
  claim @is_rounding_of(result, micrometers)
  claim never panics

  last_place = 10.pow(@unit.max_decimals - @decimals)
  Coordinate(Int(micrometers).mul_div(1, last_place, :half_up) else panic("it can't grow"))
}

// `count` is off by at most half of the last place, and by exactly half only away from zero.
spec fn Scale.is_rounding_of(self, count: Int, micrometers: Int) -> Bool {
  unit_size = micrometers_in(@unit)
  error = count * unit_size - micrometers * pow10(@decimals)
  if micrometers >= 0 {
    -unit_size < 2 * error <= unit_size
  } else {
    -unit_size <= 2 * error < unit_size
  }
}

fn Scale.round_point(self, point: Point) -> Point {
  claim @is_rounding_of(result.x, point.x)
    and @is_rounding_of(result.y, point.y)
    and @is_rounding_of(result.z, point.z)

  Point { x: @round(point.x), y: @round(point.y), z: @round(point.z) }
}

// Returns the shape as it's written. Its coordinates count the last place, and not micrometers.
pub fn Scale.round_mesh(self, exact: Mesh) -> Mesh {
  proved require has_sound_triangles(exact)
  claim is_merging_of(result, Mesh {
    ..exact,
    points: exact.points.map(point => @round_point(point)),
  })

  claim has_no_repeats(result.points) and has_sound_triangles(result)

  merge_equal_points(Mesh { ..exact, points: exact.points.map(point => @round_point(point)) })
}

// Writes a point that has been rounded.
pub fn Scale.text(self, rounded: Point) -> Text {
  claim result
    == fixed_point_text(rounded.x, @decimals)
      + " "
      + fixed_point_text(rounded.y, @decimals)
      + " "
      + fixed_point_text(rounded.z, @decimals)

  x = decimal.text(rounded.x, @decimals)
  y = decimal.text(rounded.y, @decimals)
  z = decimal.text(rounded.z, @decimals)
  "{x} {y} {z}"
}

// So a shape with no repeated point has no repeated line.
pub proof fn distinct_points_are_written_differently(scale: Scale, a: Point, b: Point) {
  claim (scale.text(a) == scale.text(b)) == (a == b)

  spec (a_x, b_x) = (fixed_point_text(a.x, scale.decimals), fixed_point_text(b.x, scale.decimals))
  spec (a_y, b_y) = (fixed_point_text(a.y, scale.decimals), fixed_point_text(b.y, scale.decimals))
  spec (a_z, b_z) = (fixed_point_text(a.z, scale.decimals), fixed_point_text(b.z, scale.decimals))
  joined_parts_match(a_x, a_y + " " + a_z, ' ', b_x, b_y + " " + b_z)
  joined_parts_match(a_y, a_z, ' ', b_y, b_z)
  numbers_differ(a.x, b.x, scale.decimals)
  numbers_differ(a.y, b.y, scale.decimals)
  numbers_differ(a.z, b.z, scale.decimals)
}

proof fn numbers_differ(a: Coordinate, b: Coordinate, decimals: Int) {
  require 0 <= decimals <= 6
  claim not fixed_point_text(a, decimals).has(' ') and not fixed_point_text(b, decimals).has(' ')
  claim (fixed_point_text(a, decimals) == fixed_point_text(b, decimals)) == (a == b)

  prove decimal.read(decimal.text(a, decimals), decimals) == a
  prove decimal.read(decimal.text(b, decimals), decimals) == b
}
