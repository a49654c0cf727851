// The unit and the decimal places that a shape is written with.
import decimal
import /share/mesh { Coordinate, Mesh, Point }
import ./merge { merge_equal_points }

// With `max_decimals`, the last place is a micrometer, so nothing is rounded.
pub table Unit | max_decimals: Int {
  mm           | 3
  m            | 6
}

pub data Scale { unit: Unit, decimals: Int } where 0 <= decimals <= unit.max_decimals

// Returns none if the unit can't have that many decimals.
pub fn Scale.of(unit: Unit, decimals: Int?) -> Scale? {
  count = decimals else unit.max_decimals
  if 0 <= count <= unit.max_decimals { Scale { unit, decimals: count } } else { none }
}

// Returns a count of the last place, such as 2246 for 224.6 mm.
fn Scale.round(self, micrometers: Coordinate) -> Coordinate {
  last_place = 10.pow(@unit.max_decimals - @decimals)
  Coordinate(Int(micrometers).mul_div(1, last_place, :half_up) else panic("it can't grow"))
}

fn Scale.round_point(self, point: Point) -> Point {
  Point { x: @round(point.x), y: @round(point.y), z: @round(point.z) }
}

// Returns the shape as it's written. Its coordinates count the last place, and not micrometers.
pub fn Scale.round_mesh(self, exact: Mesh) -> Mesh {
  merge_equal_points(Mesh { ..exact, points: exact.points.map(point => @round_point(point)) })
}

// Writes a point that has been rounded.
pub fn Scale.text(self, rounded: Point) -> Text {
  x = decimal.text(rounded.x, @decimals)
  y = decimal.text(rounded.y, @decimals)
  z = decimal.text(rounded.z, @decimals)
  "{x} {y} {z}"
}
