// Points, and the triangles between them.
import vectors { Vec3, vec3 }

// Positions are whole micrometers, so that "exactly the original" needs no tolerance. With this
// limit, the square of any distance fits in an Int.
pub const max_coordinate = 500_000_000

pub type Coordinate = i32 where -max_coordinate <= it <= max_coordinate

pub data Point { x: Coordinate, y: Coordinate, z: Coordinate }

// The ids of three points, counterclockwise when seen from outside.
pub type Triangle = [u32; 3]

// A point's id is its position in `points`, and a triangle's is its position in `triangles`.
pub data Mesh { points: List<Point>, triangles: List<Triangle> }

pub fn Point.to_vector(self) -> Vec3<F64> { vec3(F64(@x), F64(@y), F64(@z)) }
