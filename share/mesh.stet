// Points, and the triangles between them.
import sha256 { Sha256 }
import vectors { Vec3, vec3 }

// Positions are whole micrometers, so that "exactly the original" needs no tolerance. With this
// limit, the square of any distance fits in an Int.
pub const max_coordinate = 500_000_000

// A model has at most this many triangles, and fewer points.
pub const max_triangles = 4_000_000

pub type Coordinate = i32 where -max_coordinate <= it <= max_coordinate

pub data Point { x: Coordinate, y: Coordinate, z: Coordinate }

// The ids of three points, counterclockwise when seen from outside.
pub type Triangle = [u32; 3]

// A point's id is its position in `points`, and a triangle's is its position in `triangles`.
pub data Mesh { points: List<Point>, triangles: List<Triangle> }

// Each triangle refers to three distinct points of the mesh.
pub spec fn has_sound_triangles(mesh: Mesh) -> Bool {
  every corners in mesh.triangles { is_sound(corners, mesh.points.size) }
}

pub spec fn is_sound(corners: Triangle, point_count: Int) -> Bool {
  [a, b, c] = corners
  a != b and b != c and a != c and a < point_count and b < point_count and c < point_count
}

pub type Digest = [u8; 32]

// The SHA-256 of the points' coordinates and then the triangles' corners, each as four bytes with
// the highest first.
pub fn Mesh.digest(self) -> Digest {
  claim never panics
  claim terminates

  var hash = Sha256.new()
  for point in @points {
    for coordinate in [point.x, point.y, point.z] { hash.add(u32.wrap(coordinate).be_bytes()) }
  }

  for triangle in @triangles {
    for corner in triangle { hash.add(corner.be_bytes()) }
  }

  hash.digest()
}

pub fn Point.to_vector(self) -> Vec3<F64> { vec3(F64(@x), F64(@y), F64(@z)) }

pub fn Point.distance_squared(self, other: Point) -> Int {
  claim result == square(@x - other.x) + square(@y - other.y) + square(@z - other.z)

  (x, y, z) = (Int(@x) - other.x, Int(@y) - other.y, Int(@z) - other.z)
  x * x + y * y + z * z
}

pub spec fn square(number: Int) -> Int { number * number }
