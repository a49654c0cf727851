// Measures how far a point is from a set of triangles' planes, as in Garland and Heckbert's
// "Surface Simplification Using Quadric Error Metrics".
import vectors { Vec3, vec3 }

type Vector = Vec3<F64>

// The coefficients of a polynomial in x, y and z.
pub type Quadric {
  squares: Vector = Vec3.zero(),   // of xx, yy and zz
  products: Vector = Vec3.zero(),  // of xy, yz and zx
  linear: Vector = Vec3.zero(),
  constant: F64 = 0.0,
}

pub fn Quadric.zero() -> Quadric { Quadric {} }

pub fn Quadric.of_triangle(a: Vector, b: Vector, c: Vector) -> Quadric {
  cross = (b - a).cross(c - a)
  normal = cross.normalize_or_zero().scale((cross.length() / 2.0).sqrt())
  offset = -normal.dot(a)
  Quadric {
    squares: normal.times(normal),
    products: mixed(normal).scale(2.0),
    linear: normal.scale(2.0 * offset),
    constant: offset * offset,
  }
}

pub fn Quadric.add(edit self, other: Quadric) {
  @squares += other.squares
  @products += other.products
  @linear += other.linear
  @constant += other.constant
}

// Returns the sum of each triangle's area, times the square of the point's distance from its plane.
pub fn Quadric.error_at(self, point: Vector) -> F64 {
  @squares.dot(point.times(point)) + @products.dot(mixed(point)) + @linear.dot(point) + @constant
}

fn mixed(v: Vector) -> Vector { vec3(v.x * v.y, v.y * v.z, v.z * v.x) }

test "the error is the area times the square of the distance" {
  // Its area is 5, and its plane is 3x + 4y = 12.
  var quadric = Quadric.of_triangle(vec3(4.0, 0.0, 0.0), vec3(0.0, 3.0, 0.0), vec3(4.0, 0.0, 2.0))
  expect quadric.error_at(vec3(8.0, -3.0, 7.0)).abs() < 1e-9
  expect (quadric.error_at(vec3(10.0, 8.0, 1.0)) - 500.0).abs() < 1e-9
  quadric.add(quadric)
  expect (quadric.error_at(vec3(10.0, 8.0, 1.0)) - 1000.0).abs() < 1e-9
}
