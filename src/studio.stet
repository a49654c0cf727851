// The made-up scans. Each is a closed surface, in meters until its points are rounded, with y up.
import math { tau }
import vectors { vec3 }
import /share/mesh { Coordinate, Mesh, Point, Triangle, max_coordinate, max_triangles }

type Vector = vectors.Vec3<F64>

pub type Model = head | knot | urchin

// About how many triangles a scan has.
pub type Detail = Int where 1_000 <= it <= max_triangles

pub fn Model.scan(self, detail: Detail) -> Mesh {
  match self {
    :head => scan_ball(detail, head_surface)
    :knot => scan_tube(detail, knot_surface)
    :urchin => scan_ball(detail, urchin_surface)
  }
}

// A stone head with wavy hair, which faces +z.
fn head_surface(direction: Vector) -> Vector {
  Vector { x, y, z } = direction
  side = x.abs()
  front = ramp(z, 0.1, 0.5)
  nose = 0.2 * bump(x, 0.1, y + 0.14, if y > -0.14 { 0.24 } else { 0.06 })
    + 0.06 * bump(side - 0.1, 0.05, y + 0.17, 0.05)
  eyes = 0.045 * bump(side - 0.32, 0.22, y - 0.29 + (side - 0.3).powi(2), 0.045)
    - 0.11 * bump(side - 0.3, 0.19, y - 0.13, 0.11)
    + 0.075 * bump(side - 0.31, 0.13, y - 0.12, 0.055)
    - 0.025 * bump(side - 0.31, 0.13, y - 0.1 - 1.5 * (side - 0.31).powi(2), 0.012)
  smile = y + 0.39 - 0.5 * x * x
  lips = 0.075 * bump(x, 0.2, smile, 0.07) - 0.05 * bump(x, 0.23, smile, 0.014)
  jaw = 0.14 * bump(x, 0.28, y + 0.68, 0.14) + 0.04 * bump(side - 0.42, 0.2, y + 0.14, 0.16)
  ears = ramp(side, 0.5, 0.8) * (0.17 * bump(z, 0.1, y, 0.2) - 0.09 * bump(z - 0.04, 0.05, y, 0.1))
  waves = (44.0 * x + 3.0 * (16.0 * (y - z)).sin()).sin()
  hair = ramp(y - 0.45 * z, 0.2, 0.26) * (0.07 + 0.012 * waves)
  radius = 1.0 + front * (nose + eyes + lips + jaw) + ears + hair
  vec3(x * (0.29 + 0.03 * y), y * 0.4, z * 0.33).scale(radius)
}

// The shell of a sea urchin, with ten ribs and rows of knobs.
fn urchin_surface(direction: Vector) -> Vector {
  Vector { x, y, z } = direction
  longitude = z.atan2(x)
  latitude = y.atan2((x * x + z * z).sqrt())
  girth = latitude.cos()
  ribs = (5.0 * longitude).sin().abs()
  knobs = (ribs * (9.0 * latitude).cos()).powi(8)
  beads = (1.0 - ribs).powi(2) * (30.0 * latitude).cos().powi(2)
  radius = 1.0 + girth * (0.07 * ribs + 0.11 * knobs + 0.03 * beads) - 0.25 * bump(x, 0.16, z, 0.16)
  vec3(x * 0.38, y * 0.27, z * 0.38).scale(radius)
}

// A hill that's 1 high where `u` and `v` are 0.
fn bump(u: F64, width: F64, v: F64, height: F64) -> F64 {
  (-(u / width).powi(2) - (v / height).powi(2)).exp()
}

// Rises smoothly from 0 at `start` to 1 at `end`.
fn ramp(value: F64, start: F64, end: F64) -> F64 {
  part = ((value - start) / (end - start)).clamp(0.0, 1.0)
  part * part * (3.0 - 2.0 * part)
}

// A rope of three twisted strands, tied in a trefoil knot.
fn knot_surface(along: F64, around: F64) -> Vector {
  center = knot_center(along)
  forward = (knot_center(along + 0.001) - center).normalize_or_zero()
  side = forward.cross(vec3(0.0, 0.0, 1.0)).normalize_or_zero()
  strands = (1.5 * around + 21.0 * along).cos().abs()
  fibers = (18.0 * around - 150.0 * along).sin()
  radius = 0.04 + 0.022 * strands + 0.0008 * fibers
  center + (side.scale(around.cos()) + side.cross(forward).scale(around.sin())).scale(radius)
}

fn knot_center(angle: F64) -> Vector {
  x = angle.sin() + 2.0 * (2.0 * angle).sin()
  y = angle.cos() - 2.0 * (2.0 * angle).cos()
  vec3(x, y, -(3.0 * angle).sin()).scale(0.13)
}

// Samples a closed tube on a grid. `surface` takes the angles along the tube and around it.
fn scan_tube(detail: Detail, surface: fn(F64, F64) -> Vector) -> Mesh {
  ring_size = (detail / 20).isqrt()
  ring_count = detail / (2 * ring_size)
  var scan = Mesh { points: [], triangles: [] }
  for ring in 0..ring_count {
    start = ring * ring_size
    next_start = (ring + 1) % ring_count * ring_size
    for step in 0..ring_size {
      along = tau * F64(ring) / F64(ring_count)
      scan.points.push(to_point(surface(along, tau * F64(step) / F64(ring_size))))
      next = (step + 1) % ring_size
      add_square(edit scan.triangles, [
        start + step,
        next_start + step,
        next_start + next,
        start + next,
      ])
    }
  }

  scan
}

// Samples a ball-like surface through a grid on each face of a cube. `surface` takes a direction
// from the center.
fn scan_ball(detail: Detail, surface: fn(Vector) -> Vector) -> Mesh {
  size = (detail / 12).isqrt()
  var scan = Mesh { points: [], triangles: [] }
  var ids = Map<[Int; 3], Int>()  // Faces share the points on the cube's edges.
  for face in 0..6 {
    for square in 0..size * size {
      var corners = [0; 4]
      for at, (right, up) in [(0, 0), (1, 0), (1, 1), (0, 1)] {
        place = cube_place(face, square % size + right, square / size + up, size)
        corners[at] = ids.get_or_insert(place, scan.points.size)
        if corners[at] == scan.points.size {
          scan.points.push(to_point(surface(cube_direction(place, size))))
        }
      }

      add_square(edit scan.triangles, corners)
    }
  }

  scan
}

// The second three faces swap `u` and `v`, so that they too face outward.
fn cube_place(face: Int, u: Int, v: Int, size: Int) -> [Int; 3] {
  place = if face < 3 { [size, u, v] } else { [0, v, u] }
  [place[face % 3], place[(face + 1) % 3], place[(face + 2) % 3]]
}

// The grid's lines are at equal angles, which spreads the points more evenly than equal steps do.
fn cube_direction(place: [Int; 3], size: Int) -> Vector {
  angles = vec3(F64(place[0]), F64(place[1]), F64(place[2]))
  angles.map(step => ((step / F64(size) - 0.5) * tau / 4.0).tan()).normalize_or_zero()
}

fn add_square(edit triangles: List<Triangle>, corners: [Int; 4]) {
  triangles.push([u32(corners[0]), u32(corners[1]), u32(corners[2])])
  triangles.push([u32(corners[0]), u32(corners[2]), u32(corners[3])])
}

fn to_point(meters: Vector) -> Point {
  Point { x: to_micrometers(meters.x), y: to_micrometers(meters.y), z: to_micrometers(meters.z) }
}

fn to_micrometers(meters: F64) -> Coordinate {
  rounded = (meters * 1e6).round().to_int(-max_coordinate, max_coordinate)
  i32(rounded else panic("a model is about a meter wide"))
}
