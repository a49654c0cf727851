// The made-up scans. Each is a closed surface, in meters until its points are rounded, with y up.
import math { tau }
import vectors { vec3 }
import /share/mesh { Coordinate, Mesh, Point, Triangle, max_coordinate }

type Vector = vectors.Vec3<F64>

pub type Model = knot

// About how many triangles a scan has.
pub type Detail = Int where 1_000 <= it <= 4_000_000

pub fn Model.scan(self, detail: Detail) -> Mesh {
  match self {
    :knot => scan_tube(detail, knot_surface)
  }
}

// A rope of three twisted strands, tied in a trefoil knot.
fn knot_surface(along: F64, around: F64) -> Vector {
  center = knot_center(along)
  forward = (knot_center(along + 0.001) - center).normalize_or_zero()
  side = forward.cross(vec3(0.0, 0.0, 1.0)).normalize_or_zero()
  strands = (1.5 * around + 21.0 * along).cos().abs()
  fibers = (18.0 * around - 150.0 * along).sin()
  radius = 0.04 + 0.022 * strands + 0.0008 * fibers
  center + (side.scale(around.cos()) + side.cross(forward).scale(around.sin())).scale(radius)
}

fn knot_center(angle: F64) -> Vector {
  x = angle.sin() + 2.0 * (2.0 * angle).sin()
  y = angle.cos() - 2.0 * (2.0 * angle).cos()
  vec3(x, y, -(3.0 * angle).sin()).scale(0.13)
}

// Samples a closed tube on a grid. `surface` takes the angles along the tube and around it.
fn scan_tube(detail: Detail, surface: fn(F64, F64) -> Vector) -> Mesh {
  ring_size = (detail / 20).isqrt()
  ring_count = detail / (2 * ring_size)
  var scan = Mesh { points: [], triangles: [] }
  for ring in 0..ring_count {
    start = ring * ring_size
    next_start = (ring + 1) % ring_count * ring_size
    for step in 0..ring_size {
      along = tau * F64(ring) / F64(ring_count)
      scan.points.push(to_point(surface(along, tau * F64(step) / F64(ring_size))))
      next = (step + 1) % ring_size
      add_square(edit scan.triangles, [
        start + step,
        next_start + step,
        next_start + next,
        start + next,
      ])
    }
  }

  scan
}

fn add_square(edit triangles: List<Triangle>, corners: [Int; 4]) {
  triangles.push([u32(corners[0]), u32(corners[1]), u32(corners[2])])
  triangles.push([u32(corners[0]), u32(corners[2]), u32(corners[3])])
}

fn to_point(meters: Vector) -> Point {
  Point { x: to_micrometers(meters.x), y: to_micrometers(meters.y), z: to_micrometers(meters.z) }
}

fn to_micrometers(meters: F64) -> Coordinate {
  rounded = (meters * 1e6).round().to_int(-max_coordinate, max_coordinate)
  i32(rounded else panic("a model is about a meter wide"))
}
