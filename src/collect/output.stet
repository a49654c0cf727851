// The text that a run writes: the list of models, a quote, or a shape as an OBJ file.
import error
import io
import /share/mesh { Mesh, has_sound_triangles }
import /share/wire { Summary }
import ./scale { Scale }

pub fn print_catalog(models: [Summary]) {
  io.with_stdout(add => {
    for model in models {
      name = error.printable(model.name, Int.max_value())  // The server could send anything.
      add("{name}: {model.point_count} points, {model.triangle_count} triangles\n")
    }
  })
}

pub fn print_quote(count: u32) {
  io.with_stdout(add => add("refinements to fetch: {count}\n"))
}

// OBJ numbers its points from 1.
pub fn save_mesh(take exact: Mesh, scale: Scale?, path: Path?) {
  proved require has_sound_triangles(exact)

  mesh = if scale is some(chosen) { chosen.round_mesh(exact) } else { exact }
  io.save_or_print(path, add => {
    for point in mesh.points {
      if scale is some(chosen) {
        add("v {chosen.text(point)}\n")
      } else {
        add("v {point.x} {point.y} {point.z}\n")
      }
    }

    for [a, b, c] in mesh.triangles { add("f {a + 1} {b + 1} {c + 1}\n") }
  })
}
