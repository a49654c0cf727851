// Checks the built programs on real sockets: the largest models, and many collectors at once.
import io
import net
import random
import settings
import tasks
import /share/mesh { Point, max_triangles }
import /share/wire { Reply, Request, max_batch_size }
import ./harness { ask, collect, ensure, with_connection, with_server }
import ./viewer { Viewer }

fn main() {
  port = settings.port("PORT") else panic("PORT isn't set")
  with_server(port, max_triangles, () => {
    download(port, "knot", 0)  // It has the most patches, and so the largest bookmarks.
    check_sharpest_view(port)
    _ = collect(port, "--model urchin --keep kept --batches 200").model()
    check_collector(port, "--model urchin --keep kept --unit m")
  })

  with_server(port, 20_000, () => {
    _ = tasks.map_index(100, seed => download(port, "head", seed))
  })
}

// Looks somewhere else for each batch, and resumes on a new connection after every 40.
fn download(port: net.Port, name: Str, seed: Int) {
  var rng = random.new(seed)
  var viewer = Viewer(ask_once(port, :open(name)))
  while viewer.missing_count() > 0 {
    with_connection(port, (edit connection) => {
      ensure(ask(edit connection, :resume(viewer.bookmark())) is :resumed(_), "it resumes")
      for _ in 0..40 {
        batch = viewer.add(ask(edit connection, :next(somewhere(edit rng), max_batch_size)))
        if batch.missing_count == 0 { break }
      }
    })
  }

  ensure(ask_once(port, :resume(viewer.bookmark())) == :resumed(0), "a finished download resumes")
  ensure(viewer.summary.name == name and viewer.has_original(), "it ends with the original")
}

fn ask_once(port: net.Port, request: Request) -> Reply {
  with_connection(port, (edit connection) => ask(edit connection, request))
}

fn somewhere(edit rng: random.Rng) -> Point {
  [x, y, z] = List.filled_by(3, _ => i32(rng.below(800_000) - 400_000)) else panic("three")
  Point { x, y, z }
}

fn check_sharpest_view(port: net.Port) {
  plain_time = time_collector(port, "--model head")
  plain = io.read("model.obj")
  view_time = time_collector(port, "--model head --look 0,0,1500000 --sharpness 1000000")
  ensure(io.read("model.obj") == plain, "the sharpest view is the whole head")
  ensure(view_time <= plain_time * 3, "its {view_time} is at most three times {plain_time}")
}

fn time_collector(port: net.Port, arguments: Str) -> Duration {
  io.remove("model.obj")
  start = Clock.monotonic()
  check_collector(port, arguments)
  Clock.monotonic() - start
}

fn check_collector(port: net.Port, arguments: Str) {
  _ = collect(port, "{arguments} --out model.obj").model()
  ensure(io.read_text("model.obj").count("f ") == 3_995_148, "the model is whole")
}
