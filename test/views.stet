// Checks views and quotes with the built programs, on the default models.
import io
import net
import settings
import server/listener { Connection }
import /share/mesh { Point }
import /share/wire { Request, View }
import ./harness {
  Traffic, ask, collect, collect_over, ensure, sound, with_connection, with_server,
}
import ./shapes { is_closed }
import ./viewer { Viewer }

const front = "--model head --look 0,0,1500000"
const eye = "--model head --look 90000,50000,300000"

fn main() {
  port = settings.port("PORT") else panic("PORT isn't set")
  with_server(port, 500_000, () => {
    with_connection(port, check_requests)
    with_connection(port, check_rounding)
    with_connection(port, check_switching)
    check_front(port)
    check_eye(port)
    whole = collect(port, "--model head").model()
    check_far(port, whole)
    check_kept(port, whole)
  })
}

fn check_requests(edit connection: Connection) {
  view = View { focus: Point { x: 0, y: 0, z: 1_500_000 }, sharpness: 100 }
  var viewer = Viewer(ask(edit connection, :open("head")))
  ensure(ask(edit connection, :quote(view)) == :quoted(20_947), "the front is quoted")

  var wanted_count = 0
  for number in 1..=6 {
    batch = viewer.add(ask(edit connection, :sharpen(view, 4096)))
    size = if number < 6 { 4096 } else { 467 }
    ensure(batch.number == number and batch.patches.size == size, "batch {number} has {size}")
    wanted_count += batch.patches.count(patch => {
      own = patch.vertices[0].point
      patch.faces.any(face => face.corners.any(id => {
        corner = viewer.replica.points[id] else panic("each corner is held")
        own.distance_squared(view.focus) < 100 * 100 * own.distance_squared(corner)
      }))
    })
  }

  ensure(wanted_count == 17_468, "17,468 of them are wanted")
  ensure(ask(edit connection, :sharpen(view, 4096)) == :sharp(228_451), "the view is sharp")
  ensure(ask(edit connection, :quote(view)) == :quoted(0), "a sharp view costs nothing")
  for number in 7..=62 {
    batch = viewer.add(ask(edit connection, :next(view.focus, 4096)))
    ensure(batch.number == number, "N carries on from there")
  }

  ensure(viewer.has_original(), "it ends with the original")
  ensure(ask(edit connection, :sharpen(view, 4096)) == :complete, "nothing is missing")
}

// From the first point, refinement 63 is exactly 1,000 times its size away.
fn check_rounding(edit connection: Connection) {
  exact = View { focus: Point { x: 56_493_807, y: 171_866_957, z: 102_380_723 }, sharpness: 1_000 }
  nearer = Point { ..exact.focus, x: exact.focus.x - 1 }
  for view in [View { ..exact, sharpness: 1_001 }, View { ..exact, focus: nearer }] {
    var viewer = Viewer(ask(edit connection, :open("head")))
    ensure(ask(edit connection, :sharpen(exact, 4096)) == :sharp(249_398), "nothing is wanted")
    batch = viewer.add(ask(edit connection, :sharpen(view, 4096)))
    ensure(batch.number == 1 and batch.patches.map(patch => patch.number) == [63], "63 comes alone")
  }
}

fn check_switching(edit connection: Connection) {
  next = Request.next(Point { x: 0, y: 0, z: 0 }, 10)
  var head = Viewer(ask(edit connection, :open("head")))
  _ = head.add(ask(edit connection, next))
  ensure(ask(edit connection, :list) is :catalog(_), "the models are listed")
  second = head.add(ask(edit connection, next))
  ensure(second.number == 2 and second.missing_count == 249_378, "L leaves the download alone")

  var knot = Viewer(ask(edit connection, :open("knot")))
  first = knot.add(ask(edit connection, next))
  ensure(first.number == 1 and first.missing_count == 249_646, "O replaces the download")
}

fn check_front(port: net.Port) {
  arguments = "{front} --sharpness 100"
  run = collect(port, arguments)
  ensure(run.counts() == (21_247, 42_490) and is_closed(run.triangles()), "the front is sharp")
  for more in ["--batch-size 7", "--batches 50"] {
    ensure(collect(port, "{arguments} {more}").model() == run.model(), "{more} changes nothing")
  }

  (cut, _) = collect_over(port, arguments, _ => 20_000)
  ensure(cut.model() == run.model(), "cuts don't change the shape")
}

fn check_eye(port: net.Port) {
  ensure(collect(port, "{eye} --sharpness 20").counts().0 == 19_585, "the eye is sharp")
  slight = collect(port, "{eye} --sharpness 5")
  stopped = collect(port, "{eye} --sharpness 20 --batch-size 1790 --batches 1")
  ensure(slight.counts().0 == 2_090, "a lower sharpness takes less")
  ensure(stopped.model() == slight.model(), "the lowest fineness comes first")
}

fn check_far(port: net.Port, whole: Str) {
  far = "--model head --look 500000000,500000000,500000000"
  ensure(collect(port, "{far} --sharpness 1").counts().0 == 300, "the least wants nothing")
  ensure(collect(port, "{far} --sharpness 1000000").model() == whole, "the most wants it all")
}

fn refinements_in(traffic: Traffic) -> Int {
  traffic.replies.sum(reply => if reply is :batch(batch) { batch.patches.size } else { 0 })
}

fn check_kept(port: net.Port, whole: Str) {
  _ = collect(port, "{front} --sharpness 100 --keep k").model()
  before = io.read("k")
  quote = collect(port, "{eye} --sharpness 20 --keep k --quote")
  ensure(quote.exit_code == 0 and quote.stdout == "refinements to fetch: 6916\n", "it's quoted")
  ensure(io.read("k") == before, "a quote changes nothing")

  (both, added) = collect_over(port, "{eye} --sharpness 20 --keep k", _ => sound)
  ensure(refinements_in(added) == 6_916 and both.counts().0 == 28_163, "it gets what was quoted")
  (again, idle) = collect_over(port, "{front} --sharpness 50 --keep k", _ => sound)
  ensure(refinements_in(idle) == 0 and again.model() == both.model(), "a sharp view gets nothing")

  _ = collect(port, "{eye} --sharpness 20 --keep other").model()
  swapped = collect(port, "{front} --sharpness 100 --keep other")
  ensure(swapped.model() == both.model(), "the order of views doesn't matter")
  ensure(collect(port, "--model head --keep k").model() == whole, "a later run finishes")
}
