// Checks --unit and --decimals with the built programs, on the default models.
import arrays
import io
import net
import settings
import ./harness { Run, collect, collect_over, ensure, sound, with_server }

const rough = "--model head --batches 0"

fn main() {
  port = settings.port("PORT") else panic("PORT isn't set")
  with_server(port, 500_000, () => {
    check_unrounded(port)
    check_rounded(port)
    check_whole(port)
    check_merged(port)
    check_flattened(port)
    check_kept(port)
    check_urchin(port)
  })
}

// Lines are numbered from 1.
fn has_line(run: Run, number: Int, text: Str) -> Bool { run.model().lines()[number - 1] == text }

fn check_unrounded(port: net.Port) {
  mm = collect(port, "{rough} --unit mm")
  ensure(mm.counts() == (300, 596) and has_line(mm, 1, "v 224.646 57.142 -248.333"), "it's in mm")
  m = collect(port, "{rough} --unit m")
  ensure(has_line(m, 1, "v 0.224646 0.057142 -0.248333"), "it's in meters")
  ensure(has_line(m, 55, "v -0.008492 -0.156616 0.326050"), "zeros are written at both ends")
  triangles = collect(port, rough).triangles()
  ensure(mm.triangles() == triangles and m.triangles() == triangles, "no triangle changes")
}

fn check_rounded(port: net.Port) {
  tenths = collect(port, "{rough} --unit mm --decimals 1")
  ensure(has_line(tenths, 45, "v -97.7 -244.1 242.5"), "a negative half goes down")
  ensure(has_line(tenths, 46, "v 0.0 -288.4 286.5"), "a zero has no sign")
  ensure(has_line(tenths, 55, "v -8.5 -156.6 326.1"), "a positive half goes up")
  whole = collect(port, "{rough} --unit mm --decimals 0")
  ensure(has_line(whole, 1, "v 225 57 -248"), "there's no decimal point")
}

fn check_whole(port: net.Port) {
  run = collect(port, "--model head --unit mm --decimals 0")
  ensure(run.counts() == (249_698, 499_392) and has_line(run, 1, "v 157 -231 -191"), "it's whole")
  ensure(run.model().size == 14_460_445, "it has the right size")
}

fn check_merged(port: net.Port) {
  crown = "--model head --look 0,400000,100000 --batch-size 48 --batches 1"
  exact = collect(port, crown)
  ensure(exact.counts().0 == 348, "one batch came")
  ensure(has_line(exact, 161, "v -4913 400768 113656"), "the first of the pair is there")
  ensure(has_line(exact, 171, "v 4933 402244 108390"), "the second of the pair is there")

  run = collect(port, "{crown} --unit m --decimals 2")
  ensure(run.counts() == (347, 692) and has_line(run, 161, "v 0.00 0.40 0.11"), "the first stays")
  ensure(run.model().count("v 0.00 0.40 0.11\n") == 1, "it's written once")
  renumbered = exact.triangles().map(corners => arrays.map(corners, number => match number {
    1..=170 => number
    171 => 161
    else => number - 1
  }))

  ensure(run.triangles() == renumbered, "the triangles use the first")
}

// Here neighbors merge, which none do in the checks above.
fn check_flattened(port: net.Port) {
  run = collect(port, "--model head --unit m --decimals 2")
  (point_count, triangle_count) = run.counts()
  ensure(0 < triangle_count < 499_392, "some triangles are left out")
  ensure(Set.of(run.model().lines()[..point_count]).size == point_count, "no point comes twice")
  for corners in run.triangles() {
    is_held = corners.all(number => 1 <= number <= point_count)
    ensure(is_held and Set.of(corners).size == 3, "each triangle has three distinct points")
  }
}

fn check_kept(port: net.Port) {
  view = "--model head --look 0,0,1500000 --sharpness 100"
  arguments = "{view} --keep k --unit m --decimals 3"
  quote = collect(port, "{arguments} --quote")
  ensure(quote.exit_code == 0 and quote.stdout == "refinements to fetch: 20947\n", "it's quoted")
  _ = collect(port, "{view} --keep plain --quote")

  (run, traffic) = collect_over(port, arguments, _ => sound)
  (_, plain_traffic) = collect_over(port, "{view} --keep plain", _ => sound)
  ensure(run.counts() == (21_247, 42_490), "the view is sharp")
  ensure(traffic == plain_traffic, "the same is asked for and sent")
  ensure(io.read("k") == io.read("plain"), "the same is kept")

  whole = collect(port, "--model head").model()
  ensure(collect(port, "--model head --keep k").model() == whole, "a later run is exact")
}

fn check_urchin(port: net.Port) {
  view = "--model urchin --look 0,300000,0 --sharpness 30"
  ensure(collect(port, "{view} --quote").model() == "refinements to fetch: 37835\n", "it's quoted")
  run = collect(port, "{view} --unit mm --decimals 1")
  ensure(run.counts() == (38_135, 76_266), "the view is sharp")
  ensure(run.model().size == 2_228_713 and has_line(run, 1, "v 237.3 -151.3 -233.6"), "it's in mm")
}
