// Checks what the built collector does to real files, links and streams, on the default head.
import file_details
import io
import net
import settings
import ./harness { collect_over, ensure, shell, sound, with_server }

fn main() {
  port = settings.port("PORT") else panic("PORT isn't set")
  with_server(port, 500_000, () => {
    ensure(shell(port, "collect --keep k --out o").exit_code == 0, "the head is kept")
    whole = io.read("o")
    ensure(whole.size == 16_698_109, "it's the whole head")
    check_only_shapes(port, whole)
    check_first_byte(port, whole)
    check_output_to_kept(port)
    check_link(port, whole)
    check_bad_out(port)
    check_unknown_model(port)
    check_streams(port)
  })

  (before, names) = (io.read("o"), io.list_names("."))
  ensure(shell(port, "collect --out o").exit_code == 1, "it gives up without a server")
  ensure(io.read("o") == before and io.list_names(".") == names, "checking --out left no trace")
}

fn check_only_shapes(port: net.Port, whole: [u8]) {
  for out in ["o", "missing"] {
    run = shell(port, "collect --look 0,0,1500000 --sharpness 100 --out {out} --quote")
    ensure(run.exit_code == 0 and run.stdout == "refinements to fetch: 20947\n", "it's printed")
  }

  unnamed = harness.collect(port, "--look 90000,50000,300000 --batches 1 --out o")
  ensure(unnamed.exit_code == 2, "--out needs --model")
  ensure(io.read("o") == whole and not io.exists("missing"), "--out is left alone")
  ensure(harness.collect(port, "").stdout.lines().size == 3, "the models are listed")
}

fn check_first_byte(port: net.Port, whole: [u8]) {
  damaged = [u8(0)] + io.read("k")[1..]
  for size in [damaged.size, 285_863, 8_524] {
    io.save("zeroed", damaged[..size])
    for arguments in ["head --batches 0 --out o", "head --out o", "knot --sharpness 1 --quote"] {
      run = harness.collect(port, "--keep zeroed --model {arguments}")
      ensure(run.exit_code == 1 and run.stderr.contains("can't be recognized"), "it's refused")
      ensure(run.stdout == "" and io.read("o") == whole, "nothing is written")
      ensure(io.read("zeroed") == damaged[..size], "the kept file stays as it was")
    }
  }

  for size in [8_523, 4_000] {
    io.save("zeroed", damaged[..size])
    ensure(shell(port, "collect --keep zeroed").model().bytes == whole, "it counts as empty")
  }
}

fn check_output_to_kept(port: net.Port) {
  kept = io.read("k")
  for line in [
    "collect --keep k >> k",
    "collect --keep k --sharpness 100 --quote >> k",
    "ln k hard && collect --keep k >> hard",
    "ln -s k soft && collect --keep soft >> k",
    "collect --keep k >> soft",
    "collect --keep k --batches 0 1<> k",
    "collect --keep k --out other >> k",
    "collect --keep k --out /dev/stdout >> k",
    "collect --keep /dev/stdout >> k",
    "collect --keep /dev/fd/3 3<> k >> k",
  ] {
    ensure(shell(port, line).exit_code == 2 and io.read("k") == kept, "{line} is refused")
  }

  run = shell(port, "collect --keep emptied --unit mm --decimals 0 > emptied")
  ensure(run.exit_code == 2 and io.read("emptied").is_empty(), "it stays as the shell made it")
}

fn check_link(port: net.Port, whole: [u8]) {
  run = shell(port, "ln -s target link && collect --keep link --out target")
  ensure(run.exit_code == 2 and not io.exists("target"), "a link to --out is refused")
  ensure(file_details.link_target("link") == "target".bytes, "it's still that link")
  ensure(shell(port, "collect --keep link --out p").exit_code == 0, "it can be kept through")
  ensure(io.read("p") == whole and io.read("target") == io.read("k"), "both files are whole")
}

fn check_bad_out(port: net.Port) {
  io.make_folders("f")
  for out in ["nodir/head.obj", "f"] {
    (run, traffic) = collect_over(port, "--model head --keep unmade --out {out}", _ => sound)
    ensure(run.exit_code == 1 and run.stderr.contains(out), "{out} is reported")
    ensure(traffic.requests.is_empty() and not io.exists("unmade"), "nothing is fetched or kept")
  }

  run = shell(port, "ln -s nodir/k astray && collect --keep astray --out new")
  ensure(run.exit_code == 1 and run.stderr.contains("no such file"), "a link's folder is missing")
}

fn check_unknown_model(port: net.Port) {
  io.save("own", "mine")
  run = harness.collect(port, "--model venus --keep fresh --out own")
  ensure(run.exit_code == 1 and run.stderr == "error: the server said unknown_model\n", "it stops")
  ensure(io.read_text("own") == "mine" and io.read("fresh").is_empty(), "nothing is written")
  _ = shell(port, "collect --keep fresh --batches 0 --out own").model()
  ensure(io.read("fresh").size == 8_523 and io.read("own").size == 14_694, "both can be used")
}

fn check_streams(port: net.Port) {
  rough = "collect --keep rough --batches 0"
  shape = shell(port, rough).model()
  for line in [
    "mkfifo pipe && (cat pipe & {rough} --out pipe && wait)",
    "{rough} --out /dev/stdout",
    "{rough} --out /dev/stderr 2>&1",
    "{rough} --out /dev/fd/3 3> third && cat third",
    "ln -s /dev/stdout output && {rough} --out output > linked && cat linked",
  ] {
    ensure(shell(port, line).model() == shape, "{line} gives the shape once")
  }

  ensure(shell(port, "{rough} --out /dev/null").model() == "", "a device can take it")
}
