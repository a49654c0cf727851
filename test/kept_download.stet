// Checks the built collector's --keep on the default head, with real files, locks and kills.
import exec
import io
import net
import settings
import tasks
import /share/bitmap
import ./harness {
  Traffic, collect, collect_command, collect_over, ensure, link_port, relay, sound, with_server,
}

fn main() {
  port = settings.port("PORT") else panic("PORT isn't set")
  var whole = "", two_views = ""
  with_server(port, 500_000, () => {
    whole = collect(port, "--model head").model()
    two_views = keep_two_views(port)
    check_refusals(port, two_views)
    check_kill(port, whole)
    for is_replaced in [true, false] { check_lost_file(port, is_replaced) }
    for is_cut in [true, false] { check_damage(port, is_cut, whole) }
  })

  offline = collect(port, "--model head --keep k --batches 0")
  ensure(offline.model() == two_views, "a kept shape needs no server")
  with_server(port, 1_000, () => check_refused(port, "head", "k", "another edition"))
  with_server(port, 500_000, () => {
    ensure(collect(port, "--model head --keep k").model() == whole, "a later run finishes")
  })
}

fn keep_two_views(port: net.Port) -> Text {
  (first, earlier) =
    collect_over(port, "--model head --keep k --look 90000,50000,300000 --batches 1", _ => sound)
  (second, later) =
    collect_over(port, "--model head --keep k --look -90000,50000,300000 --batches 2", _ => sound)
  ensure(first.counts().0 == 4_396 and second.counts().0 == 12_588, "each run adds its batches")
  ensure(not patches_in(later).has_any(patches_in(earlier)), "nothing is sent twice")
  second.model()
}

fn patches_in(traffic: Traffic) -> Set<u32> {
  var numbers = Set<u32>()
  for reply in traffic.replies {
    if reply is :rough(_, patch) { numbers.add(patch.number) }
    if reply is :batch(batch) { numbers.extend(batch.patches.map(patch => patch.number)) }
  }

  numbers
}

fn check_refusals(port: net.Port, obj: Str) {
  check_refused(port, "knot", "k", "another model")
  io.save("head.obj", obj)
  check_refused(port, "head", "head.obj", "can't be recognized")

  before = io.read("k")
  for arguments in ["--model head --keep k --out k", "--keep k"] {
    ensure(collect(port, arguments).exit_code == 2, "{arguments} is a bad option")
    ensure(io.read("k") == before, "a bad option changes nothing")
  }
}

fn check_refused(port: net.Port, model: Str, file: Str, complaint: Str) {
  before = io.read("./{file}")
  run = collect(port, "--model {model} --keep {file} --out refused.obj")
  ensure(run.exit_code == 1 and run.stderr.contains(complaint), "it says {complaint}")
  ensure(io.read("./{file}") == before and not io.exists("refused.obj"), "nothing is written")
}

fn check_kill(port: net.Port, whole: Str) {
  kill_at_batch(port, 31)
  (run, traffic) = collect_over(port, "--model head --keep killed", _ => sound)
  :resume(bookmark) = traffic.requests[0] else panic("it didn't resume")
  ensure(bitmap.decode(bookmark.held).count() == 1 + 30 * 4096, "30 batches were kept")
  ensure(run.model() == whole, "the run after a kill finishes")
}

fn kill_at_batch(port: net.Port, number: Int) {
  link = net.listen("127.0.0.1", link_port(port))
  :started(collector) = exec.start(
    collect_command(link_port(port), "--model head --keep killed"),
    exec.Start {},
  ) else panic("the collector didn't start")
  :ok(client) = link.next_client() else panic("the collector didn't connect")
  var traffic = Traffic {}
  relay(client, port, edit traffic, sound, last_request: 1 + number)
  check_refused(port, "head", "killed", "in use")
  ensure(exec.stop(collector, :kill, 10s) is :killed(_), "the collector is killed")
}

fn check_lost_file(port: net.Port, is_replaced: Bool) {
  io.remove("lost")
  link = net.listen("127.0.0.1", link_port(port))
  (run, _) = tasks.all(
    () => collect(link_port(port), "--model head --keep lost --batches 1"),
    () => lose_file_and_relay(link, port, is_replaced) catch e { panic("the link failed: {e}") },
  )
  ensure(run.exit_code == 1 and run.stdout == "", "a run that loses its kept file fails")
}

fn lose_file_and_relay(link: net.Conn, port: net.Port, is_replaced: Bool) {
  :ok(client) = link.next_client() else panic("the collector didn't connect")
  if is_replaced { io.save("lost", "mine") } else { io.remove("lost") }
  var traffic = Traffic {}
  relay(client, port, edit traffic, sound)
}

fn check_damage(port: net.Port, is_cut: Bool, whole: Str) {
  io.remove("damaged")
  _ = collect(port, "--model head --keep damaged --batches 3").model()
  var bytes = io.read("damaged")
  if is_cut { bytes.truncate(bytes.size - 1) } else { bytes[bytes.size - 1_000] ^= 1 }
  io.save("damaged", bytes)

  before = collect(port, "--model head --keep damaged --batches 0")
  ensure(before.counts().0 == 8_492 and before.stderr.contains("cut short or damaged"), "it warns")
  ensure(collect(port, "--model head --keep damaged").model() == whole, "the rest is fetched")
  after = collect(port, "--model head --keep damaged --batches 0")
  ensure(after.model() == whole and after.stderr == "", "the file is mended")
}
