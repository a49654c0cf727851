// Checks the built programs on the default head, over links that keep breaking.
import net
import settings
import ./harness { collect, collect_over, ensure, sound, with_server }

fn main() {
  port = settings.port("PORT") else panic("PORT isn't set")
  with_server(port, 500_000, () => {
    whole = collect(port, "--model head")
    ensure(whole.counts() == (249_698, 499_392), "a sound link gives the whole head")
    for capacity in [200_000, 20_000] {
      (run, _) = collect_over(port, "--model head", _ => capacity)
      ensure(run.model() == whole.model(), "cuts after {capacity} bytes give the whole head")
    }

    check_part(port)
    check_recovery(port, whole.model())
  })
}

fn check_part(port: net.Port) {
  arguments = "--model head --look 90000,50000,300000 --batches 2"
  (run, _) = collect_over(port, arguments, _ => 200_000)
  ensure(run.counts() == (8_492, 16_980), "two batches are 8,192 refinements")
  ensure(run.model() == collect(port, arguments).model(), "cuts don't change the shape")
}

fn check_recovery(port: net.Port, whole: Str) {
  (run, traffic) = collect_over(port, "--model head", at => if at < 10 { 20_000 } else { sound })
  ensure(run.model() == whole, "a link that recovers gives the whole head")
  ensure(traffic.requests.last() is some(:next(_, 4096)), "the batches are full again")
}
