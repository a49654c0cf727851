// Checks what the built collector does to real files, links and streams, on the default head.
import io
import net
import settings
import ./harness { ensure, shell, with_server }

fn main() {
  port = settings.port("PORT") else panic("PORT isn't set")
  with_server(port, 500_000, () => {
    ensure(shell(port, "collect --keep k --out o").exit_code == 0, "the head is kept")
    check_output_to_kept(port)
  })
}

fn check_output_to_kept(port: net.Port) {
  kept = io.read("k")
  for line in [
    "collect --keep k >> k",
    "collect --keep k --sharpness 100 --quote >> k",
    "ln k hard && collect --keep k >> hard",
    "ln -s k soft && collect --keep soft >> k",
    "collect --keep k >> soft",
    "collect --keep k --batches 0 1<> k",
    "collect --keep k --out other >> k",
    "collect --keep k --out /dev/stdout >> k",
    "collect --keep /dev/stdout >> k",
    "collect --keep /dev/fd/3 3<> k >> k",
  ] {
    ensure(shell(port, line).exit_code == 2 and io.read("k") == kept, "{line} is refused")
  }

  run = shell(port, "collect --keep emptied --unit mm --decimals 0 > emptied")
  ensure(run.exit_code == 2 and io.read("emptied").is_empty(), "it stays as the shell made it")
}
