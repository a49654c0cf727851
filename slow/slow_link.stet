// Resumes the largest head through a relay that passes requests on slowly. It takes four minutes.
// Run it from an empty folder, with the gallery in PROGRAM, collect's folder in BIN, and a PORT.
import io
import net
import settings
import tasks
import server/listener
import /share/frame
import /share/mesh { max_triangles }
import /test/harness { collect, ensure, link_port, with_server }

fn main() {
  port = settings.port("PORT") else panic("PORT isn't set")
  with_server(port, max_triangles, () => {
    _ = collect(port, "--model head --keep first --batches 1").model()
    for rate in [4_000, 1_000] {
      io.copy_file("first", "k")
      link = net.listen("127.0.0.1", link_port(port))
      (run, _) = tasks.all(
        () => collect(link_port(port), "--model head --keep k --batch-size 1 --batches 1"),
        () => relay_slowly(link, port, rate) catch e { panic("the link failed: {e}") },
      )
      ensure(run.counts() == (4_397, 8_790) and run.stderr == "", "it resumes at the first try")
    }
  })
}

// Takes each request of one connection at once, and passes it on at `rate` bytes a second.
fn relay_slowly(link: net.Conn, port: net.Port, rate: Int) {
  :ok(client) = link.next_client() else panic("the collector didn't connect")
  socket = net.connect("127.0.0.1", port)
  var near = listener.wrap_outgoing(client.id(), 60s)
  var far = listener.wrap_outgoing(socket.id(), 60s)
  loop {
    request = frame.read(edit near, 1 << 20) catch listener.EndReason(_) { return }
    for piece in frame.wrap(request).chunks(rate) {
      _ = tasks.sleep(1s)
      far.send(piece)
    }

    near.send(frame.wrap(frame.read(edit far, 1 << 20)))
  }
}
