// The collector's side of the protocol.
import backoff { Backoff }
import error
import net
import settings { Peer }
import server/listener { Connection }
import /share/frame
import /share/mesh { Mesh, Point }
import /share/wire { BatchLimit, Reply, Request, Summary }
import ./progress { Progress, unexpected_reply }

const max_reply_size = 4 << 20

// What to ask for. With no `batch_count`, it's the whole model.
pub data Order { name: Text, focus: Point, limit: BatchLimit, batch_count: Size? }

// A failure that a new connection may cure.
type Broken { cause: LogLine }

Broken is Shown {
  fn text(self) -> LogLine { @cause }
}

pub fn list(server: Peer) -> List<Summary> {
  socket = connect(server)
  var connection = listener.wrap_outgoing(socket.id(), 30s)
  :catalog(summaries) = ask(edit connection, :list) else fail unexpected_reply()
  summaries
}

// Resumes whenever the connection breaks, until eight tries in a row have brought nothing.
pub fn download(server: Peer, order: Order) -> Mesh {
  var progress: Progress? = none, retries = Backoff.new(8, 250ms, 10s)
  loop {
    batch_before = progress?.last_batch
    return download_on_one_connection(server, order, edit progress) catch Broken(broken) {
      // A try that brought some detail isn't one of the eight.
      if progress?.last_batch != batch_before {
        retries.reset()
      } else if not retries.wait() {
        fail broken
      }

      Log.line("trying again: {broken}")
      continue
    }
  }
}

fn download_on_one_connection(server: Peer, order: Order, edit saved: Progress?) -> Mesh {
  socket = connect(server)
  var connection = listener.wrap_outgoing(socket.id(), 30s)
  if saved is some(earlier) {
    reply = ask(edit connection, :resume(earlier.bookmark()))
    if reply != :resumed(u32(earlier.missing_count)) { fail unexpected_reply() }
  } else {
    saved = open(edit connection, order.name)
  }

  edit progress = saved else panic("the model is open")
  while progress.missing_count > 0 and order.batch_count != Size(progress.last_batch) {
    :batch(batch) =
      ask(edit connection, :next(order.focus, order.limit)) else fail unexpected_reply()
    progress.add(batch)
  }

  progress.checked_mesh()
}

fn open(edit connection: Connection, name: Str) -> Progress {
  :rough(summary, patch) = ask(edit connection, :open(name)) else fail unexpected_reply()
  Progress.open(name, summary, patch)
}

fn connect(server: Peer) -> net.Conn {
  net.connect(server.host, server.port) catch e { fail Broken { cause: "{e}" } }
}

fn ask(edit connection: Connection, request: Request) -> Reply {
  body = {
    connection.send(frame.wrap(request.encode()))
    frame.read(edit connection, max_reply_size)
  } catch e {
    fail Broken { cause: "no whole reply came: {e}" }
  }

  match Reply.decode(body) catch _ { fail unexpected_reply() } {
    :refused(refusal) => {
      // A frame whose size was damaged on the way may be refused as too large.
      if refusal is :busy | :damaged_request | :bad_request {
        fail Broken { cause: "the server said {refusal}" }
      }

      fail error.other("the server said {refusal}")
    }
    reply => reply
  }
}
