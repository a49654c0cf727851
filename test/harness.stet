// What the scripts share: the built programs, and a link between them that can break.
import exec
import net
import tasks
import unix
import server/listener { Connection }
import /share/frame
import /share/mesh { Triangle }
import /share/wire { Reply, Request }

// The capacity of a connection that's never cut.
pub const sound = Int.max_value()

pub data Run { exit_code: Int, stdout: Text, stderr: Text }

pub data Traffic { requests: List<Request> = [], replies: List<Reply> = [] }

pub fn ensure(is_so: Bool, rule: Str) {
  if not is_so { panic("expected that {rule}") }
}

pub fn with_server<E>(port: net.Port, triangles: Int, work: fn() fails E) {
  program = Env.get("PROGRAM") else panic("PROGRAM isn't set")
  command =
    exec.any_program(program, ["--listen", "127.0.0.1:{port}", "--triangles", "{triangles}"])
  :started(server) = exec.start(command, exec.Start { output: :pipe, error: :inherit })
    else panic("the server didn't start")
  if Exec.stream(server, :output)?.next() is none { panic("the server didn't start") }
  work()

  // On Windows, :term is a kill.
  stopped = exec.stop(server, :term, 10s)
  if stopped is not :exited(0) and Process.system() is not :windows {
    panic("the server didn't stop cleanly")
  }
}

pub fn with_connection<T, E>(port: net.Port, talk: fn(edit Connection) -> T fails E) -> T {
  socket = net.connect("127.0.0.1", port)
  var connection = listener.wrap_outgoing(socket.id(), 60s)
  talk(edit connection)
}

pub fn ask(edit connection: Connection, request: Request) -> Reply {
  connection.send(frame.wrap(request.encode()))
  Reply.decode(frame.read(edit connection, 1 << 20))
}

pub fn collect_command(port: net.Port, arguments: Str) -> Command {
  programs = Env.get("BIN") else panic("BIN isn't set")
  words: List<Text> = "--server 127.0.0.1:{port} {arguments}".words().map(word => "{word}")
  exec.any_program("{programs}/collect", words)
}

pub fn collect(port: net.Port, arguments: Str) -> Run {
  run_to_end(collect_command(port, arguments))
}

// The line may have redirections, and its `collect` has the server and the head filled in.
pub fn shell(port: net.Port, line: Str) -> Run {
  define = `collect() { "$BIN/collect" --server "127.0.0.1:$0" --model head "$@"; }`
  run_to_end(exec.any_program("sh", ["-c", "{define}; {line}", "{port}"]))
}

fn run_to_end(command: Command) -> Run {
  run = exec.run(command, timeout: 5m)
  :exited(exit_code) = run.status else panic("the collector was killed")
  Run { exit_code, stdout: run.unchecked_output.utf8_lossy(), stderr: run.error.utf8_lossy() }
}

// The OBJ text from a run that has to succeed.
pub fn Run.model(self) -> Text {
  ensure(@exit_code == 0, "the collector succeeds, but it said {@stderr}")
  @stdout
}

// The numbers of points and triangles.
pub fn Run.counts(self) -> (Int, Int) { (@model().count("v "), @model().count("f ")) }

// The corners are numbered from 1, as they're written.
pub fn Run.triangles(self) -> List<Triangle> {
  @model().lines().filter_map(line => parse_triangle(try line.strip_prefix("f ")))
}

fn parse_triangle(text: Str) -> Triangle {
  [a, b, c] = text.words().map(word => u32(word.to_int() else panic("it's a number")))
    else panic("a triangle has three corners")
  [a, b, c]
}

pub fn link_port(port: net.Port) -> net.Port {
  net.Port.of(port.number() + 1) else panic("there's a next port")
}

// `capacity` says how many bytes of replies each connection brings, by its number from 0.
pub fn collect_over(
  port: net.Port,
  arguments: Str,
  capacity: concurrent fn(Int) -> Int,
) -> (Run, Traffic) {
  link = net.listen("127.0.0.1", link_port(port))
  var traffic = Traffic {}
  run = tasks.cancel_when_with(
    edit traffic,
    () => collect(link_port(port), arguments),
    seen => {
      var number = 0
      while link.next_client() is :ok(client) {
        relay(client, port, edit seen, capacity(number)) catch e { panic("the link failed: {e}") }
        number += 1
      }
    },
  )

  (run, traffic)
}

// Passes on one connection's messages, until the client hangs up or the capacity is used up, or
// until the request that's number `last_request` from 1, which gets no answer.
pub fn relay(
  client: net.Conn,
  port: net.Port,
  edit traffic: Traffic,
  capacity: Int,
  last_request: Int? = none,
) {
  socket = net.connect("127.0.0.1", port)
  var near = listener.wrap_outgoing(client.id(), 60s)
  var far = listener.wrap_outgoing(socket.id(), 60s)
  var room = capacity
  while room > 0 {
    request = frame.read(edit near, 1 << 20) catch listener.EndReason(_) { return }
    traffic.requests.push(Request.decode(request))
    if traffic.requests.size == last_request { return }
    far.send(frame.wrap(request))
    reply = frame.read(edit far, 1 << 20)
    traffic.replies.push(Reply.decode(reply))
    bytes = frame.wrap(reply)
    client.add(bytes.first_items(room))
    room -= bytes.size
  }
}
