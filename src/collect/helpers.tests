// The scenes in which the collector's tests run it.
import server/scenarios { CommandResult, HostProcess, listen_at, main_host, write_bytes }
import /share/frame
import /share/wire { Reply, Request }
import /src/gallery { Exhibit }
import /src/session { Session }
import ./main

pub const head = Exhibit(:head, 1_000)  // It has 300 points at first, and 188 refinements.

// The capacity of a connection that's never cut.
pub const sound = Int.max_value()

pub fn with_collector(scene: fn()) { scenarios.run(main.main, autostart: false, scene) }

// Runs it with nobody to answer.
pub fn collect_unanswered(arguments: Str) -> CommandResult {
  main_host().run_command("--server 127.0.0.1:9000 {arguments}")
}

// The scene plays the server, on the connection that's named gallery.
pub fn with_scripted_server(arguments: Str, scene: fn(HostProcess)) {
  with_collector(() => scene(start_collector(arguments)))
}

pub fn start_collector(arguments: Str) -> HostProcess {
  listen_at("gallery", 9000)
  main_host().start_command("--server 127.0.0.1:9000 {arguments}")
}

pub fn framed(reply: Reply) -> List<u8> { frame.wrap(reply.encode()) }

// Sends bytes to the collector, and expects this request next.
pub fn exchange(bytes: [u8], request: Request) {
  expect write_bytes("gallery", bytes, 15s).bytes() == frame.wrap(request.encode())
}

pub data Run { exit_code: Int, stdout: Text, stderr: Text, requests: List<Request> }

pub fn Run.point_count(self) -> Int { @stdout.count("v ") }

// How many refinements each request for a batch asked for.
pub fn Run.limits(self) -> List<Int> {
  @requests.filter_map(request => if request is :next(_, limit) | :sharpen(_, limit) {
    Int(limit)
  } else {
    none
  })
}

// Answers as the real server would, over a link that can break. `capacity` says how many bytes of
// replies each connection brings, by its number from 0.
pub fn collect_over(exhibit: Exhibit, arguments: Str, capacity: fn(Int) -> Int) -> Run {
  collector = start_collector("--model {exhibit.summary.name} {arguments}")
  var requests = List<Request>(), number = 0
  loop {
    requests += serve_connection(exhibit, capacity(number))
    listen_at("gallery", 9000)  // This cuts the connection.
    number += 1
    if collector.wait_for_exit(10ms) is some(exit_code) {
      return Run { exit_code, stdout: collector.stdout(), stderr: collector.stderr(), requests }
    }
  }
}

pub fn collect(arguments: Str) -> Run { collect_over(head, arguments, _ => sound) }

// Answers until the collector hangs up or the capacity is used up, and returns the requests.
pub fn serve_connection(exhibit: Exhibit, capacity: Int) -> List<Request> {
  exhibits = [exhibit]
  var session = Session(exhibits), requests = List<Request>(), bytes = List<u8>(), room = capacity
  while bytes.size <= room {
    room -= bytes.size
    asked = write_bytes("gallery", bytes, 15s).bytes()
    if asked.is_empty() { return requests }
    request = Request.decode(asked[4..asked.size - 4])
    reply = session.answer(request) catch refusal { Reply.refused(refusal) }
    bytes = frame.wrap(reply.encode())
    requests.push(request)
  }

  _ = write_bytes("gallery", bytes[..room], 10ms)
  requests
}
