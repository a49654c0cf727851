// The scenes in which the collector's tests run it.
import server/scenarios { CommandResult, HostProcess, host, listen_at, main_host, write_bytes }
import /share/frame
import /share/mesh { Mesh }
import /share/wire { Reply, Request }
import /src/gallery { Exhibit }
import /src/helpers as caller
import /src/main as server
import /src/session { Session }
import /src/studio { Model }
import ./main

pub const head = Exhibit(:head, 1_000)  // It has 300 points at first, and 188 refinements.

// The capacity of a connection that's never cut.
pub const sound = Int.max_value()

pub fn with_collector(scene: fn()) { scenarios.run(main.main, autostart: false, scene) }

// Runs it with nobody to answer.
pub fn collect_unanswered(arguments: Str) -> CommandResult {
  main_host().run_command("--server 127.0.0.1:9000 {arguments}")
}

// The scene plays the server, on the connection that's named gallery.
pub fn with_scripted_server(arguments: Str, scene: fn(HostProcess)) {
  with_collector(() => scene(start_collector(arguments)))
}

pub fn start_collector(arguments: Str) -> HostProcess {
  listen_at("gallery", 9000)
  main_host().start_command("--server 127.0.0.1:9000 {arguments}")
}

pub fn framed(reply: Reply) -> List<u8> { frame.wrap(reply.encode()) }

// Sends bytes to the collector, and expects this request next.
pub fn exchange(bytes: [u8], request: Request) {
  expect write_bytes("gallery", bytes, 15s).bytes() == frame.wrap(request.encode())
}

pub data Run { exit_code: Int, stdout: Text, stderr: Text, requests: List<Request> }

pub fn Run.point_count(self) -> Int { @stdout.count("v ") }

// How many refinements each request for a batch asked for.
pub fn Run.limits(self) -> List<Int> {
  @requests.filter_map(request => if request is :next(_, limit) | :sharpen(_, limit) {
    Int(limit)
  } else {
    none
  })
}

// Answers as the real server would, over a link that can break. `capacity` says how many bytes of
// replies each connection brings, by its number from 0.
pub fn collect_over(exhibit: Exhibit, arguments: Str, capacity: fn(Int) -> Int) -> Run {
  collector = start_collector("--model {exhibit.summary.name} {arguments}")
  var requests = List<Request>(), number = 0
  loop {
    requests += serve_connection(exhibit, capacity(number))
    listen_at("gallery", 9000)  // This cuts the connection.
    number += 1
    if collector.wait_for_exit(10ms) is some(exit_code) {
      return Run { exit_code, stdout: collector.stdout(), stderr: collector.stderr(), requests }
    }
  }
}

pub fn collect(arguments: Str) -> Run { collect_over(head, arguments, _ => sound) }

// Answers until the collector hangs up or the capacity is used up, and returns the requests.
pub fn serve_connection(exhibit: Exhibit, capacity: Int) -> List<Request> {
  exhibits = [exhibit]
  var session = Session(exhibits), requests = List<Request>(), bytes = List<u8>(), room = capacity
  while bytes.size <= room {
    room -= bytes.size
    asked = write_bytes("gallery", bytes, 15s).bytes()
    if asked.is_empty() { return requests }
    request = Request.decode(asked[4..asked.size - 4])
    reply = session.answer(request) catch refusal { Reply.refused(refusal) }
    bytes = frame.wrap(reply.encode())
    requests.push(request)
  }

  _ = write_bytes("gallery", bytes[..room], 10ms)
  requests
}

// The real server runs on the main machine, and the collector on one that's named desk.
pub fn with_both_programs(scene: fn()) { with_collector_beside(server.main, scene) }

pub fn with_collector_beside(server_main: concurrent fn() -> u8, scene: fn()) {
  settings: [Str] = ["--listen", "0.0.0.0:8090", "--triangles", "1000"]
  scenarios.run(server_main, settings: settings, other_programs: _ => main.main(), scene)
}

pub fn collect_at_desk(arguments: Str) -> CommandResult {
  host("desk").run_command("--server server:8090 {arguments}", program: "collect")
}

pub fn start_at_desk(arguments: Str) -> HostProcess {
  host("desk").start_command("--server server:8090 {arguments}", program: "collect")
}

pub fn original_obj(model: Model) -> Text { obj_of(caller.original(model)) }

pub fn obj_of(mesh: Mesh) -> Text {
  points = mesh.points.map(point => "v {point.x} {point.y} {point.z}\n")
  (points + mesh.triangles.map(([a, b, c]) => "f {a + 1} {b + 1} {c + 1}\n")).join("")
}
