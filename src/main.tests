// These tests run the real main on a simulated network and clock.
import server/scenarios { checkpoint, send_sigterm, write_bytes }
import /share/frame
import /share/mesh { Mesh }
import /share/replica { Replica }
import /share/shapes { is_closed }
import /share/wire { Refusal, Reply, Request, Summary }
import ./studio { Model }

fn with_server(scenario: fn()) {
  scenarios.run(main, settings: ["--listen", "127.0.0.1:8090", "--triangles", "1000"], scenario)
}

fn framed(request: Request) -> List<u8> { frame.wrap(request.encode()) }

// Decodes bytes that have to be whole, undamaged frames.
fn replies_in(bytes: [u8]) -> List<Reply> {
  var replies = List<Reply>(), at = 0
  while bytes.be32(at) is some(size) {
    body = bytes[at + 4..at + 4 + size]
    expect bytes[at..at + size + 8] == frame.wrap(body)
    replies.push(Reply.decode(body))
    at += size + 8
  }

  expect at == bytes.size
  replies
}

// Sends a request on the named connection, which stays open, and returns the reply.
fn ask(connection: Str, request: Request) -> Reply {
  [reply] = replies_in(write_bytes(connection, framed(request), 1s).bytes())
    else panic("a request gets one reply")
  reply
}

fn expect_refusal(connection: Str, bytes: [u8], refusal: Refusal) {
  answer = write_bytes(connection, bytes, 1s)
  expect replies_in(answer.bytes()) == [:refused(refusal)]
  expect answer.is_closed()
}

fn original(model: Model) -> Mesh { model.scan(1_000) }

// Opens a model, and returns its summary and a copy that holds the rough shape.
fn open(connection: Str, model: Model) -> (Summary, Replica) {
  :rough(summary, patch) = ask(connection, :open(model.name)) else panic("no rough shape")
  var replica = Replica(summary.patch_count, summary.point_count, summary.triangle_count)
  replica.apply(patch)
  (summary, replica)
}

test "the catalog lists each model" with scenarios {
  with_server(() => {
    :catalog(summaries) = ask("ann", :list) else panic("no catalog")
    expect summaries.map(it => (it.name, it.point_count, it.triangle_count, it.patch_count))
      == [("head", 488, 972, 189), ("knot", 497, 994, 198), ("urchin", 488, 972, 189)]
    expect summaries.map(it => it.digest) == Model.all.map(model => original(model).digest())
  })
}

test "opening a model sends its rough shape" with scenarios {
  with_server(() => {
    for model in Model.all {
      (summary, replica) = open("ann", model)
      rough = replica.to_mesh()
      expect summary.name == model.name and rough.points.size == 300
      expect is_closed(rough.triangles)
      expect Set.of(original(model).points).has_all(Set.of(rough.points))
    }

    expect_refusal("ann", framed(:open("venus")), :unknown_model)
  })
}

test "requests may arrive in pieces, or several at once" with scenarios {
  with_server(() => {
    catalog = ask("ann", :list)
    bytes = framed(:list) + framed(:list)
    expect write_bytes("ann", bytes[..3], 1s).bytes().is_empty()
    expect replies_in(write_bytes("ann", bytes[3..], 1s).bytes()) == [catalog, catalog]
  })
}

test "a bad frame is refused, and nothing after it is answered" with scenarios {
  with_server(() => {
    var damaged = framed(:list)
    damaged[4] ^= 1
    expect_refusal("damaged", damaged + framed(:list), :damaged_request)
    expect_refusal("unknown", frame.wrap("?") + framed(:list), :bad_request)
    expect_refusal("empty", frame.wrap(""), :bad_request)
    expect_refusal("huge", [255, 255, 255, 255], :bad_request)
  })
}

test "a shutdown doesn't wait for an idle caller" with scenarios {
  with_server(() => {
    expect ask("ann", :list) is :catalog(_)
    since = checkpoint()
    send_sigterm()
    expect since.exit_codes() == [0]
    elapsed_ms = checkpoint().at - since.at
    expect elapsed_ms < 1000
  })
}
