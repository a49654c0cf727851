// These tests check retries and silence. Most play the server, so that it can send what the real
// one never would, and the last few run the real one.
import bitset { BitSet }
import server/scenarios {
  HostProcess, close, heal_network, host, kill, listen_at, partition, send_sigterm, start, wait,
  write_bytes,
}
import /share/bitmap
import /share/frame
import /share/mesh { Point }
import /share/patch { Patch }
import /share/samples { gem_patches, gem_summary }
import /share/wire { Batch, Bookmark, Refusal, Reply, Request, Summary, View, edition_of }
import /src/helpers as caller
import /src/main as server
import /src/talk
import ./helpers {
  collect_unanswered, exchange, framed, original_obj, start_at_desk, with_both_programs,
  with_collector, with_collector_beside, with_scripted_server,
}

const arguments = "--model gem --look 1,-2,3 --batch-size 1"
const next = Request.next(Point { x: 1, y: -2, z: 3 }, 1)

const gem_obj = "v 3 3 -3\nv 0 0 0\nv 9 0 0\nv 0 9 0\nv 0 0 9\nv 5 1 -3\n"
  + "f 6 3 2\nf 2 3 5\nf 3 4 5\nf 4 2 5\nf 1 2 4\nf 1 4 3\nf 6 1 3\nf 6 2 1\n"

fn batch(number: u32, patch: Patch) -> List<u8> {
  framed(:batch(Batch { number, missing_count: 2 - number, patches: [patch] }))
}

// The scene begins as the collector waits for the gem's second and last batch.
fn after_first_batch(scene: fn(HostProcess)) {
  with_scripted_server(arguments, collector => {
    exchange([], :open("gem"))
    exchange(framed(:rough(gem_summary, gem_patches()[0])), next)
    exchange(batch(1, gem_patches()[1]), next)
    scene(collector)
  })
}

fn resume_request(about: Summary, last_batch: u32) -> Request {
  held = bitmap.encode(BitSet.of(List.filled_by(last_batch + 1, number => number)))
  :resume(Bookmark { name: about.name, edition: about.edition, last_batch, held })
}

// Expects the collector to come back for the last refinement, and then to print the gem.
fn expect_resume_after_first_batch(collector: HostProcess) {
  listen_at("gallery", 9000)
  exchange([], resume_request(gem_summary, 1))
  exchange(framed(:resumed(1)), next)
  _ = write_bytes("gallery", batch(2, gem_patches()[2]), 1s)
  expect collector.wait_for_exit(1m) == 0 and collector.stdout() == gem_obj
}

test "a batch that's damaged or cut short is dropped, and asked for again" with scenarios {
  after_first_batch(collector => {
    var bytes = batch(2, gem_patches()[2])
    at = each(0..bytes.size)
    if each(true, false) { bytes[at] ^= 1 } else { bytes.truncate(at) }
    _ = write_bytes("gallery", bytes, 100ms)
    expect_resume_after_first_batch(collector)
  })
}

test "a wrong batch ends the download, with nothing written" with scenarios {
  after_first_batch(collector => {
    var moved = copy gem_patches()[2]
    moved.vertices[0].point.x += 1
    (bytes, complaint) = each(
      (batch(1, gem_patches()[2]), "doesn't follow the protocol"),
      (framed(:complete), "doesn't follow the protocol"),
      (framed(:sharp(1)), "doesn't follow the protocol"),
      (batch(2, gem_patches()[1]), "refinement 1 was rejected: repeated"),
      (batch(2, moved), "doesn't match its digest"),
      (framed(:refused(:other_edition)), "the server said other_edition"),
    )

    _ = write_bytes("gallery", bytes, 1s)
    expect collector.wait_for_exit(1m) == 1 and collector.stdout() == ""
    expect collector.stderr().contains(complaint)
  })
}

test "it gives up on a gallery that stays away" with scenarios {
  with_collector(() => {
    result = collect_unanswered(arguments)
    expect result.exit_code == 1 and result.stderr.count("trying again") == 7
  })
}

test "it resumes after a refusal that a new connection may cure" with scenarios {
  after_first_batch(collector => {
    refusal = each(Refusal.busy, Refusal.damaged_request, Refusal.bad_request)
    expect write_bytes("gallery", framed(:refused(refusal)), 100ms).is_closed()
    expect_resume_after_first_batch(collector)
  })
}

test "30 s of silence is a break, even in the middle of a batch" with scenarios {
  after_first_batch(collector => {
    start_of_batch = batch(2, gem_patches()[2])[..each(0, 2, 9)]
    expect not write_bytes("gallery", start_of_batch, 29s).is_closed()
    expect write_bytes("gallery", [], 2s).is_closed()
    expect_resume_after_first_batch(collector)
  })
}

// The gem, followed by refinements that change nothing, so that a download can break many times.
fn long_gem_patches() -> List<Patch> {
  gem_patches()
    + List.filled_by(18, at => Patch { number: u32(at + 3), needs: [0], vertices: [], faces: [] })
}

test "any number of breaks is survived, if one try in every 32 brings some detail" with scenarios {
  with_scripted_server(arguments, collector => {
    patches = long_gem_patches()
    about = Summary { ..gem_summary, patch_count: 21, edition: edition_of(patches) }
    exchange([], :open("gem"))
    exchange(framed(:rough(about, patches[0])), next)

    tries_for_each_batch = each(1, 8, 32)
    for patch in patches[1..] {
      missing_count = 20 - patch.number
      for _ in 0..tries_for_each_batch {
        listen_at("gallery", 9000)
        exchange([], resume_request(about, patch.number - 1))
        exchange(framed(:resumed(missing_count + 1)), next)
      }

      reply = Reply.batch(Batch { number: patch.number, missing_count, patches: [patch] })
      _ = write_bytes("gallery", framed(reply), 1s)
    }

    expect collector.wait_for_exit(1m) == 0 and collector.stdout() == gem_obj
  })
}

test "it gives up after 32 tries in a row that bring no detail" with scenarios {
  after_first_batch(collector => {
    for _ in 0..32 {
      listen_at("gallery", 9000)
      exchange([], resume_request(gem_summary, 1))
      exchange(framed(:resumed(1)), next)
    }

    listen_at("gallery", 9000)
    expect write_bytes("gallery", [], 1m).bytes().is_empty()
    expect collector.wait_for_exit(1s) == 1 and collector.stdout() == ""
  })
}

// Eight zeros are a frame with no body, and its CRC is right.
test "a batch that arrives as zeros is asked for again" with scenarios {
  after_first_batch(collector => {
    _ = write_bytes("gallery", batch(2, gem_patches()[2]).map(_ => u8(0)), 100ms)
    expect_resume_after_first_batch(collector)
  })
}

const view = View { focus: Point { x: 1, y: -2, z: 3 }, sharpness: 5 }

test "a view only ends well if the server is right about what's missing" with scenarios {
  with_scripted_server("{arguments} --sharpness 5", collector => {
    exchange([], :open("gem"))
    exchange(framed(:rough(gem_summary, gem_patches()[0])), :sharpen(view, 1))
    exchange(batch(1, gem_patches()[1]), :sharpen(view, 1))

    (reply, exit_code, point_count) =
      each((Reply.sharp(1), 0, 5), (Reply.sharp(2), 1, 0), (Reply.complete, 1, 0))
    _ = write_bytes("gallery", framed(reply), 1s)
    expect collector.wait_for_exit(1m) == exit_code
      and collector.stdout().count("v ") == point_count
  })
}

// A model with as many patches as the largest. The test holds its rough shape and one refinement.
const large = Summary { ..gem_summary, patch_count: 2_000_000 }

// Breaks the connection after refinement `number`, which decides how long the bookmark is. Returns
// the size of that request, just as it has been sent on a new connection.
fn await_bookmark(number: u32) -> Int {
  exchange([], :open("gem"))
  exchange(framed(:rough(large, gem_patches()[0])), next)
  patch = Patch { number, needs: [0], vertices: [], faces: [] }
  exchange(framed(:batch(Batch { number: 1, missing_count: 1_999_998, patches: [patch] })), next)

  listen_at("gallery", 9000)
  bytes = write_bytes("gallery", [], 15s).bytes()
  request = frame.first_in(bytes) else panic("a whole request came")
  expect Request.decode(request) is :resume(_)
  request.size
}

test "a bookmark that takes 46 s to arrive is answered on the same connection" with scenarios {
  with_scripted_server(arguments, _ => {
    expect await_bookmark(1_474_200) == 184_321
    expect not write_bytes("gallery", [], 46s).is_closed()
    exchange(framed(:resumed(1_999_998)), next)
  })
}

type Refinement = u32 where 1 <= it < 2_000_000

test "any bookmark gets its answer over a link that carries 1,000 bytes a second" (
  number: Refinement,
) with scenarios {
  with_scripted_server(arguments, _ => {
    // The link has taken the whole frame into its buffer, and passes on a byte each millisecond.
    expect not write_bytes("gallery", [], 1ms * (await_bookmark(number) + 8)).is_closed()
    answer = framed(:resumed(1_999_998))
    expect not write_bytes("gallery", [], 1ms * answer.size).is_closed()
    exchange(answer, next)
  })
}

test "a bookmark is allowed one more second of silence for each whole 1,000 bytes" with scenarios {
  with_scripted_server(arguments, _ => {
    (number, size, allowed) = each(
      (u32(1), 47, 30s),
      (u32(7_615), 992, 30s),
      (u32(7_616), 1_000, 31s),
      (u32(1_474_200), 184_321, 214s),
      (u32(1_999_999), 250_041, 280s),
    )
    expect await_bookmark(number) == size
    expect not write_bytes("gallery", [], allowed - 500ms).is_closed()
    expect write_bytes("gallery", [], 1s).is_closed()

    listen_at("gallery", 9000)
    expect write_bytes("gallery", [], 15s).bytes().size == size + frame.overhead
  })
}

test "once a large bookmark has been answered, 30 s of silence is a break again" with scenarios {
  with_scripted_server(arguments, _ => {
    _ = await_bookmark(1_474_200)
    exchange(framed(:resumed(1_999_998)), next)
    expect not write_bytes("gallery", [], 29s).is_closed()
    expect write_bytes("gallery", [], 2s).is_closed()
  })
}

test "whatever happens to the server or the network for a while, the collector gets the original"
    with scenarios {
  with_both_programs(() => {
    download = simulate(() => {
      started = start_at_desk("--model knot --batch-size 80")
      wait(3s)
      started
    })

    exit_code = download.wait_for_exit(10m)
    if exit_code == 137 { return }                        // Its own machine went down.
    if exit_code == 143 { return }                        // Its own machine was shut down.
    if download.stderr().contains(`"standard output"`) {  // It couldn't print the model.
      expect exit_code == 1
    } else {
      expect exit_code == 0 and download.stdout() == original_obj(:knot)
    }
  })
}

// A scene's server has no memory limit, so it would never be full by itself.
fn serve_two_callers() -> u8 {
  server.serve(listener.Options { ..talk.options, max_connections: 2 }) catch _ { return 1 }
  0
}

test "a full server says that it's busy, and the collector gets its turn later" with scenarios {
  with_collector_beside(serve_two_callers, () => {
    for name in ["ann", "bob"] { _ = caller.open(name, :head) }
    refusal = write_bytes("late", caller.framed(:list), 10s)
    expect caller.replies_in(refusal.bytes()) == [:refused(:busy)] and refusal.is_closed()

    download = start_at_desk("--model head")
    wait(6s)
    close("ann")
    expect download.wait_for_exit(1m) == 0 and download.stdout() == original_obj(:head)
    expect download.stderr().contains("the server said busy")
    expect caller.ask("bob", :next(caller.nose, 1)) is :batch(_)
  })
}

// An unfinished model has no digest to check, so only the edition keeps the two models apart.
test "the collector writes nothing if the model changes during an unfinished download"
    with scenarios {
  with_both_programs(() => {
    download = start_at_desk("--model head --batch-size 1 --batches 150")
    wait(20ms)
    kill()
    start(["--listen", "0.0.0.0:8090", "--triangles", "1200"])
    expect download.wait_for_exit(10m) == 1 and download.stdout() == ""
    expect download.stderr().contains("the server said other_edition")
  })
}

// On two cores, the server takes this long to restart with the largest models.
test "a download outlasts a slow restart" with scenarios {
  with_both_programs(() => {
    download = start_at_desk("--model head --batch-size 1")
    wait(20ms)
    kill()
    wait(28s)
    start([])
    expect download.wait_for_exit(1m) == 0 and download.stdout() == original_obj(:head)
    expect download.stderr().contains("trying again")
  })
}

test "a download outlasts any kind of break that's over within two minutes" with scenarios {
  with_both_programs(() => {
    download = start_at_desk("--model head --batch-size 1")
    wait(20ms)
    kind = each(caller.Break.all)
    match kind {
      :dropped_connection => partition([host("desk")])
      :crash => kill()
      :shutdown => send_sigterm()
    }

    wait(each(1s, 15s, 45s, 2m))
    expect download.exit_code() is none
    if kind is :dropped_connection { heal_network() } else { start([]) }
    expect download.wait_for_exit(1m) == 0 and download.stdout() == original_obj(:head)
  })
}
