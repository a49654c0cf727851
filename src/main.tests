// These tests run the real main on a simulated network and clock.
import bitset { BitSet }
import server/scenarios { checkpoint, close, kill, send_sigterm, start, write_bytes }
import /share/bitmap
import /share/frame
import /share/wire { Batch, Bookmark, Refusal, Reply, Request, View }
import /test/shapes { is_closed }
import ./helpers { Break, ask, crown, framed, nose, open, original, refine, replies_in }
import ./studio { Model }

fn with_server(scenario: fn()) {
  scenarios.run(main, settings: ["--listen", "127.0.0.1:8090", "--triangles", "1000"], scenario)
}

fn expect_refusal(connection: Str, bytes: [u8], refusal: Refusal) {
  answer = write_bytes(connection, bytes, 1s)
  expect replies_in(answer.bytes()) == [:refused(refusal)]
  expect answer.is_closed()
}

test "the catalog lists each model" with scenarios {
  with_server(() => {
    :catalog(summaries) = ask("ann", :list) else panic("no catalog")
    expect summaries.map(it => (it.name, it.point_count, it.triangle_count, it.patch_count))
      == [("head", 488, 972, 189), ("knot", 497, 994, 198), ("urchin", 488, 972, 189)]
    expect summaries.map(it => it.digest) == Model.all.map(model => original(model).digest())
  })
}

test "opening a model sends its rough shape" with scenarios {
  with_server(() => {
    for model in Model.all {
      viewer = open("ann", model)
      rough = viewer.mesh()
      expect viewer.summary.name == model.name and rough.points.size == 300
      expect is_closed(rough.triangles)
      expect Set.of(original(model).points).has_all(Set.of(rough.points))
    }

    expect_refusal("ann", framed(:open("venus")), :unknown_model)
  })
}

test "numbered batches end with the original" with scenarios {
  with_server(() => {
    for model in Model.all {
      var viewer = open("ann", model)
      batches = [nose, crown, nose, crown].map(focus => refine("ann", edit viewer, focus, 50))
      expect batches.map(batch => batch.number) == [1, 2, 3, 4]
      expect batches[..3].all(batch => batch.patches.size == 50)
      expect viewer.mesh() == original(model)
      expect ask("ann", :next(nose, 1)) == :complete
    }
  })
}

test "the part that a collector looks at is sharpened first" with scenarios {
  with_server(() => {
    for (focus, elsewhere) in [(nose, crown), (crown, nose)] {
      var viewer = open("ann", :head)
      _ = refine("ann", edit viewer, focus, 30)
      held = Set.of(viewer.mesh().points)
      missing = original(:head).points.filter(point => not held.has(point))
      expect missing.all(point => point.distance_squared(focus) > 200_000.pow(2))
      expect missing.any(point => point.distance_squared(elsewhere) < 150_000.pow(2))
    }
  })
}

test "collectors who download at the same time each get the original" with scenarios {
  with_server(() => {
    meshes = simulate(only: [], () => tasks.map_index(3, i => {
      var viewer = open("collector-{i}", :head)
      for _ in 0..2 {
        _ = refine("collector-{i}", edit viewer, [nose, crown][i % 2], 100 + i)
      }

      viewer.mesh()
    }))

    expect meshes == List.filled(3, original(:head))
  })
}

test "a batch needs an open model, a size that's in range and a point that's in range"
    with scenarios {
  with_server(() => {
    expect_refusal("early", framed(:next(nose, 1)), :nothing_open)

    // The limits are 0 and 4097, and then x is 500,000,001.
    bodies: List<List<u8>> = [
      ['N', 0, 0, 0, 0],
      ['N', 0, 0, 0, 0x81, 0x20],
      ['N', 0x82, 0x94, 0xeb, 0xdc, 0x03, 0, 0, 1],
    ]
    for at, body in bodies {
      _ = open("ann-{at}", :knot)
      expect_refusal("ann-{at}", frame.wrap(body), :bad_request)
    }

    _ = open("bob", :knot)
    largest = frame.wrap(['N', 0x80, 0x94, 0xeb, 0xdc, 0x03, 0, 0, 0x80, 0x20])
    expect replies_in(write_bytes("bob", largest, 1s).bytes())
      is [:batch(Batch { missing_count: 0, .. })]
  })
}

test "a view gets the refinements that were quoted, and is then sharp" with scenarios {
  with_server(() => {
    var viewer = open("ann", :head)
    view = View { focus: nose, sharpness: 3 }
    :quoted(count) = ask("ann", :quote(view)) else panic("no quote")
    expect 20 < count <= 40 and ask("ann", :quote(view)) == :quoted(count)
    for (number, size) in [(1, 20), (2, Int(count) - 20)] {
      batch = viewer.add(ask("ann", :sharpen(view, 20)))
      expect batch.number == number and batch.patches.size == size
    }

    for _ in 0..2 { expect ask("ann", :sharpen(view, 20)) == :sharp(188 - count) }
    expect ask("ann", :quote(view)) == :quoted(0)
    expect refine("ann", edit viewer, crown, 4096).number == 3
    expect viewer.mesh() == original(:head)
    expect ask("ann", :sharpen(view, 20)) == :complete and ask("ann", :quote(view)) == :quoted(0)

    _ = open("ann", :head)
    expect ask("ann", :quote(view)) == :quoted(count)
  })
}

test "collectors who sharpen views at the same time each get what they would alone" with scenarios {
  with_server(() => {
    alone = List.filled_by(3, i => quote_and_sharpen("ann", i))
    together =
      simulate(only: [], () => tasks.map_index(3, i => quote_and_sharpen("collector-{i}", i)))
    expect together == alone
  })
}

fn quote_and_sharpen(connection: Str, collector_number: Int) -> List<Reply> {
  _ = open(connection, :head)
  view = View { focus: [nose, crown][collector_number % 2], sharpness: 2 + collector_number }
  [Request.sharpen(view, 5), :quote(view), :sharpen(view, 4096), :sharpen(view, 1)].map(
    request => ask(connection, request)
  )
}

test "a view needs an open model, and a sharpness and a limit that are in range" with scenarios {
  with_server(() => {
    view = View { focus: nose, sharpness: 1 }
    expect_refusal(
      "early",
      framed(each(Request.sharpen(view, 1), Request.quote(view))),
      :nothing_open,
    )

    // The sharpness is 0 or 1,000,001, and then the limit is 0 or 4097.
    bodies: List<List<u8>> = [
      ['Q', 0, 0, 0, 0],
      ['Q', 0, 0, 0, 0xc1, 0x84, 0x3d],
      ['V', 0, 0, 0, 0, 1],
      ['V', 0, 0, 0, 0xc1, 0x84, 0x3d, 1],
      ['V', 0, 0, 0, 1, 0],
      ['V', 0, 0, 0, 1, 0x81, 0x20],
    ]
    for at, body in bodies {
      _ = open("ann-{at}", :knot)
      expect_refusal("ann-{at}", frame.wrap(body), :bad_request)
    }
  })
}

test "a broken download resumes from the detail that's held" with scenarios {
  with_server(() => {
    var viewer = open("ann", :knot)
    whole_batches = each(0, 1, 3)
    for _ in 0..whole_batches { _ = refine("ann", edit viewer, nose, 40) }

    // The server sends another batch, which never arrives.
    _ = ask("ann", :next(crown, 40))
    match each(Break.all) {
      :dropped_connection => {}
      :crash => {
        kill()
        start([])
      }
      :shutdown => {
        send_sigterm()
        start([])
      }
    }

    close("ann")
    expect ask("ann", :resume(viewer.bookmark())) == :resumed(u32(197 - 40 * whole_batches))
    expect refine("ann", edit viewer, crown, 4096).number == whole_batches + 1
    expect viewer.mesh() == original(:knot)

    expect ask("bob", :resume(Bookmark { ..viewer.bookmark(), last_batch: 4 })) == :resumed(0)
    expect ask("bob", :next(nose, 1)) == :complete
  })
}

test "a bookmark that no download could have left is refused" with scenarios {
  with_server(() => {
    good = open("ann", :head).bookmark()
    cases = [
      (Bookmark { ..good, name: "venus" }, Refusal.unknown_model),
      (Bookmark { ..good, name: "urchin" }, Refusal.other_edition),
      (Bookmark { ..good, held: [] }, Refusal.bad_bookmark),
      (Bookmark { ..good, held: bitmap.encode(BitSet.of([0, 188])) }, Refusal.bad_bookmark),
      (Bookmark { ..good, held: bitmap.encode(BitSet.of([0, 189])) }, Refusal.bad_bookmark),
      (Bookmark { ..good, last_batch: 1 }, Refusal.bad_bookmark),
      (Bookmark { ..good, last_batch: u32.max_value() }, Refusal.bad_bookmark),
    ]
    for at, (bad, refusal) in cases { expect_refusal("bob-{at}", framed(:resume(bad)), refusal) }
    expect ask("ann", :resume(good)) == :resumed(188)
  })
}

test "detail from before the model changed is refused" with scenarios {
  scenarios.run(main, autostart: false, () => {
    start(["--listen", "127.0.0.1:8090", "--triangles", "1000"])
    bookmark = open("ann", :head).bookmark()
    send_sigterm()
    start(["--listen", "127.0.0.1:8090", "--triangles", "1200"])
    expect_refusal("bob", framed(:resume(bookmark)), :other_edition)
  })
}

test "requests may arrive in pieces, or several at once" with scenarios {
  with_server(() => {
    catalog = ask("ann", :list)
    bytes = framed(:list) + framed(:list)
    expect write_bytes("ann", bytes[..3], 1s).bytes().is_empty()
    expect replies_in(write_bytes("ann", bytes[3..], 1s).bytes()) == [catalog, catalog]
  })
}

test "a bad frame is refused, and nothing after it is answered" with scenarios {
  with_server(() => {
    var damaged = framed(:list)
    damaged[4] ^= 1
    expect_refusal("damaged", damaged + framed(:list), :damaged_request)
    expect_refusal("unknown", frame.wrap("?") + framed(:list), :bad_request)
    expect_refusal("empty", frame.wrap(""), :bad_request)
    expect_refusal("huge", [255, 255, 255, 255], :bad_request)
  })
}

// The collector tries again after each of these outcomes.
test "a request with any one byte damaged is never acted on" with scenarios {
  with_server(() => {
    request = framed(:open("head"))
    for at in 0..request.size {
      var damaged = copy request
      damaged[at] ^= 1
      match at {
        0 => expect_refusal("ann-{at}", damaged, :bad_request)  // Its size is over the limit.
        // It waits for more.
        1..=3 => expect write_bytes("ann-{at}", damaged, 1s).bytes().is_empty()
        else => expect_refusal("ann-{at}", damaged, :damaged_request)
      }
    }
  })
}

test "a shutdown doesn't wait for an idle caller" with scenarios {
  with_server(() => {
    expect ask("ann", :list) is :catalog(_)
    since = checkpoint()
    send_sigterm()
    expect since.exit_codes() == [0]
    elapsed_ms = checkpoint().at - since.at
    expect elapsed_ms < 1000
  })
}
