// These tests check how many refinements are asked for at a time, over links that keep breaking.
import server/scenarios
import /share/frame
import /share/mesh { Point }
import /share/wire { Batch, BatchLimit, Reply }
import ./helpers { collect, collect_over, head, sound, with_collector }

test "a link that never lasts for a whole batch still delivers the model" with scenarios {
  with_collector(() => {
    run = collect_over(head, "", _ => 8_000)
    expect run.exit_code == 0 and run.stdout == collect("").stdout
  })
}

fn size_of(reply: Reply) -> Int { frame.wrap(reply.encode()).size }

// Just enough to bring the rough shape at first, and then to resume and bring any one refinement.
fn least_capacity(connection: Int) -> Int {
  patches = head.sculpture.patches
  if connection == 0 { return size_of(:rough(head.summary, patches[0])) }
  sizes = patches[1..].map(patch => {
    size_of(:batch(Batch { number: 188, missing_count: 188, patches: [patch] }))
  })

  size_of(:resumed(188)) + (sizes.max() else panic("there are refinements"))
}

test "a link with no byte to spare delivers the model" with scenarios {
  with_collector(() => {
    run = collect_over(head, "--batch-size {each(2, 4096)}", least_capacity)
    expect run.exit_code == 0 and run.stdout == collect("").stdout
  })
}

test "any link that can bring one refinement gives the same shape as a sound one" (
  spare: [u8; 4],
  stretch: u8,
  focus: Point,
  batch_size: BatchLimit,
  batches: u8?,
) with scenarios {
  with_collector(() => {
    var arguments = "--look {focus.x},{focus.y},{focus.z} --batch-size {batch_size}", wanted = 188
    if batches is some(count) {
      arguments += " --batches {count}"
      wanted = min(wanted, count * batch_size)
    }

    run = collect_over(head, arguments, at => least_capacity(at) + Int(spare[at % 4]) * stretch)
    expect run.exit_code == 0 and run.point_count() == 300 + wanted
    expect run.stdout == collect(arguments).stdout
    expect run.limits().all(limit => limit <= batch_size)
  })
}

test "once the link recovers, the batches work back up to --batch-size" with scenarios {
  with_collector(() => {
    run = collect_over(head, "--batch-size 20", at => if at < 5 {
      least_capacity(at)
    } else {
      sound
    })

    expect run.limits() == [20, 10, 5, 3, 2, 1, 2, 4, 8, 16] + List.filled(8, 20)
    expect run.exit_code == 0 and run.stdout == collect("").stdout
  })
}

test "it only gives up after 32 tries to get a single refinement" with scenarios {
  with_collector(() => {
    run = collect_over(head, "", at => if at == 0 { least_capacity(at) } else { 20 })
    expect run.limits() == [4096, 94, 47, 24, 12, 6, 3, 2] + List.filled(32, 1)
    expect run.exit_code == 1 and run.stdout == ""
  })
}

test "a link that comes back narrow on the last try still delivers the model" with scenarios {
  with_collector(() => {
    run = collect_over(head, "", at => if 1 <= at <= 31 { 0 } else { least_capacity(at) })
    expect run.exit_code == 0 and run.stdout == collect("").stdout
  })
}

test "the largest --batches gives the whole model" with scenarios {
  with_collector(() => {
    expect collect("--batches {1 << 56}").stdout == collect("").stdout
  })
}

// From nearby, a much higher sharpness would want all of the small head.
type Slight = Int where 1 <= it <= 12

test "a view gives the same shape over any link, and --batches stops it sooner" (
  spare: [u8; 4],
  height: i16,
  sharpness: Slight,
  batch_size: BatchLimit,
  batches: u8?,
) with scenarios {
  with_collector(() => {
    view = "--look 0,{16 * Int(height)},400000 --sharpness {sharpness}"
    var arguments = "{view} --batch-size {batch_size}", plain = collect(view)
    if batches is some(count) and count * batch_size < plain.point_count() - 300 {
      plain = collect("{view} --batch-size 1 --batches {count * batch_size}")
      expect plain.point_count() == 300 + count * batch_size
    }

    if batches is some(count) { arguments += " --batches {count}" }
    run = collect_over(head, arguments, at => least_capacity(at) + spare[at % 4])
    expect run.exit_code == 0 and run.stdout == plain.stdout
    expect run.limits().all(limit => limit <= batch_size)
  })
}

test "a view's batches shrink and grow as the others do" with scenarios {
  with_collector(() => {
    run = collect_over(head, "--sharpness 1000000 --batch-size 20", at => {
      if at < 5 { least_capacity(at) } else { sound }
    })

    expect run.limits() == [20, 10, 5, 3, 2, 1, 2, 4, 8, 16] + List.filled(8, 20)
    expect run.exit_code == 0 and run.stdout == collect("").stdout
  })
}

test "a quote that's lost is asked for again" with scenarios {
  with_collector(() => {
    run = collect_over(head, "--sharpness 1000000 --quote", least_capacity)
    expect run.requests is [:open(_), :quote(_), :resume(_), :quote(_)]
    expect run.exit_code == 0 and run.stdout == "refinements to fetch: 188\n"
  })
}
