// These tests download over links that keep breaking.
import server/scenarios
import /share/frame
import /share/mesh { Point }
import /share/wire { Batch, BatchLimit, Reply }
import ./link { collect, collect_over, head, with_collector }

test "a link that never lasts for a whole batch still delivers the model" with scenarios {
  with_collector(() => {
    run = collect_over(head, "", _ => 8_000)
    expect run.exit_code == 0 and run.stdout == collect("").stdout
  })
}

fn size_of(reply: Reply) -> Int { frame.wrap(reply.encode()).size }

// Just enough to bring the rough shape at first, and then to resume and bring any one refinement.
fn least_capacity(connection: Int) -> Int {
  patches = head.sculpture.patches
  if connection == 0 { return size_of(:rough(head.summary, patches[0])) }
  sizes = patches[1..].map(patch => {
    size_of(:batch(Batch { number: 188, missing_count: 188, patches: [patch] }))
  })

  size_of(:resumed(188)) + (sizes.max() else panic("there are refinements"))
}

test "a link with no byte to spare delivers the model" with scenarios {
  with_collector(() => {
    run = collect_over(head, "--batch-size {each(2, 4096)}", least_capacity)
    expect run.exit_code == 0 and run.stdout == collect("").stdout
  })
}

test "any link that can bring one refinement gives the same shape as a sound one" (
  spare: [u8; 4],
  stretch: u8,
  focus: Point,
  batch_size: BatchLimit,
  batches: u8?,
) with scenarios {
  with_collector(() => {
    var arguments = "--look {focus.x},{focus.y},{focus.z} --batch-size {batch_size}", wanted = 188
    if batches is some(count) {
      arguments += " --batches {count}"
      wanted = min(wanted, count * batch_size)
    }

    run = collect_over(head, arguments, at => least_capacity(at) + Int(spare[at % 4]) * stretch)
    expect run.exit_code == 0 and run.point_count() == 300 + wanted
    expect run.stdout == collect(arguments).stdout
    expect run.limits().all(limit => limit <= batch_size)
  })
}
