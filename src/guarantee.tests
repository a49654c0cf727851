import ./studio { Model }

const head = Exhibit(:head, 1_000)
const knot = Exhibit(:knot, 1_000)

// A proof only covers the calls that return, so this also shows that nothing panics on the way.
test "any views and breaks end with the original" (turns: List<Turn>) {
  last = Turn {
    focus: Point { x: 0, y: 0, z: 0 },
    sharpness: none,
    limit: 4096,
    broken_after: none,
  }

  (replica, missing_count) = collect_by_patch(head, turns + [last])
  expect missing_count == 0 and replica.to_mesh() == Model.head.scan(1_000)
  expect collect([knot, head], "head", turns + [last]) == (Model.head.scan(1_000), 0)
}

test "a view takes what it was quoted" (height: i16, limit: BatchLimit) {
  exhibits = [head]
  var session = Session(exhibits)
  :rough(summary, rough) = session.answer(:open("head")) else panic("no rough shape")
  var progress = Progress.open("head", summary, rough)
  for sharpness in [1, 3, 2, 1_000_000, 5] {
    view = View { focus: Point { x: 0, y: 16 * i32(height), z: 400_000 }, sharpness }
    before = progress.refinement_count()
    count = fetch_until_sharp(edit session, edit progress, view, limit)
    expect progress.refinement_count() == before + count
  }

  expect progress.checked_mesh() == Model.head.scan(1_000)
}
