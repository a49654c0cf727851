import ./studio { Model }

const head = Exhibit(:head, 1_000)
const knot = Exhibit(:knot, 1_000)

// A proof only covers the calls that return, so this also shows that nothing panics on the way.
test "any views and breaks end with the original" (views: List<View>) {
  last = View { focus: Point { x: 0, y: 0, z: 0 }, limit: 4096, broken_after: none }
  (replica, missing_count) = collect_by_patch(head, views + [last])
  expect missing_count == 0 and replica.to_mesh() == Model.head.scan(1_000)
  expect collect([knot, head], "head", views + [last]) == (Model.head.scan(1_000), 0)
}
