// These tests download over links that keep breaking.
import server/scenarios
import ./link { collect, collect_over, head, with_collector }

test "a link that never lasts for a whole batch still delivers the model" with scenarios {
  with_collector(() => {
    run = collect_over(head, "", _ => 8_000)
    expect run.exit_code == 0 and run.stdout == collect("").stdout
  })
}
