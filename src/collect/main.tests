// These tests check what a whole run prints.
import server/scenarios { write_bytes }
import /share/samples { gem_summary }
import /share/wire { Summary }
import ./helpers { exchange, framed, with_scripted_server }

test "a model's name can't add a line to the list, or control the terminal" with scenarios {
  with_scripted_server("", collector => {
    exchange([], :list)

    (name, shown) = each(
      ("Vénus de Milo", "Vénus de Milo"),
      ("\u{1b}[2Jgem", `\u{1b}[2Jgem`),
      ("gem\nhead", `gem\u{a}head`),
    )
    _ = write_bytes("gallery", framed(:catalog([Summary { ..gem_summary, name }])), 1s)
    expect collector.wait_for_exit(1m) == 0
    expect collector.stdout() == "{shown}: 6 points, 8 triangles\n"
  })
}
