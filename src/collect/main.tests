// These tests check what a whole run prints.
import server/scenarios { checkpoint, host, send_sigterm, write_bytes }
import /share/samples { gem_summary }
import /share/wire { Summary }
import /src/helpers as caller
import ./helpers {
  collect_at_desk, exchange, framed, obj_of, original_obj, with_both_programs, with_scripted_server,
}

test "the collector lists the models, and downloads all or part of one" with scenarios {
  with_both_programs(() => {
    expect collect_at_desk("").stdout.lines()[1] == "knot: 497 points, 994 triangles"
    expect collect_at_desk("--model head --batches 0").stdout.count("v ") == 300
    expect collect_at_desk("--model head --batches 2 --batch-size 10").stdout.count("v ") == 320
    expect collect_at_desk("--model head --look -9,0,9 --out head.obj").exit_code == 0
    expect host("desk").read_file("head.obj") == original_obj(:head)
    expect collect_at_desk("--model venus").exit_code == 1
  })
}

test "an unfinished model is written just as a viewer would hold it" with scenarios {
  with_both_programs(() => {
    var viewer = caller.open("ann", :head)
    for _ in 0..2 { _ = caller.refine("ann", edit viewer, caller.nose, 10) }
    expect collect_at_desk("--model head --look 0,-50000,400000 --batches 2 --batch-size 10").stdout
      == obj_of(viewer.mesh())
  })
}

test "the list ignores --look and --batches, and is only tried once" with scenarios {
  with_both_programs(() => {
    listed = collect_at_desk("--look 1,2,3 --batches 1")
    expect listed.exit_code == 0 and listed.stdout.lines().size == 3
    expect listed == collect_at_desk("")

    send_sigterm()
    since = checkpoint()
    run = collect_at_desk("")
    expect run.exit_code == 1 and not run.stderr.contains("trying again")
    elapsed_ms = checkpoint().at - since.at
    expect elapsed_ms < 1000
  })
}

test "a model's name can't add a line to the list, or control the terminal" with scenarios {
  with_scripted_server("", collector => {
    exchange([], :list)

    (name, shown) = each(
      ("Vénus de Milo", "Vénus de Milo"),
      ("\u{1b}[2Jgem", `\u{1b}[2Jgem`),
      ("gem\nhead", `gem\u{a}head`),
    )
    _ = write_bytes("gallery", framed(:catalog([Summary { ..gem_summary, name }])), 1s)
    expect collector.wait_for_exit(1m) == 0
    expect collector.stdout() == "{shown}: 6 points, 8 triangles\n"
  })
}
