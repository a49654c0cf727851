// These tests check what a run does to the files that its options name.
import server/scenarios { read_file, run_command, write_file }
import ./link { collect, with_collector }

test "a quote is printed, and neither creates nor changes --out" with scenarios {
  with_collector(() => {
    if each(true, false) { _ = collect("--out o") }
    before = read_file("o")
    run = collect("--sharpness 1000000 --out o --quote")
    expect run.exit_code == 0 and run.stdout == "refinements to fetch: 188\n"
    expect read_file("o") == before
  })
}

test "--out needs a model" with scenarios {
  with_collector(() => {
    write_file("o", "mine")
    run = run_command("--server 127.0.0.1:9000 --look 90000,50000,300000 --batches 1 --out o")
    expect run.exit_code == 2 and run.stderr.contains("--out needs --model")
    expect run.stdout == "" and read_file("o") == "mine"
  })
}

test "whatever the options, --out is left alone or gets the shape that would be printed"
    with scenarios {
  with_collector(() => {
    arguments = [
      each("", "--keep k"),
      each("", "--sharpness 2", "--sharpness 2 --quote", "--quote"),
      each("", "--batches 0", "--unit m"),
    ].join(" ")
    write_file("o", "mine")
    _ = collect("{arguments} --out o")
    printed = collect(arguments).stdout
    expect read_file("o") == if printed.starts_with("v ") { printed } else { "mine" }
  })
}
