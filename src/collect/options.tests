// These tests check which options are refused. files.tests has the ways to spell one path.
import server/scenarios { CommandResult, host, read_file_bytes }
import ./helpers {
  collect, collect_at_desk, collect_unanswered, with_both_programs, with_collector,
}

test "a bad view, quote, unit or decimals changes no file" with scenarios {
  with_collector(() => {
    arguments = each(
      "--model head --look here",
      "--sharpness 5",
      "--model head --sharpness 0",
      "--model head --sharpness 1000001",
      "--model head --sharpness 2.5",
      "--quote",
      "--model head --quote",
      "--model head --sharpness 5 --quote --batches 1",
      "--model head --sharpness 5 --quote --batches 0",
      "--model head --unit cm",
      "--model head --decimals 2",
      "--model head --unit mm --decimals 4",
      "--model head --unit m --decimals 7",
      "--model head --unit m --decimals -1",
      "--model head --unit m --decimals 1.5",
      "--model head --unit m --decimals 7 --sharpness 5 --quote",
      "--unit m",
    )
    files = each("", "--out o", "--keep k --out o")
    expect collect_unanswered("{files} {arguments}").exit_code == 2
    expect read_file_bytes("k") is none and read_file_bytes("o") is none
  })
}

test "--out needs a model, so the list of models never goes there" with scenarios {
  with_both_programs(() => {
    if each(true, false) { host("desk").write_file("o", "mine") }
    before = host("desk").read_file("o")
    run = collect_at_desk("{each("", "--look 90000,50000,300000 --batches 1")} --out o")
    expect run.exit_code == 2 and run.stderr.contains("--out needs --model")
    expect run.stdout == "" and host("desk").read_file("o") == before
  })
}

test "--keep needs a model, and a file other than --out" with scenarios {
  with_collector(() => {
    if each(true, false) { _ = collect("--keep k --batches 0") }
    before = read_file_bytes("k")
    for arguments in ["", "--model head --out k", "--model head --out ./k"] {
      expect collect_unanswered("--keep k {arguments}").exit_code == 2
      expect read_file_bytes("k") == before
    }
  })
}

test "of several bad options, just the first is reported" with scenarios {
  with_collector(() => {
    (arguments, complaint) = each(
      (
        "--look here --sharpness 5 --quote --batches 1 --decimals 9",
        "--look takes X,Y,Z, each within 500000000 of 0",
      ),
      ("--sharpness 5 --quote --batches 1 --decimals 9", "--sharpness needs --model"),
      ("--quote --batches 1 --decimals 9", "--quote needs --sharpness"),
      (
        "--model head --sharpness 5 --quote --batches 1 --decimals 9",
        "--quote can't go with --batches",
      ),
      ("--decimals 9", "--decimals needs --unit"),
      ("--decimals 9 --unit m", "--unit needs --model"),
      ("--decimals 9 --unit m --model head", "--decimals takes 0 to 6 for m"),
      ("", "--out needs --model"),
      ("--model head", "--keep and --out name the same file"),
    )
    expect_refusal("{arguments} --out o --keep o", complaint)
    expect read_file_bytes("o") is none
  })
}

test "a bad option is reported before a bad place for --out" with scenarios {
  with_collector(() => {
    expect_refusal(
      "--model head --out nodir/o --unit m --decimals 9",
      "--decimals takes 0 to 6 for m",
    )
  })
}

fn expect_refusal(arguments: Str, complaint: Str) {
  expect collect_unanswered(arguments)
    == CommandResult { exit_code: 2, stderr: "error: {complaint}\n" }
}
