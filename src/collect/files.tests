// These tests check what a run does to the files that its options name.
import file_details
import io
import system
import server/scenarios { main_host, read_file, read_file_bytes, write_file }
import ./helpers { collect, collect_unanswered, with_collector }

test "a quote is printed, and neither creates nor changes --out" with scenarios {
  with_collector(() => {
    if each(true, false) { _ = collect("--out o") }
    before = read_file("o")
    run = collect("--sharpness 1000000 --out o --quote")
    expect run.exit_code == 0 and run.stdout == "refinements to fetch: 188\n"
    expect read_file("o") == before
  })
}

test "whatever the options, --out is left alone or gets the shape that would be printed"
    with scenarios {
  with_collector(() => {
    arguments = [
      each("", "--keep k"),
      each("", "--sharpness 2", "--sharpness 2 --quote", "--quote"),
      each("", "--batches 0", "--unit m"),
    ].join(" ")
    write_file("o", "mine")
    _ = collect("{arguments} --out o")
    printed = collect(arguments).stdout
    expect read_file("o") == if printed.starts_with("v ") { printed } else { "mine" }
  })
}

test "--out replaces a kept download that isn't this run's" with scenarios {
  with_collector(() => {
    _ = collect("--keep other")
    expect collect("--keep k --out other").exit_code == 0
    expect read_file("other") == collect("").stdout
  })
}

fn make_link(at: Path, target: Path) {
  main_host().run_function(() => file_details.make_symlink(target, at) catch e { panic("{e}") })
}

// Each file and link, with its size, time and identity.
fn listing() -> List<(Text, io.Stat)> {
  entries = main_host().run_function(() => io.walk(".", _ => true) catch e { panic("{e}") })
  entries.filter(entry => entry.stat.kind is not :folder).map(entry => (entry.name, entry.stat))
}

test "a link to a missing --out is refused, and can still be kept through" with scenarios {
  with_collector(() => {
    make_link("k", "o")
    before = listing()
    expect collect("--keep k --out o").exit_code == 2 and listing() == before

    expect collect("--keep k --out p").exit_code == 0 and read_file("p") == collect("").stdout
    expect collect("--keep o --batches 0").stdout == collect("").stdout
  })
}

test "however two paths lead to one file, they're refused without a change to the disk"
    with scenarios {
  with_collector(() => {
    write_file("folder/other", "")
    for (at, target) in [("link", "o"), ("far", "link"), ("folder/up", "../o"), ("here", ".")] {
      make_link(system.any_path(at), system.any_path(target))
    }

    if each(true, false) { write_file("o", "mine") }
    spellings = ["o", "./o", "folder/../o", "here/o", "link", "far", "folder/up"]
    before = disk_changes()
    for keep in spellings {
      for out in spellings {
        run = collect_unanswered("--model head --keep {keep} --out {out}")
        expect run.exit_code == 2 and disk_changes() == before
      }
    }
  })
}

fn disk_changes() -> Int { main_host().edit_disk(disk => disk.changes_tried) }

test "a kept file isn't written over on a disk that ignores case" with scenarios {
  with_collector(() => {
    main_host().edit_disk(disk => { disk.ignores_case = true })
    run = collect("--keep k --out K")
    expect run.exit_code == 1 and run.stderr.contains("is the kept file")
    expect collect("--keep k --out K").exit_code == 2
    expect collect("--keep k --batches 0").stdout == collect("").stdout
  })
}

test "a quote fails too, if --out turns out to be the kept file" with scenarios {
  with_collector(() => {
    main_host().edit_disk(disk => { disk.ignores_case = true })
    run = collect("--keep k --out K --sharpness 2 --quote")
    expect run.exit_code == 1 and run.stderr.contains("is the kept file") and run.stdout == ""
  })
}

test "a missing folder or a folder for --out is reported before anything is fetched"
    with scenarios {
  with_collector(() => {
    write_file("folder/other", "")
    run = collect("--keep k --out {each("nodir/head.obj", "folder")}")
    expect run.exit_code == 1 and run.requests.is_empty() and read_file("k") is none
  })
}

test "a bad place for --out is reported before a kept file is looked at" with scenarios {
  with_collector(() => {
    write_file("k", "mine")
    run = collect("--keep k --out nodir/o")
    expect run.exit_code == 1 and run.stderr == "error: \"nodir/o\": no such file or folder\n"
    expect read_file("k") == "mine"
  })
}

fn make_places() {
  for path in ["o", "sealed", "folder/o", "locked/o"] { write_file(path, "mine") }
  for (at, target) in [
    ("to-o", "o"),
    ("to-new", "folder/new"),
    ("to-folder", "folder"),
    ("to-nodir", "nodir/new"),
    ("to-locked", "locked/new"),
    ("circle", "circle"),
  ] {
    make_link(system.any_path(at), system.any_path(target))
  }

  main_host().run_function(() => {
    {
      file_details.chmod("sealed", 0o444)
      file_details.chmod("locked", 0o555)
    } catch e {
      panic("{e}")
    }
  })
}

const bad_places = [
  "nodir/new", "nodir/", "o/new", "folder", "folder/", ".", "locked/new", "locked/o", "sealed",
  "to-folder", "to-nodir", "to-locked", "circle",
]

test "wherever a shape can't be saved, the run fails before it calls the server or keeps anything"
    with scenarios {
  with_collector(() => {
    make_places()
    _ = collect("--keep damaged --batch-size 10 --batches 2")
    write_file("damaged", (read_file_bytes("damaged") else panic("it exists")) + "junk".bytes)
    before = listing()
    for out in bad_places {
      for arguments in ["", "--sharpness 2", "--keep k", "--keep damaged"] {
        run = collect("{arguments} --out {out}")
        expect run.exit_code == 1 and run.requests.is_empty() and listing() == before
      }

      expect collect("--sharpness 2 --quote --out {out}").exit_code == 0 and listing() == before
    }
  })
}

test "wherever a shape can be saved, nothing changes there until it has come" with scenarios {
  with_collector(() => {
    make_places()
    (out, file) = each(
      ("new", "new"),
      ("o", "o"),
      ("folder/new", "folder/new"),
      ("to-o", "o"),
      ("to-new", "folder/new"),
      ("to-folder/new", "folder/new"),
    )
    before = listing()
    run = collect_unanswered("--model head --out {out}")
    expect run.exit_code == 1 and run.stderr.count("trying again") == 7 and listing() == before
    expect collect("--keep k --out {out}").exit_code == 0 and read_file(file) == collect("").stdout
  })
}
