// These tests run the collector with --keep, many times on one disk.
import tasks
import server/scenarios {
  HostProcess, close, host, main_host, read_file, read_file_bytes, write_file,
}
import /share/bitmap
import /share/mesh { Point }
import /share/wire { Summary }
import /src/gallery { Exhibit }
import ./helpers {
  Run, collect, collect_at_desk, collect_over, collect_unanswered, head, original_obj,
  serve_connection, sound, start_collector, with_both_programs, with_collector,
}
import ./journal

fn kept_bytes() -> List<u8> { read_file_bytes("k") else panic("k exists") }

// How many refinements a run said that it held.
fn held_at_start(run: Run) -> Int {
  :resume(bookmark) = run.requests[0] else panic("it resumed")
  bitmap.decode(bookmark.held).count() - 1
}

// Returns the run that finished the download.
fn expect_to_finish() -> Run {
  run = collect("--keep k")
  expect run.exit_code == 0 and run.stdout == collect("").stdout
  expect collect("--keep k --batches 0")
    == Run { exit_code: 0, stdout: run.stdout, stderr: "", requests: [] }
  run
}

type Few = Int where 1 <= it <= 20
data Sitting { focus: Point, batch_size: Few, batches: Few, is_link_sound: Bool }

test "any runs add just their own batches, and end with the original" (sittings: [Sitting; 3])
    with scenarios {
  with_collector(() => {
    var held = 0
    for Sitting { focus, batch_size, batches, is_link_sound } in sittings {
      look = "--look {focus.x},{focus.y},{focus.z}"
      arguments = "--keep k {look} --batch-size {batch_size} --batches {batches}"
      run = collect_over(head, arguments, at => if is_link_sound or held + at == 0 {
        sound
      } else {
        500
      })

      if held > 0 { expect held_at_start(run) == held }
      held = min(held + batches * batch_size, 188)
      expect run.exit_code == 0 and run.point_count() == 300 + held
      expect collect("--keep k --batches 0")
        == Run { exit_code: 0, stdout: run.stdout, stderr: "", requests: [] }
    }

    expect held_at_start(expect_to_finish()) == held
  })
}

test "a missing or empty file starts a new download" with scenarios {
  with_collector(() => {
    if each(true, false) { write_file("k", "") }
    expect collect("--keep k --batches 0") == collect("--batches 0")
    expect held_at_start(expect_to_finish()) == 0
  })
}

const front = "--look 0,0,400000 --sharpness 3"
const top = "--look 0,430000,0 --sharpness 3"

test "views add up in a kept file, in either order, and a later run finishes it" with scenarios {
  with_collector(() => {
    first = collect("--keep k {front}")
    both = collect("--keep k {top}")
    expect held_at_start(both) == first.point_count() - 300
    expect 300 < first.point_count() < both.point_count() < 488

    _ = collect("--keep other {top}")
    expect collect("--keep other {front}").stdout == both.stdout

    before = kept_bytes()
    expect collect("--keep k {front}").stdout == both.stdout and kept_bytes() == before
    expect held_at_start(expect_to_finish()) == both.point_count() - 300
  })
}

test "a quote allows for what's kept, and adds only a new file's rough shape" with scenarios {
  with_collector(() => {
    first = collect("--keep k {front} --quote")
    _ = collect("--keep rough --batches 0")
    expect first.requests is [:open(_), :quote(_)] and read_file_bytes("rough") == kept_bytes()
    held = collect("--keep k {front}").point_count()
    expect first.exit_code == 0 and first.stdout == "refinements to fetch: {held - 300}\n"

    if each(true, false) { damage_end(:extended) }
    before = kept_bytes()
    second = collect("--keep k {top} --quote --out o")
    expect second.requests is [:resume(_), :quote(_)] and kept_bytes() == before
    added = collect("--keep k {top}").point_count() - held
    expect second.stdout == "refinements to fetch: {added}\n" and read_file("o") is none
  })
}

type Damage = cut | flipped | extended

fn damage_end(damage: Damage) {
  var bytes = kept_bytes()
  match damage {
    :cut => bytes.truncate(bytes.size - 20)
    :flipped => bytes[bytes.size - 20] ^= 1
    :extended => bytes.grow_by(20_000, 0)
  }

  write_file("k", bytes)
}

test "damage is reported, and what it spoiled is fetched again" with scenarios {
  with_collector(() => {
    batch_size = each(10, 70)  // Three of the larger ones finish the download.
    _ = collect("--keep k --batch-size {batch_size} --batches 3")
    damage = each(Damage.all)
    damage_end(damage)

    whole_batches = if damage is :extended { 3 } else { 2 }
    run = collect("--keep k --batches 0")
    expect run.exit_code == 0 and run.stderr.contains("damaged after batch {whole_batches}")
    expect run.stdout == collect("--batch-size {batch_size} --batches {whole_batches}").stdout
    expect held_at_start(expect_to_finish()) == min(whole_batches * batch_size, 188)
  })
}

fn expect_refusal(exhibit: Exhibit, arguments: Str, complaint: Str) {
  before = kept_bytes()
  run = collect_over(exhibit, "--keep k --out model.obj {arguments}", _ => sound)
  expect run.exit_code == 1 and run.stderr.contains(complaint) and run.stdout == ""
  expect kept_bytes() == before and read_file_bytes("model.obj") is none
}

const urchin = Exhibit(:urchin, 1_000)  // It has the same sizes as the head.

test "a file with another model or edition is left as it was, even if it's damaged" with scenarios {
  with_collector(() => {
    _ = collect("--keep k --batch-size {each(10, 70)} --batches 3")
    if each(true, false) { damage_end(:cut) }
    expect_refusal(urchin, "", "holds another model")
    expect_refusal(urchin, "--batches 0", "holds another model")

    finer_head = Exhibit(:head, 1_200)
    expect_refusal(finer_head, "", "holds another edition")
    expect_refusal(finer_head, "{front} --quote", "holds another edition")
  })
}

test "a finished file that fails its digest fails every run" with scenarios {
  with_collector(() => {
    summary = Summary { ..head.summary, digest: [0; 32] }
    write_file("k", journal.start_bytes(summary, head.sculpture.patches[0]))
    expect collect("--keep k").exit_code == 1
    for arguments in ["", "--batches 0", "{front} --quote"] {
      expect_refusal(head, arguments, "doesn't match its digest")
    }
  })
}

test "a file that has no sound rough shape is left as it was" with scenarios {
  with_collector(() => {
    obj = collect("--keep k --batches 0").stdout
    damage_end(each(Damage.cut, Damage.flipped))
    for bytes in [kept_bytes(), copy obj.bytes, ['k'], List.filled(100, u8(0))] {
      write_file("k", bytes)
      expect_refusal(head, "", "can't be recognized")
    }
  })
}

test "a file whose first byte is zero is only empty if it ends within its rough shape"
    with scenarios {
  with_collector(() => {
    _ = collect("--keep k --batches 0")
    rough_size = kept_bytes().size
    _ = collect("--keep k --batch-size 70")
    damaged = [u8(0)] + kept_bytes()[1..]
    for size in [rough_size + 1, damaged.size] {
      write_file("k", damaged[..size])
      expect_refusal(head, "--batches 0", "can't be recognized")
      expect_refusal(head, "", "can't be recognized")
      expect_refusal(urchin, "--sharpness 1 --quote", "can't be recognized")
    }

    for size in [4_000, rough_size] {
      write_file("k", damaged[..size])
      expect expect_to_finish().requests[0] == :open("head")
    }
  })
}

// Leaves a run waiting for the end of a batch, and returns how many refinements came before that.
fn start_and_stall() -> (HostProcess, Int) {
  collector = start_collector("--model head --keep k --batch-size 10")
  requests = serve_connection(head, 9_000)
  expect requests.size > 3
  (collector, 10 * (requests.size - 2))
}

test "a run that's killed or gives up loses no batch that came whole" with scenarios {
  with_collector(() => {
    (collector, held) = start_and_stall()
    is_killed = each(true, false)
    if is_killed { collector.signal(:kill) } else { close("gallery") }
    expect collector.wait_for_exit(10m) == if is_killed { 137 } else { 1 }
    expect held_at_start(expect_to_finish()) == held
  })
}

test "once the gallery has gone, a finished file only gives its shape with --batches 0"
    with scenarios {
  with_collector(() => {
    _ = collect("--keep k")
    before = kept_bytes()
    write_file("o", "mine")
    close("gallery")

    run = collect_unanswered("--model head --keep k --out o")
    expect run.exit_code == 1 and run.stderr.count("trying again") == 31
    expect kept_bytes() == before and read_file("o") == "mine"
    expect collect_unanswered("--model head --keep k --out o --batches 0").exit_code == 0
    expect read_file("o") == original_obj(:head)
  })
}

test "a file that another run is using is left as it was" with scenarios {
  with_collector(() => {
    _ = start_and_stall()
    before = kept_bytes()
    for arguments in ["", "--batches 0"] {
      run = collect_unanswered("--model head --keep k {arguments}")
      expect run.exit_code == 1 and run.stderr.contains("in use by another run")
      expect run.stdout == "" and kept_bytes() == before
    }
  })
}

test "a full disk ends the run, and the next one carries on" with scenarios {
  with_collector(() => {
    room = each(0, 5, 3_000, 9_000)
    main_host().edit_disk(disk => { disk.free_bytes = room })
    run = collect("--keep k --batch-size 10")
    expect run.exit_code == 1 and run.stdout == "" and not run.stderr.contains("trying again")

    main_host().edit_disk(disk => { disk.free_bytes = 1 << 20 })
    _ = expect_to_finish()
  })
}

// A power cut could leave anything of a rough shape that hasn't been synced, so that's left to the
// next test.
test "whenever a run with --keep is killed or its disk fails, the next gets the original"
    with scenarios {
  set_time_limit(120s)
  with_both_programs(() => {
    _ = simulate(
      except: [:power_loss],
      () => collect_at_desk("--model head --keep k --batch-size 80"),
    )
    expect collect_at_desk("--model head --keep k --look 9,9,9").stdout == original_obj(:head)
  })
}

test "once the rough shape is kept, a power cut can't spoil the file" with scenarios {
  set_time_limit(120s)
  with_both_programs(() => {
    _ = collect_at_desk("--model head --keep k --batch-size 10 --batches 1")
    _ = simulate(() => collect_at_desk("--model head --keep k --batch-size 80"))
    expect collect_at_desk("--model head --keep k --batches 0").stdout.count("v ") is 310 | 390
      | 470 | 488
    expect collect_at_desk("--model head --keep k --look 9,9,9").stdout == original_obj(:head)
  })
}

test "of runs that start together on one file, each adds its batch or is refused" with scenarios {
  with_both_programs(() => {
    runs = simulate(only: [], () => tasks.map_index(3, i => {
      collect_at_desk("--model head --keep k --batch-size 10 --batches 1 --look {i}00000,0,0")
    }))

    added = runs.count(run => run.exit_code == 0)
    expect added > 0 and runs.count(run => run.stderr.contains("in use")) == 3 - added
    shape = collect_at_desk("--model head --keep k --batches 0")
    expect shape.stdout.count("v ") == 300 + 10 * added and shape.stderr == ""
  })
}

test "whenever a run for a view is killed or its disk fails, the next is sent what it's quoted"
    with scenarios {
  set_time_limit(120s)
  with_both_programs(() => {
    view = "--model head --look 0,0,400000 --sharpness 3"
    _ = collect_at_desk("--model head --keep k --batches 0")
    _ = simulate(() => collect_at_desk("{view} --keep k --batch-size 20"))

    // A later power cut could still take an unsynced batch from k, so these runs share a copy.
    host("desk").write_file("left", host("desk").read_file_bytes("k") else panic("k exists"))
    sharp = collect_at_desk(view).stdout
    lacking =
      sharp.count("v ") - collect_at_desk("{view} --keep left --batches 0").stdout.count("v ")
    expect collect_at_desk("{view} --keep left --quote").stdout
      == "refinements to fetch: {lacking}\n"
    expect collect_at_desk("{view} --keep left").stdout == sharp
    expect collect_at_desk("{view} --keep k").stdout == sharp
  })
}
