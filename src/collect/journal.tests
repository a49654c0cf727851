import io
import system { FakeDisk }
import /share/samples { gem, gem_patches, gem_summary }
import /share/wire { edition_of }
import ./kept_file { KeptFile }

fn saved_batch(patches: [Patch], number: u32) -> List<u8> {
  batch = Batch { number, missing_count: 2 - number, patches: [patches[number]] }
  batch_bytes(edition_of(patches), batch)
}

// The journal of the gem, after this many batches of one refinement.
fn gem_journal(batch_count: Int) -> List<u8> {
  var bytes = start_bytes(gem_summary, gem_patches()[0])
  for number in 1..=batch_count { bytes += saved_batch(gem_patches(), u32(number)) }
  bytes
}

fn expect_batches(bytes: [u8], count: Int) {
  contents = replay(bytes) else panic("the rough shape is sound")
  expect contents.size == gem_journal(count).size and contents.progress.last_batch == count
  expect contents.progress.summary == gem_summary and contents.progress.refinement_count() == count
  expect contents.progress.checked_mesh().points.size == 4 + count
}

test "a journal reads back" {
  for count in 0..=2 { expect_batches(gem_journal(count), count) }
  expect replay(gem_journal(2)) is some(contents) and contents.progress.checked_mesh() == gem()
}

test "wherever a journal is cut, wiped or has a bit flipped, just the batches before that are used" {
  whole = gem_journal(2)
  for at in 0..whole.size {
    var copies: List<List<u8>> = [copy whole[..at], whole[..at] + List.filled(whole.size, u8(0))]
    for bit in 0..8 {
      var flipped = copy whole
      flipped[at] ^= 1 << bit
      copies.push(flipped)
    }

    for damaged in copies {
      if at < gem_journal(0).size {
        expect replay(damaged) is none
      } else {
        expect_batches(damaged, if at < gem_journal(1).size { 0 } else { 1 })
      }
    }
  }
}

test "another edition's batch isn't used, even if it would fit" {
  var moved = gem_patches()
  moved[1].vertices[0].point.x += 1
  expect_batches(gem_journal(0) + saved_batch(moved, 1), 0)
}

test "nothing is used from a batch that's repeated, out of turn or partly wrong, or after it" {
  [_, first, second] = gem_patches() else panic("the gem has three patches")
  batch = each(
    Batch { number: 0, missing_count: 1, patches: [first] },
    Batch { number: 2, missing_count: 0, patches: [second] },
    Batch { number: 1, missing_count: 1, patches: [second] },
    Batch { number: 1, missing_count: 0, patches: [first, first] },
  )
  bad = batch_bytes(gem_summary.edition, batch)
  expect_batches(gem_journal(0) + bad + saved_batch(gem_patches(), 1), 0)
}

with Fs, Disk, FileInfo, FileControl = FakeDisk.new()

fn counts_as_empty(bytes: [u8]) -> Bool {
  io.save("k", bytes)
  (_, held) = KeptFile.open("k", "gem") catch _ { return false }
  held is none
}

fn without_first_byte(bytes: [u8]) -> List<u8> { [u8(0)] + bytes[1..] }

test "wherever a journal is cut, it only counts as empty if a killed run could have left it" {
  whole = gem_journal(2)
  expect counts_as_empty([])
  for size in 1..=whole.size {
    expect not counts_as_empty(whole[..size])
    expect counts_as_empty(without_first_byte(whole[..size])) == (size <= gem_journal(0).size)
  }
}

test "a whole rough shape with any bit flipped doesn't count as empty" {
  unbegun = without_first_byte(gem_journal(0))
  for at in 0..unbegun.size {
    for bit in 0..8 {
      var flipped = copy unbegun
      flipped[at] ^= 1 << bit
      expect not counts_as_empty(flipped)
    }
  }
}

test "a journal with a whole batch doesn't count as empty, whatever became of its rough shape" (
  frame_size: u16?,
  slips: [(u8, u8)],
  tail: [u8],
) {
  var bytes = without_first_byte(gem_journal(1)) + tail
  if frame_size is some(size) { bytes[signature.size + 2..][..2].copy_from(size.be_bytes()) }
  for (at, byte) in slips { bytes[at % gem_journal(0).size] = byte }
  expect not counts_as_empty(bytes)
}

// A size or a count that's too large makes the batch look like more of the rough shape.
test "a batch isn't taken for the rest of a rough shape that's cut short" {
  var bytes = without_first_byte(gem_journal(1))
  bytes[signature.size + 2] = 0xff
  bytes[each(signature.size + 4..gem_journal(0).size)] = each(0x7f, 0xff)
  expect not counts_as_empty(bytes)
}
