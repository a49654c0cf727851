// Checks on the files that --out and --keep name.
import error
import file_details
import io

pub data Files { out: Path?, keep: Path? }

pub fn Files.is_stdout_kept_file(self) -> Bool {
  @keep is some(keep) and io.is_same_file(keep, "/dev/stdout")
}

pub fn Files.is_out_kept_file(self) -> Bool {
  @keep is some(keep) and @out is some(out) and is_one_file(keep, out)
}

// `is_out_kept_file` can't tell that two new names are one, as on a disk that ignores case, since
// it may not create either. So this looks again once the kept file exists.
pub fn Files.protect_kept_file(self) {
  if @keep is some(keep) and @out is some(out) and io.is_same_file(keep, out) {
    fail error.other("{out} is the kept file, so it isn't written over")
  }
}

// If neither exists yet, it compares the places where they'd be created.
fn is_one_file(keep: Path, out: Path) -> Bool {
  if keep.display() == out.display() { return true }
  if io.stat(keep) is not none or io.stat(out) is not none { return io.is_same_file(keep, out) }

  // A link that can't be followed gets a better message when it's used.
  (first, second) = (
    file_details.resolve_link(keep),
    file_details.resolve_link(out),
  ) catch io.Error { reason: :denied, .. } {
    return false
  }

  io.is_within(first, second) and io.is_within(second, first)
}

type Abandoned {}

// Fails as saving a shape there would, by starting a save and abandoning it.
pub fn Files.check_out(self) {
  out = @out else return

  // Opening one of these may wait for its reader, and closing it would end that reader's input.
  if io.stat(out)?.kind is some(:pipe | :char_device) { return }
  io.save_or_print(out, _ => fail Abandoned {}) catch Abandoned(_) {}
}
