// A collector's progress through one model. It checks the server's replies, and uses no network.
import error
import /share/bitmap
import /share/held { count_after_adding, count_missing, has_gained, is_in_order }
import /share/mesh { Mesh, has_sound_triangles }
import /share/patch { Patch }
import /share/replica { Replica, is_copy_of }
import /share/wire { Batch, Bookmark, Reply, Summary, numbers_in }
import /src/sculpture { Sculpture, is_part_of }

pub type Progress {
  pub readonly summary: Summary,
  pub readonly replica: Replica,
  pub readonly last_batch: u32,
  pub readonly missing_count: Size,
}
  claim @replica.patch_count == @summary.patch_count and @replica.held.has(0)
  claim @missing_count == count_missing(@replica.held, @replica.patch_count)
  claim @last_batch + @missing_count < @replica.patch_count

// The summary has the sculpture's sizes, and the patch is its rough shape.
pub spec fn is_start_of(summary: Summary, rough: Patch, sculpture: Sculpture) -> Bool {
  summary.point_count == sculpture.original.points.size
    and summary.triangle_count == sculpture.original.triangles.size
    and summary.patch_count == sculpture.patches.size
    and sculpture.patches.first() == rough
}

pub spec fn is_from(patch: Patch, sculpture: Sculpture) -> Bool {
  sculpture.patches.get(patch.number) == patch
}

// Any detail that the reply has is this sculpture's.
pub spec fn is_about(reply: Reply, sculpture: Sculpture) -> Bool {
  match reply {
    :rough(summary, rough) => is_start_of(summary, rough, sculpture)
    :batch(batch) => batch.patches.all(patch => is_from(patch, sculpture))
    :catalog(_) | :complete | :sharp(_) | :quoted(_) | :resumed(_) | :refused(_) => true
  }
}

// Starts with the reply to a request that opened the model with this name.
pub fn Progress.open(name: Str, summary: Summary, rough: Patch) -> Progress {
  claim if succeeds {
    result.summary == summary
      and summary.name == name
      and result.last_batch == 0
      and every number: Int { result.replica.held.has(number) == (number == 0) }
  }

  claim every sculpture: Sculpture {
    if summary.name == name and is_start_of(summary, rough, sculpture) {
      succeeds and is_part_of(result.replica, sculpture)
    }
  }

  if summary.name != name or rough.number != 0 { fail unexpected_reply() }
  var replica = Replica(summary.patch_count, summary.point_count, summary.triangle_count)
  take_patch(edit replica, rough) catch e { fail error.other("the rough shape was rejected: {e}") }
  Progress { summary, replica, last_batch: 0, missing_count: summary.patch_count - 1 }
}

pub fn Progress.refinement_count(self) -> Size { @replica.patch_count - 1 - @missing_count }

pub fn Progress.is_next(self, batch: Batch) -> Bool {
  batch.number == @last_batch + 1
    and not batch.patches.is_empty()
    and batch.missing_count == @missing_count - batch.patches.size
}

// If it fails on one of the batch's patches, it keeps those before that one.
pub fn Progress.add(edit self, batch: Batch) {
  claim @summary == old @summary and @replica.held.has_all(old @replica.held)
  claim if not (old self).is_next(batch) { fails and identical(self, old self) }
  claim if succeeds {
    @last_batch == batch.number
      and @missing_count == batch.missing_count
      and has_gained(old @replica.held, numbers_in(batch), @replica.held)
  }

  // A sculpture's own patches are taken if they're in order, and only then.
  claim every sculpture: Sculpture {
    if is_part_of(old @replica, sculpture)
        and batch.patches.all(patch => is_from(patch, sculpture)) {
      is_part_of(@replica, sculpture)
        and succeeds
          == ((old self).is_next(batch)
            and is_in_order(sculpture.patches, old @replica.held, numbers_in(batch)))
    }
  }

  if not @is_next(batch) { fail unexpected_reply() }
  for at, patch in batch.patches {
    invariant @summary == old @summary and @last_batch == old @last_batch
    invariant @replica.patch_count == old @replica.patch_count
    invariant @missing_count == old @missing_count - at
    invariant @missing_count == count_missing(@replica.held, @replica.patch_count)
    invariant has_gained(old @replica.held, numbers_in(batch)[..at], @replica.held)
    invariant every sculpture: Sculpture {
      if is_part_of(old @replica, sculpture)
          and batch.patches.all(other => is_from(other, sculpture)) {
        is_part_of(@replica, sculpture)
          and is_in_order(sculpture.patches, old @replica.held, numbers_in(batch)[..at])
      }
    }

    take_patch(edit @replica, patch) catch e {
      fail error.other("refinement {patch.number} was rejected: {e}")
    }

    @missing_count -= 1
  }

  @last_batch = batch.number
}

fn take_patch(edit replica: Replica, patch: Patch) {
  claim if fails { identical(replica, old replica) }
  claim if succeeds {
    replica.patch_count == old replica.patch_count
      and patch.number < replica.patch_count
      and count_missing(replica.held, replica.patch_count)
        == count_missing(old replica.held, replica.patch_count) - 1
      and every number: Int {
        replica.held.has(number) == ((old replica.held).has(number) or number == patch.number)
      }
  }

  claim every sculpture: Sculpture {
    if is_part_of(old replica, sculpture) and is_from(patch, sculpture) {
      is_part_of(replica, sculpture)
        and succeeds
          == (not (old replica.held).has(patch.number)
            and every need in patch.needs { (old replica.held).has(need) })
    }
  }

  replica.apply(patch)
  proof count_after_adding(old replica.held, patch.number, replica.held, replica.patch_count)
}

pub fn Progress.bookmark(self) -> Bookmark {
  claim is_bookmark_of(result, self)

  held = bitmap.encode(@replica.held)
  Bookmark { name: @summary.name, edition: @summary.edition, last_batch: @last_batch, held }
}

// It names the model and the edition that were opened, and exactly the patches that are held.
pub spec fn is_bookmark_of(bookmark: Bookmark, progress: Progress) -> Bool {
  bookmark.name == progress.summary.name
    and bookmark.edition == progress.summary.edition
    and bookmark.last_batch == progress.last_batch
    and bitmap.is_encoding_of(bookmark.held, progress.replica.held)
}

pub fn Progress.checked_mesh(self) -> Mesh {
  claim if @missing_count > 0 { succeeds }
  claim if succeeds { has_sound_triangles(result) and result == @replica.to_mesh() }
  claim if succeeds and @missing_count == 0 { result.digest() == @summary.digest }
  claim every sculpture: Sculpture {
    if @missing_count == 0 and is_part_of(@replica, sculpture) {
      succeeds == (@summary.digest == sculpture.original.digest())
        and if succeeds { result == sculpture.original }
    }
  }

  prove every sculpture: Sculpture {
    if @missing_count == 0 and is_part_of(@replica, sculpture) {
      is_copy_of(@replica, sculpture.original)
    }
  }

  mesh = @replica.to_mesh()
  if @missing_count == 0 and mesh.digest() != @summary.digest {
    fail error.other("the finished model doesn't match its digest")
  }

  mesh
}

// Returns the count from the reply to a request for a quote.
pub fn Progress.checked_quote(self, reply: Reply) -> u32 {
  :quoted(count) = reply else fail unexpected_reply()
  if count > @missing_count { fail unexpected_reply() }

  // "Nothing to fetch" would mislead, if a finished copy didn't match its digest.
  if @missing_count == 0 { _ = @checked_mesh() }
  count
}

pub fn unexpected_reply() -> error.Error {
  error.other("the server's reply doesn't follow the protocol")
}
