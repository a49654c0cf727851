// The proof that the server's batches rebuild the original. It connects the server's own Download
// to a collector's own Replica, with no network between them. Only tests run it.
import /share/held { fewer_are_missing, has_gained, is_in_order }
import /share/mesh { Point }
import /share/replica { Rejection, Replica, is_copy_of }
import /share/wire { BatchLimit, Refusal }
import ./download { Download }
import ./gallery { Exhibit }
import ./sculpture { Sculpture, is_part_of }

// A collector asks for a batch. If `broken_after` is set, it takes at most that many of the batch's
// patches, and then resumes on a new connection.
pub data View { focus: Point, limit: BatchLimit, broken_after: Size? }

// Returns what the collector holds after these views, and how much the server says is missing.
pub fn collect(exhibit: Exhibit, views: [View]) -> (Replica, Size) {
  // The collector never has to reject a patch, and the server never refuses to resume.
  claim succeeds

  // Once the server says that nothing is missing, the collector has exactly the original.
  claim if succeeds and result.1 == 0 { is_copy_of(result.0, exhibit.sculpture.original) }

  // That happens, at the latest, after as many whole batches as there are refinements.
  claim if succeeds and whole_count(views) >= exhibit.sculpture.patches.size - 1 { result.1 == 0 }

  sculpture = exhibit.sculpture
  original = sculpture.original
  var replica = Replica(sculpture.patches.size, original.points.size, original.triangles.size)
  var download = Download.start(exhibit)
  receive_patch(edit replica, sculpture, 0)

  for at, view in views {
    invariant download.missing_count + whole_count(views[..at]) < sculpture.patches.size
    invariant identical(download.exhibit, exhibit) and is_part_of(replica, sculpture)
    invariant every number: Int { replica.held.has(number) == download.held.has(number) }

    if download.missing_count == 0 { break }
    whole_batches = download.last_batch
    spec was = download.held
    batch = download.next_batch(view.focus, view.limit)
    if view.broken_after is some(count) {
      receive_batch(edit replica, sculpture, batch.first_items(count))
      proof fewer_are_missing(was, replica.held, sculpture.patches.size)
      download =
        Download.resume(exhibit, copy replica.held, whole_batches) else fail Refusal.bad_bookmark
    } else {
      receive_batch(edit replica, sculpture, batch)
    }
  }

  (replica, download.missing_count)
}

pub spec fn whole_count(views: [View]) -> Int { views.count(view => view.broken_after is none) }

fn receive_batch(edit replica: Replica, sculpture: Sculpture, batch: [u32]) fails Rejection {
  proved require is_part_of(replica, sculpture)
    and is_in_order(sculpture.patches, replica.held, batch)
  claim succeeds
    and is_part_of(replica, sculpture)
    and has_gained(old replica.held, batch, replica.held)

  for at, number in batch {
    invariant is_part_of(replica, sculpture)
      and has_gained(old replica.held, batch[..at], replica.held)

    receive_patch(edit replica, sculpture, number)
  }
}

fn receive_patch(edit replica: Replica, sculpture: Sculpture, number: u32) fails Rejection {
  proved require is_part_of(replica, sculpture) and number < sculpture.patches.size
  proved require not replica.held.has(number)
  proved require every need in sculpture.patches[number].needs { replica.held.has(need) }
  claim succeeds
  claim is_part_of(replica, sculpture)
  claim every other: Int {
    replica.held.has(other) == ((old replica.held).has(other) or other == number)
  }

  replica.apply(sculpture.patches[number])
}
