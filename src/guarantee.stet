// The proofs that the two programs agree. They connect the code that answers requests to the code
// that takes the replies, with no network between them. Only tests run it.
import /share/held { fewer_are_missing, has_gained, is_in_order }
import /share/mesh { Mesh, Point }
import /share/replica { Rejection, Replica, is_copy_of }
import /share/wire { BatchLimit, Refusal, Reply, Request }
import ./collect/progress { Progress, unexpected_reply }
import ./download { Download }
import ./gallery { Exhibit }
import ./sculpture { Sculpture, is_part_of }
import ./session { Session, named }

// A collector asks for a batch. If `broken_after` is set, it takes at most that many of the batch's
// patches, and then resumes on a new connection.
pub data View { focus: Point, limit: BatchLimit, broken_after: Size? }

// Follows `collect` through these views, with every message turned into bytes and read back. As it
// does, this drops all of a broken batch. Returns its mesh, and how many refinements it lacks.
pub fn collect(exhibits: [Exhibit], name: Str, views: [View]) -> (Mesh, Size) {
  // If the model exists, the server refuses no request and the collector rejects no reply.
  claim succeeds == (named(exhibits, name) is not none)

  claim if succeeds and named(exhibits, name) is some(exhibit) {
    // Once nothing is missing, the collector has exactly the original.
    (if result.1 == 0 { result.0 == exhibit.sculpture.original })
      // That happens, at the latest, after as many whole batches as there are refinements.
      and if whole_count(views) >= exhibit.sculpture.patches.size - 1 { result.1 == 0 }
  }

  var session = Session(exhibits)
  :rough(summary, rough) = exchange(edit session, :open(name)) else fail unexpected_reply()
  var progress = Progress.open(name, summary, rough)
  for at, view in views {
    invariant identical(session.exhibits, exhibits)
      and progress.summary == summary
      and are_in_step(session, progress)
    invariant progress.missing_count + whole_count(views[..at]) < summary.patch_count

    if progress.missing_count == 0 { break }
    if view.broken_after is none {
      fetch_batch(edit session, edit progress, view)
    } else {
      _ = exchange(edit session, :next(view.focus, view.limit))
      session = Session(exhibits)
      resume(edit session, progress)
    }
  }

  (progress.checked_mesh(), progress.missing_count)
}

// The collector has part of a model that's on show.
spec fn is_on_show(progress: Progress, exhibits: [Exhibit]) -> Bool {
  named(exhibits, progress.summary.name) is some(exhibit)
    and progress.summary == exhibit.summary
    and is_part_of(progress.replica, exhibit.sculpture)
}

// The server is sending that model, and is right about how far the collector has got.
spec fn are_in_step(session: Session, progress: Progress) -> Bool {
  is_on_show(progress, session.exhibits)
    and session.download is some(download)
    and identical(named(session.exhibits, progress.summary.name), some(download.exhibit))
    and download.last_batch == progress.last_batch
    and download.missing_count == progress.missing_count
    and every number: Int {
      download.held.has(number) == progress.replica.held.has(number)
    }
}

fn fetch_batch(edit session: Session, edit progress: Progress, view: View) {
  proved require are_in_step(session, progress) and progress.missing_count > 0
  claim succeeds and are_in_step(session, progress)
  claim identical(session.exhibits, old session.exhibits)
    and progress.summary == old progress.summary
  claim progress.missing_count < old progress.missing_count

  :batch(batch) = exchange(edit session, :next(view.focus, view.limit)) else fail unexpected_reply()
  progress.add(batch)
}

fn resume(edit session: Session, progress: Progress) {
  proved require is_on_show(progress, session.exhibits)
  claim succeeds and are_in_step(session, progress)
  claim identical(session.exhibits, old session.exhibits)

  reply = exchange(edit session, :resume(progress.bookmark()))
  proof if session.download is some(download) {
    fewer_are_missing(download.held, progress.replica.held, progress.replica.patch_count)
    fewer_are_missing(progress.replica.held, download.held, progress.replica.patch_count)
  }

  if reply != :resumed(u32(progress.missing_count)) { fail unexpected_reply() }
}

inline fn exchange(edit session: Session, request: Request) -> Reply {
  Reply.decode(session.answer(Request.decode(request.encode())).encode())
}

// The same for some other viewer, which keeps the patches that came before a break. Returns what it
// holds after these views, and how much the server says is missing.
pub fn collect_by_patch(exhibit: Exhibit, views: [View]) -> (Replica, Size) {
  // The collector never has to reject a patch, and the server never refuses to resume.
  claim succeeds

  // Once the server says that nothing is missing, the collector has exactly the original.
  claim if succeeds and result.1 == 0 { is_copy_of(result.0, exhibit.sculpture.original) }

  // That happens, at the latest, after as many whole batches as there are refinements.
  claim if succeeds and whole_count(views) >= exhibit.sculpture.patches.size - 1 { result.1 == 0 }

  sculpture = exhibit.sculpture
  original = sculpture.original
  var replica = Replica(sculpture.patches.size, original.points.size, original.triangles.size)
  var download = Download.start(exhibit)
  receive_patch(edit replica, sculpture, 0)

  for at, view in views {
    invariant download.missing_count + whole_count(views[..at]) < sculpture.patches.size
    invariant identical(download.exhibit, exhibit) and is_part_of(replica, sculpture)
    invariant every number: Int { replica.held.has(number) == download.held.has(number) }

    if download.missing_count == 0 { break }
    whole_batches = download.last_batch
    spec was = download.held
    batch = download.next_batch(view.focus, view.limit)
    if view.broken_after is some(count) {
      receive_batch(edit replica, sculpture, batch.first_items(count))
      proof fewer_are_missing(was, replica.held, sculpture.patches.size)
      download =
        Download.resume(exhibit, copy replica.held, whole_batches) else fail Refusal.bad_bookmark
    } else {
      receive_batch(edit replica, sculpture, batch)
    }
  }

  (replica, download.missing_count)
}

pub spec fn whole_count(views: [View]) -> Int { views.count(view => view.broken_after is none) }

fn receive_batch(edit replica: Replica, sculpture: Sculpture, batch: [u32]) fails Rejection {
  proved require is_part_of(replica, sculpture)
    and is_in_order(sculpture.patches, replica.held, batch)
  claim succeeds
    and is_part_of(replica, sculpture)
    and has_gained(old replica.held, batch, replica.held)

  for at, number in batch {
    invariant is_part_of(replica, sculpture)
      and has_gained(old replica.held, batch[..at], replica.held)

    receive_patch(edit replica, sculpture, number)
  }
}

fn receive_patch(edit replica: Replica, sculpture: Sculpture, number: u32) fails Rejection {
  proved require is_part_of(replica, sculpture) and number < sculpture.patches.size
  proved require not replica.held.has(number)
  proved require every need in sculpture.patches[number].needs { replica.held.has(need) }
  claim succeeds
  claim is_part_of(replica, sculpture)
  claim every other: Int {
    replica.held.has(other) == ((old replica.held).has(other) or other == number)
  }

  replica.apply(sculpture.patches[number])
}
