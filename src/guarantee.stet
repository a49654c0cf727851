// The proofs that the two programs agree. They connect the code that answers requests to the code
// that takes the replies, with no network between them. Only tests run it.
import /share/held { fewer_are_missing, has_gained, is_in_order }
import /share/mesh { Mesh, Point }
import /share/replica { Rejection, Replica, is_copy_of }
import /share/wire { BatchLimit, Refusal, Reply, Request, Sharpness, View }
import ./collect/progress { Progress, unexpected_reply }
import ./download { Download }
import ./gallery { Exhibit }
import ./sculpture { Sculpture, is_part_of }
import ./session { Session, named }
import ./views { count_due, is_sharp, sharp_costs_nothing }

// A collector asks for a batch, which is a view's if there's a `sharpness`. If `broken_after` is
// set, it takes at most that many of the batch's patches, and then resumes on a new connection.
pub data Turn { focus: Point, sharpness: Sharpness?, limit: BatchLimit, broken_after: Size? }

fn Turn.view(self) -> View? { View { focus: @focus, sharpness: try @sharpness } }

fn Turn.request(self) -> Request {
  if @view() is some(view) { :sharpen(view, @limit) } else { :next(@focus, @limit) }
}

// Follows `collect` through these turns, with every message turned into bytes and read back. As it
// does, this drops all of a broken batch. Returns its mesh, and how many refinements it lacks.
pub fn collect(exhibits: [Exhibit], name: Str, turns: [Turn]) -> (Mesh, Size) {
  // If the model exists, the server refuses no request and the collector rejects no reply.
  claim succeeds == (named(exhibits, name) is not none)

  claim if succeeds and named(exhibits, name) is some(exhibit) {
    // Once nothing is missing, the collector has exactly the original.
    (if result.1 == 0 { result.0 == exhibit.sculpture.original })
      // That takes at most as many whole nearest-first batches as there are refinements.
      and if whole_count(turns) >= exhibit.sculpture.patches.size - 1 { result.1 == 0 }
  }

  var session = Session(exhibits)
  :rough(summary, rough) = exchange(edit session, :open(name)) else fail unexpected_reply()
  var progress = Progress.open(name, summary, rough)
  for at, turn in turns {
    invariant identical(session.exhibits, exhibits)
      and progress.summary == summary
      and are_in_step(session, progress)
    invariant progress.missing_count + whole_count(turns[..at]) < summary.patch_count

    if progress.missing_count == 0 { break }
    if turn.broken_after is not none {
      _ = exchange(edit session, turn.request())
      session = Session(exhibits)
      resume(edit session, progress)
    } else if turn.view() is some(view) {
      _ = fetch_view_batch(edit session, edit progress, view, turn.limit)
    } else {
      fetch_nearest_batch(edit session, edit progress, turn)
    }
  }

  (progress.checked_mesh(), progress.missing_count)
}

// The collector has part of a model that's on show.
spec fn is_on_show(progress: Progress, exhibits: [Exhibit]) -> Bool {
  named(exhibits, progress.summary.name) is some(exhibit)
    and progress.summary == exhibit.summary
    and is_part_of(progress.replica, exhibit.sculpture)
}

// The server is sending that model, and is right about how far the collector has got.
spec fn are_in_step(session: Session, progress: Progress) -> Bool {
  is_on_show(progress, session.exhibits)
    and session.download is some(download)
    and identical(named(session.exhibits, progress.summary.name), some(download.exhibit))
    and download.last_batch == progress.last_batch
    and download.missing_count == progress.missing_count
    and every number: Int {
      download.held.has(number) == progress.replica.held.has(number)
    }
}

fn fetch_nearest_batch(edit session: Session, edit progress: Progress, turn: Turn) {
  proved require are_in_step(session, progress) and progress.missing_count > 0
  claim succeeds and are_in_step(session, progress)
  claim identical(session.exhibits, old session.exhibits)
    and progress.summary == old progress.summary
  claim progress.missing_count < old progress.missing_count

  :batch(batch) = exchange(edit session, :next(turn.focus, turn.limit)) else fail unexpected_reply()
  progress.add(batch)
}

// The collector holds all that the view wants.
spec fn has_sharp_view(progress: Progress, exhibits: [Exhibit], view: View) -> Bool {
  named(exhibits, progress.summary.name) is some(exhibit)
    and is_sharp(exhibit, view, progress.replica.held)
}

spec fn quote_of(session: Session, view: View) -> Int {
  download = session.download else return 0
  count_due(download.exhibit, view, download.held, 0)
}

// Returns false if the server says that the view is sharp.
fn fetch_view_batch(
  edit session: Session,
  edit progress: Progress,
  view: View,
  limit: BatchLimit,
) -> Bool {
  proved require are_in_step(session, progress)
  claim succeeds and are_in_step(session, progress)
  claim identical(session.exhibits, old session.exhibits)
    and progress.summary == old progress.summary
  claim if succeeds {
    result == (not has_sharp_view(old progress, session.exhibits, view))
      and result == (progress.missing_count < old progress.missing_count)
      and (result or has_sharp_view(progress, session.exhibits, view))
  }

  claim progress.missing_count <= old progress.missing_count
  claim quote_of(old session, view) - quote_of(session, view)
    == old progress.missing_count - progress.missing_count

  reply = exchange(edit session, :sharpen(view, limit))
  if reply == :sharp(u32(progress.missing_count)) { return false }
  if reply is :complete and progress.missing_count == 0 { return false }
  :batch(batch) = reply else fail unexpected_reply()
  progress.add(batch)
  true
}

// From any point in a download, gets a quote and then asks for that view until it's sharp. Returns
// the quote.
pub fn fetch_until_sharp(
  edit session: Session,
  edit progress: Progress,
  view: View,
  limit: BatchLimit,
) -> u32 {
  proved require are_in_step(session, progress)
  claim succeeds and has_sharp_view(progress, session.exhibits, view)
  claim if succeeds {
    old progress.missing_count - progress.missing_count == result
  }

  // It takes at most one request for each refinement that was quoted, and one more.
  claim before fetch_view_batch(_, _, _, _) {
    fetch_view_batch.calls.size <= quote_of(old session, view)
  }

  :quoted(count) = exchange(edit session, :quote(view)) else fail unexpected_reply()
  while fetch_view_batch(edit session, edit progress, view, limit) {
    // What has come off the quote is what the collector has gained.
    invariant count - quote_of(session, view) == old progress.missing_count - progress.missing_count
    invariant fetch_view_batch.calls.size + quote_of(session, view) <= count
  }

  proof if session.download is some(download) {
    sharp_costs_nothing(download.exhibit, view, download.held)
  }

  count
}

fn resume(edit session: Session, progress: Progress) {
  proved require is_on_show(progress, session.exhibits)
  claim succeeds and are_in_step(session, progress)
  claim identical(session.exhibits, old session.exhibits)

  reply = exchange(edit session, :resume(progress.bookmark()))
  proof if session.download is some(download) {
    fewer_are_missing(download.held, progress.replica.held, progress.replica.patch_count)
    fewer_are_missing(progress.replica.held, download.held, progress.replica.patch_count)
  }

  if reply != :resumed(u32(progress.missing_count)) { fail unexpected_reply() }
}

inline fn exchange(edit session: Session, request: Request) -> Reply {
  Reply.decode(session.answer(Request.decode(request.encode())).encode())
}

// Follows a viewer that, unlike `collect`, keeps the patches of a batch that came before it broke.
// Returns what it holds after these turns, and how much the server says is missing.
pub fn collect_by_patch(exhibit: Exhibit, turns: [Turn]) -> (Replica, Size) {
  // The collector never has to reject a patch, and the server never refuses to resume.
  claim succeeds

  // Once the server says that nothing is missing, the collector has exactly the original.
  claim if succeeds and result.1 == 0 { is_copy_of(result.0, exhibit.sculpture.original) }

  // That takes at most as many whole nearest-first batches as there are refinements.
  claim if succeeds and whole_count(turns) >= exhibit.sculpture.patches.size - 1 { result.1 == 0 }

  sculpture = exhibit.sculpture
  original = sculpture.original
  var replica = Replica(sculpture.patches.size, original.points.size, original.triangles.size)
  var download = Download.start(exhibit)
  receive_patch(edit replica, sculpture, 0)

  for at, turn in turns {
    invariant download.missing_count + whole_count(turns[..at]) < sculpture.patches.size
    invariant identical(download.exhibit, exhibit) and is_part_of(replica, sculpture)
    invariant every number: Int { replica.held.has(number) == download.held.has(number) }

    if download.missing_count == 0 { break }
    whole_batches = download.last_batch
    spec was = download.held
    batch = if turn.view() is some(view) {
      download.sharpen(view, turn.limit)
    } else {
      download.next_batch(turn.focus, turn.limit)
    }

    if turn.broken_after is some(count) {
      receive_batch(edit replica, sculpture, batch.first_items(count))
      proof fewer_are_missing(was, replica.held, sculpture.patches.size)
      download =
        Download.resume(exhibit, copy replica.held, whole_batches) else fail Refusal.bad_bookmark
    } else {
      receive_batch(edit replica, sculpture, batch)
    }
  }

  (replica, download.missing_count)
}

// A view's turn doesn't count, since it brings nothing once the view is sharp.
pub spec fn whole_count(turns: [Turn]) -> Int {
  turns.count(turn => turn.broken_after is none and turn.sharpness is none)
}

fn receive_batch(edit replica: Replica, sculpture: Sculpture, batch: [u32]) fails Rejection {
  proved require is_part_of(replica, sculpture)
    and is_in_order(sculpture.patches, replica.held, batch)
  claim succeeds
    and is_part_of(replica, sculpture)
    and has_gained(old replica.held, batch, replica.held)

  for at, number in batch {
    invariant is_part_of(replica, sculpture)
      and has_gained(old replica.held, batch[..at], replica.held)

    receive_patch(edit replica, sculpture, number)
  }
}

fn receive_patch(edit replica: Replica, sculpture: Sculpture, number: u32) fails Rejection {
  proved require is_part_of(replica, sculpture) and number < sculpture.patches.size
  proved require not replica.held.has(number)
  proved require every need in sculpture.patches[number].needs { replica.held.has(need) }
  claim succeeds
  claim is_part_of(replica, sculpture)
  claim every other: Int {
    replica.held.has(other) == ((old replica.held).has(other) or other == number)
  }

  replica.apply(sculpture.patches[number])
}
