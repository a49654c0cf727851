// Answers one connection's requests, with no network in sight.
import bitset { BitSet }
import /share/bitmap
import /share/held { count_missing, has_gained, is_in_order, is_reachable }
import /share/mesh { Point }
import /share/wire { Batch, BatchLimit, Bookmark, Refusal, Reply, Request, View, numbers_in }
import ./download { Download }
import ./gallery { Exhibit }
import ./nearest_first { is_nearest_first }
import ./views { count_due, is_lowest_first, is_sharp, quote }

// It's unique, since a copy wouldn't know what had been sent since it was made.
pub unique type Session { pub readonly exhibits: [Exhibit], pub readonly download: Download? }

pub fn Session.new(exhibits: [Exhibit]) -> Session { Session { exhibits, download: none } }

pub fn Session.answer(edit self, request: Request) -> Reply fails Refusal {
  claim identical(@exhibits, old @exhibits)
  claim if request is :list {
    succeeds
      and identical(self, old self)
      and result == :catalog(@exhibits.map(exhibit => exhibit.summary))
  }

  claim if request is :open(name) {
    if named(@exhibits, name) is some(exhibit) {
      succeeds
        and result == :rough(exhibit.summary, exhibit.sculpture.patches[0])
        and @download is some(started)
        and is_new(started, exhibit)
    } else {
      fails :unknown_model
    }
  }

  claim if request is :resume(bookmark) {
    if named(@exhibits, bookmark.name) is some(exhibit) {
      succeeds == is_resumable(bookmark, exhibit)
        and if succeeds {
          @download is some(resumed)
            and is_resumed(resumed, exhibit, bookmark)
            and result is :resumed(missing_count)
            and missing_count == resumed.missing_count
        }
    } else {
      fails :unknown_model
    }
  }

  claim if request is :next(focus, limit) {
    if old @download is some(was) {
      succeeds and @download is some(now) and is_next_reply(result, was, now, focus, limit)
    } else {
      fails :nothing_open
    }
  }

  claim if request is :sharpen(view, limit) {
    if old @download is some(was) {
      succeeds and @download is some(now) and is_view_reply(result, was, now, view, limit)
    } else {
      fails :nothing_open
    }
  }

  claim if request is :quote(view) {
    identical(self, old self)
      and if old @download is some(was) {
        succeeds and result is :quoted(count) and count == count_due(was.exhibit, view, was.held, 0)
      } else {
        fails :nothing_open
      }
  }

  match request {
    :list => :catalog(@exhibits.map(exhibit => exhibit.summary))
    :open(name) => {
      exhibit = find_exhibit(@exhibits, name)
      @download = Download.start(exhibit)
      :rough(exhibit.summary, exhibit.sculpture.patches[0])
    }
    :resume(bookmark) => {
      download = resume(find_exhibit(@exhibits, bookmark.name), bookmark)
      missing_count = u32(download.missing_count)
      @download = download
      :resumed(missing_count)
    }
    :next(focus, limit) => {
      edit download = @download else fail Refusal.nothing_open
      next_reply(edit download, focus, limit)
    }
    :sharpen(view, limit) => {
      edit download = @download else fail Refusal.nothing_open
      view_reply(edit download, view, limit)
    }
    :quote(view) => {
      download = @download else fail Refusal.nothing_open
      :quoted(u32(quote(download.exhibit, view, download.held)))
    }
  }
}

pub spec fn named(exhibits: [Exhibit], name: Str) -> Exhibit? {
  exhibits.first_where(exhibit => exhibit.summary.name == name)
}

fn find_exhibit(exhibits: [Exhibit], name: Str) -> read Exhibit {
  from exhibits

  exhibits.first_where(exhibit => exhibit.summary.name == name) else fail Refusal.unknown_model
}

pub spec fn is_new(download: Download, exhibit: Exhibit) -> Bool {
  identical(download.exhibit, exhibit)
    and download.last_batch == 0
    and every number: Int { download.held.has(number) == (number == 0) }
}

// The bookmark is for this edition, a caller could hold its patches, and they're enough to give
// each of its batches a refinement.
pub spec fn is_resumable(bookmark: Bookmark, exhibit: Exhibit) -> Bool {
  patches = exhibit.sculpture.patches
  bookmark.edition == exhibit.summary.edition and any held: BitSet {
    bitmap.is_encoding_of(bookmark.held, held)
      and is_reachable(patches, held)
      and bookmark.last_batch + count_missing(held, patches.size) < patches.size
  }
}

pub spec fn is_resumed(download: Download, exhibit: Exhibit, bookmark: Bookmark) -> Bool {
  identical(download.exhibit, exhibit)
    and download.last_batch == bookmark.last_batch
    and bitmap.is_encoding_of(bookmark.held, download.held)
}

fn resume(exhibit: Exhibit, bookmark: Bookmark) -> Download {
  from exhibit
  claim if bookmark.edition != exhibit.summary.edition { fails :other_edition }
  claim succeeds == is_resumable(bookmark, exhibit)
  claim if succeeds { is_resumed(result, exhibit, bookmark) }

  if bookmark.edition != exhibit.summary.edition { fail Refusal.other_edition }
  Download.resume(exhibit, bitmap.decode(bookmark.held), bookmark.last_batch)
    else fail Refusal.bad_bookmark
}

// The reply says that nothing is missing only if that's so. Otherwise it's the next batch, which
// has the model's own patches, in order and nearest first.
pub spec fn is_next_reply(
  reply: Reply,
  was: Download,
  now: Download,
  focus: Point,
  limit: Int,
) -> Bool {
  if was.missing_count == 0 { return reply is :complete and identical(now, was) }
  :batch(batch) = reply else return false
  is_next_batch(batch, was, now, limit)
    and is_nearest_first(was.exhibit.sculpture.patches, was.held, focus, numbers_in(batch))
}

// The reply says that the view is sharp exactly when that's so. Otherwise it's the next batch,
// which has only what the view wants and what that requires, and takes its size off the view's
// quote.
pub spec fn is_view_reply(
  reply: Reply,
  was: Download,
  now: Download,
  view: View,
  limit: Int,
) -> Bool {
  if was.missing_count == 0 { return reply is :complete and identical(now, was) }
  if is_sharp(was.exhibit, view, was.held) {
    return reply is :sharp(missing_count)
      and missing_count == now.missing_count == was.missing_count
      and identical(now.exhibit, was.exhibit)
      and now.last_batch == was.last_batch
      and has_gained(was.held, [], now.held)
  }

  :batch(batch) = reply else return false
  is_next_batch(batch, was, now, limit)
    and is_lowest_first(was.exhibit, view, was.held, numbers_in(batch))
    and count_due(was.exhibit, view, now.held, 0)
      == count_due(was.exhibit, view, was.held, 0) - batch.patches.size
}

pub spec fn is_next_batch(batch: Batch, was: Download, now: Download, limit: Int) -> Bool {
  patches = was.exhibit.sculpture.patches
  identical(now.exhibit, was.exhibit)
    and batch.number == now.last_batch == was.last_batch + 1
    and batch.missing_count == now.missing_count == was.missing_count - batch.patches.size
    and 1 <= batch.patches.size <= limit
    and (every patch in batch.patches { patches.get(patch.number) == patch })
    and is_in_order(patches, was.held, numbers_in(batch))
    and has_gained(was.held, numbers_in(batch), now.held)
}

fn next_reply(edit download: Download, focus: Point, limit: BatchLimit) -> Reply {
  claim is_next_reply(result, old download, download, focus, limit)

  if download.missing_count == 0 { return :complete }
  numbers = download.next_batch(focus, limit)
  :batch(latest_batch(download, numbers))
}

fn view_reply(edit download: Download, view: View, limit: BatchLimit) -> Reply {
  claim is_view_reply(result, old download, download, view, limit)

  if download.missing_count == 0 { return :complete }
  numbers = download.sharpen(view, limit)
  if numbers.is_empty() { return :sharp(u32(download.missing_count)) }
  :batch(latest_batch(download, numbers))
}

fn latest_batch(download: Download, numbers: [u32]) -> Batch {
  claim numbers_in(result) == numbers

  Batch {
    number: download.last_batch,
    missing_count: u32(download.missing_count),
    patches: numbers.map(number => download.exhibit.sculpture.patches[number]),
  }
}
