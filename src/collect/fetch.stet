// The collector's side of the protocol.
import backoff { Backoff }
import error
import net
import settings { Peer }
import server/listener { Connection }
import /share/frame
import /share/mesh { Mesh }
import /share/wire { Refusal, Reply, Request, Summary, View, max_reply_size, request_bytes }
import /src/sculpture { Sculpture, is_part_of }
import ./journal { has_only_read }
import ./kept_file { KeptFile }
import ./order { Aim, Order, Outcome }
import ./pace { Pace }
import ./progress { Progress, is_about, is_bookmark_of, unexpected_reply }

const max_silence = 30s

// A link that buffers a large bookmark looks silent for as long as it takes to pass that on.
const least_bytes_per_second = 1_000

// A wrong address should be reported soon. But once there's detail to lose, the tries have to
// outlast a restart, in which the server makes its models again. These take over two minutes.
const tries_to_open = 8
const tries_to_resume = 32

// A failure that a new connection may cure.
type Broken { cause: LogLine }

Broken is Shown {
  fn text(self) -> LogLine { @cause }
}

// A refusal that trying again wouldn't change.
type Refused { refusal: Refusal }

Refused is Shown {
  fn text(self) -> LogLine { "the server said {@refusal}" }
}

pub fn list(server: Peer) -> List<Summary> {
  socket = connect(server)
  var connection = listener.wrap_outgoing(socket.id(), max_silence)
  :catalog(summaries) = ask(edit connection, :list) else fail unexpected_reply()
  summaries
}

// Carries on from what the file holds, and adds to it.
pub fn download_and_keep(server: Peer, order: Order, path: Path) -> Outcome {
  claim if succeeds { result.is_sound_for(order) }

  // If the file's sound detail and all that came were one sculpture's, it ends with the original.
  claim every sculpture: Sculpture {
    if succeeds and order.is_whole() and has_only_read(sculpture) and has_only_heard_of(sculpture) {
      result == :shape(sculpture.original)
    }
  }

  (kept_file, progress) = KeptFile.open(path, order.name)
  if order.job is :shape(_, some(0)) and progress is some(held) {
    return :shape(held.checked_mesh())
  }

  download(server, order, progress, kept_file) catch Refused { refusal: :other_edition } {
    fail error.other("the server said other_edition: {path} holds another edition of the model")
  }
}

// Resumes whenever the connection breaks, until too many tries in a row have brought nothing.
pub fn download(
  server: Peer,
  order: Order,
  take progress: Progress? = none,
  take kept_file: KeptFile? = none,
) -> Outcome {
  // Whatever the server sends, each triangle refers to three distinct points.
  claim if succeeds { result.is_sound_for(order) }

  // It never starts again once it has the rough shape, and it returns what it holds at the end.
  claim before Progress.open(_, _, _) { old progress is none and not Progress.open returned _ }
  claim if succeeds {
    last Transfer.try_once returned outcome and outcome == result
  }

  // Once a batch has been rejected, there's no mesh.
  claim if succeeds { Progress.add never failed }

  // If all the detail was one sculpture's, a whole download is that sculpture's original.
  claim every sculpture: Sculpture {
    if succeeds and order.is_whole() and is_all_from(sculpture, old progress) {
      result == :shape(sculpture.original)
    }
  }

  var retries = allow_tries(if progress is none { tries_to_open } else { tries_to_resume })
  pace = Pace(order, progress?.refinement_count() else 0)
  var transfer = Transfer { order, pace, progress, kept_file }
  loop {
    invariant if old progress is not none or Progress.open returned _ {
      transfer.progress is not none
    }

    invariant every sculpture: Sculpture {
      if is_all_from(sculpture, old progress) { is_all_from(sculpture, transfer.progress) }
    }

    (batch_before, limit_before) = (transfer.progress?.last_batch, transfer.pace.limit)
    return transfer.try_once(server) catch Broken(broken) {
      // A try isn't counted if it brought some detail, or if the next will ask for less.
      if transfer.progress?.last_batch != batch_before {
        retries = allow_tries(tries_to_resume)
      } else if transfer.pace.limit == limit_before and not retries.wait() {
        fail broken
      }

      Log.line("trying again: {broken}")
      continue
    }
  }
}

fn allow_tries(count: Int) -> Backoff { Backoff.new(count, 250ms, 10s) }

// Each rough shape and batch that has come so far was this sculpture's.
spec fn has_only_heard_of(sculpture: Sculpture) -> Bool {
  every ask(_, _) returned reply { is_about(reply, sculpture) }
}

// Any detail in `progress` is this sculpture's, and so was all that has come so far.
spec fn is_all_from(sculpture: Sculpture, progress: Progress?) -> Bool {
  has_only_heard_of(sculpture) and if progress is some(held) { is_part_of(held.replica, sculpture) }
}

// What a run carries from one connection to the next.
type Transfer {
  order: Order,
  pace: Pace,
  progress: Progress?,  // none until it has the rough shape
  kept_file: KeptFile?,
}
  claim @pace.batch_size == @order.batch_size

// Does what's left of the order, on a new connection.
fn Transfer.try_once(edit self, server: Peer) -> Outcome {
  // It only asks for what was ordered, resumes from exactly what it holds, and loses none of that.
  claim before ask(_, request) { (old self).may_send(request) }
  claim @order == old @order and @pace.stop_at == old @pace.stop_at
  claim has_lost_nothing(old @progress, @progress)
  claim if Progress.open returned _ { @progress is not none }

  claim if succeeds { result.is_sound_for(@order) and @may_end_with(result) }
  claim if succeeds or fails Broken { Progress.add never failed }
  claim every sculpture: Sculpture {
    if is_all_from(sculpture, old @progress) {
      is_all_from(sculpture, @progress)
        and if succeeds and result is :shape(mesh) and @progress?.missing_count == 0 {
          mesh == sculpture.original
        }
    }
  }

  // A quote leaves a file that has a rough shape as it was.
  claim if old @order.job is :quote(_) and old @progress is not none {
    KeptFile.begin never called and KeptFile.add never called and KeptFile.cut_damage never called
  }

  // A batch is only kept once it has been checked, and that's before the next is asked for.
  claim before KeptFile.add(_, _, batch) {
    last Progress.add(_, checked) returned _ and checked == batch
  }

  claim before ask(_, _) {
    old @kept_file is none or KeptFile.add.calls.size == Progress.add.calls.size
  }

  // It never carries on without the file, or after a failed save.
  claim (@kept_file is none) == (old @kept_file is none)
  claim if succeeds or fails Broken { KeptFile.add never failed }

  socket = connect(server)
  var connection = listener.wrap_outgoing(socket.id(), max_silence)
  if @progress is some(progress) {
    @resume(edit connection, progress)
  } else {
    @open(edit connection)
  }

  match @order.job {
    :shape(aim, _) => :shape(@fetch_shape(edit connection, aim))
    :quote(view) => :quote(@fetch_quote(edit connection, view))
  }
}

spec fn Transfer.may_send(self, request: Request) -> Bool {
  match request {
    :open(name) => @progress is none and name == @order.name
    :resume(bookmark) => @progress is some(progress) and is_bookmark_of(bookmark, progress)
    :next(focus, limit) =>
      @order.job is :shape(aim, _) and aim == :nearest_first(focus) and limit <= @order.batch_size
    :sharpen(view, limit) =>
      @order.job is :shape(aim, _) and aim == :view(view) and limit <= @order.batch_size
    :quote(view) => @order.job == :quote(view)
    :list => false
  }
}

// A quote is the server's own. A shape is what's held, and only falls short of both `stop_at` and
// the whole model if the server says that its view is sharp.
spec fn Transfer.may_end_with(self, outcome: Outcome) -> Bool {
  @progress is some(progress) and match outcome {
    :quote(count) => last ask returned :quoted(quoted) and quoted == count
    :shape(mesh) => mesh == progress.replica.to_mesh()
      and (progress.missing_count == 0
        or (@pace.stop_at is some(enough) and progress.refinement_count() >= enough)
        or (@order.job is :shape(:view(_), _)
          and last ask returned :sharp(missing_count)
          and missing_count == progress.missing_count))
  }
}

spec fn has_lost_nothing(was: Progress?, now: Progress?) -> Bool {
  if was is some(earlier) {
    now is some(later)
      and later.summary == earlier.summary
      and later.replica.held.has_all(earlier.replica.held)
  }
}

fn Transfer.open(edit self, edit connection: Connection) {
  :rough(summary, rough) = ask(edit connection, :open(@order.name)) else fail unexpected_reply()
  @progress = Progress.open(@order.name, summary, rough)
  if edit @kept_file is some(file) { file.begin(summary, rough) }
}

fn Transfer.resume(self, edit connection: Connection, progress: Progress) {
  reply = ask(edit connection, :resume(progress.bookmark()))
  if reply != :resumed(u32(progress.missing_count)) { fail unexpected_reply() }

  // This waits for the server's answer, since a file with another edition has to stay as it is.
  if @order.job is :shape(_, _) and @kept_file is some(file) { file.cut_damage() }
}

fn Transfer.fetch_quote(self, edit connection: Connection, view: View) -> u32 {
  progress = @progress else panic("the model is open")
  progress.checked_quote(ask(edit connection, :quote(view)))
}

fn Transfer.fetch_shape(edit self, edit connection: Connection, aim: Aim) -> Mesh {
  edit progress = @progress else panic("the model is open")
  while progress.missing_count > 0
      and @pace.next_limit(progress.refinement_count()) is some(limit) {
    invariant Progress.add never failed
    invariant (@kept_file is none) == (old @kept_file is none) and KeptFile.add never failed
    invariant has_lost_nothing(old @progress, progress)
    invariant every sculpture: Sculpture {
      if is_all_from(sculpture, old @progress) { is_part_of(progress.replica, sculpture) }
    }

    reply = ask(edit connection, aim.request(limit)) catch Broken(broken) {
      @pace.slow_down(min(limit, progress.missing_count))
      fail broken
    }

    if aim is :view(_) and reply == :sharp(u32(progress.missing_count)) { break }
    :batch(batch) = reply else fail unexpected_reply()
    progress.add(batch)
    if edit @kept_file is some(file) { file.add(progress.summary.edition, batch) }
    @pace.speed_up()
  }

  if @kept_file is some(file) { file.sync() }  // Some disks only report a failed write now.
  progress.checked_mesh()
}

fn connect(server: Peer) -> net.Conn {
  net.connect(server.host, server.port) catch e { fail Broken { cause: "{e}" } }
}

fn ask(edit connection: Connection, request: Request) -> Reply {
  claim before Connection.send(_, bytes) { bytes == frame.frame_bytes(request_bytes(request)) }

  // A reply is only used if it came in a whole frame with the right CRC, and it's read as it was
  // sent.
  claim if succeeds {
    last frame.read returned read and Reply.decode(read) == result
  }

  // Nothing that goes wrong on the way ends the download. Only the server's refusal does.
  claim succeeds or fails Broken or Reply.decode returned :refused(_)

  message = request.encode()
  transit = if request is :resume(_) { 1s * (message.size / least_bytes_per_second) } else { 0s }
  connection.idle_timeout = max_silence + transit
  body = {
    connection.send(frame.wrap(message))
    frame.read(edit connection, max_reply_size)
  } catch e {
    fail Broken { cause: "no whole reply came: {e}" }
  }

  // Some damage passes the CRC, as a frame of nothing but zeros does.
  match Reply.decode(body) catch _ { fail Broken { cause: "the reply couldn't be read" } } {
    :refused(refusal) => {
      // A frame whose size was damaged on the way may be refused as too large.
      if refusal is :busy | :damaged_request | :bad_request {
        fail Broken { cause: "the server said {refusal}" }
      }

      fail Refused { refusal }
    }
    reply => reply
  }
}
