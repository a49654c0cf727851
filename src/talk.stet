// Handles one connection: it reads each request, and sends one reply to it.
import net
import tasks
import server/listener
import /share/frame
import /share/wire { Refusal, Reply, Request, max_batch_size, reply_bytes, request_bytes }
import ./gallery { Exhibit }
import ./session { Session }

// The largest model has 2,000,000 patches, so its bookmark takes about 250,000 bytes.
const max_request_size = 256 << 10

// This covers finding a refinement, copying it into a reply and encoding it.
const memory_per_refinement = 1024

pub const options: listener.Options = listener.Options {
  shutdown_timeout: 4s,
  files_per_connection: 0,
  memory_per_connection: 1 << 20,  // the largest model's held patches, and a reply on its way
  limits: tasks.Limits {
    cpu: :per_slice(10s),
    memory: (4 << 20) + max_batch_size * memory_per_refinement,
  },
}

pub fn handle_connection(edit connection: listener.Connection, exhibits: [Exhibit]) {
  answer_requests(edit connection, exhibits) catch Refusal(refusal) {
    send_reply(edit connection, :refused(refusal))
  }
}

fn answer_requests(edit connection: listener.Connection, exhibits: [Exhibit]) {
  // Each request that's read gets the session's answer, once, and nothing else is sent.
  claim before Session.answer(_, request) { last read_request returned read and read == request }
  claim before send_reply(_, reply) { last Session.answer returned answer and answer == reply }
  claim before read_request(_) { send_reply.calls.size == read_request.calls.size }
  claim before Session.answer(_, _) { send_reply.calls.size == Session.answer.calls.size }
  claim never uses listener.Connection.send except [send_reply]

  // One session gives all the answers, so it knows all that the caller has been sent.
  claim Session.new.calls.size == 1

  var session = Session(exhibits)
  loop {
    connection.mark_idle()  // A shutdown doesn't wait for a connection that is between requests.
    request = read_request(edit connection)
    if request is :next(_, limit) | :sharpen(_, limit) {
      connection.reserve_memory(limit * memory_per_refinement)
    }

    send_reply(edit connection, session.answer(request))
  }
}

fn read_request(edit connection: listener.Connection) -> Request {
  // If a request's frame came next, that's the request that it returns.
  claim every request: Request {
    if succeeds
        and connection.consumed
          == old connection.consumed + frame.frame_bytes(request_bytes(request)) {
      result == request
    }
  }

  body = frame.read(edit connection, max_request_size) catch frame.Error(e) {
    match e {
      :too_large => fail Refusal.bad_request
      :damaged => fail Refusal.damaged_request
    }
  }

  Request.decode(body) catch _ { fail Refusal.bad_request }
}

fn send_reply(edit connection: listener.Connection, reply: Reply) {
  claim before listener.Connection.send(_, bytes) { bytes == frame.frame_bytes(reply_bytes(reply)) }
  claim listener.Connection.send.calls.size == 1

  connection.send(framed(reply))
}

fn framed(reply: Reply) -> List<u8> { frame.wrap(reply.encode()) }

// The listener calls this whenever a connection ends, unless handle_connection returned normally.
pub fn send_goodbye(socket: net.Conn, reason: listener.EndReason) {
  match reason {
    :full => _ = Net.write(socket, framed(:refused(:busy)))
    :draining | :idle | :too_long | :stopped(_) | :closed | :aborted => {}
  }
}
