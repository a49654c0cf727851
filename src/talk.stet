// Handles one connection: it reads each request, and sends one reply to it.
import net
import tasks
import server/listener
import /share/frame
import /share/wire { Refusal, Reply, Request }
import ./gallery { Exhibit }

const max_request_size = 1024

pub const options: listener.Options = listener.Options {
  shutdown_timeout: 4s,
  files_per_connection: 0,
  limits: tasks.Limits { cpu: :per_slice(10s), memory: 1 << 20 },
}

pub fn handle_connection(edit connection: listener.Connection, exhibits: [Exhibit]) {
  answer_requests(edit connection, exhibits) catch Refusal(refusal) {
    connection.send(framed(:refused(refusal)))
  }
}

fn answer_requests(edit connection: listener.Connection, exhibits: [Exhibit]) {
  loop {
    connection.mark_idle()  // A shutdown doesn't wait for a connection that is between requests.
    reply: Reply = match read_request(edit connection) {
      :list => :catalog(exhibits.map(exhibit => exhibit.summary))
      :open(name) => {
        exhibit = find_exhibit(exhibits, name)
        :rough(exhibit.summary, exhibit.sculpture.patches[0])
      }
    }

    connection.send(framed(reply))
  }
}

fn find_exhibit(exhibits: [Exhibit], name: Str) -> read Exhibit {
  from exhibits

  exhibits.first_where(exhibit => exhibit.summary.name == name) else fail Refusal.unknown_model
}

fn read_request(edit connection: listener.Connection) -> Request {
  body = frame.read(edit connection, max_request_size) catch frame.Error(e) {
    match e {
      :too_large => fail Refusal.bad_request
      :damaged => fail Refusal.damaged_request
    }
  }

  Request.decode(body) catch _ { fail Refusal.bad_request }
}

fn framed(reply: Reply) -> List<u8> { frame.wrap(reply.encode()) }

// The listener calls this whenever a connection ends, unless handle_connection returned normally.
pub fn send_goodbye(socket: net.Conn, reason: listener.EndReason) {
  match reason {
    :full => _ = Net.write(socket, framed(:refused(:busy)))
    :draining | :idle | :too_long | :stopped(_) | :closed | :aborted => {}
  }
}
