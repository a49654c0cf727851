// Sends sculptures as a rough shape, followed by refinements near each caller's point of interest.
import cli
import net
import tasks
import server/listener
import ./gallery
import ./studio { Detail }
import ./talk

data Options is cli.Cli {
  listen: net.Address,          // where callers connect
  triangles: Detail = 500_000,  // about how many triangles each model has
}

// The exit code is 2 for a bad option, and 1 for any other failure.
pub fn main() { serve(talk.options) }

pub fn serve(listener_options: listener.Options) {
  Options { listen: address, triangles } = cli.read<Options>("gallery")
  exhibits = gallery.build(triangles)
  has_listened = listener.serve(
    address.host,
    address.port,
    listener_options,
    port => Console.line("listening on {address.line_with_port(port)}"),
    connection => talk.handle_connection(edit connection, exhibits),
    talk.send_goodbye,
  )
  if not has_listened { tasks.quit(1) }
}
