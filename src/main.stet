// uncertainty --listen HOST:PORT
//
// A calculation server for measured quantities that remember their sources of error. README.md
// describes the protocol.
import cli
import net
import tasks
import server/listener
import ./catalog { Published }
import ./handles { Handles }
import ./talk
import ./wire

data Options is cli.Cli {
  listen: net.Address,  // where benches connect
}

// The exit code is 2 for a bad option, and 1 for any other failure.
fn main() {
  address = cli.read<Options>("uncertainty").listen
  with Handles = handles.Counter.new(), Published = catalog.new() {
    has_listened = listener.serve(
      address.host,
      address.port,
      wire.listener_options,
      port => Console.line("listening on {address.line_with_port(port)}"),
      connection => talk.handle_connection(edit connection),
      talk.send_goodbye,
    )
    if not has_listened { tasks.quit(1) }
  }
}
