// Fills a server with names. They outlive their publisher, so only a newcomer can make room, and
// has to be let in even after a burst of others has left the server fuller.
import tasks
import ./fill
import ./harness { Client, start_small_server }

fn main() {
  (server, port) = start_small_server()
  fill.with_names(port)
  _ = List.filled_by(900, _ => Client.new(port))
  _ = tasks.sleep(1500ms)

  var newcomer = Client.new(port)
  newcomer.check_accepted("withdraw", "'name':'0'")
  harness.stop_server(server)
}
