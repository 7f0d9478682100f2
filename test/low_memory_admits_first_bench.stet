// Fills a server with names. They outlive their publisher, so only a newcomer can make room, and
// has to be let in even after a burst of others has left the server fuller.
import net
import tasks
import ./harness { Client, had_room, reading, start_small_server }

fn fill_with_names(port: net.Port) {
  var publisher = Client.new(port), count = 0
  while publisher.call("measure", reading).at("result").at("handle").as_int() is some(handle) {
    if not had_room(publisher.call("publish", "'name':'{count}','handle':{handle}")) { return }
    _ = publisher.call("release", "'handle':{handle}")
    count += 1
  }
}

fn main() {
  (server, port) = start_small_server()
  fill_with_names(port)
  _ = List.filled_by(900, _ => Client.new(port))
  _ = tasks.sleep(1500ms)

  var newcomer = Client.new(port)
  if not had_room(newcomer.call("withdraw", "'name':'0'")) { panic("a withdrawal was refused") }
  harness.stop_server(server)
}
