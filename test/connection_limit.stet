// Checks that a bench for which there's no room is told so, and costs the others nothing.
import ./harness { Client }

const max_files = 128
const max_benches = 48  // The listener takes this many with `max_files`.

fn main() {
  (server, port) = harness.start_server(max_files: max_files)
  var benches = List<Client>(), weights = List<Int>()
  for _ in 0..max_benches {
    var bench = Client.new(port)
    weights.push(bench.create("measure", harness.reference))
    benches.push(bench)
  }

  var latecomer = Client.new(port)
  latecomer.check_next_line(
    `{"error":{"code":"server_full","message":"there's no room for this connection"}}`
  )
  latecomer.check_closed()

  for at, weight in weights { harness.check_reference(edit benches[at], weight) }
  harness.stop_server(server)
}
