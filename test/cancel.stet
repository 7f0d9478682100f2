// Checks that simulations stop using the processor once they're canceled, or their bench has gone.
import exec
import io
import net
import tasks
import ./harness { Client, reading }

// The processor time that the server has used, in hundredths of a second.
fn ticks_used(server: exec.Child) -> Int {
  status = io.read_text("/proc/{Exec.pid(server)}/stat")
  fields = (status.cut_last(')').1 else panic("the status has no name")).words().list()
  user_and_system = fields[11..=12]
  user_and_system.sum(field => field.to_int() else panic("a time isn't a number"))
}

// Waits for half a second in which the server's use of the processor is as expected.
fn expect_load(server: exec.Child, complaint: Str, is_expected: fn(Int) -> Bool) {
  for _ in 0..10 {
    before = ticks_used(server)
    _ = tasks.sleep(500ms)
    if is_expected(ticks_used(server) - before) { return }
  }

  panic("{complaint}")
}

// A billion trials of a hundred sources take many minutes, so these can't just run to their end.
fn start_busy_bench(server: exec.Child, port: net.Port) -> Client {
  var client = Client.new(port)
  total = harness.sum_of_readings(edit client, 100)
  harness.start_endless_simulations(edit client, total)
  expect_load(server, "the simulations aren't running", ticks => ticks >= 5)
  client
}

fn main() {
  (server, port) = harness.start_server()

  var client = start_busy_bench(server, port)
  harness.cancel_endless_simulations(edit client)
  expect_load(server, "canceled simulations are still running", ticks => ticks <= 1)

  _ = start_busy_bench(server, port)  // Dropping the client closes its connection.
  expect_load(server, "a closed connection's simulations are still running", ticks => ticks <= 1)

  _ = client.create("measure", reading)
  harness.stop_server(server)
}
