// Sends a line that's larger than all of the server's memory, while a simulation runs.
import ./harness { Client, check_refused }

fn main() {
  (server, port) = harness.start_small_server()
  var client = Client.new(port)
  weight = client.create("measure", harness.reference)
  client.send(1, "simulate", "'handle':{weight},'trials':1000000000")

  spaces = " ".repeat(1_000_000)
  for _ in 0..100 { client.send_text(spaces) }
  client.send(2, "release", "'handle':{weight}")
  client.check_next_line(
    `{"id":null,"error":{"code":"line_too_long","message":"the limit is 4096 bytes"}}`
  )

  client.send(3, "cancel", "'request':1")
  check_refused(client.receive(1), "canceled")
  client.check_next_line(`{"id":3,"result":{}}`)
  harness.check_reference(edit client, weight)
  harness.stop_server(server)
}
