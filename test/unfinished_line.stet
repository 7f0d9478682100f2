// Checks that a last request with no newline is dropped. A simulated bench can't close just its
// sending side.
import ./harness { Client, request }

fn main() {
  (server, port) = harness.start_server()
  var publisher = Client.new(port), other = Client.new(port)
  harness.publish(edit publisher, "ref", publisher.create("measure", harness.reference))

  publisher.send_text(request(1, "withdraw", "'name':'ref'").trim_end())
  publisher.close_sending_side()
  publisher.check_closed()

  harness.check_reference(edit other, other.create("open", "'name':'ref'"))
  harness.stop_server(server)
}
