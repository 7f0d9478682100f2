// Checks which calls are refused when memory is short, and that they work again once there's room.
// A simulated server has no limit to reach.
import ./fill
import ./harness { Client, check_refused, reading, sum_of_readings }

// An estimate with more sources than this is refused on a full server.
const small_breakdown = 256

fn check_estimate(edit client: Client, handle: Int, sources: Int) {
  reply = client.call("estimate", "'handle':{handle}")
  if reply.at("result").at("breakdown").items().count() != sources {
    panic("expected an estimate with {sources} sources: {reply.root().json()}")
  }
}

fn check_done(edit client: Client, op: Str, fields: Str) {
  reply = client.call(op, fields)
  if reply.at("result").json() != `{}` { panic("{op} was refused: {reply.root().json()}") }
}

fn main() {
  (server, port) = harness.start_small_server()
  var client = Client.new(port), other = Client.new(port)
  small = sum_of_readings(edit other, small_breakdown)
  large = sum_of_readings(edit client, small_breakdown + 1)
  check_done(edit client, "publish", "'name':'early','handle':{large}")

  filling = fill.from_one_bench(edit client, large)
  check_refused(client.call("power", "'handle':{large},'exponent':2"), "server_full")
  check_refused(client.call("publish", "'name':'late','handle':{large}"), "server_full")
  check_refused(client.call("estimate", "'handle':{large}"), "server_full")
  check_refused(client.call("simulate", "'handle':{large}"), "server_full")
  check_refused(other.call("measure", reading), "server_full")
  check_refused(other.call("average", "'readings':[1,2],'unit':'g'"), "server_full")
  check_refused(other.call("open", "'name':'early'"), "server_full")

  // A bench can still read a small result, and make room.
  check_estimate(edit other, small, small_breakdown)
  _ = client.call("certify", "'handle':{large}").at("result").at("statement").text()
  check_done(edit client, "withdraw", "'name':'early'")
  for handle in filling { check_done(edit client, "release", "'handle':{handle}") }

  check_estimate(edit client, large, small_breakdown + 1)
  _ = client.call("simulate", "'handle':{large},'trials':10000").at("result").at("agrees").bool()
  check_done(edit client, "publish", "'name':'late','handle':{large}")
  check_estimate(edit other, other.create("open", "'name':'late'"), small_breakdown + 1)
  harness.stop_server(server)
}
