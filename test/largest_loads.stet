// Runs the built server, for what a simulated one can't show: simulations that really take time,
// and the largest sizes.
import net
import ./harness { Client, check_refused, reading, start_endless_simulations }

// Builds a quantity of 10,000 steps, which is twice the sum of 5,000 readings.
fn build_largest(edit client: Client) -> Int {
  total = harness.sum_of_readings(edit client, 5000)
  largest = client.create("add", "'left':{total},'right':{total}")
  check_refused(client.call("add", "'left':{largest},'right':{total}"), "too_complex")
  largest
}

fn check_estimate(edit client: Client, largest: Int) {
  reply = client.call("estimate", "'handle':{largest}")
  estimate = reply.at("result")
  if estimate.at("value").float() != 10_000.0
      or not estimate.at("uncertainty").float().is_near(5000.0.sqrt(), 1e-9)
      or estimate.at("breakdown").items().count() != 5000 {
    panic("the largest quantity's estimate is wrong")
  }
}

fn check_simulation(edit client: Client, handle: Int) {
  reply = client.call("simulate", "'handle':{handle},'trials':10000,'seed':1")
  if not reply.at("result").at("agrees").bool() { panic("a sum's simulation disagrees") }
}

fn check_statement(edit client: Client, handle: Int, expected: Str, more_fields: Str = "") {
  reply = client.call("certify", "'handle':{handle}{more_fields}")
  if reply.at("result").at("statement").as_text() != expected {
    panic("expected {expected}: {reply.root().json()}")
  }
}

// These have about as many readings as fit on a line, and as many sources as fit in a quantity.
fn check_largest_certificates(port: net.Port) {
  var client = Client.new(port)
  mean = client.create("average", "'readings':[{"1,3,".repeat(1010)}2],'unit':'kg'")
  check_statement(edit client, mean, "(2.000 ± 0.045) kg")

  room = client.create("average", "'readings':[{"1,3,".repeat(1008)}4,5e-324],'unit':'degC'")
  check_statement(edit client, room, "(2.000 ± 0.045) degC", ",'unit':'degC'")

  total = harness.sum_of_readings(edit client, 5000, "{reading},'dof':200")
  check_statement(edit client, total, "(5000 ± 71) kg")
  reply = client.call("simulate", "'handle':{total},'trials':10000,'seed':1,'coverage':0.9")
  if not reply.at("result").at("covered").float().is_near(0.9, 0.01) {
    panic("a sum's certificate has the wrong coverage: {reply.root().json()}")
  }
}

fn check_handle_quota(port: net.Port) {
  var client = Client.new(port)
  for _ in 0..1000 {
    for _ in 0..100 { client.send(0, "measure", reading) }
    for _ in 0..100 { _ = client.receive(0).at("result").at("handle").int() }
  }

  check_refused(client.call("measure", reading), "over_quota")
}

fn check_step_quota(port: net.Port) {
  var client = Client.new(port)
  for _ in 0..200 { _ = client.create("open", "'name':'largest'") }
  check_refused(client.call("measure", reading), "over_quota")
}

// Here there are far more endless simulations than the server can run at once.
fn check_latecomers_simulation(port: net.Port) {
  var crowd = List<Client>(), latecomer = Client.new(port)
  for _ in 0..20 {
    var client = Client.new(port)
    start_endless_simulations(edit client, client.create("measure", reading))
    crowd.push(client)
  }

  check_simulation(edit latecomer, latecomer.create("measure", reading))
  for edit client in crowd { _ = client.create("measure", reading) }
}

// The last simulation has a fifth of the work of the one before it, so it should end first. The
// endless ones see to it that both have to wait for each turn.
fn check_fair_turns(port: net.Port) {
  var crowd = List<Client>(), client = Client.new(port)
  for _ in 0..2 {
    var busy = Client.new(port)
    start_endless_simulations(edit busy, busy.create("open", "'name':'largest'"))
    crowd.push(busy)
  }

  largest = client.create("open", "'name':'largest'")
  small = harness.sum_of_readings(edit client, 20)
  client.send(1, "simulate", "'handle':{largest},'trials':20000")
  client.send(2, "simulate", "'handle':{small}")
  _ = client.receive(2).at("result").at("agrees").bool()
  for edit busy in crowd { harness.cancel_endless_simulations(edit busy) }
}

fn main() {
  (server, port) = harness.start_server()
  var busy = Client.new(port), other = Client.new(port)
  largest = build_largest(edit busy)
  _ = busy.call("publish", "'name':'largest','handle':{largest}")
  check_largest_certificates(port)
  check_handle_quota(port)
  check_step_quota(port)
  check_latecomers_simulation(port)
  check_fair_turns(port)

  // Neither this bench's quick calls nor another's simulation have to wait for these to end.
  start_endless_simulations(edit busy, largest)
  check_estimate(edit busy, largest)
  check_statement(edit busy, largest, "(10000 ± 150) kg")
  check_simulation(edit other, other.create("measure", reading))
  harness.cancel_endless_simulations(edit busy)
  check_simulation(edit busy, largest)

  start_endless_simulations(edit busy, largest)
  harness.stop_server(server)
  check_refused(busy.receive(none), "shutting_down")
}
