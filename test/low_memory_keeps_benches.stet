// Checks that a shortage of memory never costs a bench its connection, and so its handles.
import tasks
import ./fill
import ./harness {
  Client, Holder, costly_reading, had_room, publish, reading, request, share_sum,
  start_small_server, sum_of_readings,
}

// A bench that has a lot to lose makes every kind of call, on a server that others have filled by
// repeating `op`, and are keeping busy with simulations.
fn check_full_server(op: Str, fields: Str) {
  (server, port) = start_small_server()
  var bench = Client.new(port), busy = Client.new(port)
  for _ in 0..33_000 { _ = bench.create("measure", reading) }
  (small, large) =
    (sum_of_readings(edit bench, 256, costly_reading), sum_of_readings(edit bench, 4999))
  publish(edit bench, "large", large)
  publish(edit bench, "weight", bench.create("measure", reading))

  simulated = busy.create("open", "'name':'large'")
  var others = fill.until_a_bench_is_refused(port, op, fields)
  for id in 1..=8 {
    busy.send(id, "simulate", "'handle':{simulated},'trials':1000000000")
  }

  for round in 0..20 {
    for (call, arguments) in [
      ("measure", reading),
      ("average", "'readings':[{"1e308,".repeat(600)}5e-324],'unit':'1'"),
      ("add", "'left':{large},'right':{large}"),
      ("power", "'handle':{large},'exponent':1"),
      ("estimate", "'handle':{large}"),
      ("publish", "'name':'{round}','handle':{large}"),
      ("open", "'name':'large'"),
    ] {
      _ = had_room(bench.call(call, arguments))
    }

    bench.check_accepted("estimate", "'handle':{small}")
    bench.check_accepted("certify", "'handle':{large}")
  }

  for edit other in others { _ = had_room(other.call("measure", reading)) }
  harness.stop_server(server)
}

// Each of these replies takes megabytes until it's read.
fn check_large_replies() {
  (server, port) = start_small_server()
  var first = Client.new(port), benches = List<Client>()
  publish(edit first, "large", sum_of_readings(edit first, 4999, costly_reading))
  for _ in 0..12 { benches.push(Client.new(port)) }

  var handles = List<Int>()
  for edit bench in benches { handles.push(bench.create("open", "'name':'large'")) }
  for at, handle in handles {
    for _ in 0..2 { benches[at].send(0, "estimate", "'handle':{handle}") }
  }

  _ = tasks.sleep(1s)
  for edit bench in benches {
    for _ in 0..2 { _ = had_room(bench.receive(0)) }
  }

  // There's room again once they've been read.
  benches[0].check_accepted("estimate", "'handle':{handles[0]}")

  harness.stop_server(server)
}

// These simulations have the largest batches, and work out the rounding of each trial, since all
// miss.
fn check_large_simulations() {
  (server, port) = start_small_server()
  var first = Client.new(port), benches = List<Client>()
  noise = sum_of_readings(edit first, 250, "'value':0,'uncertainty':1,'unit':'1'")
  publish(edit first, "square", first.create("power", "'handle':{noise},'exponent':2"))
  for _ in 0..20 {
    var bench = Client.new(port)
    square = bench.create("open", "'name':'square'")
    for id in 1..=8 {
      bench.send(id, "simulate", "'handle':{square},'trials':19999,'coverage':0.5")
    }

    bench.flush()
    benches.push(bench)
  }

  for edit bench in benches {
    for _ in 1..=8 { _ = had_room(bench.receive_any()) }
  }

  harness.stop_server(server)
}

fn check_newcomers() {
  (server, port) = start_small_server()
  var readers = share_sum(port, 256, 1), fillers = fill.until_a_newcomer_is_refused(port)
  var admitted = List<Client>(), turned_away = List<Client>()
  for _ in 0..900 {
    var newcomer = Client.new(port)
    newcomer.send(0, "certify", "'handle':0")
    reply = newcomer.receive_any()
    if reply.at("id").as_int() is none {
      harness.check_refused(reply, "server_full")
      turned_away.push(newcomer)  // It doesn't hang up.
    } else {
      admitted.push(newcomer)
    }
  }

  for edit filler in fillers { filler.check_intact() }
  for edit newcomer in admitted {
    harness.check_refused(newcomer.call("certify", "'handle':0"), "unknown_handle")
  }

  for edit reader in readers {
    reader.client.check_accepted("estimate", "'handle':{reader.handle}")
  }

  harness.stop_server(server)
}

fn check_unread_estimates(benches: Int, is_full: Bool) {
  (server, port) = start_small_server()
  var readers = share_sum(port, 256, benches)
  var fillers = if is_full { fill.until_a_newcomer_is_refused(port) } else { List<Holder>() }
  for edit reader in readers {
    reader.client.send_text(request(0, "estimate", "'handle':{reader.handle}").repeat(20))
  }

  _ = tasks.sleep(5s)
  for edit reader in readers {
    for _ in 0..20 { _ = had_room(reader.client.receive(0)) }
    reader.check_intact()
  }

  for edit filler in fillers { filler.check_intact() }
  harness.stop_server(server)
}

fn main() {
  check_unread_estimates(100, is_full: false)
  check_unread_estimates(4, is_full: true)
  check_newcomers()
  check_full_server("open", "'name':'large'")
  check_full_server("open", "'name':'weight'")
  check_full_server("measure", reading)
  check_large_replies()
  check_large_simulations()
}
