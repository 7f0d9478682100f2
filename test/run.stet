// Runs the built server, for what a simulated one can't show: simulations that really take time,
// and the largest sizes. The program's path is in PROGRAM, and a free port is in PORT.
import exec
import json
import net
import settings
import tasks
import server/listener

// How long a client waits for a reply, which is far less than the endless simulations would take.
const patience = 60s

type Client { socket: net.Conn, lines: listener.Connection }

fn Client.new(port: net.Port) -> Client {
  socket = net.connect("127.0.0.1", port)
  Client { lines: listener.wrap_outgoing(socket.id(), patience), socket }
}

// `fields` is the rest of the request's JSON, with ' in place of ".
fn Client.send(edit self, id: Int, op: Str, fields: Str) {
  @lines.send("\{'id':{id},'op':'{op}',{fields}}\n".replace("'", "\""))
}

fn Client.receive(edit self, id: Int) -> json.Doc {
  reply = json.parse(@lines.read_line(16 << 20))
  if reply.at("id").as_int() != id { panic("expected a reply to {id}: {reply.root().json()}") }
  reply
}

fn Client.call(edit self, op: Str, fields: Str) -> json.Doc {
  @send(0, op, fields)
  @receive(0)
}

fn Client.create(edit self, op: Str, fields: Str) -> Int {
  @call(op, fields).at("result").at("handle").int()
}

fn check_refused(reply: json.Doc, code: Str) {
  if reply.at("error").at("code").as_text() != code {
    panic("expected {code}: {reply.root().json()}")
  }
}

const reading: Text = "'value':1,'uncertainty':0.5,'unit':'kg','label':'{"x".repeat(200)}'"

// Builds a quantity of 10,000 steps, which is twice the sum of 5,000 readings.
fn build_largest(edit client: Client) -> Int {
  var total = client.create("measure", reading)
  for _ in 1..5000 {
    (before, next) = (total, client.create("measure", reading))
    total = client.create("add", "'left':{before},'right':{next}")
    for handle in [before, next] { _ = client.call("release", "'handle':{handle}") }
  }

  largest = client.create("add", "'left':{total},'right':{total}")
  check_refused(client.call("add", "'left':{largest},'right':{total}"), "too_complex")
  largest
}

fn check_estimate(edit client: Client, largest: Int) {
  reply = client.call("estimate", "'handle':{largest}")
  estimate = reply.at("result")
  if estimate.at("value").float() != 10_000.0
      or not estimate.at("uncertainty").float().is_near(5000.0.sqrt(), 1e-9)
      or estimate.at("breakdown").items().count() != 5000 {
    panic("the largest quantity's estimate is wrong")
  }
}

fn start_endless_simulations(edit client: Client, handle: Int) {
  for id in 1..=9 {
    client.send(id, "simulate", "'handle':{handle},'trials':1000000000")
  }

  check_refused(client.receive(9), "too_many_simulations")
  _ = tasks.sleep(200ms)
}

fn check_simulation(edit client: Client, handle: Int) {
  reply = client.call("simulate", "'handle':{handle},'trials':10000,'seed':1")
  if not reply.at("result").at("agrees").bool() { panic("a sum's simulation disagrees") }
}

fn check_handle_quota(port: net.Port) {
  var client = Client.new(port)
  for _ in 0..1000 {
    for _ in 0..100 { client.send(0, "measure", reading) }
    for _ in 0..100 { _ = client.receive(0).at("result").at("handle").int() }
  }

  check_refused(client.call("measure", reading), "over_quota")
}

fn check_step_quota(port: net.Port) {
  var client = Client.new(port)
  for _ in 0..200 { _ = client.create("open", "'name':'largest'") }
  check_refused(client.call("measure", reading), "over_quota")
}

// Here there are far more endless simulations than the server can run at once.
fn check_crowd(port: net.Port) {
  var crowd = List<Client>(), latecomer = Client.new(port)
  for _ in 0..20 {
    var client = Client.new(port)
    start_endless_simulations(edit client, client.create("measure", reading))
    crowd.push(client)
  }

  check_simulation(edit latecomer, latecomer.create("measure", reading))
  for edit client in crowd { _ = client.create("measure", reading) }
}

fn main() {
  program = Env.get("PROGRAM") else panic("PROGRAM isn't set")
  port = settings.port("PORT") else panic("PORT isn't set")
  command = exec.any_program(program, ["--listen", "127.0.0.1:{port}"])
  :started(server) = exec.start(command, exec.Start { output: :pipe, error: :inherit })
    else panic("the server didn't start")
  if Exec.stream(server, :output)?.next() is none { panic("the server didn't start") }

  var busy = Client.new(port), other = Client.new(port)
  largest = build_largest(edit busy)
  _ = busy.call("publish", "'name':'largest','handle':{largest}")
  check_handle_quota(port)
  check_step_quota(port)
  check_crowd(port)

  // Neither this bench's quick calls nor another's simulation have to wait for these to end.
  start_endless_simulations(edit busy, largest)
  check_estimate(edit busy, largest)
  check_simulation(edit other, other.create("measure", reading))
  for id in 1..=8 {
    busy.send(0, "cancel", "'request':{id}")
    check_refused(busy.receive(id), "canceled")
    _ = busy.receive(0)
  }

  check_simulation(edit busy, largest)

  start_endless_simulations(edit busy, largest)
  if exec.stop(server, :term, 10s) is not :exited(0) { panic("the server didn't stop cleanly") }
  check_refused(json.parse(busy.lines.read_line(1000)), "shutting_down")
}
