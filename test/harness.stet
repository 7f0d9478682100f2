// What the scripts share: starting the built server, and a client for it.
import exec
import json
import net
import settings
import tasks
import server/listener

// The program's path is in PROGRAM, and a free port is in PORT.
pub fn start_server(
  take variables: List<exec.EnvVar> = [],
  max_files: Int? = none,
) -> (exec.Child, net.Port) {
  program = Env.get("PROGRAM") else panic("PROGRAM isn't set")
  port = settings.port("PORT") else panic("PORT isn't set")
  arguments: List<Text> = ["--listen", "127.0.0.1:{port}"]
  command = if max_files is some(limit) {
    exec.any_program(
      "sh",
      ["-c", `ulimit -n "$0" && exec "$@"`, "{limit}", "{program}"] + arguments,
    )
  } else {
    exec.any_program(program, arguments)
  }

  options = exec.Start { output: :pipe, error: :inherit, settings: variables }
  :started(server) = exec.start(command, options) else panic("the server didn't start")
  if Exec.stream(server, :output)?.next() is none { panic("the server didn't start") }
  (server, port)
}

pub fn start_small_server() -> (exec.Child, net.Port) {
  start_server([exec.EnvVar { name: "STET_MEMORY", value: "64M" }])
}

pub fn stop_server(server: exec.Child) {
  if exec.stop(server, :term, 10s) is not :exited(0) { panic("the server didn't stop cleanly") }
}

// How long a client waits for a reply, which is far less than the endless simulations would take.
const patience = 60s

pub type Client { socket: net.Conn, lines: listener.Connection }

pub fn Client.new(port: net.Port) -> Client {
  socket = net.connect("127.0.0.1", port)
  Client { lines: listener.wrap_outgoing(socket.id(), patience), socket }
}

// `fields` is the rest of the request's JSON, with ' in place of ".
pub fn request(id: Int, op: Str, fields: Str) -> Text {
  "\{'id':{id},'op':'{op}',{fields}}\n".replace("'", "\"")
}

pub fn Client.send(edit self, id: Int, op: Str, fields: Str) {
  @lines.send(request(id, op, fields))
}

pub fn Client.send_text(edit self, text: Str) { @lines.send(text) }

pub fn Client.flush(edit self) { @lines.flush() }

pub fn Client.close_sending_side(edit self) {
  @flush()
  Net.shutdown(@socket)
}

pub fn Client.check_next_line(edit self, expected: Str) {
  line = @lines.read_line(16 << 20).utf8_lossy()
  if line != expected { panic("expected {expected}: {line}") }
}

pub fn Client.check_closed(edit self) {
  _ = @lines.read_some(1) catch :closed { return }
  panic("the server sent more after its last line")
}

pub fn Client.receive_any(edit self) -> json.Doc { json.parse(@lines.read_line(16 << 20)) }

// A connection's last line has no id.
pub fn Client.receive(edit self, id: Int?) -> json.Doc {
  reply = @receive_any()
  if reply.at("id").as_int() != id { panic("a reply has the wrong id: {reply.root().json()}") }
  reply
}

pub fn Client.call(edit self, op: Str, fields: Str) -> json.Doc {
  @send(0, op, fields)
  @receive(0)
}

// Makes a call that mustn't be refused.
pub fn Client.check_accepted(edit self, op: Str, fields: Str) {
  reply = @call(op, fields)
  if reply.root().get("result") is none {
    panic("{op} {fields} was refused: {reply.root().json()}")
  }
}

pub fn Client.create(edit self, op: Str, fields: Str) -> Int {
  @call(op, fields).at("result").at("handle").int()
}

pub fn check_refused(reply: json.Doc, code: Str) {
  if reply.at("error").at("code").as_text() != code {
    panic("expected {code}: {reply.root().json()}")
  }
}

pub const reference = "'value':100,'uncertainty':0.5,'unit':'g'"

pub fn check_reference(edit client: Client, handle: Int) {
  reply = client.call("estimate", "'handle':{handle},'unit':'g'")
  estimate = reply.at("result")
  if estimate.at("value").as_float() != 100.0 or estimate.at("uncertainty").as_float() != 0.5 {
    panic("the reference isn't intact: {reply.root().json()}")
  }
}

pub const reading: Text = "'value':1,'uncertainty':0.5,'unit':'kg','label':'{"x".repeat(200)}'"

pub fn sum_of_readings(edit client: Client, count: Int, fields: Str = reading) -> Int {
  var total = client.create("measure", fields)
  for _ in 1..count {
    (before, next) = (total, client.create("measure", fields))
    total = client.create("add", "'left':{before},'right':{next}")
    for handle in [before, next] { _ = client.call("release", "'handle':{handle}") }
  }

  total
}

pub fn start_endless_simulations(edit client: Client, handle: Int) {
  for id in 1..=9 {
    client.send(id, "simulate", "'handle':{handle},'trials':1000000000")
  }

  check_refused(client.receive(9), "too_many_simulations")
  _ = tasks.sleep(200ms)
}

pub fn cancel_endless_simulations(edit client: Client) {
  for id in 1..=8 {
    client.send(0, "cancel", "'request':{id}")
    check_refused(client.receive(id), "canceled")
    _ = client.receive(0)
  }
}

// Every byte of this label is escaped in a reply, which makes a breakdown as large as it can be.
pub const costly_reading: Text = "'value':1,'uncertainty':1,'unit':'1','dof':1.2345678901234567e300,'label':'{`\u0001`.repeat(200)}'"

// Whether the call was carried out. The only refusals allowed are those for lack of room.
pub fn had_room(reply: json.Doc) -> Bool {
  code = reply.at("error").at("code").as_text() else return true
  if code != "server_full" and code != "over_quota" { panic("a call was refused as {code}") }
  false
}

pub fn publish(edit client: Client, name: Str, handle: Int) {
  client.check_accepted("publish", "'name':'{name}','handle':{handle}")
}

// A bench, and the first handle that it got.
pub data Holder { client: Client, handle: Int }

pub fn Holder.check_intact(edit self) { @client.check_accepted("certify", "'handle':{@handle}") }

// Returns benches that each hold the same sum of costly readings.
pub fn share_sum(port: net.Port, sources: Int, benches: Int) -> List<Holder> {
  var publisher = Client.new(port), holders = List<Holder>()
  publish(edit publisher, "sum", sum_of_readings(edit publisher, sources, costly_reading))
  for _ in 0..benches {
    var client = Client.new(port)
    handle = client.create("open", "'name':'sum'")
    holders.push(Holder { client, handle })
  }

  holders
}
