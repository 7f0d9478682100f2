// Checks that a shortage of memory never costs a bench its connection, and so its handles.
import exec
import json
import net
import ./harness { Client }

// Whether the call was carried out. The only refusals allowed are those for lack of room.
fn had_room(reply: json.Doc) -> Bool {
  code = reply.at("error").at("code").as_text() else return true
  if code != "server_full" and code != "over_quota" { panic("a call was refused as {code}") }
  false
}

// Repeats a call until it's refused, and returns whether that was for lack of memory.
fn repeat_until_refused(edit client: Client, op: Str, fields: Str) -> Bool {
  loop {
    for _ in 0..100 { client.send(0, op, fields) }
    for _ in 0..99 { _ = had_room(client.receive(0)) }
    last = client.receive(0)
    if not had_room(last) {
      return last.at("error").at("code").as_text() == "server_full"
    }
  }
}

// Adds benches that repeat a call, until the server is full. They hold its memory until dropped.
fn fill_server(port: net.Port, op: Str, fields: Str) -> List<Client> {
  var benches = List<Client>()
  loop {
    var client = Client.new(port)
    is_full = repeat_until_refused(edit client, op, fields)
    benches.push(client)
    if is_full { return benches }
  }
}

fn main() {
  (server, port) = harness.start_server([exec.EnvVar { name: "STET_MEMORY", value: "64M" }])
  var client = Client.new(port)
  weight = client.create("measure", harness.reading)
  _ = client.call("publish", "'name':'weight','handle':{weight}")
  _ = fill_server(port, "open", "'name':'weight'")
  harness.stop_server(server)
}
