// The ways in which the scripts use up a small server's memory.
import net
import ./harness { Client, Holder, check_refused, had_room, reading }

// Derives quantities from `large` until one is refused. Releasing the returned handles makes room.
pub fn from_one_bench(edit client: Client, large: Int) -> List<Int> {
  var handles = List<Int>()
  loop {
    reply = client.call("add", "'left':{large},'right':{large}")
    handle = reply.at("result").at("handle").as_int() else {
      check_refused(reply, "server_full")
      return handles
    }

    handles.push(handle)
  }
}

// Adds benches that each repeat a call up to their quota, until one is refused for lack of memory.
// A bench with less to hold may still get a handle. They keep the memory until they're dropped.
pub fn until_a_bench_is_refused(port: net.Port, op: Str, fields: Str) -> List<Client> {
  var benches = List<Client>()
  loop {
    var client = Client.new(port)
    is_full = repeat_until_refused(edit client, op, fields)
    benches.push(client)
    if is_full { return benches }
  }
}

// Goes further, by adding benches that measure until even a new one's first request is refused.
pub fn until_a_newcomer_is_refused(port: net.Port) -> List<Holder> {
  gram = "'value':1,'uncertainty':1,'unit':'g'"
  var holders = List<Holder>()
  loop {
    var client = Client.new(port)
    client.send(0, "measure", gram)
    handle = client.receive_any().at("result").at("handle").as_int() else return holders
    _ = repeat_until_refused(edit client, "measure", gram)
    holders.push(Holder { client, handle })
  }
}

// Repeats a call until it's refused, and returns whether that was for lack of memory.
fn repeat_until_refused(edit client: Client, op: Str, fields: Str) -> Bool {
  loop {
    for _ in 0..100 { client.send(0, op, fields) }
    for _ in 0..99 { _ = had_room(client.receive(0)) }
    last = client.receive(0)
    if not had_room(last) {
      return last.at("error").at("code").as_text() == "server_full"
    }
  }
}

// This leaves the server full with no bench connected.
pub fn with_names(port: net.Port) {
  var publisher = Client.new(port), count = 0
  while publisher.call("measure", reading).at("result").at("handle").as_int() is some(handle) {
    if not had_room(publisher.call("publish", "'name':'{count}','handle':{handle}")) { return }
    _ = publisher.call("release", "'handle':{handle}")
    count += 1
  }
}
