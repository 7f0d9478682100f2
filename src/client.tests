// A client for the tests that run the real main on a simulated network and clock. Each `bench` is
// the name of a connection, which stays open.
import json
import server/scenarios { write_bytes }
import ./certificate { Certificate }
import ./estimate { Estimate }
import ./main
import ./simulation { Report }

pub fn with_server(scenario: fn()) {
  scenarios.run(main.main, settings: ["--listen", "127.0.0.1:8090"], scenario)
}

// Sends text, and returns what arrives within a second.
pub fn send(bench: Str, text: Str) -> Text { write_bytes(bench, text, 1s).bytes().utf8_lossy() }

// Builds a request's line. `fields` is the rest of its JSON, with ' in place of ".
pub fn request(id: Int, op: Str, fields: Str) -> Text {
  "\{'id':{id},'op':'{op}',{fields}}\n".replace("'", "\"")
}

// Returns a reply's result as JSON, or its error's code.
pub fn outcome(line: Str) -> Text {
  reply = json.parse(line) catch _ { panic("this isn't a reply: {line}") }
  reply.at("error").at("code").as_text() else reply.at("result").json()
}

// Lists each reply's id and outcome, in order, and then "closed" if the server hung up.
pub fn exchange(bench: Str, bytes: [u8]) -> List<Text> {
  arrived = write_bytes(bench, bytes, 1s)
  text = arrived.bytes().into_text() else panic("a reply isn't UTF-8")
  var replies = text.lines().map(line => "{id_of(line)} {outcome(line)}")
  if arrived.is_closed() { replies.push("closed") }
  replies
}

fn id_of(line: Str) -> Text {
  reply = json.parse(line) catch _ { panic("this isn't a reply: {line}") }
  reply.root().get("id")?.json() else "no id:"
}

pub fn call(bench: Str, op: Str, fields: Str) -> Text {
  outcome(send(bench, request(0, op, fields)))
}

// Makes a call that has to return a handle.
pub fn create(bench: Str, op: Str, fields: Str) -> Int {
  reply = call(bench, op, fields)
  (json.parse(reply).at("handle").int()) catch _ { panic("{op} was refused: {reply}") }
}

pub fn measure(bench: Str, value: F64, uncertainty: F64, unit: Str) -> Int {
  create(bench, "measure", "'value':{value},'uncertainty':{uncertainty},'unit':'{unit}'")
}

// The average of five weighings, which is 0.25 mg with an uncertainty of 0.0141 mg.
pub fn average_weighings(bench: Str) -> Int {
  create(bench, "average", "'readings':[0.21,0.25,0.23,0.27,0.29],'unit':'mg'")
}

pub fn combine(bench: Str, op: Str, left: Int, right: Int) -> Int {
  create(bench, op, "'left':{left},'right':{right}")
}

// Sums up an estimate, as in "7 ± 5 kg from [(2, -4), (1, 3)]", with each source and contribution.
pub fn describe(bench: Str, handle: Int) -> Text {
  reply = call(bench, "estimate", "'handle':{handle}")
  found = json.try_decode<Estimate>(reply) else return reply
  sources = found.breakdown.map(entry => (Int(entry.source), entry.contribution))
  "{found.value} ± {found.uncertainty} {found.unit} from {sources}"
}

// Gets a certificate, and checks it against the estimate.
pub fn certify(bench: Str, handle: Int, unit: Str, more_fields: Str = "") -> Certificate {
  fields = "'handle':{handle},'unit':'{unit}'"
  reply = call(bench, "certify", fields + more_fields)
  found = json.try_decode<Certificate>(reply) else panic("{reply}")
  quick = json.try_decode<Estimate>(call(bench, "estimate", fields)) else panic("no estimate")
  expect (found.value, found.uncertainty, found.unit)
    == (quick.value, quick.uncertainty, quick.unit)
  expect found.expanded == found.k * found.uncertainty
  found
}

// Runs a simulation with the seed 1.
pub fn report_on(bench: Str, handle: Int, fields: Str) -> Report {
  reply = call(bench, "simulate", "'handle':{handle},'seed':1,{fields}")
  json.try_decode<Report>(reply) else panic("{reply}")
}
