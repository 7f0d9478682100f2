// What becomes of lines that aren't requests.
import json
import server/scenarios { write_bytes }
import ./client { call, create, outcome, request, with_server }

with scenarios

// On a new server, the first bench to measure this gets the handle 1.
const reference = "'value':100,'uncertainty':0.5,'unit':'g'"
const intact = `{"value":100,"uncertainty":0.5,"unit":"g","breakdown":[{"source":1,"label":"","contribution":0.5,"share":1}]}`

fn estimate_request(id: Int) -> Text { request(id, "estimate", "'handle':1,'unit':'g'") }
fn release_request(id: Int) -> Text { request(id, "release", "'handle':1") }

// Lists each reply's id and outcome, in order, and then "closed" if the server hung up.
fn exchange(bench: Str, bytes: [u8]) -> List<Text> {
  arrived = write_bytes(bench, bytes, 1s)
  text = arrived.bytes().into_text() else panic("a reply isn't UTF-8")
  var replies = text.lines().map(line => "{id_of(line)} {outcome(line)}")
  if arrived.is_closed() { replies.push("closed") }
  replies
}

fn id_of(line: Str) -> Text {
  reply = json.parse(line) catch _ { panic("this isn't a reply: {line}") }
  reply.root().get("id")?.json() else "no id:"
}

// Bench "a" measures the reference, which has to be intact after the scenario.
fn with_reference(scenario: fn()) {
  with_server(() => {
    expect create("a", "measure", reference) == 1
    scenario()
    expect call("a", "estimate", "'handle':1,'unit':'g'") == intact
  })
}

test "a failed reading is refused, and the bench keeps its handles" {
  with_reference(() => {
    expect client.send("a", request(2, "measure", "'value':NaN,'uncertainty':0.03,'unit':'mg'"))
      == `{"id":null,"error":{"code":"bad_request","message":"must be JSON, which doesn't allow NaN `
        + `or Infinity (send null or a string), but has one at byte 31"}}`
        + "\n"
  })
}

test "unreadable lines are refused in their places, and blank ones are ignored" {
  with_reference(() => {
    latin_1_micro: [u8; 1] = [0xB5]
    lines = concat([
      request(2, "measure", "'value':0,25,'uncertainty':0.03,'unit':'mg'"),
      "\n",
      estimate_request(3),
      request(2, "measure", "'value':1,'uncertainty':1,'unit':'µg'").bytes
        .replace("µ", latin_1_micro),
      "  \r\n",
      `{"op":"release","handle":1}` + "\n",
      `{"id":"a","op":"release","handle":1}` + "\n",
      estimate_request(4),
    ])
    refused = "null bad_request"
    expect exchange("a", lines) == [refused, "3 {intact}", refused, refused, refused, "4 {intact}"]
  })
}

test "a line that's too long is refused once, and the request at its end isn't carried out" {
  with_reference(() => {
    expect client.send("a", " ".repeat(5000) + release_request(2))
      == `{"id":null,"error":{"code":"line_too_long","message":"the limit is 4096 bytes"}}` + "\n"
  })
}

test "a line of 4,096 bytes is carried out, and one of 4,097 isn't" {
  ending = each("\n", "\r\n")
  with_server(() => {
    expect create("a", "measure", reference) == 1
    release = `{"id":2,"op":"release","handle":1}`
    expect exchange("a", release.pad_start(4097) + ending) == ["null line_too_long"]
    expect exchange("a", release.pad_start(4096) + ending) == [`2 {}`]
  })
}

test "a simulation outlasts an unreadable line" {
  with_reference(() => {
    lines = request(2, "simulate", "'handle':1,'trials':1000000000")
      + "hello\n"
      + request(3, "cancel", "'request':2")
    expect exchange("a", lines) == ["null bad_request", "2 canceled", `3 {}`]
  })
}

test "a blank line is ignored on a new connection" {
  with_server(() => {
    expect exchange("a", "\n" + request(1, "measure", reference)) == [`1 {"handle":1}`]
  })
}

test "neither a blank line nor a bad request establishes a connection" {
  with_server(() => {
    expect exchange("a", "\n" + `{"id":1}` + "\nhello\n" + request(1, "measure", reference))
      == ["1 bad_request", "no id: bad_request", "closed"]
    expect create("b", "measure", reference) == 1
  })
}

test "a well-formed request establishes a connection, even if it's refused" {
  with_server(() => {
    lines =
      request(1, "open", "'name':'never published'") + "hello\n" + request(1, "measure", reference)
    expect exchange("a", lines) == ["1 unknown_name", "null bad_request", `1 {"handle":1}`]
  })
}
