// How lines are read, and what becomes of those that aren't requests.
import server/scenarios { checkpoint, send_sigterm, wait, write_bytes }
import ./client { call, create, exchange, outcome, request, send, with_server }

with scenarios

// On a new server, the first bench to measure this gets the handle 1.
const reference = "'value':100,'uncertainty':0.5,'unit':'g'"
const intact = `{"value":100,"uncertainty":0.5,"unit":"g","breakdown":[{"source":1,"label":"","contribution":0.5,"share":1}]}`

fn estimate_request(id: Int) -> Text { request(id, "estimate", "'handle':1,'unit':'g'") }
fn release_request(id: Int) -> Text { request(id, "release", "'handle':1") }

// Bench "a" measures the reference, which has to be intact after the scenario.
fn with_reference(scenario: fn()) {
  with_server(() => {
    expect create("a", "measure", reference) == 1
    scenario()
    expect call("a", "estimate", "'handle':1,'unit':'g'") == intact
  })
}

test "a failed reading is refused, and the bench keeps its handles" {
  with_reference(() => {
    expect send("a", request(2, "measure", "'value':NaN,'uncertainty':0.03,'unit':'mg'"))
      == `{"id":null,"error":{"code":"bad_request","message":"must be JSON, which doesn't allow NaN `
        + `or Infinity (send null or a string), but has one at byte 31"}}`
        + "\n"
  })
}

test "unreadable lines are refused in their places, and blank ones are ignored" {
  with_reference(() => {
    latin_1_micro: [u8; 1] = [0xB5]
    lines = concat([
      request(2, "measure", "'value':0,25,'uncertainty':0.03,'unit':'mg'"),
      "\n",
      estimate_request(3),
      request(2, "measure", "'value':1,'uncertainty':1,'unit':'µg'").bytes
        .replace("µ", latin_1_micro),
      "  \r\n",
      `{"op":"release","handle":1}` + "\n",
      `{"id":"a","op":"release","handle":1}` + "\n",
      estimate_request(4),
    ])
    refused = "null bad_request"
    expect exchange("a", lines) == [refused, "3 {intact}", refused, refused, refused, "4 {intact}"]
  })
}

test "a line that's too long is refused once, and the request at its end isn't carried out" {
  with_reference(() => {
    expect send("a", " ".repeat(5000) + release_request(2))
      == `{"id":null,"error":{"code":"line_too_long","message":"the limit is 4096 bytes"}}` + "\n"
  })
}

test "a line of 4,096 bytes is carried out, and one of 4,097 isn't" {
  ending = each("\n", "\r\n")
  with_server(() => {
    expect create("a", "measure", reference) == 1
    release = `{"id":2,"op":"release","handle":1}`
    expect exchange("a", release.pad_start(4097) + ending) == ["null line_too_long"]
    expect exchange("a", release.pad_start(4096) + ending) == [`2 {}`]
  })
}

test "a line of 4,096 bytes may pause between its CR and its LF, on any connection" {
  with_server(() => {
    line = request(1, "measure", reference).trim_end().pad_start(4096)
    for handle in [1, 2] {
      expect exchange("a", "{line}\r") == []  // This waits for a second.
      expect exchange("a", "\n") == ["1 \{\"handle\":{handle}}"]
    }
  })
}

test "a simulation outlasts an unreadable line" {
  with_reference(() => {
    lines = request(2, "simulate", "'handle':1,'trials':1000000000")
      + "hello\n"
      + request(3, "cancel", "'request':2")
    expect exchange("a", lines) == ["null bad_request", "2 canceled", `3 {}`]
  })
}

test "a blank line is ignored on a new connection" {
  with_server(() => {
    expect exchange("a", "\n" + request(1, "measure", reference)) == [`1 {"handle":1}`]
  })
}

test "a line with no id closes a new connection, and the lines after it aren't run" {
  with_server(() => {
    reply = write_bytes("a", "hello\n" + request(1, "measure", reference), 1s)
    expect outcome(reply.bytes().utf8_lossy()) == "bad_request"
    expect reply.is_closed()
  })
}

test "a line that's too long, or is never finished, closes a new connection" {
  with_server(() => {
    expect outcome(send("a", " ".repeat(4097) + "\n")) == "line_too_long"

    expect send("b", `{"id":1,`) == ""
    wait(61s)
    expect outcome(send("b", "")) == "timed_out"
  })
}

test "neither a blank line nor a bad request establishes a connection" {
  with_server(() => {
    expect exchange("a", "\n" + `{"id":1}` + "\nhello\n" + request(1, "measure", reference))
      == ["1 bad_request", "no id: bad_request", "closed"]
    expect create("b", "measure", reference) == 1
  })
}

test "a well-formed request establishes a connection, even if it's refused" {
  with_server(() => {
    lines =
      request(1, "open", "'name':'never published'") + "hello\n" + request(1, "measure", reference)
    expect exchange("a", lines) == ["1 unknown_name", "null bad_request", `1 {"handle":1}`]
  })
}

// Each of these would be noticed if it were carried out.
table Change | fields: Str {
  measure    | reference
  release    | "'handle':1"
  withdraw   | "'name':'reference'"
  cancel     | "'request':2"
}

// `id` is the JSON that comes before "op". The line has no ending.
fn Change.line(self, id: Str = "'id':9,") -> Text {
  "\{{id}'op':'{@name}',{@fields}}".replace("'", "\"")
}

table BadId | json: Str {
  missing   | ""
  null      | "'id':null,"
  quoted    | "'id':'9',"
  fraction  | "'id':9.5,"
  huge      | "'id':99999999999999999999,"
  repeated  | "'id':9,'id':8,"
}

table Space       | text: Str {
  space           | " "
  tab             | "\t"
  carriage_return | "\r"
}

type Padding = Int where 0 <= it <= 13_000

type Line =
  | estimate
  | blank(List<Space>)
  | noise(List<u8>)
  | cut_short(Change, size: u8)
  | unaddressed(Change, BadId)
  | overlong(before: Padding, Change?, after: Padding)

fn Line.bytes(self) -> List<u8> {
  match self {
    :estimate => concat([estimate_request(4)])
    :blank(spaces) => concat([spaces.map(space => space.text).join(""), "\n"])
    :noise(bytes) => concat([bytes.replace("\n", ""), "!\n"])  // No JSON ends with a "!".
    :cut_short(change, size) =>
      concat([change.line().trim_suffix("}").first_bytes(Int(size) + 1), "\n"])
    :unaddressed(change, id) => concat([change.line(id.json), "\n"])
    :overlong(before, change, after) => {
      text = " ".repeat(before) + (change?.line() else "") + " ".repeat(after)
      concat([text.pad_end(4097), "\n"])
    }
  }
}

// What an established connection is owed for this line.
fn Line.reply(self) -> Text? {
  bytes = @bytes()
  ending_size = if bytes.ends_with("\r\n") { 2 } else { 1 }
  if bytes.size - ending_size > 4096 { return "null line_too_long" }

  match self {
    :estimate => "4 {intact}"
    :blank(_) => none
    else => "null bad_request"
  }
}

type PieceSize = Int where 1 <= it <= 5000

// Sends pieces of these sizes, each followed by a pause, and then the rest.
fn exchange_in_pieces(bench: Str, bytes: [u8], sizes: [PieceSize]) -> List<Text> {
  var replies = List<Text>(), sent = 0
  for size in sizes {
    piece = bytes[sent..].first_items(size)
    replies.append(exchange(bench, piece))
    sent += piece.size
  }

  replies + exchange(bench, bytes[sent..])
}

test "however lines arrive, each faulty one gets one reply in its place, and changes nothing" (
  lines: List<Line>,
  sizes: List<PieceSize>,
) {
  with_reference(() => {
    expect call("a", "publish", "'name':'reference','handle':1") == `{}`
    expect exchange_in_pieces("a", lines.flat_map(line => line.bytes()), sizes)
      == lines.filter_map(line => line.reply())
    expect create("b", "open", "'name':'reference'") == 2
  })
}

test "no faulty line ends a simulation" (line: Line) {
  with_reference(() => {
    lines = concat([
      request(2, "simulate", "'handle':1,'trials':1000000000"),
      line.bytes(),
      request(3, "cancel", "'request':2"),
    ])
    expect exchange("a", lines) == [line].filter_map(sent => sent.reply()) + ["2 canceled", `3 {}`]
  })
}

test "another protocol's opening doesn't close an established connection" {
  opening = each("GET / HTTP/1.1\r\n", "\u{16}\u{3}\u{1}\u{2}\u{0}\u{1}\n")
  with_reference(() => { expect exchange("a", opening) == ["null bad_request"] })
}

test "only spaces, tabs and carriage returns are blank, and only within the size limit" {
  with_server(() => {
    expect exchange("a", " \t\r ".repeat(1024) + "\n") == []
    expect exchange("a", " ".repeat(4097) + "\n") == ["no id: line_too_long", "closed"]
    for other in ["\u{0}", "\u{b}", "\u{c}", "\u{a0}", "\u{feff}"] {
      expect exchange("a", "{other}\n") == ["no id: bad_request", "closed"]
    }
  })
}

test "a simulation is answered while a line that's too long is still arriving" {
  with_reference(() => {
    simulate = request(2, "simulate", "'handle':1,'trials':10000,'seed':1")
    report = exchange("a", simulate)
    expect exchange("a", simulate + " ".repeat(5000)).sorted() == report + ["null line_too_long"]
    expect exchange("a", release_request(3)) == []
  })
}

test "a minute's stall inside a line closes an established connection, however long the line" {
  size = each(1, 4096, 4097, 4098, 8192, 8194, 100_000)
  with_server(() => {
    _ = create("a", "measure", reference)

    // Until a line ends, a Wire allows one more byte, which may be the CR of a CRLF.
    expect exchange("a", " ".repeat(size)) == if size > 4097 { ["null line_too_long"] } else { [] }
    wait(55s)
    expect exchange("a", "") == []
    wait(5s)
    expect exchange("a", "") == ["no id: timed_out", "closed"]
  })
}

test "a line that's too long may take minutes, if it keeps coming" {
  with_reference(() => {
    expect exchange("a", " ".repeat(5000)) == ["null line_too_long"]
    for piece in ["x", " ".repeat(5000), "x", "\n"] {
      wait(50s)
      expect exchange("a", piece) == []
    }
  })
}

test "a bench may be silent after a blank or faulty line" {
  line = each("", "hello", "x".repeat(5000))
  with_reference(() => {
    _ = exchange("a", "{line}\n")
    wait(2h)
  })
}

test "a shutdown keeps its deadline, and says goodbye, inside a line that's too long" {
  with_server(() => {
    _ = create("a", "measure", reference)
    expect exchange("a", " ".repeat(5000)) == ["null line_too_long"]
    since = checkpoint()
    send_sigterm()
    expect since.exit_codes() == [0]
    expect checkpoint().at - since.at < 4000
    expect exchange("a", "") == ["no id: shutting_down", "closed"]
  })
}
