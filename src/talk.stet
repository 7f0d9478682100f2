// The rules of one connection's conversation: what each line is answered with, and when it ends.
import net
import tasks
import server/listener
import ./bench { Bench }
import ./board { Board }
import ./calls
import ./jobs { Jobs }
import ./memory
import ./protocol
import ./wire { SmallReads, Wire, max_line_size }

const too_long_message: Text = "the limit is {max_line_size} bytes"

// However the connection ends, its handles are dropped and its simulations are canceled.
pub fn handle_connection(edit connection: listener.Connection) {
  if not memory.has_room_for(:newcomer) { fail listener.EndReason.full }

  _hold = memory.hold(:connection)
  changed = tasks.Notify.new()
  with Jobs = Board.new(changed), Net = SmallReads {} {
    tasks.cancel_when(() => converse(edit connection, changed), () => jobs.work(changed))
  }
}

fn converse(edit connection: listener.Connection, changed: tasks.Notify) {
  // **Staying open.** Once a request has been parsed, this never hangs up, even for a long line.
  claim if succeeds { protocol.parse never returned _ }
  claim if fails :too_long {
    protocol.parse never returned _ or listener.Connection.send failed _
  }

  // **Whole requests.** Nothing is carried out but what the latest line was parsed as.
  claim before calls.answer(_, request) {
    last protocol.parse returned parsed and identical(parsed, request)
  }

  // Until a client has sent a well-formed request, it may be speaking some other protocol.
  var bench = Bench.new(), wire = Wire.new()
  loop {
    invariant wire.is_established or protocol.parse never returned _

    line = next_line(edit connection, edit wire, changed) catch :too_long {
      if not wire.is_established { fail listener.EndReason.too_long }
      wire.send(edit connection, protocol.failure(none, "line_too_long", too_long_message))
      continue
    }

    if protocol.is_blank(line) { continue }
    request = protocol.parse(line) catch problem {
      id = protocol.find_id(line)
      if id is none and not wire.is_established {
        return wire.send(edit connection, protocol.goodbye("bad_request", "{problem}"))
      }

      wire.send(edit connection, protocol.failure(id, "bad_request", "{problem}"))
      continue
    }

    wire.establish()
    wire.send(edit connection, calls.answer(edit bench, request))
  }
}

// While it waits for the line, this sends the reply of each simulation that ends.
fn next_line(
  edit connection: listener.Connection,
  edit wire: Wire,
  changed: tasks.Notify,
) -> List<u8> {
  loop {
    for reply in Jobs.take_replies() { wire.send(edit connection, reply) }

    return wire.read_line(edit connection, changed, () => Jobs.has_reply()) else continue
  }
}

// The listener calls this whenever a connection ends, unless handle_connection returned normally.
pub fn send_goodbye(socket: net.Conn, reason: listener.EndReason) {
  // A last line is written, unless the client has gone or may have had just part of a reply.
  claim reason is :stopped(_) | :closed | :aborted or Net.write called

  goodbye = match reason {
    :full => protocol.goodbye("server_full", "there's no room for this connection")
    :draining => protocol.goodbye("shutting_down", "the server is stopping")
    :idle => protocol.goodbye("timed_out", "the rest of the line didn't arrive")
    :too_long => protocol.goodbye("line_too_long", too_long_message)
    :stopped(_) | :closed | :aborted => return
  }

  wire.send_last_line(socket, goodbye, reason)
}
