// Handles one connection: it reads each request, and sends the replies.
import net
import tasks
import server/listener
import ./bench { Bench }
import ./board { Board }
import ./calls
import ./jobs { Jobs }
import ./protocol

const max_line_size = 4096

pub const options: listener.Options = listener.Options {
  // A bench may be silent for hours while a weight settles, and would lose its handles if it were
  // dropped. TCP keepalive drops one that's gone.
  idle_timeout: forever,
  read_timeout: 60s,
  shutdown_timeout: 4s,
  limits: tasks.Limits { cpu: :per_slice(10s), memory: 64 << 20 },
}

// However the connection ends, its handles are dropped and its simulations are canceled.
pub fn handle_connection(edit connection: listener.Connection) {
  changed = tasks.Notify.new()
  with Jobs = Board.new(changed) {
    tasks.cancel_when(() => converse(edit connection, changed), () => jobs.work(changed))
  }
}

fn converse(edit connection: listener.Connection, changed: tasks.Notify) {
  // **Staying open.** Once a request has been parsed, this only ends if a read or a write fails.
  claim if succeeds { protocol.parse never returned _ }

  // **Whole requests.** Nothing is carried out but what the latest line was parsed as.
  claim before calls.answer(_, request) {
    last protocol.parse returned parsed and identical(parsed, request)
  }

  var bench = Bench.new()
  loop {
    for reply in Jobs.take_replies() { connection.send(reply) }

    connection.mark_idle()  // A shutdown doesn't wait for a connection that is between requests.
    line = connection.read_line_or(max_line_size, changed, () => Jobs.has_reply()) else continue
    request = protocol.parse(line) catch problem {
      id = protocol.find_id(line)
      connection.send(protocol.failure(id, "bad_request", "{problem}"))
      if id is none { return }  // The client may be speaking some other protocol.
      continue
    }

    connection.send(calls.answer(edit bench, request))
  }
}

// The listener calls this whenever a connection ends, unless handle_connection returned normally.
pub fn send_goodbye(socket: net.Conn, reason: listener.EndReason) {
  goodbye = match reason {
    :full => protocol.failure(none, "server_full", "there's no room for this connection")
    :draining => protocol.failure(none, "shutting_down", "the server is stopping")
    :idle => protocol.failure(none, "timed_out", "the rest of the line didn't arrive")
    :too_long => protocol.failure(none, "line_too_long", "the limit is {max_line_size} bytes")
    :stopped(_) | :closed | :aborted => return
  }

  _ = Net.write(socket, goodbye)
}
