// Reads a bench's lines and sends its replies, within the memory that's set aside for a connection.
// Left to itself, the listener would buffer 64 KB each way. And when memory is short, it would
// close a bench that paused for a second or two inside a line, or before reading a large reply.
import net
import tasks
import server/listener { Connection, EndReason }
import ./memory

pub const max_line_size = 4096
pub const stall_timeout = 60s

const max_read_size = 4 << 10
const max_unflushed = 2 << 10

// The listener doesn't count a write of this size as a large reply.
const max_write_size = 32 << 10

pub type Wire {
  unfinished: List<u8> = [],         // the start of the next line
  stalls_at: MonotonicTime? = none,  // when more of that line is due, if it has begun
  unflushed: Int = 0,
}

pub fn Wire.new() -> Wire { Wire {} }

// Returns none if `is_wanted_elsewhere` is true before the line has ended. If it's too long, what
// has arrived is dropped, and the next call goes on with the rest of it.
pub fn Wire.read_line_or(
  edit self,
  edit connection: Connection,
  changed: tasks.Notify,
  is_wanted_elsewhere: concurrent nonblocking fn() -> Bool,
) -> List<u8>? {
  loop {
    if @stalls_at is none { connection.mark_idle() }

    timeout = if @stalls_at is some(due) { due - Clock.monotonic() } else { forever }
    match connection.wait_for_input_or(changed, timeout, is_wanted_elsewhere) {
      :input => if @take_input(edit connection) is some(line) { return line }
      :condition_met => return none
      :timed_out => fail EndReason.idle
    }
  }
}

// Takes what has arrived of the line, and returns all of it if it has ended.
fn Wire.take_input(edit self, edit connection: Connection) -> List<u8>? {
  @unfinished.append(connection.read_exact(connection.buffered().find_or_end('\n')))
  has_ended = connection.buffered_size() > 0

  // Until a line ends, its last byte may be the CR of a CRLF.
  size = if has_ended and not @unfinished.ends_with("\r") {
    @unfinished.size
  } else {
    @unfinished.size - 1
  }

  if has_ended and size <= max_line_size {
    connection.skip(1)
    @stalls_at = none
    @unfinished.truncate(size)
    return replace(edit @unfinished, [])
  }

  @stalls_at = Clock.monotonic() + stall_timeout
  if size > max_line_size {
    @unfinished.clear()
    fail EndReason.too_long
  }

  none
}

pub fn Wire.send(edit self, edit connection: Connection, reply: Str) {
  _hold = memory.hold(:unsent_reply)
  for piece in reply.bytes.chunks(max_write_size) {
    connection.send(piece)
    @unflushed += piece.size
    if @unflushed > max_unflushed {
      // Small replies go faster together, so more may be held back while there's room.
      if piece.size > max_unflushed or not memory.has_room_for(:held_back_replies) {
        connection.flush()
      }

      @unflushed = 0
    }
  }
}

// Under this, the listener leaves a bench's later requests in the system's buffer.
pub data SmallReads {}

pub SmallReads is Net {
  fn read(self, socket: net.Conn, edit into: List<u8>, max_bytes: Int) -> Net.read {
    Net.read(socket, edit into, min(max_bytes, max_read_size))
  }

  fn read_some(self, socket: net.Conn, edit into: List<u8>, max_bytes: Int) -> Net.read_some {
    Net.read_some(socket, edit into, min(max_bytes, max_read_size))
  }

  forward listen, listen_as, accept, connect, connect_public, write, write_pieces, write_counted
  forward peek, write_some, wait_for_any, wait_for_close, bytes_written, unacked_bytes, peer_key
  forward cancel_on_close, shutdown, cancel_holder, close, reset_on_close, is_open, keep_open
  forward attach_to_task
}
