// Reads a bench's lines and sends its replies, within the memory that's set aside for a connection.
// Left to itself, the listener would buffer 64 KB each way. And when memory is short, it would
// close a bench that paused for a second or two inside a line, or before reading a large reply.
import net
import tasks
import server/listener { Connection, EndReason }
import ./memory

pub const max_line_size = 4096
const stall_timeout = 60s

const max_read_size = 4 << 10
const max_unflushed = 2 << 10

// The listener doesn't count a write of this size as a large reply.
const max_write_size = 32 << 10

pub const listener_options: listener.Options = listener.Options {
  // A bench may be silent for hours while a weight settles, and would lose its handles if it were
  // dropped. TCP keepalive drops one that's gone.
  idle_timeout: forever,
  read_timeout: stall_timeout,
  shutdown_timeout: 4s,
  limits: tasks.Limits { cpu: :per_slice(10s), memory: 64 << 20 },
}

pub type Wire {
  pub readonly is_established: Bool = false,
  unfinished: List<u8> = [],         // the start of the next line
  is_discarding: Bool = false,       // whether that line is already too long
  stalls_at: MonotonicTime? = none,  // when more of it is due, if it has begun
  unflushed: Int = 0,
}

pub fn Wire.new() -> Wire { Wire {} }

pub fn Wire.establish(edit self) { @is_established = true }

// Returns the next line without its ending. On an established connection, it returns none if only
// part of the line has arrived or `is_wanted_elsewhere` is true, and the next call goes on with it.
// A line that's too long fails with `:too_long` once, and the rest of it is discarded.
pub fn Wire.read_line(
  edit self,
  edit connection: Connection,
  changed: tasks.Notify,
  is_wanted_elsewhere: concurrent nonblocking fn() -> Bool,
) -> List<u8>? {
  // A shutdown doesn't wait for a connection that is between requests.
  if @stalls_at is none { connection.mark_idle() }

  // The listener can give a client's place to another only while it's doing the reading. So it
  // reads a newcomer's lines, to the same limits, and never an established bench's.
  if not @is_established { return connection.read_line(max_line_size) }

  timeout = if @stalls_at is some(due) { due - Clock.monotonic() } else { forever }
  match connection.wait_for_input_or(changed, timeout, is_wanted_elsewhere) {
    :input => @take_input(edit connection)
    :condition_met => none
    :timed_out => fail EndReason.idle
  }
}

// Takes what has arrived of the line, and returns all of it if it has ended.
fn Wire.take_input(edit self, edit connection: Connection) -> List<u8>? {
  piece = connection.read_exact(connection.buffered().find_or_end('\n'))
  has_ended = connection.buffered_size() > 0
  if has_ended { connection.skip(1) }
  @stalls_at = if has_ended { none } else { Clock.monotonic() + stall_timeout }

  if @is_discarding {
    @is_discarding = not has_ended
    return none
  }

  @unfinished.append(piece)
  if has_ended { return @finish_line() }

  // One more byte is allowed for now, since the last may turn out to be the CR of a CRLF.
  if @unfinished.size > max_line_size + 1 {
    @unfinished = []
    @is_discarding = true
    fail EndReason.too_long
  }

  none
}

// A CR before the LF is part of the ending, and doesn't count toward the line's size.
fn Wire.finish_line(edit self) -> List<u8> {
  var line = replace(edit @unfinished, [])
  if line.ends_with("\r") { _ = line.pop() }
  if line.size > max_line_size { fail EndReason.too_long }
  line
}

pub fn Wire.send(edit self, edit connection: Connection, reply: Str) {
  _hold = memory.hold(:unsent_reply)
  for piece in reply.bytes.chunks(max_write_size) {
    connection.send(piece)
    @unflushed += piece.size
    if @unflushed > max_unflushed {
      // Small replies go faster together, so more may be held back while there's room.
      if piece.size > max_unflushed or not memory.has_room_for(:held_back_replies) {
        connection.flush()
      }

      @unflushed = 0
    }
  }
}

pub fn send_last_line(socket: net.Conn, line: Str, reason: EndReason) {
  _ = Net.write(socket, line)
  if reason is :full and not memory.has_room_for(:patient_goodbye) { close_promptly(socket) }
}

// The listener would wait seconds for the client to leave, and a crowd of those takes memory too.
// Closing resets a client whose request is unread, so this waits for that while there's room.
fn close_promptly(socket: net.Conn) {
  Net.shutdown(socket)
  if memory.has_room_for(:brief_goodbye) {
    _ = tasks.limit_waits(1s, () => Net.wait_for_any([socket.id()], []))
  }

  var request = List<u8>()
  _ = Net.read_some(socket, edit request, max_line_size)
  Net.close(socket)
}

// Under this, the listener leaves a bench's later requests in the system's buffer.
pub data SmallReads {}

pub SmallReads is Net {
  fn read(self, socket: net.Conn, edit into: List<u8>, max_bytes: Int) -> Net.read {
    Net.read(socket, edit into, min(max_bytes, max_read_size))
  }

  fn read_some(self, socket: net.Conn, edit into: List<u8>, max_bytes: Int) -> Net.read_some {
    Net.read_some(socket, edit into, min(max_bytes, max_read_size))
  }

  forward listen, listen_as, accept, connect, connect_public, write, write_pieces, write_counted
  forward peek, write_some, wait_for_any, wait_for_close, bytes_written, unacked_bytes, peer_key
  forward cancel_on_close, shutdown, cancel_holder, close, reset_on_close, is_open, keep_open
  forward attach_to_task
}
