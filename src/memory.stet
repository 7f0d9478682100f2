// Whether the process has memory to spare. Once three quarters of its limit is in use, the runtime
// ends a large connection that takes more, and that bench loses its handles. So work that might
// take it there is refused first. The sizes are measured ones, rounded up.
import runtime
import serving
import server/config

// This is always kept spare, so that a bench can still read its results on a full server.
pub const small_reply = 1 << 20

// This allows for a label in which every byte is escaped, and for copies of the reply.
pub const per_source = 4 << 10

// A new quantity's tables are built, and then copied when it's frozen.
pub const per_step = 400

// One more handle may make a bench's table grow, and the old table is kept until that's done.
pub const per_handle = 128

// The runtime runs about eight turns at once, and they may all begin together.
pub const for_turns = 8 << 20

// This counts all memory, including what each connection and simulation has for itself.
pub fn has_room_to_work(bytes: Int) -> Bool {
  limit = runtime.read(:memory_limit) else return true
  in_use = runtime.read(:memory) else return true
  in_use + bytes + small_reply <= serving.Split.large.of(limit)
}

// Quantities and names stop growing a little sooner, which leaves room to work with them.
pub fn has_room_to_grow(bytes: Int) -> Bool {
  config.has_memory_for_growth() and has_room_to_work(bytes)
}
