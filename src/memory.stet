// Whether the process has memory to spare. Once three quarters of its limit is in use, the runtime
// ends a large connection that takes more, and that bench loses its handles. So everything that
// takes memory either asks here first, or has had it set aside. The sizes are measured ones,
// rounded up.
import runtime
import serving
import server/config

// An estimate that takes no more than this is given even on a full server, if that's quiet.
pub const small_reply = 1 << 20

// This allows for a label in which every byte is escaped, and for copies of the reply.
pub const per_source = 4 << 10

// A new quantity's tables are built, and then copied when it's frozen.
pub const per_step = 400

// One more handle may make a bench's table grow, and the old table is kept until that's done.
pub const per_handle = 128

// An idle connection can grow by this much without asking, for a line and for replies held back.
const per_connection = 24 << 10

// The runtime runs about eight turns of simulations at once, and they may all begin together.
const per_turn = 1 << 20
const turns_at_once = 8

// What memory is wanted for, and how much has to be left spare. Each is refused before those above
// it are, so it can't take their room.
pub table Purpose | spare: Int {
  small_estimate  | 1024 << 10
  goodbye         | 2816 << 10
  newcomer        | 3072 << 10
  growth          | 3584 << 10
  simulation      | 6144 << 10
}

pub fn has_room(purpose: Purpose, bytes: Int = 0) -> Bool {
  set_aside = Holders.count(:connection) * per_connection
    + min(Holders.count(:simulation), turns_at_once) * per_turn
  is_free(set_aside + bytes + purpose.spare)
}

// This is for quantities, names and large estimates. Whatever they take, a small one still fits.
pub fn has_room_to_grow(bytes: Int) -> Bool {
  config.has_memory_for_growth()
    and has_room(:growth)
    and has_room(:small_estimate, bytes + small_reply)
}

// The first bench is always let in, or names that filled the server could never be withdrawn.
pub fn has_room_for_newcomer() -> Bool { Holders.count(:connection) == 0 or has_room(:newcomer) }

// What a connection has used of its room counts twice, as in use and as set aside. So that this
// can't stop small estimates altogether, one at a time may ignore what's set aside.
pub fn has_room_for_small_estimate(bytes: Int) -> Bool {
  if Holders.count(:unsent_reply) == 0 { return is_free(bytes + Purpose.small_estimate.spare) }
  has_room(:small_estimate, bytes)
}

// This counts all memory, including what each connection and simulation has for itself. Pages
// that were freed and not yet returned aren't reported as in use, but can still get a bench ended.
fn is_free(bytes: Int) -> Bool {
  limit = runtime.read(:memory_limit) else return true
  in_use = runtime.read(:memory) else return true
  in_use + bytes <= serving.Split.large.of(limit) - serving.Split.idle.of(limit)
}

pub type Holder = connection | simulation | unsent_reply

// The holder is counted until this is dropped.
pub unique type Hold { holder: Holder } cleanup Holders.remove(holder)

pub fn hold(holder: Holder) -> Hold {
  Holders.add(holder)
  Hold { holder }
}

shared port Holders = Counts { add, remove, count }
default Holders = Counts {}

type Counts { counts: [Int; 3] = [0; 3] }

fn Counts.add(edit self, holder: Holder) { @counts[Int(holder)] += 1 }
fn Counts.remove(edit self, holder: Holder) { @counts[Int(holder)] -= 1 }
fn Counts.count(self, holder: Holder) -> Int { @counts[Int(holder)] }
