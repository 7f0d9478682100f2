// Whether the process has memory to spare. Once three quarters of its limit is in use, the runtime
// ends a large connection that takes more, and that bench loses its handles. So everything that
// takes memory either asks here first, or has had it set aside. The sizes are measured ones,
// rounded up.
import runtime
import serving
import server/config
import ./refusal { Refusal }

// Everything that a shortage of memory can deny.
pub type Need =
  | simulation                       // to accept one, to start it, or to run its next turn
  | handle(steps: Size, held: Size)  // for a quantity, on a bench that has `held` handles
  | name                             // to publish one
  | estimate(sources: Size)          // for its breakdown, until that's sent
  | held_back_replies                // to send small replies together, and not at once
  | newcomer                         // to let one in
  | patient_goodbye                  // to wait for one that's turned away to leave
  | brief_goodbye                    // to wait just for its request

// Refuses the request unless there's room.
pub fn check_room_for(need: Need) {
  claim any has_room_for(asked) returned has_room { asked == need and succeeds == has_room }

  if not has_room_for(need) { fail Refusal.server_full }
}

pub fn has_room_for(need: Need) -> Bool {
  match need {
    :simulation => is_spare(simulation_margin)
    :handle(steps, held) => can_grow_by(steps * per_step + held * per_handle)
    :name => can_grow_by(0)
    :estimate(sources) if sources > max_small_estimate_sources => can_grow_by(sources * per_source)
    :estimate(sources) => fits_small_estimate(sources * per_source)
    :held_back_replies => is_spare(growth_margin)
    // The first bench is always let in, or names that filled the server could never be withdrawn.
    :newcomer => Holders.count(:connection) == 0 or is_spare(newcomer_margin)
    :patient_goodbye => is_spare(newcomer_margin)
    :brief_goodbye => is_spare(goodbye_margin)
  }
}

// How much has to be left over. A need with a wider margin is denied sooner, so it can't take the
// room of those below it.
const simulation_margin = 6144 << 10
const growth_margin = 3584 << 10
const newcomer_margin = 3072 << 10
const goodbye_margin = 2816 << 10
const small_estimate_margin = 1024 << 10

// An estimate with no more sources than this is given even on a full server, if that's quiet.
const max_small_estimate_sources = 256

// This allows for a label in which every byte is escaped, and for copies of the reply.
pub const per_source = 4 << 10

// A new quantity's tables are built, and then copied when it's frozen.
pub const per_step = 400

// One more handle may make a bench's table grow, and the old table is kept until that's done.
pub const per_handle = 128

// An idle connection can grow by this much without asking, for a line and for replies held back.
const per_connection = 24 << 10

// The runtime runs about eight turns of simulations at once, and they may all begin together.
const per_turn = 1 << 20
const turns_at_once = 8

// Whatever handles, names and large estimates take, a small estimate has to fit afterward.
fn can_grow_by(bytes: Int) -> Bool {
  config.has_memory_for_growth()
    and is_spare(growth_margin)
    and is_spare(bytes + max_small_estimate_sources * per_source + small_estimate_margin)
}

// What a connection has used of its room counts twice, as in use and as set aside. So that this
// can't stop small estimates altogether, one at a time may ignore what's set aside.
fn fits_small_estimate(bytes: Int) -> Bool {
  needed = bytes + small_estimate_margin
  if Holders.count(:unsent_reply) == 0 { is_free(needed) } else { is_spare(needed) }
}

// Whether this much is free, besides what's set aside for connections and simulations.
fn is_spare(bytes: Int) -> Bool {
  set_aside = Holders.count(:connection) * per_connection
    + min(Holders.count(:simulation), turns_at_once) * per_turn
  is_free(set_aside + bytes)
}

// This counts all memory, including what each connection and simulation has for itself. Pages
// that were freed and not yet returned aren't reported as in use, but can still get a bench ended.
fn is_free(bytes: Int) -> Bool {
  limit = runtime.read(:memory_limit) else return true
  in_use = runtime.read(:memory) else return true
  in_use + bytes <= serving.Split.large.of(limit) - serving.Split.idle.of(limit)
}

pub type Holder = connection | simulation | unsent_reply

// The holder is counted until this is dropped.
pub unique type Hold { holder: Holder } cleanup Holders.remove(holder)

pub fn hold(holder: Holder) -> Hold {
  Holders.add(holder)
  Hold { holder }
}

shared port Holders = Counts { add, remove, count }
default Holders = Counts {}

type Counts { counts: [Int; 3] = [0; 3] }

fn Counts.add(edit self, holder: Holder) { @counts[Int(holder)] += 1 }
fn Counts.remove(edit self, holder: Holder) { @counts[Int(holder)] -= 1 }
fn Counts.count(self, holder: Holder) -> Int { @counts[Int(holder)] }
