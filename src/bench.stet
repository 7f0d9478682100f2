// The quantities that one connection holds.
import ./handles { Handle }
import ./quantity { Quantity }
import ./quota { Quota }
import ./refusal { Refusal }

pub type Bench { pub readonly held: Map<Handle, Frozen<Quantity>> = Map(), quota: Quota }

pub fn Bench.new(quota: Quota = Quota {}) -> Bench { Bench { quota } }

pub fn Bench.hold(edit self, handle: Handle, take quantity: Frozen<Quantity>) {
  require not @holds(handle)

  claim every other: Handle {
    other == handle or identical(@held.get(other), (old @held).get(other))
  }

  claim succeeds == @holds(handle)

  @quota.reserve(quantity)
  @held[handle] = quantity
}

pub fn Bench.holds(self, handle: Handle) -> Bool { @held.has(handle) }

pub fn Bench.get(self, handle: Handle) -> Frozen<Quantity> {
  claim if @held.get(handle) is some(held) {
    succeeds and identical(result, held)
  } else {
    fails :unknown_handle
  }

  @held.get(handle) else fail Refusal.unknown_handle
}

pub fn Bench.release(edit self, handle: Handle) {
  // **Releasing.** Every other handle keeps exactly the quantity that it had, with all its sources.
  claim every other: Handle {
    other == handle or identical(@held.get(other), (old @held).get(other))
  }

  claim succeeds == old @holds(handle) and not @holds(handle)

  released = @held.swap_remove(handle) else fail Refusal.unknown_handle
  @quota.give_back(released)
}
