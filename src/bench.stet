// The quantities that one connection holds.
import ./handles { Handle }
import ./quantity { Quantity }
import ./refusal { Refusal }

pub type Bench { held: Map<Handle, Frozen<Quantity>> = Map() }

pub fn Bench.new() -> Bench { Bench {} }

pub fn Bench.hold(edit self, handle: Handle, take quantity: Frozen<Quantity>) {
  require not @holds(handle)

  @held[handle] = quantity
}

pub fn Bench.holds(self, handle: Handle) -> Bool { @held.has(handle) }

pub fn Bench.get(self, handle: Handle) -> Frozen<Quantity> {
  @held.get(handle) else fail Refusal.unknown_handle
}

pub fn Bench.release(edit self, handle: Handle) {
  _ = @held.swap_remove(handle) else fail Refusal.unknown_handle
}
