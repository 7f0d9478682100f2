// The quantities that benches have published for each other, such as reference weights. A bench
// that opens one gets the very same quantity, so its errors are shared and not duplicated.
import shared_state { SharedState, Table, Visitor }
import ./quantity { Quantity }
import ./quota { Quota }
import ./refusal { Refusal }

pub type Name = Text where 1 <= it.size <= 200

pub shared port Published = SharedState<Catalog>

pub type Catalog { entries: Table<Text, Frozen<Quantity>> = Table(), quota: Quota }

pub fn Catalog.new(quota: Quota = Quota {}) -> Catalog { Catalog { quota } }

fn Catalog.visit_tables(edit self, edit visitor: Visitor) { @entries.visit(edit visitor) }

pub fn new() -> SharedState<Catalog> { shared_state.new(Catalog.new(), Catalog.visit_tables) }

// A name is never overwritten. Otherwise two benches that each published the same weight would
// believe that they shared a source, when each had its own.
pub fn Catalog.publish(edit self, name: Name, take quantity: Frozen<Quantity>) {
  if @entries.has(name) { fail Refusal.name_taken }
  @quota.reserve(quantity)
  @entries.put(name, quantity)
}

pub fn Catalog.open(self, name: Name) -> Frozen<Quantity> {
  @entries.get(name) else fail Refusal.unknown_name
}

pub fn Catalog.withdraw(edit self, name: Name) {
  @quota.give_back(@open(name))
  @entries.remove(name)
}
