// Limits on what a bench, or the catalog, may hold. A quantity carries its whole recipe, so the
// memory that it takes and the time of a quick call on it both go by its number of steps.
import ./quantity { Quantity }
import ./refusal { Refusal }

const max_steps_in_quantity = 10_000

// The room that's left.
pub data Quota { quantities: Int = 100_000, steps: Int = 2_000_000 }

pub fn Quota.reserve(edit self, quantity: Quantity) {
  // Whatever fits is accepted.
  claim succeeds == (quantity.recipe.size <= min(10_000, old @steps) and old @quantities > 0)

  if quantity.recipe.size > max_steps_in_quantity { fail Refusal.too_complex }
  if @quantities < 1 or @steps < quantity.recipe.size { fail Refusal.over_quota }
  @quantities -= 1
  @steps -= quantity.recipe.size
}

pub fn Quota.give_back(edit self, quantity: Quantity) {
  @quantities += 1
  @steps += quantity.recipe.size
}
