// A measured quantity. Each one carries all that it depends on, so it stays whole whatever becomes
// of the quantities that it was derived from.
import ./dimension { Dimension }
import ./handles { Handle }
import ./numbers
import ./refusal { Refusal }
import ./steps { Binary, Source, Step, Unary }

pub type Quantity {
  pub readonly value: F64,  // in SI base units
  pub readonly dimension: Dimension,
  // For each source, how far the value moves when that source is one standard uncertainty too high.
  // The sign is what lets shared errors cancel.
  pub readonly contributions: Map<Handle, F64>,
  // Every step that led to this quantity, under the handle that it was created with. Each comes
  // after its operands, and appears once however often it's used.
  pub readonly recipe: Map<Handle, Step<Handle>>,
  pub readonly last_step: Handle,
}

// Creates a new source of error, which is independent of all others and is known by `id`. With no
// uncertainty it's an exact constant.
pub fn measure(id: Handle, source: Source, dimension: Dimension) -> Quantity {
  if source.uncertainty < 0.0 { fail Refusal.negative_uncertainty }

  var contributions = Map<Handle, F64>(), recipe = Map<Handle, Step<Handle>>()
  if source.uncertainty == 0.0 {
    recipe[id] = :constant(source.value)
  } else {
    contributions[id] = source.uncertainty
    recipe[id] = :source(Frozen.of(source))
  }

  Quantity { value: source.value, dimension, contributions, recipe, last_step: id }
}

pub fn combine(id: Handle, operation: Binary, left: Quantity, right: Quantity) -> Quantity {
  dimension = operation.dimension(left.dimension, right.dimension)
  value = finite(operation.value(left.value, right.value))

  var contributions = Map<Handle, F64>()
  for source in left.contributions.keys() + right.contributions.keys() {
    contributions[source] = finite(
      operation.error(
        left.value,
        right.value,
        left.contribution(source),
        right.contribution(source),
      )
    )
  }

  var recipe = left.recipe
  for step_id, step in right.recipe {
    if not recipe.has(step_id) { recipe[step_id] = step }
  }

  recipe[id] = :binary(operation, left.last_step, right.last_step)
  Quantity { value, dimension, contributions, recipe, last_step: id }
}

pub fn apply(id: Handle, function: Unary, operand: Quantity) -> Quantity {
  dimension = function.dimension(operand.dimension)
  value = finite(function.value(operand.value))

  var contributions = Map<Handle, F64>()
  for source, contribution in operand.contributions {
    contributions[source] = finite(function.error(operand.value, contribution))
  }

  var recipe = operand.recipe
  recipe[id] = :unary(function, operand.last_step)
  Quantity { value, dimension, contributions, recipe, last_step: id }
}

fn finite(number: F64) -> F64 {
  if not number.is_finite() { fail Refusal.undefined }
  number
}

fn Quantity.contribution(self, source: Handle) -> F64 { @contributions.get(source) else 0.0 }

// The combined standard uncertainty.
pub fn Quantity.uncertainty(self) -> F64 { numbers.root_sum_square(@contributions.values()) }

pub fn Quantity.label_of(self, id: Handle) -> Text {
  some(:source(source)) = @recipe.get(id) else panic("each contribution has a source in the recipe")
  source.label
}
