// A measured quantity. Each one carries all that it depends on, so it stays whole whatever becomes
// of the quantities that it was derived from.
import ./dimension { Dimension }
import ./handles { Handle }
import ./numbers
import ./refusal { Refusal }
import ./steps { Binary, Source, Step, Unary }

pub type Quantity {
  pub readonly value: F64,  // in SI base units
  pub readonly dimension: Dimension,
  // For each source, how far the value moves when that source is one standard uncertainty too high.
  // The sign is what lets shared errors cancel.
  pub readonly contributions: Map<Handle, F64>,
  // Every step that led to this quantity, under the handle that it was created with. Each comes
  // after its operands, and appears once however often it's used.
  pub readonly recipe: Map<Handle, Step<Handle>>,
  pub readonly last_step: Handle,
}
  claim @value.is_finite()
  claim every _, contribution in @contributions { contribution.is_finite() }

// Creates a new source of error, which is independent of all others and is known by `id`. With no
// uncertainty it's an exact constant.
pub fn measure(id: Handle, source: Source, dimension: Dimension) -> Quantity {
  require source.value.is_finite(), source.uncertainty.is_finite()

  if source.uncertainty < 0.0 { fail Refusal.negative_uncertainty }

  var contributions = Map<Handle, F64>(), recipe = Map<Handle, Step<Handle>>()
  if source.uncertainty == 0.0 {
    recipe[id] = :constant(source.value)
  } else {
    contributions[id] = source.uncertainty
    recipe[id] = :source(Frozen.of(source))
  }

  Quantity { value: source.value, dimension, contributions, recipe, last_step: id }
}

pub fn combine(id: Handle, operation: Binary, left: Quantity, right: Quantity) -> Quantity {
  // **Units.** A sum or a difference is refused for its units exactly when their dimensions differ.
  claim if operation is :add | :subtract {
    (fails :incompatible_units) == (left.dimension != right.dimension)
  }

  // **Sources.** The result has every source of either operand, and no other.
  claim if succeeds {
    every source: Handle {
      result.contributions.has(source)
        == (left.contributions.has(source) or right.contributions.has(source))
    }
  }

  // **Shared errors.** A source's two contributions add in a sum, and cancel in a difference.
  claim if succeeds and operation is :add {
    every source, total in result.contributions {
      total == left.contribution(source) + right.contribution(source)
    }
  }

  claim if succeeds and operation is :subtract {
    every source, total in result.contributions {
      total == left.contribution(source) - right.contribution(source)
    }
  }

  dimension = operation.dimension(left.dimension, right.dimension)
  value = finite(operation.value(left.value, right.value))

  var contributions = Map<Handle, F64>()
  for source in left.contributions.keys() + right.contributions.keys() {
    contributions[source] = finite(
      operation.error(
        left.value,
        right.value,
        left.contribution(source),
        right.contribution(source),
      )
    )
  }

  var recipe = left.recipe
  for step_id, step in right.recipe {
    if not recipe.has(step_id) { recipe[step_id] = step }
  }

  recipe[id] = :binary(operation, left.last_step, right.last_step)
  Quantity { value, dimension, contributions, recipe, last_step: id }
}

pub fn apply(id: Handle, function: Unary, operand: Quantity) -> Quantity {
  claim if succeeds {
    every source: Handle {
      result.contributions.has(source) == operand.contributions.has(source)
    }
  }

  dimension = function.dimension(operand.dimension)
  value = finite(function.value(operand.value))

  var contributions = Map<Handle, F64>()
  for source, contribution in operand.contributions {
    contributions[source] = finite(function.error(operand.value, contribution))
  }

  var recipe = operand.recipe
  recipe[id] = :unary(function, operand.last_step)
  Quantity { value, dimension, contributions, recipe, last_step: id }
}

fn finite(number: F64) -> F64 {
  if not number.is_finite() { fail Refusal.undefined }
  number
}

pub fn Quantity.contribution(self, source: Handle) -> F64 { @contributions.get(source) else 0.0 }

// The combined standard uncertainty.
pub fn Quantity.uncertainty(self) -> F64 { numbers.root_sum_square(@contributions.values()) }

pub fn Quantity.label_of(self, id: Handle) -> Text {
  some(:source(source)) = @recipe.get(id) else panic("each contribution has a source in the recipe")
  source.label
}

// **Zero.** A quantity minus itself is exactly zero, with zero uncertainty.
pub fn minus_itself_is_zero(id: Handle, quantity: Quantity) -> Bool {
  claim succeeds and result

  difference = combine(id, :subtract, quantity, quantity)
  difference.value == 0.0 and difference.uncertainty() == 0.0
}
