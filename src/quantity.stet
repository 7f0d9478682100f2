// A measured quantity. Each one carries all that it depends on, so it stays whole whatever becomes
// of the quantities that it was derived from.
import ./celsius { Rise, Scale }
import ./dimension { Dimension }
import ./handles { Handle }
import ./numbers
import ./recipes { Recipe, keeps_steps }
import ./refusal { Refusal }
import ./steps { Binary, Source, Step, Unary, without_trace }

pub type Quantity {
  pub readonly value: F64,  // in SI base units
  pub readonly dimension: Dimension,
  // For each source, how far the value moves when that source is one standard uncertainty too high.
  // The sign is what lets shared errors cancel.
  pub readonly contributions: Map<Handle, F64>,
  pub readonly celsius_rise: Rise,
  // A step appears once however often it's used.
  pub readonly recipe: Recipe,
  pub readonly last_step: Handle,
}
  claim @value.is_finite()
  claim every _, contribution in @contributions { contribution.is_finite() }
  // **Recipes.** The sources that a simulation draws are the ones that an estimate counts.
  claim every source, _ in @contributions { @recipe.get(source) is some(:source(_)) }
  claim every id, step in @recipe { step is not :source(_) or @contributions.has(id) }
  // The steps can be run in order, and the result is among them.
  claim recipes.is_in_order(@recipe)
  claim @recipe.has(@last_step)

// Creates a new source of error, which is independent of all others and is known by `id`. With no
// uncertainty it's an exact constant.
pub fn measure(
  id: Handle,
  source: Source,
  dimension: Dimension,
  scale: Scale = :absolute,
) -> Quantity {
  require source.value.is_finite(), source.uncertainty.is_finite()

  claim succeeds == (source.uncertainty >= 0.0)
  claim if succeeds {
    result.value == source.value and result.dimension == dimension
  }

  claim if succeeds and source.uncertainty > 0.0 {
    result.contribution(id) == source.uncertainty
      and result.recipe.get(id) is some(:source(kept))
      and kept == source
  }

  if source.uncertainty < 0.0 { fail Refusal.negative_uncertainty }

  var contributions = Map<Handle, F64>(), recipe: Recipe = Map()
  if source.uncertainty == 0.0 {
    recipe[id] = :constant(source.value)
  } else {
    contributions[id] = source.uncertainty
    recipe[id] = :source(Frozen.of(source))
  }

  celsius_rise = celsius.rise_of_reading(scale)
  Quantity { value: source.value, dimension, contributions, celsius_rise, recipe, last_step: id }
}

pub fn combine(id: Handle, operation: Binary, left: Quantity, right: Quantity) -> Quantity {
  require not left.recipe.has(id), not right.recipe.has(id)

  // **Units.** A sum or a difference is refused for its units exactly when their dimensions differ.
  claim if operation is :add | :subtract {
    (fails :incompatible_units) == (left.dimension != right.dimension)
  }

  claim if operation is :subtract and identical(left, right) { succeeds and result.is_exact_zero() }

  // **Values.** The value is the one that a trial gets from the same step.
  claim if succeeds { result.value == operation.value(left.value, right.value) }

  // Nothing is refused but for its units, or for a value or a contribution that isn't finite.
  claim succeeds
    or Binary.dimension failed _
    or not operation.value(left.value, right.value).is_finite()
    or any source: Handle {
      not operation.error(
        left.value,
        right.value,
        left.contribution(source),
        right.contribution(source),
      ).is_finite()
    }

  // **Sources.** The result has every source of either operand, and no other.
  claim if succeeds {
    every source: Handle {
      result.contributions.has(source)
        == (left.contributions.has(source) or right.contributions.has(source))
    }
  }

  // **Shared errors.** A source's two contributions add in a sum, and cancel in a difference.
  claim if succeeds and operation is :add {
    every source, total in result.contributions {
      total == without_trace(
        left.contribution(source) + right.contribution(source),
        left.contribution(source),
        right.contribution(source),
      )
    }
  }

  claim if succeeds and operation is :subtract {
    every source, total in result.contributions {
      total == without_trace(
        left.contribution(source) - right.contribution(source),
        left.contribution(source),
        right.contribution(source),
      )
    }
  }

  // **Recipes.** A simulation repeats both operands' steps, and then this one.
  claim if succeeds { keeps_steps(result.recipe, left.recipe) }
  claim if succeeds and recipes.agree(left.recipe, right.recipe) {
    keeps_steps(result.recipe, right.recipe)
  }

  claim if succeeds {
    result.recipe.get(result.last_step) == :binary(operation, left.last_step, right.last_step)
  }

  dimension = operation.dimension(left.dimension, right.dimension)
  value = finite(operation.value(left.value, right.value))
  contributions = combine_contributions(operation, left, right)
  celsius_rise = celsius.rise_of_binary(
    operation, left.value, right.value, left.celsius_rise, right.celsius_rise,
  )
  step = Step.binary(operation, left.last_step, right.last_step)
  recipe = recipes.with_step(recipes.merged(left.recipe, right.recipe), id, step)
  Quantity { value, dimension, contributions, celsius_rise, recipe, last_step: id }
}

fn combine_contributions(operation: Binary, left: Quantity, right: Quantity) -> Map<Handle, F64> {
  claim if succeeds {
    every source: Handle {
      result.has(source) == (left.contributions.has(source) or right.contributions.has(source))
    }
  }

  claim if succeeds {
    every source, total in result {
      total.is_finite()
        and total == operation.contribution(
          left.value,
          right.value,
          left.contribution(source),
          right.contribution(source),
        )
    }
  }

  var contributions = Map<Handle, F64>()
  for source in left.contributions.keys() + right.contributions.keys() {
    contributions[source] = finite(
      operation.contribution(
        left.value,
        right.value,
        left.contribution(source),
        right.contribution(source),
      )
    )
  }

  contributions
}

pub fn apply(id: Handle, function: Unary, operand: Quantity) -> Quantity {
  require not operand.recipe.has(id)

  claim if succeeds { result.value == function.value(operand.value) }
  claim if succeeds {
    every source: Handle {
      result.contributions.has(source) == operand.contributions.has(source)
    }
  }

  claim if succeeds { keeps_steps(result.recipe, operand.recipe) }
  claim if succeeds {
    result.recipe.get(result.last_step) == :unary(function, operand.last_step)
  }

  dimension = function.dimension(operand.dimension)
  value = finite(function.value(operand.value))

  var contributions = Map<Handle, F64>()
  for source, contribution in operand.contributions {
    contributions[source] = finite(function.error(operand.value, contribution))
  }

  celsius_rise = celsius.rise_of_unary(function, operand.value, operand.celsius_rise)
  recipe = recipes.with_step(operand.recipe, id, :unary(function, operand.last_step))
  Quantity { value, dimension, contributions, celsius_rise, recipe, last_step: id }
}

fn finite(number: F64) -> F64 {
  if not number.is_finite() { fail Refusal.undefined }
  number
}

pub fn Quantity.contribution(self, source: Handle) -> F64 { @contributions.get(source) else 0.0 }

// The combined standard uncertainty.
pub fn Quantity.uncertainty(self) -> F64 { numbers.root_sum_square(@contributions.values()) }

// Whether this was made by subtracting a quantity from itself.
pub fn Quantity.is_self_difference(self) -> Bool {
  @recipe.get(@last_step) is some(:binary(:subtract, left, right)) and left == right
}

pub spec fn Quantity.is_exact_zero(self) -> Bool {
  @value == 0.0 and every _, contribution in @contributions { contribution == 0.0 }
}

pub fn Quantity.source(self, id: Handle) -> read Source {
  proved require @contributions.has(id)

  claim never panics

  some(:source(source)) = @recipe.get(id) else panic("each contribution has a source in the recipe")
  source
}

// **Zero.** A quantity minus itself is exactly zero, with zero uncertainty. Nothing calls this:
// it's here to be proved.
pub proof fn minus_itself_is_zero(id: Handle, quantity: Quantity) {
  require not quantity.recipe.has(id)

  claim not (combine(id, :subtract, quantity, quantity) fails _)
  claim if combine(id, :subtract, quantity, quantity) returns difference {
    difference.value == 0.0 and difference.uncertainty() == 0.0
  }
}
