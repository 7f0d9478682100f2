// One trial of a simulation: it draws each source once, and repeats the whole calculation with no
// linear approximation.
import random { Rng }
import ./handles { Handle }
import ./quantity { Quantity }
import ./recipes { Recipe }
import ./refusal { Refusal }
import ./steps { Step }

// A quantity's recipe with its operands as positions, and each step's value in the latest trial.
pub type Trial {
  pub readonly steps: List<Step<Int>>,
  pub readonly values: List<F64>,
  pub readonly result_at: Int,
}
  claim @values.size == @steps.size and 0 <= @result_at < @steps.size
  claim every at, step in @steps {
    match step {
      :constant(_) | :source(_) => true
      :unary(_, operand) => 0 <= operand < at
      :binary(_, left, right) => 0 <= left < at and 0 <= right < at
    }
  }

// Whether `placed` is `step`, with each operand replaced by its position in the recipe.
spec fn is_placed(placed: Step<Int>, step: Step<Handle>, recipe: Recipe) -> Bool {
  match (placed, step) {
    (:constant(value), :constant(original)) => identical(value, original)
    (:source(source), :source(original)) => identical(source, original)
    (:unary(function, at), :unary(original, operand)) =>
      function == original and recipe.position(operand) == at
    (:binary(operation, left_at, right_at), :binary(original, left, right)) => operation == original
      and recipe.position(left) == left_at
      and recipe.position(right) == right_at
    else => false
  }
}

pub fn Trial.new(quantity: Quantity) -> Trial {
  // **Trials.** A trial has exactly the quantity's steps, and finds each one's operands.
  claim never panics
  claim result.steps.size == quantity.recipe.size
  claim every at, step in result.steps {
    is_placed(step, quantity.recipe.value_at(at), quantity.recipe)
  }

  claim quantity.recipe.position(quantity.last_step) == result.result_at

  recipe = quantity.recipe
  var steps = List<Step<Int>>()
  for at in 0..recipe.size {
    steps.push(match recipe.value_at(at) {
      :constant(value) => :constant(value)
      :source(source) => :source(source)
      :unary(function, operand) => :unary(function, position_of(recipe, operand))
      :binary(operation, left, right) =>
        :binary(operation, position_of(recipe, left), position_of(recipe, right))
    })
  }

  result_at = position_of(recipe, quantity.last_step)
  Trial { values: List.filled(steps.size, 0.0), steps, result_at }
}

fn position_of(recipe: Recipe, id: Handle) -> Int {
  recipe.position(id) else panic("a recipe has every step that it names")
}

// Fails if a step has no value, such as the root of a negative draw. Skipping that trial would
// quietly narrow the distribution that's being checked.
pub inline fn Trial.run(edit self, edit rng: Rng, uses_dof: Bool = false) -> F64 {
  // **Shared draws.** A step has one value in a trial, and every step that uses it gets that value.
  claim if succeeds {
    every at, step in @steps { is_worked_out(step, @values, at) }
  }

  claim if succeeds { result == @values[@result_at] }
  claim identical(@steps, old @steps) and @result_at == old @result_at

  for at, step in @steps {
    value = match step {
      :constant(constant) => constant
      :source(source) => source.draw(edit rng, uses_dof)
      :unary(function, operand) => function.value(@values[operand])
      :binary(operation, left, right) => operation.value(@values[left], @values[right])
    }

    if not value.is_finite() { fail Refusal.undefined_trial }
    @values[at] = value
  }

  @values[@result_at]
}

spec fn is_worked_out(step: Step<Int>, values: [F64], at: Int) -> Bool {
  match step {
    :constant(constant) => values[at] == constant
    :source(_) => true
    :unary(function, operand) => values[at] == function.value(values[operand])
    :binary(operation, left, right) => values[at] == operation.value(values[left], values[right])
  }
}
