// One trial of a simulation: it draws each source once, and repeats the whole calculation with no
// linear approximation.
import random { Rng }
import ./handles { Handle }
import ./quantity { Quantity }
import ./refusal { Refusal }
import ./steps { Step }

// A quantity's recipe with its operands as positions, and each step's value in the latest trial.
pub type Trial { steps: List<Step<Int>>, values: List<F64>, result_at: Int }

pub fn Trial.new(quantity: Quantity) -> Trial {
  var positions = Map<Handle, Int>(), steps = List<Step<Int>>()
  for id, step in quantity.recipe {
    positions[id] = steps.size
    steps.push(match step {
      :constant(value) => :constant(value)
      :source(source) => :source(source)
      :unary(function, operand) => :unary(function, positions[operand])
      :binary(operation, left, right) => :binary(operation, positions[left], positions[right])
    })
  }

  Trial { values: List.filled(steps.size, 0.0), steps, result_at: positions[quantity.last_step] }
}

// Fails if a step has no value, such as the root of a negative draw. Skipping that trial would
// quietly narrow the distribution that's being checked.
pub fn Trial.run(edit self, edit rng: Rng) -> F64 {
  for at, step in @steps {
    value = match step {
      :constant(constant) => constant
      :source(source) => source.draw(edit rng)
      :unary(function, operand) => function.value(@values[operand])
      :binary(operation, left, right) => operation.value(@values[left], @values[right])
    }

    if not value.is_finite() { fail Refusal.undefined_trial }
    @values[at] = value
  }

  @values[@result_at]
}

// How far floating-point rounding may have moved the latest result, to first order. It works back
// from the result to find how much each step matters, and allows each an error in its last bit.
// Returns none if the result is infinitely sensitive to some step.
pub fn Trial.rounding(self) -> F64? {
  varies = @varying_steps()
  var weights = List.filled(@steps.size, 0.0), total = 0.0
  weights[@result_at] = F64.epsilon()
  for at, step in reverse @steps {
    if not varies[at] { continue }  // It's rounded just as it was in the estimate.

    weight = weights[at]
    total += (weight * @values[at]).abs()
    match step {
      :constant(_) | :source(_) => {}
      :unary(function, operand) => weights[operand] += function.error(@values[operand], weight)
      :binary(operation, left, right) => {
        weights[left] += operation.error(@values[left], @values[right], weight, 0.0)
        weights[right] += operation.error(@values[left], @values[right], 0.0, weight)
      }
    }
  }

  if total.is_finite() { total } else { none }
}

// For each step, whether it has a source behind it.
fn Trial.varying_steps(self) -> List<Bool> {
  var varies = List<Bool>()
  for step in @steps {
    varies.push(match step {
      :constant(_) => false
      :source(_) => true
      :unary(_, operand) => varies[operand]
      :binary(_, left, right) => varies[left] or varies[right]
    })
  }

  varies
}
