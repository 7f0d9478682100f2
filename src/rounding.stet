// How far floating-point rounding may have moved a result, to first order. A simulation allows for
// that, or errors that cancel to exactly zero would seldom be confirmed.
import ./steps { Source, Step }
import ./trial { Trial }

// What the trials of one quantity have in common.
pub type Rounding {
  varies: List<Bool>,  // for each step, whether it has a source behind it
  pub readonly of_estimate: F64 = 0.0,
}

pub fn Rounding.new(trial: Trial) -> Rounding {
  var varies = List<Bool>(), values = List<F64>()
  for step in trial.steps {
    (has_source, value) = match step {
      :constant(constant) => (false, constant)
      :source(frozen) => {
        source: Source = frozen
        (true, source.value)
      }
      :unary(function, operand) => (varies[operand], function.value(values[operand]))
      :binary(operation, left, right) =>
        (varies[left] or varies[right], operation.value(values[left], values[right]))
    }

    varies.push(has_source)
    values.push(value)
  }

  var rounding = Rounding { varies }
  rounding.of_estimate = rounding.of_values(trial, values) else 0.0
  rounding
}

// The latest trial's own rounding. It's none if the result is infinitely sensitive to some step.
pub fn Rounding.of_trial(self, trial: Trial) -> F64? { @of_values(trial, trial.values) }

fn Rounding.of_values(self, trial: Trial, values: [F64]) -> F64? {
  var total = 0.0
  for at, weight in weigh_steps(trial, values) {
    // A constant is rounded in a trial just as it was in the estimate.
    if @varies[at] { total += step_rounding(trial.steps[at], values[at], weight) }
  }

  if total.is_finite() { total } else { none }
}

// Works back from the result, to find how far it moves when each step is off by the last bit of 1.
fn weigh_steps(trial: Trial, values: [F64]) -> List<F64> {
  var weights = List.filled(trial.steps.size, 0.0)
  weights[trial.result_at] = F64.epsilon()
  for at, step in reverse trial.steps {
    weight = weights[at]
    match step {
      :constant(_) | :source(_) => {}
      :unary(function, operand) => weights[operand] += function.error(values[operand], weight)
      :binary(operation, left, right) => {
        weights[left] += operation.error(values[left], values[right], weight, 0.0)
        weights[right] += operation.error(values[left], values[right], 0.0, weight)
      }
    }
  }

  weights
}

// Allows an error in the step's last bit, or one for each multiplication or division in a power.
fn step_rounding(step: Step<Int>, value: F64, weight: F64) -> F64 {
  // A value's last bit stops shrinking as it fades to zero, though a sum is then exact.
  size = max(value.abs(), F64.smallest_normal())
  match step {
    :unary(:power(exponent), _) =>
      weight.abs() * size * F64(if exponent < 0 { -exponent } else { max(exponent - 1, 1) })
    :unary(:exp, _) | :binary(:multiply | :divide, _, _) => weight.abs() * size
    else => (weight * value).abs()
  }
}
