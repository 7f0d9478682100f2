// A result's allowance is how far floating-point rounding may have moved it, to first order.
// Without one, a simulation would seldom confirm errors that cancel to exactly zero.
import ./steps { Source, Step, Unary, trace_ratio }
import ./trial { Trial }

// The steps that vary have to be this many times the size of what's allowed for constants, or large
// constants that cancel could excuse any result. It follows `trace_ratio` because only a trace
// needs excusing: the estimate drops one while the trials still show it, but it counts any larger
// remainder as uncertainty.
const constant_rounding_ratio = trace_ratio

// What's needed to work out the allowance of any trial of one quantity.
pub type Rounding {
  varies: List<Bool>,  // for each step, whether it has a source behind it
  estimate_weights: List<F64>,
  estimate_allowance: F64,
}

pub fn Rounding.new(trial: Trial) -> Rounding {
  var varies = List<Bool>(), values = List<F64>()
  for step in trial.steps {
    (has_source, value) = match step {
      :constant(constant) => (false, constant)
      :source(frozen) => {
        source: Source = frozen
        (true, source.value)
      }
      :unary(function, operand) => (varies[operand], function.value(values[operand]))
      :binary(operation, left, right) =>
        (varies[left] or varies[right], operation.value(values[left], values[right]))
    }

    varies.push(has_source)
    values.push(value)
  }

  estimate_weights = weigh_steps(trial, varies, values)
  var total = 0.0
  for at, weight in estimate_weights {
    if varies[at] { total += step_rounding(trial.steps[at], values[at], weight) }
  }

  Rounding {
    varies,
    estimate_weights,
    estimate_allowance: if total.is_finite() { total } else { 0.0 },
  }
}

// Whether the latest trial is `distance` out for some other reason than rounding. A step is rounded
// by about half of what it's allowed, so the larger allowance covers the trial and the estimate.
pub inline fn Rounding.cannot_explain(self, trial: Trial, distance: F64) -> Bool {
  distance > @estimate_allowance and distance > (@trial_allowance(trial) else 0.0)
}

// The latest trial's allowance. It's none if the result is infinitely sensitive to some step.
pub fn Rounding.trial_allowance(self, trial: Trial) -> F64? {
  var total = 0.0, from_constants = 0.0
  for at, weight in weigh_steps(trial, @varies, trial.values) {
    if @varies[at] {
      total += step_rounding(trial.steps[at], trial.values[at], weight)
    } else {
      // A constant is rounded just as it was in the estimate, so only a change in its weight shows.
      change = weight - @estimate_weights[at]
      if change.is_finite() {
        from_constants += step_rounding(trial.steps[at], trial.values[at], change)
      }
    }
  }

  // An allowance is the last bit of its steps, so dividing by epsilon gives their size.
  total += min(
    from_constants,
    max(total, @estimate_allowance) / (F64.epsilon() * constant_rounding_ratio),
  )
  if total.is_finite() { total } else { none }
}

// Works back from the result, to find how far it moves when each step is off by the last bit of 1.
fn weigh_steps(trial: Trial, varies: [Bool], values: [F64]) -> List<F64> {
  var weights = List.filled(trial.steps.size, 0.0)
  weights[trial.result_at] = F64.epsilon()
  for at, step in reverse trial.steps {
    weight = weights[at]
    match step {
      :constant(_) | :source(_) => {}
      :unary(:power(exponent), operand) => weights[operand] += Unary.power(exponent)
        .error(factor_at(trial, varies, values, operand), weight)
      :binary(:multiply, left, right) => {
        weights[left] += weight * factor_at(trial, varies, values, right)
        weights[right] += weight * factor_at(trial, varies, values, left)
      }
      :unary(function, operand) => weights[operand] += function.error(values[operand], weight)
      :binary(operation, left, right) => {
        weights[left] += operation.error(values[left], values[right], weight, 0.0)
        weights[right] += operation.error(values[left], values[right], 0.0, weight)
      }
    }
  }

  weights
}

// A difference that came out as 0 may have lost its operands' last bit. It's taken to be that, or
// its square would seem not to depend on it.
fn factor_at(trial: Trial, varies: [Bool], values: [F64], at: Int) -> F64 {
  if values[at] == 0.0
      and varies[at]
      and trial.steps[at] is :binary(:add | :subtract, left, right)
      and left != right {
    return F64.epsilon() * values[left]
  }

  values[at]
}

// Allows an error in the step's last bit, or one for each multiplication or division in a power.
fn step_rounding(step: Step<Int>, value: F64, weight: F64) -> F64 {
  // A value's last bit stops shrinking as it fades to zero, though a sum is then exact.
  size = max(value.abs(), F64.smallest_normal())
  match step {
    :unary(:power(exponent), _) =>
      weight.abs() * size * F64(if exponent < 0 { -exponent } else { max(exponent - 1, 1) })
    :unary(:exp, _) | :binary(:multiply | :divide, _, _) => weight.abs() * size
    else => (weight * value).abs()
  }
}
