// The steps that a quantity is calculated by, and what each does to a value, an error and a unit.
import random { Rng }
import ./dimension { Dimension, Exponent, dimensionless }
import ./refusal { Refusal }
import ./student

// Where errors cancel, what's left is taken for rounding if they're over this many times its size.
pub const trace_ratio = 1e12

pub type Label = Text where it.size <= 200

// Degrees of freedom, which say how well an uncertainty is itself known.
pub type Dof = F64 where it >= 1.0, "must be at least 1"

pub type Distribution = normal | rectangular | triangular

// Draws an error with a mean of 0 and a standard deviation of 1.
inline fn Distribution.draw(self, edit rng: Rng) -> F64 {
  match self {
    :normal => rng.normal()
    :rectangular => 12.0.sqrt() * (rng.float() - 0.5)
    :triangular => 6.0.sqrt() * (rng.float() + rng.float() - 1.0)
  }
}

// An original source of error. `uncertainty` is its standard deviation.
pub data Source {
  value: F64,
  uncertainty: F64,
  distribution: Distribution = :normal,
  label: Label = "",
  dof: Dof? = none,  // none if it's infinite
}

pub inline fn Source.draw(self, edit rng: Rng, uses_dof: Bool) -> F64 {
  if uses_dof and @distribution is :normal and @dof is some(dof) {
    return @value + @uncertainty * student.draw(edit rng, dof)
  }

  @value + @uncertainty * @distribution.draw(edit rng)
}

// An `Operand` names an earlier step.
pub type Step<Operand> =
  | constant(F64)
  | source(Frozen<Source>)
  | unary(Unary, Operand)
  | binary(Binary, Operand, Operand)

pub type Binary = add | subtract | multiply | divide

pub fn Binary.value(self, left: F64, right: F64) -> F64 {
  match self {
    :add => left + right
    :subtract => left - right
    :multiply => left * right
    :divide => left / right
  }
}

// How far the result moves, to first order, when each operand is off by its error.
pub fn Binary.error(self, left: F64, right: F64, left_error: F64, right_error: F64) -> F64 {
  match self {
    :add => left_error + right_error
    :subtract => left_error - right_error
    :multiply => left_error * right + left * right_error
    :divide => (left_error - left / right * right_error) / right  // This is exactly 0 for x / x.
  }
}

// A source's contribution to the result. It's `error`, but without the trace that rounding leaves
// when what the two operands bring cancels.
pub fn Binary.contribution(self, left: F64, right: F64, left_error: F64, right_error: F64) -> F64 {
  claim result == 0.0 or identical(result, @error(left, right, left_error, right_error))
  claim if self is :add and result.is_finite() {
    result == without_trace(left_error + right_error, left_error, right_error)
  }

  claim if self is :subtract and result.is_finite() {
    result == without_trace(left_error - right_error, left_error, right_error)
  }

  claim if self is :subtract and left_error == right_error and left_error.is_finite() {
    result == 0.0
  }

  total = @error(left, right, left_error, right_error)
  from_left = @error(left, right, left_error, 0.0)
  from_right = @error(left, right, 0.0, right_error)
  if is_trace_of(total, from_left) and is_trace_of(total, from_right) { 0.0 } else { total }
}

fn is_trace_of(remainder: F64, whole: F64) -> Bool { remainder.abs() * trace_ratio < whole.abs() }

// The total, or exactly 0 if that's under a trillionth of each of its parts.
pub spec fn without_trace(total: F64, first: F64, second: F64) -> F64 {
  opaque
  if total.abs() * 1e12 < first.abs() and total.abs() * 1e12 < second.abs() { 0.0 } else { total }
}

pub fn Binary.dimension(self, left: Dimension, right: Dimension) -> Dimension {
  match self {
    :add | :subtract => if left == right { left } else { fail Refusal.incompatible_units }
    :multiply => left.times(right, 1)
    :divide => left.times(right, -1)
  }
}

pub type Unary = power(Exponent) | sqrt | exp | ln

pub fn Unary.value(self, operand: F64) -> F64 {
  match self {
    :power(exponent) => operand.powi(exponent)
    :sqrt => operand.sqrt()
    :exp => operand.exp()
    :ln => operand.ln()
  }
}

// How far the result moves, to first order, when the operand is off by `error`.
pub fn Unary.error(self, operand: F64, error: F64) -> F64 {
  match self {
    :power(0) => 0.0
    // A still lower power of the operand could fade to zero or overflow, where the answer doesn't.
    :power(exponent) if exponent < 0 => @value(operand) * (F64(exponent) * (error / operand))
    :power(exponent) => F64(exponent) * operand.powi(exponent - 1) * error
    :sqrt => error / (2.0 * operand.sqrt())
    :exp => operand.exp() * error
    :ln => error / operand
  }
}

pub fn Unary.dimension(self, operand: Dimension) -> Dimension {
  match self {
    :power(exponent) => dimensionless.times(operand, exponent)
    :sqrt => operand.sqrt()
    :exp | :ln => if operand == dimensionless { operand } else { fail Refusal.incompatible_units }
  }
}
