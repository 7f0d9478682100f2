// These compare each rule for an error with what really happens to the value when the operands are
// nudged.
const nudge = 1e-6

test "a binary operation's error is the change in its value" {
  operation = each(Binary.all)
  (left, right) = (each(-2.5, 0.0, 7.0), each(-3.0, 0.5))
  (left_error, right_error) = (each(0.0, 1.0, -2.0), each(0.0, 3.0))

  above = operation.value(left + nudge * left_error, right + nudge * right_error)
  below = operation.value(left - nudge * left_error, right - nudge * right_error)
  expect operation.error(left, right, left_error, right_error)
    .is_near((above - below) / (2.0 * nudge), 1e-6)
}

test "a function's error is the change in its value" {
  function = each(
    Unary.sqrt,
    Unary.exp,
    Unary.ln,
    Unary.power(-2),
    Unary.power(0),
    Unary.power(1),
    Unary.power(3),
  )
  (operand, error) = (each(0.5, 3.0), each(0.0, 1.0, -2.0))

  change = function.value(operand + nudge * error) - function.value(operand - nudge * error)
  expect function.error(operand, error).is_near(change / (2.0 * nudge), 1e-6)
}

// The tests below hold the same rules at any size, by how they treat an error of one part in 1,000.
const fraction = 0.001

pub fn any_size() -> F64 { 10.0.powi(20 * each(-14..=14)) }

// Whether the number, and that fraction of it, are well inside a float's range.
fn is_in_range(number: F64) -> Bool { 1e-300 < number.abs() < 1e300 }

test "a product or a quotient keeps each operand's relative error, at any size" {
  (operation, sign) = each((Binary.multiply, 1.0), (Binary.divide, -1.0))
  (left, right) = (any_size(), any_size())
  value = operation.value(left, right)
  if not is_in_range(value) { return }

  expect (operation.error(left, right, fraction * left, 0.0) / value).is_near(fraction, 1e-15)
  expect (operation.error(left, right, 0.0, fraction * right) / value).is_near(
    sign * fraction,
    1e-15,
  )
}

test "a power or a root scales a relative error by its exponent, at any size" {
  exponent = each(-14, -3, -2, -1, 1, 2, 3, 14)
  (function, scale) = each((Unary.power(exponent), F64(exponent)), (Unary.sqrt, 0.5))
  operand = any_size()
  value = function.value(operand)
  if not is_in_range(value) { return }

  expect (function.error(operand, fraction * operand) / value).is_near(scale * fraction, 1e-15)
}
