// These compare each rule for an error with what really happens to the value when the operands are
// nudged.
const nudge = 1e-6

test "a binary operation's error is the change in its value" {
  operation = each(Binary.all)
  (left, right) = (each(-2.5, 0.0, 7.0), each(-3.0, 0.5))
  (left_error, right_error) = (each(0.0, 1.0, -2.0), each(0.0, 3.0))

  above = operation.value(left + nudge * left_error, right + nudge * right_error)
  below = operation.value(left - nudge * left_error, right - nudge * right_error)
  expect operation.error(left, right, left_error, right_error)
    .is_near((above - below) / (2.0 * nudge), 1e-6)
}

test "a function's error is the change in its value" {
  function = each(
    Unary.sqrt,
    Unary.exp,
    Unary.ln,
    Unary.power(-2),
    Unary.power(0),
    Unary.power(1),
    Unary.power(3),
  )
  (operand, error) = (each(0.5, 3.0), each(0.0, 1.0, -2.0))

  change = function.value(operand + nudge * error) - function.value(operand - nudge * error)
  expect function.error(operand, error).is_near(change / (2.0 * nudge), 1e-6)
}
