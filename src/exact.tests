test "a sum is of the digits, and not of the floats" {
  expect sum(0.1, 0.2) == of(0.3)
  expect sum(293.25, -273.15) == of(20.1)
  expect sum(-273.15, 273.15) == of(0.0)
}

test "a sum matches one of whole numbers" (first: i32, second: i32, places: u8) {
  exponent = -Int(places)
  total = sum(F64.from_decimal(first, exponent), F64.from_decimal(second, exponent + 3))
  expected = F64.from_decimal(Int(first) + 1000 * Int(second), exponent)
  expect total.to_float() == expected and total.places() == of(expected).places()
}

test "a sum keeps every digit until it's made a float" {
  largest = F64.max_value()
  expect sum(largest, 5e-324).places() == 324
  expect sum(largest, 5e-324).to_float() == largest
  expect sum(0.0, 5e-324).to_float() == 5e-324
  expect sum(largest, largest).to_float() is none
}
