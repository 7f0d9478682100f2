import big { Integer }

test "a value is rounded to its uncertainty's place, with halves away from zero" {
  expect of(1.005, 0.0996, "g") == "(1.01 ± 0.10) g"
  expect of(-1.005, 0.1, "g") == "(-1.01 ± 0.10) g"
  expect of(1.0049999, 0.1, "g") == "(1.00 ± 0.10) g"
  expect of(9.9996, 0.012, "g") == "(10.000 ± 0.012) g"
  expect of(0.0005, 0.07, "g") == "(0.001 ± 0.070) g"
  expect of(7.5, 9.91, "g") == "(8 ± 10) g"
  expect of(123456.0, 1234.0, "Pa") == "(123500 ± 1300) Pa"
}

test "a value that rounds to zero has no sign, and one digit before the point" {
  expect of(-0.0004, 0.07, "g") == "(0.000 ± 0.070) g"
  expect of(-49.0, 1234.0, "g") == "(0 ± 1300) g"
  expect of(-0.0, 0.0, "g") == "(0 ± 0) g"
}

test "only an excess of under a billionth isn't rounded up" {
  expect of(0.0, 0.30000000000000004, "1") == "(0.00 ± 0.30)"
  expect of(0.0, 2.0000000019, "1") == "(0.0 ± 2.0)"
  expect of(0.0, 2.000000002, "1") == "(0.0 ± 2.1)"
  expect of(0.0, 0.9999999999999999, "1") == "(0.0 ± 1.0)"
}

test "with no uncertainty the value isn't rounded, and only the unit 1 is left off" {
  expect of(0.30000000000000004, 0.0, "%") == "(0.30000000000000004 ± 0) %"
  expect of(-1.5e-7, 0.0, "g/g") == "(-0.00000015 ± 0) g/g"
  expect of(1e21, 0.0, "1") == "(1000000000000000000000 ± 0)"
}

test "no size of number is written with an exponent" {
  expect of(1e308, 5e-324, "1") == "(1{"0".repeat(308)}.{"0".repeat(325)} ± 0.{"0".repeat(323)}50)"
  expect of(-5e-324, F64.max_value(), "1") == "(0 ± 18{"0".repeat(307)})"
}

// Reads a decimal exactly, as a whole number of 1e-400.
fn exactly(text: Str) -> Integer {
  (whole, fraction) = text.cut('.')
  Integer.parse_decimal(whole + (fraction else "").pad_end(400, '0'))
    else panic("can't read {text}")
}

type Digits = Int where 1 <= it <= 99_999_999_999_999_999
type Exponent = Int where -323 <= it <= 291

test "a statement's figures are those that exact arithmetic gives" (
  value_digits: Digits,
  value_exponent: Exponent,
  digits: Digits,
  exponent: Exponent,
) {
  expanded = F64.from_decimal(digits, exponent)
  check_statement(F64.from_decimal(value_digits, value_exponent), expanded)
  check_statement(F64.from_decimal(-value_digits, exponent), expanded)
}

// The statement's last place is 1e9 of the value's last digit, so a millionth of it is 1,000.
test "so are those of a value that's close to a half" (whole: u16, exponent: i8) {
  digits = Int(whole) * 1_000_000_000 + 500_000_000 - each(-1, 0, 1, 999, 1000, 1001)
  value = F64.from_decimal(each(1, -1) * digits, exponent)
  check_statement(value, F64.from_decimal(25, Int(exponent) + 9))
}

fn check_statement(value: F64, expanded: F64) {
  [shown_value, shown] = of(value, expanded, "1")
      .trim_chars(ascii_set("()"))
      .split_text(" ± ")
      .map(part => exactly(part))
    else panic("a statement has two numbers")

  place = Integer.from_int(10).pow(shown.decimal().size - 2)
  expect shown.div_rounded(place, :floor)?.mul(place) == shown

  // The value's size goes down by at most 0.499999 of that place, or up by less than 0.500001.
  size = if value < 0.0 { shown_value.mul_int(-1) } else { shown_value }
  expect size.div_rounded(place, :floor)?.mul(place) == size
  lost = exactly(value.abs().without_exponent()).sub(size).mul_int(1_000_000)
  expect lost.compare(place.mul_int(499_999)) <= 0 and lost.compare(place.mul_int(-500_001)) > 0

  actual = exactly(expanded.without_exponent())
  expect actual.sub(shown).mul_int(1_000_000_000).compare(shown) < 0
  expect shown.sub(actual).compare(place) < 0
}
