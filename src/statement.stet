// The line on a certificate, such as "(100.000250 ± 0.000051) g". It rounds the digits that a
// number prints as, so 1.005 is a half even though its float is a little less.

pub fn of(value: F64, expanded: F64, unit: Str) -> Text {
  require value.is_finite(), expanded.is_finite(), expanded >= 0.0

  exact = Figure.of(value)
  suffix: Text = if unit == "1" { "" } else { " {unit}" }
  if expanded == 0.0 { return "({exact.written_to(exact.exponent)} ± 0){suffix}" }

  uncertainty = Figure.of(expanded).round_up()
  place = uncertainty.exponent
  "({exact.round_to(place).written_to(place)} ± {uncertainty.written_to(place)}){suffix}"
}

// The number `digits` × 10^`exponent`. A float has at most 17 digits.
type Figure { digits: Int, exponent: Int }

// How many times 10^`place` goes into this.
spec fn Figure.in_units(self, place: Int) -> Int { @digits * 10.power(@exponent - place) }

fn Figure.of(number: F64) -> Figure {
  (digits, exponent) = number.decimal_digits() else panic("the number is finite")
  Figure { digits, exponent }
}

// Rounds up to two significant digits, ignoring an excess of under one part in a billion.
fn Figure.round_up(self) -> Figure {
  require @digits > 0

  claim 10 <= result.digits <= 99 and result.exponent >= @exponent - 1

  // **Statements.** It never falls short by as much as a billionth, or adds as much as its last
  // digit.
  claim 1_000_000_000 * (@in_units(@exponent - 1) - result.in_units(@exponent - 1))
    < result.in_units(@exponent - 1)
  claim result.in_units(@exponent - 1) - @in_units(@exponent - 1)
    < 10.power(result.exponent - @exponent + 1)

  // `step` is one in the second digit, which there has to be.
  padded = 10 * @digits
  var step = 1, exponent = @exponent - 1
  while padded / step >= 100 {
    invariant exponent >= @exponent - 1 and step == 10.power(exponent - @exponent + 1)

    step *= 10
    exponent += 1
  }

  (leading, excess) = (padded / step, padded % step)
  is_negligible = excess < (leading * step).ceil_div(1_000_000_000)
  digits = if is_negligible { leading } else { leading + 1 }
  if digits == 100 {
    Figure { digits: 10, exponent: exponent + 1 }
  } else {
    Figure { digits, exponent }
  }
}

// Rounds to a multiple of 10^`place`, with halves away from zero. A calculation can leave a half a
// little short, so the size is first rounded up to a millionth of that place.
fn Figure.round_to(self, place: Int) -> Figure {
  // **Halves.** Its size goes down by at most 0.499999 of that place, or up by less than 0.500001.
  claim if @exponent < place {
    result.exponent == place
      and -500_001 * 10.power(place - @exponent)
        < 1_000_000 * (@digits.abs() - result.digits.abs() * 10.power(place - @exponent))
        <= 499_999 * 10.power(place - @exponent)
  }

  claim if @exponent >= place { result == self }

  if @exponent >= place { return self }

  var millionths = 1_000_000 * i128(@digits.abs())
  for dropped in 0..place - @exponent {
    invariant (millionths - 1) * 10.power(dropped)
      < 1_000_000 * @digits.abs()
      <= millionths * 10.power(dropped)

    millionths = (millionths + 9) / 10
  }

  Figure { digits: @digits.sign() * Int((millionths + 500_000) / 1_000_000), exponent: place }
}

// Writes every digit down to 10^`place`, with no exponent.
fn Figure.written_to(self, place: Int) -> Text {
  require place <= @exponent

  decimals = max(-place, 0)
  zeros = if @digits == 0 { 0 } else { @exponent + decimals }
  var text = "{@digits.abs()}{"0".repeat(zeros)}".pad_start(decimals + 1, '0')
  if decimals > 0 { text.insert(text.size - decimals, ".") }
  if @digits < 0 { "-{text}" } else { text }
}
