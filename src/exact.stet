// Exact arithmetic on the decimal digits that a float prints as, which are the ones that a bench
// wrote.
import big { Integer }

// The number `digits` × 10^`exponent`. It has no zeros at the end of its decimals.
pub type Number { digits: Integer, exponent: Int }

pub fn of(number: F64) -> Number {
  (digits, exponent) = number.decimal_digits() else panic("only a finite number has digits")
  Number { digits: Integer.from_int(digits), exponent }
}

pub fn sum(first: F64, second: F64) -> Number {
  (left, right) = (of(first), of(second))
  var places = max(left.places(), right.places())
  var digits = left.scaled(places).add(right.scaled(places))
  while places > 0
      and digits.div_rem_truncated(Integer.from_int(10)) is some(division)
      and division.remainder.is_zero() {
    digits = division.quotient
    places -= 1
  }

  Number { digits, exponent: -places }
}

// How many digits come after the point.
pub fn Number.places(self) -> Size { max(-@exponent, 0) }

// This number × 10^`places`.
pub fn Number.scaled(self, places: Size) -> Integer {
  require places >= @places()

  power_of_ten(@exponent + places).mul(@digits)
}

// Returns the nearest float, or none if that's infinite.
pub fn Number.to_float(self) -> F64? { @scaled(@places()).divide_to_float(power_of_ten(@places())) }

pub fn power_of_ten(exponent: Size) -> Integer { Integer.from_int(10).pow(exponent) }
