// Averages repeated readings. They usually differ only in their last digits, where a float's
// rounding would show, so the sums are exact and are of the decimal digits that a bench wrote.
import big { Integer }
import ./exact { power_of_ten }

pub type Readings = List<F64> where it.size >= 2, "must have at least two numbers"

// Returns the mean, and its standard uncertainty s/√n.
pub fn average(readings: [exact.Number]) -> (F64, F64) {
  require readings.size >= 2

  var places = 0
  for reading in readings { places = max(places, reading.places()) }

  var sum = Integer.from_int(0), sum_of_squares = Integer.from_int(0)
  for reading in readings {
    whole = reading.scaled(places)
    sum = sum.add(whole)
    sum_of_squares = sum_of_squares.add(whole.mul(whole))
  }

  // s/√n is √((nΣx² − (Σx)²) / (n − 1)) / n. The root is taken with 64 bits after the point.
  count = readings.size
  scatter = sum_of_squares.mul_int(count).sub(sum.mul(sum))
  root = scatter.mul_int(count - 1).shl(2 * 64).magnitude.sqrt().to_integer()
  divisor = power_of_ten(places).mul_int(count)
  (quotient(sum, divisor), quotient(root, divisor.mul_int(count - 1).shl(64)))
}

fn quotient(dividend: Integer, divisor: Integer) -> F64 {
  dividend.divide_to_float(divisor) else panic("neither figure is larger than the largest reading")
}
