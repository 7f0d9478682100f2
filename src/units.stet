// Units, as clients write them. Numbers are converted to SI base units on the way in and back on
// the way out, so the arithmetic only has to know dimensions.
import ./celsius { Scale }
import ./dimension { Dimension, Exponent, dimensionless }
import ./handles { Handle }
import ./quantity { Quantity }
import ./refusal { Refusal }
import ./steps { Binary }

// One of this unit is `factor` × 10^`decades` base units. The power of ten is kept apart so that a
// prefix only moves the decimal point, and 100.00012 g reads back with the same digits.
pub type Unit {
  pub readonly dimension: Dimension,
  decades: Int = 0,
  factor: F64 = 1.0,
  pub readonly scale: Scale = :absolute,
}

fn define(exponents: [Exponent; 7], decades: Int = 0, factor: F64 = 1.0) -> Unit {
  Unit { dimension: Dimension { exponents }, decades, factor }
}

// The exponents are those of kg, m, s, A, K, mol and cd.
const mass: [Exponent; 7] = [1, 0, 0, 0, 0, 0, 0]
const time: [Exponent; 7] = [0, 0, 1, 0, 0, 0, 0]
const temperature: [Exponent; 7] = [0, 0, 0, 0, 1, 0, 0]
const pressure: [Exponent; 7] = [1, -1, -2, 0, 0, 0, 0]

// This unit stands alone, since its scale has no meaning in a product or with a prefix.
const degree_celsius: Unit = Unit { ..define(temperature), scale: :celsius }

// The units that may have a prefix.
table metric_unit(symbol: Str) -> Unit? {
  "g"   => define(mass, -3)
  "m"   => define([0, 1, 0, 0, 0, 0, 0])
  "s"   => define(time)
  "A"   => define([0, 0, 0, 1, 0, 0, 0])
  "K"   => define(temperature)
  "mol" => define([0, 0, 0, 0, 0, 1, 0])
  "cd"  => define([0, 0, 0, 0, 0, 0, 1])
  "L"   => define([0, 3, 0, 0, 0, 0, 0], -3)
  "Hz"  => define([0, 0, -1, 0, 0, 0, 0])
  "N"   => define([1, 1, -2, 0, 0, 0, 0])
  "Pa"  => define(pressure)
  "bar" => define(pressure, 5)
  "J"   => define([1, 2, -2, 0, 0, 0, 0])
  "W"   => define([1, 2, -3, 0, 0, 0, 0])
  "V"   => define([1, 2, -3, -1, 0, 0, 0])
  "ohm" => define([1, 2, -3, -2, 0, 0, 0])
  else  => none
}

table other_unit(symbol: Str) -> Unit? {
  "1"   => define([0; 7])
  "%"   => define([0; 7], -2)
  "ppm" => define([0; 7], -6)
  "t"   => define(mass, 3)
  "ct"  => define(mass, -4, 2.0)
  "lb"  => define(mass, 0, 0.45359237)
  "oz"  => define(mass, 0, 0.028349523125)
  "ozt" => define(mass, 0, 0.0311034768)
  "min" => define(time, 0, 60.0)
  "h"   => define(time, 0, 3600.0)
  else  => none
}

// Micro can be a u, the micro sign or the Greek letter.
const prefixes: List<(Text, Int)> = [
  ("p", -12),
  ("n", -9),
  ("u", -6),
  ("µ", -6),
  ("μ", -6),
  ("m", -3),
  ("c", -2),
  ("d", -1),
  ("h", 2),
  ("k", 3),
  ("M", 6),
  ("G", 9),
]

fn look_up(symbol: Str) -> Unit? {
  if (metric_unit(symbol) else other_unit(symbol)) is some(unit) { return unit }
  for (prefix, decades) in prefixes {
    if symbol.strip_prefix(prefix) is some(rest) and metric_unit(rest) is some(unit) {
      return Unit { ..unit, decades: unit.decades + decades }
    }
  }

  none
}

// Reads a unit such as kg*m/s^2. A * after a / is refused, since people read a/b*c both ways.
pub fn parse(text: Str) -> Unit {
  if text is "degC" | "°C" { return degree_celsius }

  var unit = Unit { dimension: dimensionless }
  (above, below) = text.cut('/')
  for term in above.split('*') { unit.multiply_by(term, 1) }
  if below is some(divisors) {
    for term in divisors.split('/') { unit.multiply_by(term, -1) }
  }

  unit
}

// `term` is a symbol with an optional exponent, such as cm^3. A `sign` of -1 divides by it.
fn Unit.multiply_by(edit self, term: Str, sign: Int) {
  require sign == 1 or sign == -1

  (symbol, written) = term.cut('^')
  other = look_up(symbol) else fail Refusal.unknown_unit
  exponent = (written else "1").to_int() else fail Refusal.unknown_unit
  power = sign * (Exponent.of(exponent) else fail Refusal.out_of_range)

  @dimension = @dimension.times(other.dimension, power)
  @decades += other.decades * power
  @factor = check_range(@factor * other.factor.powi(power))
}

// Returns the symbol and the unit to report a quantity in, which is its base unit by default.
pub fn for_report(quantity: Quantity, requested: Text?) -> (Text, Unit) {
  symbol = requested else quantity.dimension.symbol()
  unit = parse(symbol)
  if unit.dimension != quantity.dimension { fail Refusal.incompatible_units }

  scale = unit.scale.for_report(quantity.celsius_rise, quantity.is_self_difference())
  (symbol, Unit { ..unit, scale })
}

pub fn Unit.value_to_base(self, reading: F64) -> F64 { @to_base(@scale.to_absolute(reading)) }

pub fn Unit.value_from_base(self, value: F64) -> F64 { @scale.from_absolute(@from_base(value)) }

// This and `from_base` don't shift the number, as an uncertainty or a contribution needs.
pub fn Unit.to_base(self, number: F64) -> F64 {
  if number == 0.0 { return 0.0 }
  move_point(check_range(number * @factor), @decades)
}

pub fn Unit.from_base(self, number: F64) -> F64 {
  if number == 0.0 { return 0.0 }
  move_point(check_range(number / @factor), -@decades)
}

fn move_point(number: F64, decades: Int) -> F64 {
  (digits, exponent) = number.decimal_digits() else panic("the number was checked to be finite")
  check_range(F64.from_decimal(digits, exponent + decades))
}

// Refuses a product of nonzero numbers that has overflowed or vanished.
pub fn check_range(product: F64) -> F64 {
  if product == 0.0 or not product.is_finite() { fail Refusal.out_of_range }
  product
}

// The rest is only for proofs, and none of it runs.

pub spec fn is_celsius(symbol: Str) -> Bool { symbol == "degC" or symbol == "°C" }

pub spec fn is_celsius_reading(quantity: Quantity) -> Bool {
  quantity.dimension == degree_celsius.dimension
    and quantity.celsius_rise is some(rise)
    and rise == 1.0
}

// **Temperatures.** Neither the sum nor the difference of two readings in degC is reported in degC.
pub proof fn refuses_two_readings(
  id: Handle,
  operation: Binary,
  left: Quantity,
  right: Quantity,
  symbol: Text,
) {
  require is_celsius_reading(left), is_celsius_reading(right), is_celsius(symbol)
  require operation is :add or (operation is :subtract and left.last_step != right.last_step)
  require not left.recipe.has(id), not right.recipe.has(id)

  claim if quantity.combine(id, operation, left, right) returns combined {
    for_report(combined, symbol) fails :not_a_temperature
  }
}
