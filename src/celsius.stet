// The rules for degC, the one unit whose zero isn't its base unit's. All arithmetic is in kelvin,
// so a reading is shifted on the way in, and a result is shifted back if it's still a temperature.
import ./exact
import ./refusal { Refusal }
import ./steps { Binary, Unary }

const zero_in_kelvin = 273.15

// Where a unit's zero is. Every unit but degC is absolute.
pub type Scale = absolute | celsius

// Every reading comes in by this rule. It works on decimal digits, so that 20.1 degC reads back as
// 20.1. Only one in degC can be too cold, since one in kelvin may be a negative correction.
pub fn Scale.to_absolute_exactly(self, reading: F64) -> exact.Number {
  match self {
    :absolute => exact.of(reading)
    :celsius if reading < -zero_in_kelvin => fail Refusal.out_of_range
    :celsius => exact.sum(reading, zero_in_kelvin)
  }
}

pub fn Scale.to_absolute(self, reading: F64) -> F64 {
  if self is :absolute { reading } else { nearest_float(@to_absolute_exactly(reading)) }
}

pub fn Scale.from_absolute(self, value: F64) -> F64 {
  if self is :absolute { value } else { nearest_float(exact.sum(value, -zero_in_kelvin)) }
}

fn nearest_float(shifted: exact.Number) -> F64 {
  shifted.to_float() else panic("the shift is too small to overflow a float")
}

// How far a quantity would rise, to first order, if every degC reading behind it rose by a degree.
// It's none if there's no such reading. It may not be finite, since it never refuses arithmetic.
pub type Rise = F64?

pub fn rise_of_reading(scale: Scale) -> Rise {
  if scale is :celsius { 1.0 } else { none }
}

pub fn rise_of_binary(
  operation: Binary,
  left: F64,
  right: F64,
  left_rise: Rise,
  right_rise: Rise,
) -> Rise {
  if left_rise is none and right_rise is none { return none }
  operation.error(left, right, left_rise else 0.0, right_rise else 0.0)
}

pub fn rise_of_unary(function: Unary, operand: F64, operand_rise: Rise) -> Rise {
  rise = try operand_rise

  // If the operand doesn't move then nor does the result, even at the root of an exact zero.
  if rise == 0.0 { 0.0 } else { function.error(operand, rise) }
}

// The scale that a quantity is reported on, when this one is asked for.
pub fn Scale.for_report(self, rise: Rise, is_self_difference: Bool) -> Scale {
  // A quantity minus itself has to be zero, and a shift would make it -273.15 degC.
  if self is :absolute or is_self_difference { return :absolute }
  if not is_temperature(rise) { fail Refusal.not_a_temperature }
  :celsius
}

// Each reading in degC was shifted, and a report undoes just one shift. That suits a result that
// rises as its readings do, but not their sum or their difference.
fn is_temperature(rise: Rise) -> Bool {
  degrees = rise else return true
  0.5 < degrees < 1.5
}
