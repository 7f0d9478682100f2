// What kind of thing a quantity is, such as a mass or a density. Two units are compatible if they
// have the same dimension.
import ./refusal { Refusal }

const base_units: [Str; 7] = ["kg", "m", "s", "A", "K", "mol", "cd"]

pub type Exponent = Int where -99 <= it <= 99

// The exponent of each base unit.
pub data Dimension { exponents: [Exponent; 7] = [0; 7] }

pub const dimensionless: Dimension = Dimension {}

// Multiplies this by a power of `other`.
pub fn Dimension.times(self, other: Dimension, power: Exponent) -> Dimension {
  var product = dimensionless
  for base in 0..7 {
    product.exponents[base] =
      Exponent.of(@exponents[base] + other.exponents[base] * power) else fail Refusal.out_of_range
  }

  product
}

pub fn Dimension.sqrt(self) -> Dimension {
  var root = dimensionless
  for base, exponent in @exponents {
    if exponent % 2 != 0 { fail Refusal.incompatible_units }
    root.exponents[base] = exponent / 2
  }

  root
}

// Spells this in base units, as in kg*m/s^2.
pub fn Dimension.symbol(self) -> Text {
  var above = List<Text>(), below = ""
  for base, exponent in @exponents {
    factor: Text = if exponent.abs() == 1 {
      base_units[base]
    } else {
      "{base_units[base]}^{exponent.abs()}"
    }

    if exponent > 0 { above.push(factor) } else if exponent < 0 { below.add("/{factor}") }
  }

  if above.is_empty() { "1{below}" } else { above.join("*") + below }
}
