// Student's t distribution, which a value's error follows when its uncertainty comes from only a
// few readings.
import math { pi }
import random { Rng }

// The probability that an interval holds the true value.
pub type Coverage = F64 where 0.5 <= it <= 0.999, "must be 0.5 to 0.999"

// Draws a variate by Bailey's method, which is Box and Muller's with a heavier-tailed radius.
pub fn draw(edit rng: Rng, dof: F64) -> F64 {
  exponential = -2.0 * (1.0 - rng.float()).ln()
  (dof * (exponential / dof).expm1()).sqrt() * (pi * rng.float()).cos()
}

// The two-sided factor, to the nearest 0.01. With no `dof`, it's the normal distribution's.
pub fn factor(coverage: Coverage, dof: Int?) -> F64 {
  // `covered_by` would overflow far out in a thin tail, so the search stays near the answer.
  var limit = 1
  while covered_by(F64(limit), dof) <= coverage { limit *= 2 }

  hundredths =
    (100 * limit).partition_point(below => covered_by((F64(below) + 0.5) / 100.0, dof) <= coverage)
  F64(hundredths) / 100.0
}

// The probability of a variate between -k and k.
fn covered_by(k: F64, dof: Int?) -> F64 {
  degrees = F64(dof else return (k / 2.0.sqrt()).erf())
  (x, half) = (k * k / (degrees + k * k), degrees / 2.0)
  if x <= 0.5 {
    incomplete_beta(x, 0.5, half) / beta_with_half(half)
  } else {
    1.0 - incomplete_beta(degrees / (degrees + k * k), half, 0.5) / beta_with_half(half)
  }
}

// B(x; a, b), by the series in DLMF 8.17.8.
fn incomplete_beta(x: F64, a: F64, b: F64) -> F64 {
  var sum = 1.0, term = 1.0, n = 0.0
  while term > F64.epsilon() * sum {
    term *= x * (a + b + n) / (a + 1.0 + n)
    sum += term
    n += 1.0
  }

  (a * x.ln() + b * (-x).log1p()).exp() * sum / a
}

// B(a, ½). Where the gammas would overflow, their ratio comes from its asymptotic series.
fn beta_with_half(a: F64) -> F64 {
  if a <= 170.0 { return pi.sqrt() * a.gamma() / (a + 0.5).gamma() }
  (pi / a).sqrt() * (1.0 / (8.0 * a) - 1.0 / (192.0 * a.powi(3))).exp()
}
