import math

// The square root of the sum of squares. It scales by the largest item first, since squaring a very
// small or very large number would give zero or infinity.
pub fn root_sum_square(items: [F64]) -> F64 {
  claim if items.all(item => item == 0.0) { result == 0.0 }

  var largest = 0.0
  for item in items {
    if item.abs() > largest { largest = item.abs() }
  }

  if largest == 0.0 { return 0.0 }
  largest * math.sum_of(items, item => (item / largest).powi(2)).sqrt()
}

expect root_sum_square([]) == 0.0
expect root_sum_square([3.0, -4.0]) == 5.0
expect root_sum_square([3e-200, 4e-200]).is_near(5e-200, 1e-214)
expect root_sum_square([3e200, 4e200]).is_near(5e200, 1e186)
