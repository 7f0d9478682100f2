// The allowance for rounding: its size, what it has to excuse, and what it mustn't.
import random
import ./build { apply, combine, measure }
import ./handles { Handles }
import ./quantity { Quantity }
import ./simulation { sample }

with Handles = handles.Counter.new()

// The allowance for rounding in one trial, as a multiple of the last bit of 1.
fn allowance_of(subject: Quantity) -> F64? {
  var one = Trial.new(subject), rng = random.new(1)
  _ = one.run(edit rng)
  (try Rounding.new(one).trial_allowance(one)) / F64.epsilon()
}

test "each step is allowed an error in its last bit, scaled by its effect on the result" {
  // These are too certain for a draw to change them.
  (x, y) = (measure(16.0, 1e-30), measure(2.0, 1e-30))
  expect allowance_of(x) == 16.0
  expect allowance_of(combine(:subtract, x, y)) == 16.0 + 2.0 + 14.0
  expect allowance_of(combine(:subtract, x, x)) == 0.0
  expect allowance_of(combine(:multiply, x, y)) == 3.0 * 32.0
  expect allowance_of(combine(:divide, x, y)) == 3.0 * 8.0
  expect allowance_of(apply(:sqrt, x)) == 2.0 + 4.0
}

// Errors that cancel agree.

test "rounding isn't taken for disagreement when every error cancels" {
  size = each(0.0, 0.1, 1e6)
  (x, y) = (measure(size, 0.001), measure(size, 0.003))
  report = sample(combine(:subtract, combine(:subtract, combine(:add, x, y), x), y), 10_000)
  expect report.uncertainty > 0.0 and report.agrees
}

test "rounding is allowed for even if the steps that cancel vary widely between trials" {
  wide = apply(each(Unary.exp, Unary.power(2), Unary.power(4)), measure(0.0, 1.0))
  small = measure(0.0, 0.001)
  canceled = combine(:subtract, combine(:subtract, combine(:add, wide, small), wide), small)
  report = sample(canceled, 10_000, each(0..20))
  expect report.uncertainty > 0.0 and report.agrees
}

test "the root of an exact zero doesn't take away the allowance for rounding" {
  (x, y) = (measure(0.1, 0.001), measure(0.1, 0.003))
  canceled = combine(:subtract, combine(:subtract, combine(:add, x, y), x), y)
  expect sample(combine(:add, canceled, apply(:sqrt, measure(0.0, 0.0))), 10_000).agrees
}

test "errors that cancel agree with no coverage, even if rare trials round far worse" {
  (x, y) = (measure(1.0, 1e-9), measure(0.1, 0.5))
  one = combine(:divide, combine(:subtract, combine(:add, x, y), x), y)
  report = sample(one, 10_000, each(0..10))
  expect report.uncertainty > 0.0 and report.agrees
}

test "every trial is covered when every error cancels, however heavy the tails" {
  (size, dof) = (each(0.0, 0.1, 1e6), each(1.0, 1000.0))
  (x, y) = (measure(size, 0.1, dof: dof), measure(2.0 * size, 0.1, dof: dof))
  canceled = combine(:subtract, combine(:subtract, combine(:add, x, y), x), y)
  report = sample(canceled, 20_000, coverage: 0.999)
  expect report.uncertainty > 0.0 and report.expanded == 0.0
  expect report.covered == 1.0 and report.agrees
}

test "every trial is covered when high powers cancel, even as they fade to zero" {
  x = each(measure(1.0, 0.5), measure(0.0, 0.001))
  product = combine(:multiply, apply(:power(49), x), apply(:power(50), x))
  report = sample(combine(:subtract, apply(:power(99), x), product), 20_000, coverage: 0.6827)
  expect report.uncertainty > 0.0 and report.covered == 1.0
}

// One draw of `small` in twenty is lost altogether in the sum.
test "errors agree if they cancel in the square of a difference that was rounded to zero" {
  (large, small) = (measure(1e6, 0.5), measure(0.0, 1e-9))
  square = apply(:power(2), combine(:subtract, combine(:add, large, small), large))
  report = sample(combine(:subtract, square, apply(:power(2), small)), 10_000, coverage: 0.999)
  expect report.uncertainty > 0.0 and report.covered == 1.0
}

// `subject` × (`large` + 0.1 − `large`) − `subject` × 0.1
fn tenth_less_tenth(subject: Quantity, large: F64) -> Quantity {
  tenth = combine(:subtract, measure(large + 0.1, 0.0), measure(large, 0.0))
  combine(
    :subtract,
    combine(:multiply, subject, tenth),
    combine(:multiply, subject, measure(0.1, 0.0)),
  )
}

test "errors agree if they cancel but for the rounding of a constant" {
  subject = each(measure(0.0, 1.0), apply(:exp, measure(0.0, 40.0)))
  report = sample(tenth_less_tenth(subject, each(1.0, 1000.0)), 10_000, coverage: 0.999)
  expect report.uncertainty > 0.0 and report.covered == 1.0
}

// A real disagreement isn't excused.

test "a disagreement only a little larger than rounding is noticed" {
  // The square's spread is 1.4e-14 of `size`, which is about sixty of its last bits.
  size = each(1e-30, 1.0, 1e30)
  (large, square) = (measure(size, size / 1e3), apply(:power(2), measure(0.0, 1e-7 * size.sqrt())))
  expect not sample(combine(:subtract, combine(:add, large, square), large), 10_000).agrees
}

test "large constants that cancel don't excuse a disagreement" {
  nothing = combine(:subtract, measure(1e20, 0.0), measure(1e20, 0.0))
  expect not sample(combine(:add, apply(:power(2), measure(0.0, 1.0)), nothing), 10_000).agrees
}

test "a factor made from large constants doesn't excuse a miss" {
  nothing = combine(:subtract, measure(1e20, 0.0), measure(1e20, 0.0))
  (skewed, one) = (apply(:exp, measure(0.0, 40.0)), combine(:add, nothing, measure(1.0, 0.0)))
  expect sample(combine(:multiply, skewed, one), 10_000, coverage: 0.6827)
    == sample(skewed, 10_000, coverage: 0.6827)
}

// The kilograms differ by 1 ± 1.4 µg, so now and then a trial divides by almost nothing.
test "one trial's large rounding doesn't excuse a spread that's hundreds of times the estimate's" {
  difference = combine(:subtract, measure(1.000000001, 1e-9), measure(1.0, 1e-9))
  ratio = combine(:divide, measure(1e-6, 1e-10), difference)
  report = sample(ratio, 1_000_000, 46)
  expect report.uncertainty > 400.0 * ratio.uncertainty()
  expect not report.agrees
}

// Each trial resolves the difference to a few thousandths of its uncertainty or better, so rounding
// can only decide a verdict that's close.
test "a verdict follows from the reported figures, however large the readings" {
  size = each(1.0, 1e13)
  compared = combine(:subtract, measure(size, 1.0), measure(size, 1.0))
  difference = combine(:add, compared, measure(each(1.0, 100.0), 0.1))
  subject = apply(:power(each(-2, -1, 2)), difference)

  report = sample(subject, 10_000, each(0..100))
  estimated = subject.uncertainty()
  gap = max((report.mean - subject.value).abs(), (report.uncertainty - estimated).abs())
  expect if report.agrees { gap <= 0.06 * estimated } else { gap > 0.05 * estimated }
}

test "huge trials don't excuse the misses of ordinary ones" {
  (function, value, uncertainty, coverage, expected) = each(
    (Unary.exp, 0.0, 40.0, 0.6827, 0.537),
    (Unary.power(99), 1.0, 0.5, 0.6827, 0.532),
    (Unary.exp, 0.0, 100.0, 0.8, 0.519),
  )
  report = sample(apply(function, measure(value, uncertainty)), 1_000_000, coverage: coverage)
  expect report.covered is some(covered) and covered.is_near(expected, 0.002)
  expect not report.agrees
}

// With a `width` of 255, the results span hundreds of powers of ten.
fn widely_spread(is_exponential: Bool, width: u8) -> Quantity {
  if is_exponential { return apply(:exp, measure(0.0, (F64(width) + 1.0) / 2.5)) }
  apply(:power(99), measure(1.0, (F64(width) + 1.0) / 100.0))
}

test "the trials that are covered are those inside the interval, however widely they're spread" (
  is_exponential: Bool,
  width: u8,
  seed: Int,
) {
  subject = widely_spread(is_exponential, width)
  report = sample(subject, 10_000, seed, coverage: 0.6827)
  expanded = report.expanded else panic("a certificate was checked")

  var one = Trial.new(subject), rng = random.stream(seed, 0), inside = 0
  for _ in 0..10_000 {
    if one.run(edit rng).is_near(subject.value, expanded) { inside += 1 }
  }

  expect report.covered == F64(inside) / 10_000.0
}
