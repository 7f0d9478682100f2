// The expected numbers here come from the distributions' formulas.
import ./build { apply, combine, measure, with_steps }
import ./handles { Handles }
import ./steps { Distribution, Unary }

with Handles = handles.Counter.new()

fn sample(
  subject: Quantity,
  trials: Trials = 100_000,
  seed: Int = 1,
  coverage: Coverage? = none,
) -> Report {
  plan = Plan.new(Frozen.of(subject), trials, seed, none, coverage)
  var progress = Progress.new()
  while not plan.is_complete(progress) { progress = plan.take_turn(progress) }
  plan.report(progress)
}

test "each distribution has the stated uncertainty, and its own 95% interval" {
  (distribution, reach) = each(
    (Distribution.normal, 1.96),
    (Distribution.rectangular, 0.95 * 3.0.sqrt()),
    (Distribution.triangular, (1.0 - 0.05.sqrt()) * 6.0.sqrt()),
  )
  report = sample(measure(50.0, 1.0, distribution))
  expect report.agrees
  expect report.mean.is_near(50.0, 0.01) and report.uncertainty.is_near(1.0, 0.01)
  expect report.low.is_near(50.0 - reach, 0.025) and report.high.is_near(50.0 + reach, 0.025)
}

test "a quantity minus itself is zero in every trial" {
  x = combine(:divide, measure(7.0, 1.0), apply(:exp, measure(1.0, 0.3)))
  expect sample(combine(:subtract, x, x), 10_000) == Report {
    agrees: true,
    mean: 0.0,
    uncertainty: 0.0,
    low: 0.0,
    high: 0.0,
    unit: "1",
    trials: 10_000,
    seed: 1,
  }
}

test "a shared source is drawn once in a trial" {
  reference = measure(1.0, 4e-9)
  (first, second) =
    (combine(:add, reference, measure(0.0, 3e-9)), combine(:add, measure(0.0, 0.0), reference))
  expect sample(combine(:subtract, first, second)).uncertainty.is_near(3e-9, 3e-11)
  expect sample(combine(:add, first, second)).uncertainty.is_near(73e-18.sqrt(), 8e-11)
}

test "rounding isn't taken for disagreement when every error cancels" {
  size = each(0.0, 0.1, 1e6)
  (x, y) = (measure(size, 0.001), measure(size, 0.003))
  report = sample(combine(:subtract, combine(:subtract, combine(:add, x, y), x), y), 10_000)
  expect report.uncertainty > 0.0 and report.agrees
}

test "rounding is allowed for even if the steps that cancel vary widely between trials" {
  wide = apply(each(Unary.exp, Unary.power(2), Unary.power(4)), measure(0.0, 1.0))
  small = measure(0.0, 0.001)
  canceled = combine(:subtract, combine(:subtract, combine(:add, wide, small), wide), small)
  report = sample(canceled, 10_000, each(0..20))
  expect report.uncertainty > 0.0 and report.agrees
}

test "a disagreement only a little larger than rounding is noticed" {
  // The square's spread is 1.4e-14 of `size`, which is about sixty of its last bits.
  size = each(1e-30, 1.0, 1e30)
  (large, square) = (measure(size, size / 1e3), apply(:power(2), measure(0.0, 1e-7 * size.sqrt())))
  expect not sample(combine(:subtract, combine(:add, large, square), large), 10_000).agrees
}

test "a square at zero has an uncertainty that the estimate misses, however small" {
  spread = each(1.0, 1e-100)
  square = apply(:power(2), measure(0.0, spread))
  report = sample(square)
  expect square.uncertainty() == 0.0 and not report.agrees
  expect (report.mean / spread.powi(2)).is_near(1.0, 0.02)
  expect (report.uncertainty / spread.powi(2)).is_near(2.0.sqrt(), 0.03)
}

test "a wrong mean or a wrong spread is enough to disagree" {
  // exp(0 ± s) has a mean that's off by s / 2 of its uncertainty, and a spread off by 3s² / 4.
  expect sample(apply(:exp, measure(0.0, 0.07))).agrees
  expect not sample(apply(:exp, measure(0.0, 0.13))).agrees

  // (0 ± 1)(1 ± s) has the right mean, and a spread of √(1 + s²).
  expect sample(combine(:multiply, measure(0.0, 1.0), measure(1.0, 0.27))).agrees
  expect not sample(combine(:multiply, measure(0.0, 1.0), measure(1.0, 0.37))).agrees
}

test "a trial with no value fails the simulation" {
  expect sample(apply(:sqrt, measure(1.0, 1.0))) fails :undefined_trial
}

test "a seed repeats a simulation, whatever the handles, and every trial is run" {
  report = sample(measure(1.0, 1.0), 30_002, 7)
  expect report.trials == 30_002
  expect sample(measure(1.0, 1.0), 30_002, 7) == report
  expect sample(measure(1.0, 1.0), 30_002, 8).mean != report.mean
}

test "merged batches have the mean and spread of all their trials" {
  var tally = Tally { trials: 2, mean: 2.0, spread: 2.0.sqrt() }   // 1 and 3
  tally.merge(Tally { trials: 3, mean: 7.0, spread: 8.0.sqrt() })  // 5, 7 and 9
  expect tally.mean == 5.0 and tally.standard_deviation().is_near(10.0.sqrt(), 1e-14)
}

test "a long simulation takes several turns, each with new draws" {
  plan = Plan.new(Frozen.of(measure(0.0, 1.0)), 2_000_000, 1, none)
  first = plan.take_turn(Progress.new())
  second = plan.take_turn(first)
  expect not plan.is_complete(first) and plan.is_complete(second)
  expect not second.tally.mean.is_near(first.tally.mean, 1e-9)
}

// Simulations get equal numbers of turns, so that's only fair if the turns are alike.
test "a turn is about a million steps, whatever the quantity and the size of its batches" {
  (steps, trials) = each((1, 5_000_000), (99, 39_999), (101, 29_999), (400, 19_999), (350, 30_000))
  plan = Plan.new(with_steps(steps), trials, 1, none)
  var progress = Progress.new(), turns = 0
  while not plan.is_complete(progress) {
    progress = plan.take_turn(progress)
    turns += 1
  }

  expect (turns - steps * trials / 1_000_000).abs() <= 1
}

test "a report doesn't depend on where its turns ended" {
  expect sample(with_steps(each(99, 101, 350)), 29_999) == sample(with_steps(1), 29_999)
}

// The allowance for rounding in one trial, as a multiple of the last bit of 1.
fn rounding_of(subject: Quantity) -> F64? {
  var one = Trial.new(subject), rng = random.new(1)
  _ = one.run(edit rng)
  (try Rounding.new(one).trial_allowance(one)) / F64.epsilon()
}

test "each step is allowed an error in its last bit, scaled by its effect on the result" {
  // These are too certain for a draw to change them.
  (x, y) = (measure(16.0, 1e-30), measure(2.0, 1e-30))
  expect rounding_of(x) == 16.0
  expect rounding_of(combine(:subtract, x, y)) == 16.0 + 2.0 + 14.0
  expect rounding_of(combine(:subtract, x, x)) == 0.0
  expect rounding_of(combine(:multiply, x, y)) == 3.0 * 32.0
  expect rounding_of(combine(:divide, x, y)) == 3.0 * 8.0
  expect rounding_of(apply(:sqrt, x)) == 2.0 + 4.0
}

test "large constants that cancel don't excuse a disagreement" {
  nothing = combine(:subtract, measure(1e20, 0.0), measure(1e20, 0.0))
  expect not sample(combine(:add, apply(:power(2), measure(0.0, 1.0)), nothing), 10_000).agrees
}

test "the root of an exact zero doesn't take away the allowance for rounding" {
  (x, y) = (measure(0.1, 0.001), measure(0.1, 0.003))
  canceled = combine(:subtract, combine(:subtract, combine(:add, x, y), x), y)
  expect sample(combine(:add, canceled, apply(:sqrt, measure(0.0, 0.0))), 10_000).agrees
}

// The kilograms differ by 1 ± 1.4 µg, so now and then a trial divides by almost nothing.
test "one trial's large rounding doesn't excuse a spread that's hundreds of times the estimate's" {
  difference = combine(:subtract, measure(1.000000001, 1e-9), measure(1.0, 1e-9))
  ratio = combine(:divide, measure(1e-6, 1e-10), difference)
  report = sample(ratio, 1_000_000, 46)
  expect report.uncertainty > 400.0 * ratio.uncertainty()
  expect not report.agrees
}

// Each trial resolves the difference to a few thousandths of its uncertainty or better, so rounding
// can only decide a verdict that's close.
test "a verdict follows from the reported figures, however large the readings" {
  size = each(1.0, 1e13)
  compared = combine(:subtract, measure(size, 1.0), measure(size, 1.0))
  difference = combine(:add, compared, measure(each(1.0, 100.0), 0.1))
  subject = apply(:power(each(-2, -1, 2)), difference)

  report = sample(subject, 10_000, each(0..100))
  estimated = subject.uncertainty()
  gap = max((report.mean - subject.value).abs(), (report.uncertainty - estimated).abs())
  expect if report.agrees { gap <= 0.06 * estimated } else { gap > 0.05 * estimated }
}

test "degrees of freedom only change the draws of a normal source, and only with a coverage" {
  distribution = each(Distribution.all)
  (plain, with_dof) = (measure(5.0, 1.0, distribution), measure(5.0, 1.0, distribution, 2.0))
  usual = sample(plain, 10_000)
  expect sample(with_dof, 10_000) == usual
  expect sample(plain, 10_000, coverage: 0.9).high == usual.high
  expect (sample(with_dof, 10_000, coverage: 0.9).high == usual.high)
    == (distribution is not :normal)
}

// With 1.5 degrees of freedom, 95% of variates are within 6.02. With 1 it's 12.71, and with 2,
// 4.30.
test "a source's degrees of freedom aren't rounded for its draws" {
  report = sample(measure(0.0, 1.0, dof: 1.5), coverage: 0.95)
  expect report.high.is_near(6.02, 0.3) and report.expanded == 12.71 and report.agrees
}

test "a shared source with degrees of freedom is drawn once in a trial" {
  x = measure(0.0, 1.0, dof: 4.0)
  (once, twice) = (sample(x, coverage: 0.95), sample(combine(:add, x, x), coverage: 0.95))
  expect twice.covered == once.covered and twice.high == 2.0 * once.high
}

test "every trial is covered when every error cancels, however heavy the tails" {
  (size, dof) = (each(0.0, 0.1, 1e6), each(1.0, 1000.0))
  (x, y) = (measure(size, 0.1, dof: dof), measure(2.0 * size, 0.1, dof: dof))
  canceled = combine(:subtract, combine(:subtract, combine(:add, x, y), x), y)
  report = sample(canceled, 20_000, coverage: 0.999)
  expect report.uncertainty > 0.0 and report.expanded == 0.0
  expect report.covered == 1.0 and report.agrees
}

test "a square at zero is never covered, however small" {
  report = sample(apply(:power(2), measure(0.0, each(1.0, 1e-100))), 20_000, coverage: 0.5)
  expect report.covered == 0.0 and not report.agrees
}

test "a certificate may miss exactly 1.2 times as often as it says, and no more" {
  for thousandths in 500..=999 {
    (coverage, allowed) = (F64(thousandths) / 1000.0, 12 * (1000 - thousandths))
    expect Tally { trials: 10_000, missed: allowed }.meets(coverage)
    expect not Tally { trials: 10_000, missed: allowed + 1 }.meets(coverage)
  }

  expect not Tally { trials: 1_000_000_000, missed: 600_000_000 }.meets(0.5000000000000001)
}

test "a certificate's check doesn't depend on where its turns ended" {
  expect sample(with_steps(101), 29_999, coverage: 0.9)
    == sample(with_steps(1), 29_999, coverage: 0.9)
}

test "huge trials don't excuse the misses of ordinary ones" {
  (function, value, uncertainty, coverage, expected) = each(
    (Unary.exp, 0.0, 40.0, 0.6827, 0.537),
    (Unary.power(99), 1.0, 0.5, 0.6827, 0.532),
    (Unary.exp, 0.0, 100.0, 0.8, 0.519),
  )
  report = sample(apply(function, measure(value, uncertainty)), 1_000_000, coverage: coverage)
  expect report.covered is some(covered) and covered.is_near(expected, 0.002)
  expect not report.agrees
}

// With a `width` of 255, the results span hundreds of powers of ten.
fn widely_spread(is_exponential: Bool, width: u8) -> Quantity {
  if is_exponential { return apply(:exp, measure(0.0, (F64(width) + 1.0) / 2.5)) }
  apply(:power(99), measure(1.0, (F64(width) + 1.0) / 100.0))
}

test "the trials that are covered are those inside the interval, however widely they're spread" (
  is_exponential: Bool,
  width: u8,
  seed: Int,
) {
  subject = widely_spread(is_exponential, width)
  report = sample(subject, 10_000, seed, coverage: 0.6827)
  expanded = report.expanded else panic("a certificate was checked")

  var one = Trial.new(subject), rng = random.stream(seed, 0), inside = 0
  for _ in 0..10_000 {
    if one.run(edit rng).is_near(subject.value, expanded) { inside += 1 }
  }

  expect report.covered == F64(inside) / 10_000.0
}

test "every trial is covered when high powers cancel, even as they fade to zero" {
  x = each(measure(1.0, 0.5), measure(0.0, 0.001))
  product = combine(:multiply, apply(:power(49), x), apply(:power(50), x))
  report = sample(combine(:subtract, apply(:power(99), x), product), 20_000, coverage: 0.6827)
  expect report.uncertainty > 0.0 and report.covered == 1.0
}

// `subject` × (`large` + 0.1 − `large`) − `subject` × 0.1
fn tenth_less_tenth(subject: Quantity, large: F64) -> Quantity {
  tenth = combine(:subtract, measure(large + 0.1, 0.0), measure(large, 0.0))
  combine(
    :subtract,
    combine(:multiply, subject, tenth),
    combine(:multiply, subject, measure(0.1, 0.0)),
  )
}

test "errors agree if they cancel but for the rounding of a constant" {
  subject = each(measure(0.0, 1.0), apply(:exp, measure(0.0, 40.0)))
  report = sample(tenth_less_tenth(subject, each(1.0, 1000.0)), 10_000, coverage: 0.999)
  expect report.uncertainty > 0.0 and report.covered == 1.0
}

test "a factor made from large constants doesn't excuse a miss" {
  nothing = combine(:subtract, measure(1e20, 0.0), measure(1e20, 0.0))
  (skewed, one) = (apply(:exp, measure(0.0, 40.0)), combine(:add, nothing, measure(1.0, 0.0)))
  expect sample(combine(:multiply, skewed, one), 10_000, coverage: 0.6827)
    == sample(skewed, 10_000, coverage: 0.6827)
}

// One draw of `small` in twenty is lost altogether in the sum.
test "errors agree if they cancel in the square of a difference that was rounded to zero" {
  (large, small) = (measure(1e6, 0.5), measure(0.0, 1e-9))
  square = apply(:power(2), combine(:subtract, combine(:add, large, small), large))
  report = sample(combine(:subtract, square, apply(:power(2), small)), 10_000, coverage: 0.999)
  expect report.uncertainty > 0.0 and report.covered == 1.0
}

test "errors that cancel agree with no coverage, even if rare trials round far worse" {
  (x, y) = (measure(1.0, 1e-9), measure(0.1, 0.5))
  one = combine(:divide, combine(:subtract, combine(:add, x, y), x), y)
  report = sample(one, 10_000, each(0..10))
  expect report.uncertainty > 0.0 and report.agrees
}
