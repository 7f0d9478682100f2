// The expected numbers here come from the distributions' formulas. The allowance for rounding has
// its tests in rounding.tests.
import ./build { apply, combine, measure, with_steps }
import ./handles { Handles }
import ./steps { Distribution }

with Handles = handles.Counter.new()

// Runs a whole simulation, with no server.
pub fn sample(
  subject: Quantity,
  trials: Trials = 100_000,
  seed: Int = 1,
  coverage: Coverage? = none,
) -> Report {
  plan = Plan.new(Frozen.of(subject), trials, seed, none, coverage)
  var progress = Progress.new()
  while not plan.is_complete(progress) { progress = plan.take_turn(progress) }
  plan.report(progress)
}

test "each distribution has the stated uncertainty, and its own 95% interval" {
  (distribution, reach) = each(
    (Distribution.normal, 1.96),
    (Distribution.rectangular, 0.95 * 3.0.sqrt()),
    (Distribution.triangular, (1.0 - 0.05.sqrt()) * 6.0.sqrt()),
  )
  report = sample(measure(50.0, 1.0, distribution))
  expect report.agrees
  expect report.mean.is_near(50.0, 0.01) and report.uncertainty.is_near(1.0, 0.01)
  expect report.low.is_near(50.0 - reach, 0.025) and report.high.is_near(50.0 + reach, 0.025)
}

test "a quantity minus itself is zero in every trial" {
  x = combine(:divide, measure(7.0, 1.0), apply(:exp, measure(1.0, 0.3)))
  expect sample(combine(:subtract, x, x), 10_000) == Report {
    agrees: true,
    mean: 0.0,
    uncertainty: 0.0,
    low: 0.0,
    high: 0.0,
    unit: "1",
    trials: 10_000,
    seed: 1,
  }
}

test "a shared source is drawn once in a trial" {
  reference = measure(1.0, 4e-9)
  (first, second) =
    (combine(:add, reference, measure(0.0, 3e-9)), combine(:add, measure(0.0, 0.0), reference))
  expect sample(combine(:subtract, first, second)).uncertainty.is_near(3e-9, 3e-11)
  expect sample(combine(:add, first, second)).uncertainty.is_near(73e-18.sqrt(), 8e-11)
}

test "a square at zero has an uncertainty that the estimate misses, however small" {
  spread = each(1.0, 1e-100)
  square = apply(:power(2), measure(0.0, spread))
  report = sample(square)
  expect square.uncertainty() == 0.0 and not report.agrees
  expect (report.mean / spread.powi(2)).is_near(1.0, 0.02)
  expect (report.uncertainty / spread.powi(2)).is_near(2.0.sqrt(), 0.03)
}

test "a wrong mean or a wrong spread is enough to disagree" {
  // exp(0 ± s) has a mean that's off by s / 2 of its uncertainty, and a spread off by 3s² / 4.
  expect sample(apply(:exp, measure(0.0, 0.07))).agrees
  expect not sample(apply(:exp, measure(0.0, 0.13))).agrees

  // (0 ± 1)(1 ± s) has the right mean, and a spread of √(1 + s²).
  expect sample(combine(:multiply, measure(0.0, 1.0), measure(1.0, 0.27))).agrees
  expect not sample(combine(:multiply, measure(0.0, 1.0), measure(1.0, 0.37))).agrees
}

test "a trial with no value fails the simulation" {
  expect sample(apply(:sqrt, measure(1.0, 1.0))) fails :undefined_trial
}

test "a seed repeats a simulation, whatever the handles, and every trial is run" {
  report = sample(measure(1.0, 1.0), 30_002, 7)
  expect report.trials == 30_002
  expect sample(measure(1.0, 1.0), 30_002, 7) == report
  expect sample(measure(1.0, 1.0), 30_002, 8).mean != report.mean
}

test "merged batches have the mean and spread of all their trials" {
  var tally = Tally { trials: 2, mean: 2.0, spread: 2.0.sqrt() }   // 1 and 3
  tally.merge(Tally { trials: 3, mean: 7.0, spread: 8.0.sqrt() })  // 5, 7 and 9
  expect tally.mean == 5.0 and tally.standard_deviation().is_near(10.0.sqrt(), 1e-14)
}

test "a long simulation takes several turns, each with new draws" {
  plan = Plan.new(Frozen.of(measure(0.0, 1.0)), 2_000_000, 1, none)
  first = plan.take_turn(Progress.new())
  second = plan.take_turn(first)
  expect not plan.is_complete(first) and plan.is_complete(second)
  expect not second.tally.mean.is_near(first.tally.mean, 1e-9)
}

// Simulations get equal numbers of turns, so that's only fair if the turns are alike.
test "a turn is about a million steps, whatever the quantity and the size of its batches" {
  (steps, trials) = each((1, 5_000_000), (99, 39_999), (101, 29_999), (400, 19_999), (350, 30_000))
  plan = Plan.new(with_steps(steps), trials, 1, none)
  var progress = Progress.new(), turns = 0
  while not plan.is_complete(progress) {
    progress = plan.take_turn(progress)
    turns += 1
  }

  expect (turns - steps * trials / 1_000_000).abs() <= 1
}

test "a report doesn't depend on where its turns ended" {
  expect sample(with_steps(each(99, 101, 350)), 29_999) == sample(with_steps(1), 29_999)
}

test "a certificate's check doesn't depend on where its turns ended" {
  expect sample(with_steps(101), 29_999, coverage: 0.9)
    == sample(with_steps(1), 29_999, coverage: 0.9)
}

test "degrees of freedom only change the draws of a normal source, and only with a coverage" {
  distribution = each(Distribution.all)
  (plain, with_dof) = (measure(5.0, 1.0, distribution), measure(5.0, 1.0, distribution, 2.0))
  usual = sample(plain, 10_000)
  expect sample(with_dof, 10_000) == usual
  expect sample(plain, 10_000, coverage: 0.9).high == usual.high
  expect (sample(with_dof, 10_000, coverage: 0.9).high == usual.high)
    == (distribution is not :normal)
}

// With 1.5 degrees of freedom, 95% of variates are within 6.02. With 1 it's 12.71, and with 2,
// 4.30.
test "a source's degrees of freedom aren't rounded for its draws" {
  report = sample(measure(0.0, 1.0, dof: 1.5), coverage: 0.95)
  expect report.high.is_near(6.02, 0.3) and report.expanded == 12.71 and report.agrees
}

test "a shared source with degrees of freedom is drawn once in a trial" {
  x = measure(0.0, 1.0, dof: 4.0)
  (once, twice) = (sample(x, coverage: 0.95), sample(combine(:add, x, x), coverage: 0.95))
  expect twice.covered == once.covered and twice.high == 2.0 * once.high
}

test "a square at zero is never covered, however small" {
  report = sample(apply(:power(2), measure(0.0, each(1.0, 1e-100))), 20_000, coverage: 0.5)
  expect report.covered == 0.0 and not report.agrees
}

test "a certificate may miss exactly 1.2 times as often as it says, and no more" {
  for thousandths in 500..=999 {
    (coverage, allowed) = (F64(thousandths) / 1000.0, 12 * (1000 - thousandths))
    expect Tally { trials: 10_000, missed: allowed }.meets(coverage)
    expect not Tally { trials: 10_000, missed: allowed + 1 }.meets(coverage)
  }

  expect not Tally { trials: 1_000_000_000, missed: 600_000_000 }.meets(0.5000000000000001)
}
