// The slow answer: a check of the estimate, or of a certificate, by random sampling. Trials run in
// batches, and only a summary of each is kept, so memory doesn't grow with their number.
import json { Json }
import math
import random
import sorted
import ./certificate
import ./numbers
import ./quantity { Quantity }
import ./rounding { Rounding }
import ./student { Coverage }
import ./trial { Trial }
import ./units { Unit }

// With this many trials, the mean's sampling error is a fifth of `tolerance`.
const batch_size = 10_000

// A turn ends with the trial that takes it to this many steps, even in the middle of a batch.
const steps_per_turn = 1_000_000

// The fraction of the estimated uncertainty by which a simulation may differ and still agree.
const tolerance = 0.05

// How many of a batch's trials have their allowance for rounding worked out.
const allowance_samples = 64

// A batch gets the allowance that's enough for this fraction of those. The worst of them may have
// divided by almost nothing, and its rounding would excuse any disagreement in all the others.
const allowance_quantile = 0.9

pub type Trials = Int where batch_size <= it <= 1_000_000_000

// `low` and `high` enclose the middle 95% of the results. The last three fields are only there if a
// certificate was checked.
pub data Report is Json {
  agrees: Bool,
  mean: F64,
  uncertainty: F64,
  low: F64,
  high: F64,
  unit: Text,
  trials: Int,
  seed: Int,
  coverage: F64? = none,
  expanded: F64? = none,
  covered: F64? = none,
}

// What a simulation is checking, which decides how it draws, what it counts and when it agrees.
type Check =
  | estimate               // The trials should have its mean and its uncertainty.
  | exact_estimate         // It has no uncertainty, so it also agrees if no trial strays from it.
  | certificate(Interval)  // Enough trials should be inside. Only this one draws by `dof`.

fn Check.new(quantity: Quantity, requested_unit: Text?, coverage: Coverage?) -> Check {
  if coverage is some(asked) {
    return :certificate(Interval.new(quantity, requested_unit, asked))
  }

  if quantity.uncertainty() == 0.0 { :exact_estimate } else { :estimate }
}

// How far each trial may fall from the estimated value, or none if only their summary matters now.
fn Check.max_offset(self, has_strayed: Bool) -> F64? {
  match self {
    :estimate => none
    :exact_estimate => if has_strayed { none } else { 0.0 }
    :certificate(interval) => interval.half_width
  }
}

fn Check.agrees(self, tally: Tally, uncertainty: F64) -> Bool {
  match self {
    :estimate => tally.agrees_with(uncertainty)
    // Rare trials may round far worse than the rest, but errors have canceled if that's all.
    :exact_estimate => tally.agrees_with(uncertainty) or not tally.has_strayed
    :certificate(interval) => tally.meets(interval.coverage)
  }
}

// What a certificate promises. `expanded` is in the report's unit, and `half_width` in base units.
type Interval { coverage: Coverage, expanded: F64, half_width: F64 }

fn Interval.new(quantity: Quantity, requested_unit: Text?, coverage: Coverage) -> Interval {
  certified = certificate.of(quantity, requested_unit, coverage)
  Interval {
    coverage,
    expanded: certified.expanded,
    half_width: certified.k * quantity.uncertainty(),
  }
}

pub type Plan {
  quantity: Frozen<Quantity>,
  trials: Trials,
  seed: Int,
  symbol: Text,
  unit: Unit,
  check: Check,
}

pub fn Plan.new(
  take quantity: Frozen<Quantity>,
  trials: Trials,
  seed: Int,
  requested_unit: Text?,
  coverage: Coverage? = none,
) -> Plan {
  (symbol, unit) = units.for_report(quantity, requested_unit)
  check = Check.new(quantity, requested_unit, coverage)
  Plan { quantity, trials, seed, symbol, unit, check }
}

// What a simulation keeps from one turn to the next.
pub type Progress { tally: Tally = Tally {}, unfinished: Batch? = none }

pub fn Progress.new() -> Progress { Progress {} }

pub fn Plan.is_complete(self, progress: Progress) -> Bool { progress.tally.trials == @trials }

// Runs one turn's trials, and returns the progress with them added.
pub fn Plan.take_turn(self, before: Progress) -> Progress {
  quantity: Quantity = @quantity
  var progress = before, trial = Trial.new(quantity)
  rounding = Rounding.new(trial)
  var trials_left = steps_per_turn.ceil_div(quantity.recipe.size)
  while trials_left > 0 and not @is_complete(progress) {
    var batch = progress.unfinished.take() else @next_batch(progress.tally)
    count = min(trials_left, batch.trials_left())
    batch.run(edit trial, rounding, count, quantity.value, @check)
    trials_left -= count
    if batch.trials_left() == 0 {
      progress.tally.merge(batch.tally())
    } else {
      progress.unfinished = batch
    }
  }

  progress
}

fn Plan.next_batch(self, tally: Tally) -> Batch {
  batches_left = @trials / batch_size - tally.batches
  Batch {
    size: (@trials - tally.trials) / batches_left,
    rng: random.stream(@seed, tally.batches),
    has_strayed: tally.has_strayed,
  }
}

pub fn Plan.report(self, progress: Progress) -> Report {
  require @is_complete(progress)

  tally = progress.tally
  quantity: Quantity = @quantity
  interval = if @check is :certificate(promised) { promised } else { none }
  Report {
    agrees: @check.agrees(tally, quantity.uncertainty()),
    mean: @unit.value_from_base(quantity.value + tally.mean),
    uncertainty: @unit.from_base(tally.standard_deviation()),
    low: @unit.value_from_base(quantity.value + tally.low),
    high: @unit.value_from_base(quantity.value + tally.high),
    unit: @symbol,
    trials: tally.trials,
    seed: @seed,
    coverage: interval?.coverage,
    expanded: interval?.expanded,
    covered: interval.map(_ => F64(tally.trials - tally.missed) / F64(tally.trials)),
  }
}

// A summary of how far some trials fell from the estimated value. Summing the results themselves
// would lose a microgram's digits beside a kilogram.
type Tally {
  batches: Int = 0,
  trials: Int = 0,
  mean: F64 = 0.0,
  spread: F64 = 0.0,  // the root of the sum of squared distances from the mean
  low: F64 = 0.0,
  high: F64 = 0.0,
  allowance: F64 = 0.0,       // for rounding, in the mean and the standard deviation
  // Neither of the next two counts a distance that rounding can explain.
  missed: Int = 0,            // how many fell outside a certificate's interval
  has_strayed: Bool = false,  // whether any differed from an exact estimate
}

type Batch {
  size: Int,
  rng: random.Rng,
  offsets: List<F64> = [],  // how far each trial so far fell from the estimated value
  sampled_allowances: List<F64> = [],
  missed: Int = 0,    // as in a Tally
  has_strayed: Bool,  // as in a Tally, but for earlier batches too, since one stray settles it
}

fn Batch.trials_left(self) -> Int { @size - @offsets.size }

// There are two loops, each with its trial inlined, so that a check with no limit doesn't pay for
// one. A third loop would stop the draws from being inlined, which slows them all.
fn Batch.run(
  edit self,
  edit trial: Trial,
  rounding: Rounding,
  count: Int,
  estimated: F64,
  check: Check,
) {
  if check.max_offset(@has_strayed) is some(limit) {
    is_certificate = check is :certificate(_)
    for _ in 0..count {
      offset = @add_trial(edit trial, rounding, estimated, uses_dof: is_certificate)
      if rounding.cannot_explain(trial, offset.abs() - limit) {
        if is_certificate { @missed += 1 } else { @has_strayed = true }
      }
    }
  } else {
    for _ in 0..count {
      _ = @add_trial(edit trial, rounding, estimated, uses_dof: false)
    }
  }
}

// Returns the trial's offset.
inline fn Batch.add_trial(
  edit self,
  edit trial: Trial,
  rounding: Rounding,
  estimated: F64,
  uses_dof: Bool,
) -> F64 {
  offset = trial.run(edit @rng, uses_dof) - estimated
  @offsets.push(offset)
  if @offsets.size <= allowance_samples and rounding.trial_allowance(trial) is some(allowance) {
    @sampled_allowances.push(allowance)
  }

  offset
}

fn Batch.tally(self) -> Tally {
  mean = math.sum(@offsets) / F64(@size)
  spread = numbers.root_sum_square(@offsets.map(offset => offset - mean))
  some([low, high]) = sorted.quantiles(@offsets, [unbiased(0.025, @size), unbiased(0.975, @size)])
    else panic("the difference of two finite numbers isn't NaN")
  allowance = sorted.quantiles(@sampled_allowances, [allowance_quantile])?.first() else 0.0
  Tally {
    batches: 1,
    trials: @size,
    mean,
    spread,
    low,
    high,
    allowance,
    missed: @missed,
    has_strayed: @has_strayed,
  }
}

// On average, the kth of n sorted draws has k / (n + 1) of the distribution below it. `quantiles`
// takes that as (k - 1) / (n - 1), which would make every batch's interval a little too narrow.
fn unbiased(fraction: F64, size: Int) -> F64 { (fraction * F64(size + 1) - 1.0) / F64(size - 1) }

// The mean and the spread become those of all the trials. The interval's ends are averaged.
fn Tally.merge(edit self, batch: Tally) {
  weight = F64(batch.trials) / F64(@trials + batch.trials)
  shift = batch.mean - @mean
  @spread = numbers.root_sum_square([@spread, batch.spread, shift * (F64(@trials) * weight).sqrt()])
  @mean += shift * weight
  @low += (batch.low - @low) * weight
  @high += (batch.high - @high) * weight
  @allowance = max(@allowance, batch.allowance)
  @missed += batch.missed
  @has_strayed = @has_strayed or batch.has_strayed
  @batches += batch.batches
  @trials += batch.trials
}

fn Tally.standard_deviation(self) -> F64 { @spread / F64(@trials - 1).sqrt() }

fn Tally.agrees_with(self, uncertainty: F64) -> Bool {
  allowed = tolerance * uncertainty + @allowance
  @mean.abs() <= allowed and @standard_deviation().is_near(uncertainty, allowed)
}

// Whether the fraction that missed is at most 1.2 × (1 − coverage). It's often exactly that, so
// this compares whole numbers.
fn Tally.meets(self, coverage: Coverage) -> Bool {
  (digits, exponent) = coverage.decimal_digits() else panic("a coverage is finite")
  one = 10.pow(-exponent)
  10 * i128(@missed) * one <= 12 * i128(@trials) * (one - digits)
}
