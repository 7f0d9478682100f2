// The slow answer: a check of the estimate by random sampling. Trials run in batches, and only a
// summary of each is kept, so memory doesn't grow with their number.
import json { Json }
import math
import random
import sorted
import ./numbers
import ./quantity { Quantity }
import ./trial { Trial }
import ./units { Unit }

// With this many trials, the mean's sampling error is a fifth of `tolerance`.
const batch_size = 10_000

// A turn ends with the trial that takes it to this many steps, even in the middle of a batch.
const steps_per_turn = 1_000_000

// The fraction of the estimated uncertainty by which a simulation may differ and still agree.
const tolerance = 0.05

// How many of a batch's trials have their rounding measured.
const rounding_samples = 64

// A batch is allowed the rounding that covers this fraction of those. The worst of them may have
// divided by almost nothing, and its rounding would excuse any disagreement in all the others.
const rounding_coverage = 0.9

pub type Trials = Int where batch_size <= it <= 1_000_000_000

// `low` and `high` enclose the middle 95% of the results.
pub data Report is Json {
  agrees: Bool,
  mean: F64,
  uncertainty: F64,
  low: F64,
  high: F64,
  unit: Text,
  trials: Int,
  seed: Int,
}

pub type Plan { quantity: Frozen<Quantity>, trials: Trials, seed: Int, symbol: Text, unit: Unit }

pub fn Plan.new(
  take quantity: Frozen<Quantity>,
  trials: Trials,
  seed: Int,
  requested_unit: Text?,
) -> Plan {
  (symbol, unit) = units.for_report(quantity.dimension, requested_unit)
  Plan { quantity, trials, seed, symbol, unit }
}

// What a simulation keeps from one turn to the next.
pub type Progress { tally: Tally = Tally {}, unfinished: Batch? = none }

pub fn Progress.new() -> Progress { Progress {} }

pub fn Plan.is_complete(self, progress: Progress) -> Bool { progress.tally.trials == @trials }

// Runs one turn's trials, and returns the progress with them added.
pub fn Plan.take_turn(self, before: Progress) -> Progress {
  quantity: Quantity = @quantity
  var progress = before, trial = Trial.new(quantity)
  var trials_left = steps_per_turn.ceil_div(quantity.recipe.size)
  while trials_left > 0 and not @is_complete(progress) {
    var batch = progress.unfinished.take() else @next_batch(progress.tally)
    count = min(trials_left, batch.trials_left())
    batch.run(edit trial, count, quantity.value)
    trials_left -= count
    if batch.trials_left() == 0 {
      progress.tally.merge(batch.tally())
    } else {
      progress.unfinished = batch
    }
  }

  progress
}

fn Plan.next_batch(self, tally: Tally) -> Batch {
  batches_left = @trials / batch_size - tally.batches
  Batch { size: (@trials - tally.trials) / batches_left, rng: random.stream(@seed, tally.batches) }
}

pub fn Plan.report(self, progress: Progress) -> Report {
  require @is_complete(progress)

  tally = progress.tally
  quantity: Quantity = @quantity
  Report {
    agrees: tally.agrees_with(quantity.uncertainty()),
    mean: @unit.from_base(quantity.value + tally.mean),
    uncertainty: @unit.from_base(tally.standard_deviation()),
    low: @unit.from_base(quantity.value + tally.low),
    high: @unit.from_base(quantity.value + tally.high),
    unit: @symbol,
    trials: tally.trials,
    seed: @seed,
  }
}

// A summary of how far some trials fell from the estimated value. Summing the results themselves
// would lose a microgram's digits beside a kilogram.
type Tally {
  batches: Int = 0,
  trials: Int = 0,
  mean: F64 = 0.0,
  spread: F64 = 0.0,  // the root of the sum of squared distances from the mean
  low: F64 = 0.0,
  high: F64 = 0.0,
  rounding: F64 = 0.0,
}

// `offsets` has how far each trial so far fell from the estimated value.
type Batch { size: Int, rng: random.Rng, offsets: List<F64> = [], roundings: List<F64> = [] }

fn Batch.trials_left(self) -> Int { @size - @offsets.size }

fn Batch.run(edit self, edit trial: Trial, count: Int, estimated: F64) {
  for _ in 0..count {
    @offsets.push(trial.run(edit @rng) - estimated)
    if @offsets.size <= rounding_samples and trial.rounding() is some(found) {
      @roundings.push(found)
    }
  }
}

fn Batch.tally(self) -> Tally {
  mean = math.sum(@offsets) / F64(@size)
  spread = numbers.root_sum_square(@offsets.map(offset => offset - mean))
  some([low, high]) = sorted.quantiles(@offsets, [unbiased(0.025, @size), unbiased(0.975, @size)])
    else panic("the difference of two finite numbers isn't NaN")
  rounding = sorted.quantiles(@roundings, [rounding_coverage])?.first() else 0.0
  Tally { batches: 1, trials: @size, mean, spread, low, high, rounding }
}

// On average, the kth of n sorted draws has k / (n + 1) of the distribution below it. `quantiles`
// takes that as (k - 1) / (n - 1), which would make every batch's interval a little too narrow.
fn unbiased(fraction: F64, size: Int) -> F64 { (fraction * F64(size + 1) - 1.0) / F64(size - 1) }

// The mean and the spread become those of all the trials. The interval's ends are averaged.
fn Tally.merge(edit self, batch: Tally) {
  weight = F64(batch.trials) / F64(@trials + batch.trials)
  shift = batch.mean - @mean
  @spread = numbers.root_sum_square([@spread, batch.spread, shift * (F64(@trials) * weight).sqrt()])
  @mean += shift * weight
  @low += (batch.low - @low) * weight
  @high += (batch.high - @high) * weight
  @rounding = max(@rounding, batch.rounding)
  @batches += batch.batches
  @trials += batch.trials
}

fn Tally.standard_deviation(self) -> F64 { @spread / F64(@trials - 1).sqrt() }

// Rounding is allowed for, or errors that cancel to exactly zero would seldom be confirmed.
fn Tally.agrees_with(self, uncertainty: F64) -> Bool {
  allowed = tolerance * uncertainty + @rounding
  @mean.abs() <= allowed and @standard_deviation().is_near(uncertainty, allowed)
}
