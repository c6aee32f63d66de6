// Runs so long that one more item is lost in a plain sum's rounding. test/long_run.stet has longer
// ones.

import logweights { Accumulator, Estimate, Mean }
import random
import ./helpers/accumulators { accumulate, with_items }
import ./helpers/answers { verdicts_of }
import ./helpers/samples { Run, Sample, width }
import ./helpers/textbook { capped_at, expect_same, plain_estimate, ranked, share_of_first }
import ./helpers/textbook_expectations { expect_listed, listed }

const long_run = 200_000

// Late in this run, one more item moves the mean by less than the gap between floats.
fn drifting(i: Int) -> F64 {
  if i < long_run / 2 { 1e12 } else { 1e12 + 1.0 }
}

fn expect_drifted(estimate: Estimate) {
  expect estimate.effective_samples == F64(long_run)
  expect estimate.means[0].value.is_near(1e12 + 0.5, 0.01)
  expect estimate.means[0].error.is_near(0.5 / F64(long_run).sqrt(), 1e-5)
}

test "a mean keeps moving late in a long run" {
  var accumulator = Accumulator.new(1)
  for i in 0..long_run { accumulator.add(0.0, [drifting(i)]) }
  expect_drifted(accumulator.assess().ignoring_warnings().estimate)
}

// One of the two items is held, and the other is in the sums.
fn drifting_pair(start: Int) -> Accumulator {
  with_items([(0.0, drifting(start)), (0.0, drifting(start + 1))], few: 1)
}

test "a mean keeps moving late in a long run of merges, whichever side is merged into" {
  is_into_newest = each(false, true)
  var all = Accumulator.new(1, few: 1)
  for start in 0..long_run by 2 {
    var other = drifting_pair(start)
    if is_into_newest { swap(edit all, edit other) }
    all.merge(other)
  }

  expect_drifted(all.assess().ignoring_warnings().estimate)
}

test "a mean keeps moving when a long run's items are all held" {
  var accumulator = Accumulator.new(1, few: long_run)
  for i in reverse 0..long_run { accumulator.add(0.0, [drifting(i)]) }
  report = accumulator.assess().ignoring_warnings()
  expect_drifted(report.estimate)
  expect_drifted(report.capped)
}

// The sums are kept in batches of 128, so a third level of them begins at 16,384 items.
test "large runs give the textbook report when they're merged, and can then be added to" {
  sizes = [each(0, 137, 16_393, 16_394), each(138, 16_393, 16_394, 33_000), 300]
  var rng = random.new(7), samples = List<Sample>()
  var all = Accumulator.new(width), other = Accumulator.new(width)
  for stage, size in sizes {
    if stage == 2 { all.merge(other) }
    edit accumulator = if stage == 1 { other } else { all }
    for _ in 0..size {
      measurements: List<F64> = [rng.normal(), 100.0 + rng.normal(), F64(stage)]
      log_weight = rng.normal()
      accumulator.add(log_weight, measurements)
      samples.push(Sample { log_weight, measurements })
    }
  }

  expect all.count == samples.size
  report = all.assess().ignoring_warnings()
  samples_tolerance = 1e-13 * F64(samples.size)
  expect_same(report.estimate, plain_estimate(samples), samples_tolerance)

  heaviest_first = ranked(samples)
  capped = capped_at(heaviest_first[10].log_weight, samples)
  expect_same(report.capped, plain_estimate(capped), samples_tolerance)
  expect report.heaviest_share.is_near(share_of_first(10, heaviest_first), 1e-13)
}

// Doubling reaches sizes that adding never could.
test "a run that's merged with itself keeps its means, at any size" (run: Run, seed: u32) {
  var accumulator = accumulate(run.samples(), seed, run.few), copies = 1.0
  once = plain_estimate(run.samples())
  for _ in 0..54 {
    accumulator.merge(copy accumulator)
    copies *= 2.0
    estimate = accumulator.assess().ignoring_warnings().estimate
    per_copy = Estimate {
      log_total: estimate.log_total - copies.ln(),
      effective_samples: estimate.effective_samples / copies,
      means: estimate.means.map(mean => Mean {
        value: mean.value,
        error: mean.error * copies.sqrt(),
        effective_samples: mean.effective_samples / copies,
      }),
    }

    expect_same(per_copy, once)
  }
}

test "a run that's merged with itself keeps its expectations, at any size" (run: Run, seed: u32) {
  lists = List.filled_by(1 + width, at => listed(run.samples(), at))
  var accumulator = accumulate(run.samples(), seed, run.few), copies = 1.0
  for doublings in 1..=54 {
    accumulator.merge(copy accumulator)
    copies *= 2.0
    if doublings % 9 != 0 { continue }
    for at, verdict in verdicts_of(accumulator) {
      expect_listed(verdict, lists[at], run.few, copies)
    }
  }
}
