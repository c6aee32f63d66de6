// Compares the expectations with the textbook formulas, worked out from a list of all the terms.

import logweights { Accumulator, Expectation, ExpectationVerdict, SignedLog }
import math
import random
import ./helpers/accumulators { accumulate }
import ./helpers/samples { Run, Sample, SmallFew, extreme_samples, shifted, wide_samples, width }
import ./helpers/textbook { enough_for, is_carried_by }

// A logarithm near 2,000 is only good to about 1e-13, and the formulas add a few of them.
const tolerance = 1e-11

// Every item's term, in units of e^(log_weight + log_size). The largest is then 1 or -1.
data Listed { log_weight: F64, log_size: F64, terms: List<F64> }

// Expectation 0 is the weight's, and the measurements' follow.
fn listed(samples: [Sample], at: Int) -> Listed {
  pairs = samples.map(
    sample => (sample.log_weight, if at == 0 { 1.0 } else { sample.measurements[at - 1] })
  )
  nonzero = pairs.filter(((own, x)) => own.is_finite() and x != 0.0)
  log_weight = nonzero.map(((own, _)) => own).max()
    else return Listed { log_weight: 0.0, log_size: 0.0, terms: pairs.map(_ => 0.0) }

  logs = pairs.map(((own, x)) => if x == 0.0 {
    -F64.infinity()
  } else {
    (own - log_weight) + x.abs().ln()
  })

  log_size = logs.max() else panic("a run has an item")
  terms = List.filled_by(logs.size, i => (logs[i] - log_size).exp().copysign(pairs[i].1))
  Listed { log_weight, log_size, terms }
}

fn verdicts_of(accumulator: Accumulator) -> List<ExpectationVerdict> {
  found = accumulator.expectations()
  expect found.measurements.size == width
  [found.weight] + found.measurements
}

// Whether the number is within `margin` of `expected`, which are both in the list's units. A large
// logarithm is also allowed its own rounding.
fn Listed.matches(self, number: SignedLog, expected: F64, margin: F64) -> Bool {
  log = number.log_size() else return expected.abs() <= margin
  size = if number is :negative(_) { -expected } else { expected }
  in_units = (log - @log_weight) - @log_size
  rounding = F64.epsilon() * log.abs()
  in_units <= (size + margin).ln() + rounding
    and (size <= margin or in_units >= (size - margin).ln() - rounding)
}

// The run has `copies` of each of the listed terms.
fn expect_textbook(verdict: ExpectationVerdict, list: Listed, few: Int, copies: F64 = 1.0) {
  found = verdict.ignoring_warnings()
  expect (verdict is :dominated(_, _)) == (found.effective_samples < enough_for(few))
  if list.terms.all(term => term == 0.0) {
    expect found
      == Expectation { value: :zero, error: :zero, relative_error: none, effective_samples: 0.0 }
    return
  }

  count = F64(list.terms.size)
  sum = math.exact_sum(list.terms)
  squares = math.exact_dot(list.terms, list.terms)
  fourths = math.exact_sum(list.terms.map(term => term.powi(4)))
  samples = copies * max(sum * sum / squares, squares * squares / fourths)
  expect found.effective_samples.is_near(samples, tolerance * samples)

  // Terms can cancel, so rounding is measured against their size.
  value = sum / count
  value_margin = tolerance * list.terms.sum(term => term.abs()) / count
  expect list.matches(found.value, value, value_margin)

  error = (math.exact_sum(list.terms.map(term => (term - value).powi(2))) / copies).sqrt() / count
  error_margin = tolerance * (squares / copies).sqrt() / count
  expect found.error is not :negative(_) and list.matches(found.error, error, error_margin)

  if found.relative_error is some(ratio) {
    expect found.value != :zero
    expect (ratio * value.abs()).is_near(error, error_margin + ratio * value_margin)
  } else {
    expect value.abs() <= value_margin
  }
}

pub fn expect_textbook_expectations(accumulator: Accumulator, samples: [Sample], few: Int) {
  for at, verdict in verdicts_of(accumulator) { expect_textbook(verdict, listed(samples, at), few) }
}

fn expect_all_textbook(samples: [Sample], seed: u32, few: Int) {
  expect_textbook_expectations(accumulate(samples, seed, few), samples, few)
}

test "merged pieces give the textbook expectations" (run: Run, seed: u32) {
  expect_all_textbook(run.samples(), seed, run.few)
}

test "expectations are the textbook ones across the whole range of floats" (
  seed: u32,
  size: u8,
  few: SmallFew,
) {
  expect_all_textbook(wide_samples(seed, 1 + Int(size)), seed, few)
}

test "expectations are the textbook ones on the largest and smallest floats" (seed: u32, size: u8) {
  for offset in 0..20 {
    expect_all_textbook(
      extreme_samples(seed +% u32(offset), 1 + Int(size) % 40),
      seed,
      1 + offset % 5,
    )
  }
}

// Doubling reaches sizes that adding never could.
test "a run that's merged with itself keeps its expectations, at any size" (run: Run, seed: u32) {
  lists = List.filled_by(1 + width, at => listed(run.samples(), at))
  var accumulator = accumulate(run.samples(), seed, run.few), copies = 1.0
  for doublings in 1..=54 {
    accumulator.merge(copy accumulator)
    copies *= 2.0
    if doublings % 9 != 0 { continue }
    for at, verdict in verdicts_of(accumulator) {
      expect_textbook(verdict, lists[at], run.few, copies)
    }
  }
}

// The textbook's own rounding would hide these errors, so they're worked out from whole steps.
test "terms that differ only in their last bits give their error, however they're merged" (
  seed: u32,
  size: u8,
  few: SmallFew,
) {
  var rng = random.new(seed)
  steps = [0.0, 1.0] + List.filled_by(Int(size), _ => F64(rng.between(-4, 4)))
  mean_step = steps.sum() / F64(steps.size)
  error_in_steps = steps.sum(step => (step - mean_step).powi(2)).sqrt() / F64(steps.size)

  base = (1.1 + 0.8 * rng.float()).ldexp(rng.between(-1000, 1000))
  bit = base.nextafter(F64.infinity()) - base
  by_measurement = steps.map(step => Sample {
    log_weight: -5000.0,
    measurements: List.filled(width, base + step * bit),
  })

  by_weight = steps.map(step => Sample {
    log_weight: step * bit / base,
    measurements: List.filled(width, -base),
  })

  expected = error_in_steps * (bit / base)
  for samples in [by_measurement, by_weight] {
    found = verdicts_of(accumulate(samples, seed, few))[1].ignoring_warnings()
    expect found.relative_error is some(ratio) and ratio.is_near(expected, tolerance * expected)
  }
}

test "a shift moves the logarithms, and changes no bit of the rest" (
  run: Run,
  seed: u32,
  steps: i32,
) {
  // The log weights are multiples of 1/64, so they stay exact up to 2^47.
  shift = F64(steps) * 32_768.0
  before = verdicts_of(accumulate(run.samples(), seed, run.few))
  for at, verdict in verdicts_of(accumulate(shifted(run.samples(), shift), seed, run.few)) {
    (was, now) = (before[at].ignoring_warnings(), verdict.ignoring_warnings())
    expect (verdict is :balanced(_)) == (before[at] is :balanced(_))
    expect now.relative_error == was.relative_error
      and now.effective_samples == was.effective_samples
    for (moved, number) in [(now.value, was.value), (now.error, was.error)] {
      margin = 1e-15 * (shift.abs() + 3000.0)
      expect match number {
        :zero => moved == :zero
        :positive(log) => moved is :positive(after) and after.is_near(log + shift, margin)
        :negative(log) => moved is :negative(after) and after.is_near(log + shift, margin)
      }
    }
  }
}

test "items that measure zero only add to the count, whatever they weigh" (
  seed: u32,
  size: u8,
  few: SmallFew,
) {
  samples = wide_samples(seed, 1 + Int(size))
  misses = [F64.max_value(), 1e6, 0.0, F64.min_value(), -F64.infinity()].map(log_weight => Sample {
    log_weight,
    measurements: List.filled(width, 0.0),
  })

  var all = samples + misses, rng = random.new(seed)
  rng.shuffle(edit all)

  for column, verdict in accumulate(all, seed, few).expectations().measurements {
    list = listed(samples, 1 + column)
    expect_textbook(verdict, Listed { ..list, terms: list.terms + misses.map(_ => 0.0) }, few)
  }
}

test "an expectation is flagged whenever a few items carry half of it" (run: Run, seed: u32) {
  for samples in [run.samples(), wide_samples(seed, 1 + Int(run.size))] {
    for at, verdict in verdicts_of(accumulate(samples, seed, run.few)) {
      if is_carried_by(run.few, listed(samples, at).terms.map(term => term.abs())) {
        expect verdict is :dominated(_, _)
      }
    }
  }
}
