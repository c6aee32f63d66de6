// Compares the expectations with the textbook formulas, worked out from a list of all the terms.

import random
import ./helpers/accumulators { accumulate }
import ./helpers/answers { verdicts_of }
import ./helpers/samples { Run, Sample, SmallFew, extreme_samples, shifted, wide_samples, width }
import ./helpers/textbook_expectations { Listed, expect_listed, expect_merged_expectations, listed }

test "merged pieces give the textbook expectations" (run: Run, seed: u32) {
  expect_merged_expectations(run.samples(), seed, run.few)
}

test "expectations are the textbook ones across the whole range of floats" (
  seed: u32,
  size: u8,
  few: SmallFew,
) {
  expect_merged_expectations(wide_samples(seed, 1 + Int(size)), seed, few)
}

test "expectations are the textbook ones on the largest and smallest floats" (seed: u32, size: u8) {
  for offset in 0..20 {
    expect_merged_expectations(
      extreme_samples(seed +% u32(offset), 1 + Int(size) % 40),
      seed,
      1 + offset % 5,
    )
  }
}

// The textbook's own rounding would hide these errors, so they're worked out from whole steps.
test "terms that differ only in their last bits give their error, however they're merged" (
  seed: u32,
  size: u8,
  few: SmallFew,
) {
  var rng = random.new(seed)
  steps = [0.0, 1.0] + List.filled_by(Int(size), _ => F64(rng.between(-4, 4)))
  mean_step = steps.sum() / F64(steps.size)
  error_in_steps = steps.sum(step => (step - mean_step).powi(2)).sqrt() / F64(steps.size)

  base = (1.1 + 0.8 * rng.float()).ldexp(rng.between(-1000, 1000))
  bit = base.nextafter(F64.infinity()) - base
  by_measurement = steps.map(step => Sample {
    log_weight: -5000.0,
    measurements: List.filled(width, base + step * bit),
  })

  by_weight = steps.map(step => Sample {
    log_weight: step * bit / base,
    measurements: List.filled(width, -base),
  })

  expected = error_in_steps * (bit / base)
  for samples in [by_measurement, by_weight] {
    found = verdicts_of(accumulate(samples, seed, few))[1].ignoring_warnings()
    expect found.relative_error is some(ratio) and ratio.is_near(expected, 1e-11 * expected)
  }
}

test "a shift moves the logarithms, and changes no bit of the rest" (
  run: Run,
  seed: u32,
  steps: i32,
) {
  // The log weights are multiples of 1/64, so they stay exact up to 2^47.
  shift = F64(steps) * 32_768.0
  before = verdicts_of(accumulate(run.samples(), seed, run.few))
  for at, verdict in verdicts_of(accumulate(shifted(run.samples(), shift), seed, run.few)) {
    (was, now) = (before[at].ignoring_warnings(), verdict.ignoring_warnings())
    expect (verdict is :balanced(_)) == (before[at] is :balanced(_))
    expect now.relative_error == was.relative_error
      and now.effective_samples == was.effective_samples
    for (moved, number) in [(now.value, was.value), (now.error, was.error)] {
      margin = 1e-15 * (shift.abs() + 3000.0)
      expect match number {
        :zero => moved == :zero
        :positive(log) => moved is :positive(after) and after.is_near(log + shift, margin)
        :negative(log) => moved is :negative(after) and after.is_near(log + shift, margin)
      }
    }
  }
}

test "items that measure zero only add to the count, whatever they weigh" (
  seed: u32,
  size: u8,
  few: SmallFew,
) {
  samples = wide_samples(seed, 1 + Int(size))
  misses = [F64.max_value(), 1e6, 0.0, F64.min_value(), -F64.infinity()].map(log_weight => Sample {
    log_weight,
    measurements: List.filled(width, 0.0),
  })

  var all = samples + misses, rng = random.new(seed)
  rng.shuffle(edit all)

  for column, verdict in accumulate(all, seed, few).expectations().measurements {
    list = listed(samples, 1 + column)
    expect_listed(verdict, Listed { ..list, terms: list.terms + misses.map(_ => 0.0) }, few)
  }
}
