// Errors that are far smaller than their mean or expectation, or even than its last digit.

import logweights { Accumulator }
import random
import ./helpers/accumulators {
  accumulate, add_copies, in_any_order, shuffled_and_merged, with_copies,
}
import ./helpers/answers { balanced, is_close, log_of, mean_of, reads, report_of, verdicts_of }
import ./helpers/samples { Sample, SmallFew, width }
import ./helpers/textbook_logs { expect_merged_estimates }

// ---- Means

test "a large offset in the measurements doesn't swamp their mean's error" {
  expect is_close(mean_of([(0.0, 1e12 - 1.0), (0.0, 1e12 + 1.0)]).error, F64(0.5).sqrt())
}

// Whether the number rounds to the expected one, which has six digits.
fn has_six_digits(number: F64, expected: F64) -> Bool {
  number.is_near(expected, 0.5 * F64(10).pow(expected.log10().floor() - 5.0))
}

fn expect_balanced_mean(accumulator: Accumulator, value: F64, error: F64) {
  :balanced(report) = accumulator.assess() else panic("100 equal items are enough")
  for mean in [report.estimate.means[0], report.capped.means[0]] {
    expect has_six_digits(mean.value, value)
    expect has_six_digits(mean.error, error)
  }
}

test "an event that's all but certain keeps six digits of its error" {
  (log_weight, error) = each((-38.0, 3.14070e-15), (-50.0, 1.92971e-20), (-300.0, 5.15077e-129))
  expect_balanced_mean(in_any_order([(100, 0.0, 1.0), (100_000, log_weight, 0.0)]), 1.0, error)
}

// These were worked out to 3,000 bits. The second is below the normal floats.
test "an error keeps six digits among the smallest floats, for an event or its opposite" {
  (log_weight, error) = each((-700.0, 9.86461e-303), (-725.0, 1.36999e-313))
  x = each(1.0, 0.0)
  all = in_any_order([(100, 0.0, x), (100_000, log_weight, 1.0 - x)])
  report = all.assess().ignoring_warnings()
  for mean in [report.estimate.means[0], report.capped.means[0]] {
    expect has_six_digits(mean.error, error)
  }
}

test "an event that's all but impossible has the same error as its all but certain opposite" {
  all = in_any_order([(100, 0.0, 0.0), (100_000, -50.0, 1.0)])
  expect_balanced_mean(all, 1.92875e-19, 1.92971e-20)
}

test "a mean of 300 has an error that's below its last digit" {
  all = in_any_order([(100, 0.0, 300.0), (100_000, -40.0, 301.0)])
  expect_balanced_mean(all, 300.0, 4.25048e-16)
}

// The plain error and the capped one. The seed decides the order, and how the items are merged.
fn errors_of(samples: [Sample], seed: u32, few: SmallFew) -> List<F64> {
  report = report_of(shuffled_and_merged(samples, seed, few, columns: 1))
  [report.estimate.means[0].error, report.capped.means[0].error]
}

test "an event and its opposite have the same error, however each is ordered and merged" (
  seed: u32,
  few: SmallFew,
) {
  var rng = random.new(seed)
  depth = 690.0 * rng.float().powi(2)
  hits = List.filled_by(1 + rng.below(300), _ => (-rng.float(), 1.0))
  misses = List.filled_by(1 + rng.below(3000), _ => (-depth - rng.float(), 0.0))

  event = (hits + misses).map(((log_weight, x)) => Sample { log_weight, measurements: [x] })
  opposite = event.map(sample => Sample { ..sample, measurements: [1.0 - sample.measurements[0]] })
  expected = errors_of(opposite, seed +% 1, few)
  for at, error in errors_of(event, seed, few) {
    expect error > 0.0 and error.is_near(expected[at], 1e-11 * error)
  }
}

// The heavy items agree on a number of any size, so the errors lie far below its last digit. In the
// first measurement, light items differ from it by about its size. In the second, they differ by
// any amount. In the third, all of the items differ in their last bits.
fn agreeing_samples(seed: u32, size: Size) -> List<Sample> {
  var rng = random.new(seed)
  agreed = (2.0 * rng.float() - 1.0).ldexp(rng.between(-900, 1020))
  bit = agreed.nextafter(0.0) - agreed
  heavy_share = rng.float()
  depth = 1400.0 * rng.float().powi(3)
  List.filled_by(size, _ => {
    nudged = agreed + bit * F64(rng.between(-3, 3))
    if rng.chance(heavy_share) {
      Sample { log_weight: -rng.float(), measurements: [agreed, agreed, nudged] }
    } else {
      stray = rng.normal().ldexp(rng.between(-1000, 1000))
      measurements: List<F64> = [agreed * rng.float(), stray, nudged]
      Sample { log_weight: -depth - rng.float(), measurements }
    }
  })
}

test "plain and capped errors are the textbook ones, however far below their means' last digits" (
  seed: u32,
  size: u8,
  few: SmallFew,
) {
  expect_merged_estimates(agreeing_samples(seed, 1 + Int(size)), seed, few)
}

// ---- Expectations

test "terms that are nearly equal give their small error" {
  var all = with_copies(5000, -5000.0, [1_000_000_001.0])
  add_copies(edit all, 5000, -5000.0, [999_999_999.0])
  measured = balanced(all.expectations().measurements[0])
  expect reads(log_of(measured.value), "-4979.276734")
  expect measured.relative_error is some(ratio) and ratio.is_near(1e-11, 1e-23)

  weight = balanced(all.expectations().weight)
  expect weight.value == :positive(-5000.0) and weight.error == :zero
}

// The textbook's own rounding would hide these errors, so they're worked out from whole steps.
test "terms that differ only in their last bits give their error, however they're merged" (
  seed: u32,
  size: u8,
  few: SmallFew,
) {
  var rng = random.new(seed)
  steps = [0.0, 1.0] + List.filled_by(Int(size), _ => F64(rng.between(-4, 4)))
  mean_step = steps.sum() / F64(steps.size)
  error_in_steps = steps.sum(step => (step - mean_step).powi(2)).sqrt() / F64(steps.size)

  base = (1.1 + 0.8 * rng.float()).ldexp(rng.between(-1000, 1000))
  bit = base.nextafter(F64.infinity()) - base
  by_measurement = steps.map(step => Sample {
    log_weight: -5000.0,
    measurements: List.filled(width, base + step * bit),
  })

  by_weight = steps.map(step => Sample {
    log_weight: step * bit / base,
    measurements: List.filled(width, -base),
  })

  expected = error_in_steps * (bit / base)
  for samples in [by_measurement, by_weight] {
    found = verdicts_of(accumulate(samples, seed, few))[1].ignoring_warnings()
    expect found.relative_error is some(ratio) and ratio.is_near(expected, 1e-11 * expected)
  }
}
