// Errors that lie far below their mean's last digit.

import logweights { Accumulator }
import random
import ./helpers/accumulators { in_any_order, shuffled_and_merged }
import ./helpers/answers { report_of }
import ./helpers/samples { Sample, SmallFew }

// Whether the number rounds to the expected one, which has six digits.
fn has_six_digits(number: F64, expected: F64) -> Bool {
  number.is_near(expected, 0.5 * F64(10).pow(expected.log10().floor() - 5.0))
}

fn expect_balanced_mean(accumulator: Accumulator, value: F64, error: F64) {
  :balanced(report) = accumulator.assess() else panic("100 equal items are enough")
  for mean in [report.estimate.means[0], report.capped.means[0]] {
    expect has_six_digits(mean.value, value)
    expect has_six_digits(mean.error, error)
  }
}

test "an event that's all but certain has its error" {
  (log_weight, error) = each((-38.0, 3.14070e-15), (-50.0, 1.92971e-20), (-300.0, 5.15077e-129))
  expect_balanced_mean(in_any_order([(100, 0.0, 1.0), (100_000, log_weight, 0.0)]), 1.0, error)
}

// These were worked out to 3,000 bits. The second is below the normal floats.
test "an error keeps six digits among the smallest floats, for an event or its opposite" {
  (log_weight, error) = each((-700.0, 9.86461e-303), (-725.0, 1.36999e-313))
  x = each(1.0, 0.0)
  all = in_any_order([(100, 0.0, x), (100_000, log_weight, 1.0 - x)])
  report = all.assess().ignoring_warnings()
  for mean in [report.estimate.means[0], report.capped.means[0]] {
    expect has_six_digits(mean.error, error)
  }
}

test "the opposite event has the same error" {
  all = in_any_order([(100, 0.0, 0.0), (100_000, -50.0, 1.0)])
  expect_balanced_mean(all, 1.92875e-19, 1.92971e-20)
}

test "a mean of 300 has an error that's below its last digit" {
  all = in_any_order([(100, 0.0, 300.0), (100_000, -40.0, 301.0)])
  expect_balanced_mean(all, 300.0, 4.25048e-16)
}

// The plain error and the capped one. The seed decides the order, and how the items are merged.
fn errors_of(samples: [Sample], seed: u32, few: SmallFew) -> List<F64> {
  report = report_of(shuffled_and_merged(samples, seed, few, columns: 1))
  [report.estimate.means[0].error, report.capped.means[0].error]
}

test "an event and its opposite have the same error, however each is ordered and merged" (
  seed: u32,
  few: SmallFew,
) {
  var rng = random.new(seed)
  depth = 690.0 * rng.float().powi(2)
  hits = List.filled_by(1 + rng.below(300), _ => (-rng.float(), 1.0))
  misses = List.filled_by(1 + rng.below(3000), _ => (-depth - rng.float(), 0.0))

  event = (hits + misses).map(((log_weight, x)) => Sample { log_weight, measurements: [x] })
  opposite = event.map(sample => Sample { ..sample, measurements: [1.0 - sample.measurements[0]] })
  expected = errors_of(opposite, seed +% 1, few)
  for at, error in errors_of(event, seed, few) {
    expect error > 0.0 and error.is_near(expected[at], 1e-11 * error)
  }
}
