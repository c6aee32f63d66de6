// The total, the means and their errors, for ordinary runs.

import ./helpers/accumulators { accumulate, with_weights, zero_weight }
import ./helpers/answers { is_close, mean_of }
import ./helpers/samples { Run }
import ./helpers/textbook { expect_same, plain_estimate }

test "weights of 1, 3 and 4 total 8, at any scale" {
  shift = each(0.0, 5000.0, -5000.0)
  estimate = with_weights([1.0, 3.0, 4.0].map(weight => weight.ln() + shift))
    .assess()
    .ignoring_warnings().estimate
  expect estimate.log_total.is_near(F64(8).ln() + shift, 1e-11)
  expect estimate.effective_samples.is_near(64.0 / 26.0, 1e-11)
}

test "an item of zero weight is counted, and adds nothing" {
  accumulator = with_weights([zero_weight, 2.0, zero_weight])
  expect accumulator.count == 3
  expect accumulator.assess().ignoring_warnings().estimate
    == with_weights([2.0]).assess().ignoring_warnings().estimate
}

test "a mean and its error match a calculation by hand, at any scale" {
  unit = each(1.0, 1e300, 1e-300)
  mean = mean_of([(0.0, 2.0 * unit), (F64(3).ln(), 6.0 * unit), (F64(4).ln(), -1.0 * unit)])
  expect is_close(mean.value, 2.0 * unit)
  expect is_close(mean.error, F64(0 + 9 * 16 + 16 * 9).sqrt() / 8.0 * unit)
}

test "a measurement that never varies is its own mean, with no error" {
  value = each(0.1, F64.max_value())
  mean = mean_of([(0.3, value), (7.0, value), (-2.0, value)])
  expect mean.value == value and mean.error == 0.0
}

test "merged pieces give the textbook estimate" (run: Run, seed: u32) {
  samples = run.samples()
  accumulator = accumulate(samples, seed, run.few)
  expect accumulator.count == samples.size
  expect_same(accumulator.assess().ignoring_warnings().estimate, plain_estimate(samples))
}
