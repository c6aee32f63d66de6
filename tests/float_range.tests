// Weights and measurements from the whole range of floats, and beyond it.

import logweights { Estimate }
import ./helpers/accumulators { accumulate, add_copies, with_copies, with_weights }
import ./helpers/answers { balanced, expect_spread, is_close, mean_of }
import ./helpers/samples { Sample, SmallFew, extreme_samples, wide_samples }
import ./helpers/textbook_expectations { expect_merged_expectations }
import ./helpers/textbook_logs { expect_merged_estimates }

// ---- Estimates

test "the largest and smallest log weights can be mixed" {
  estimate = with_weights([F64.min_value(), F64.max_value(), 0.0, F64.max_value()])
    .assess()
    .ignoring_warnings().estimate
  expect estimate.log_total == F64.max_value() and estimate.effective_samples == 2.0
}

test "the largest and smallest measurements can be mixed" {
  mean = mean_of([(0.0, F64.max_value()), (0.0, F64.min_value())])
  expect mean.value == 0.0 and is_close(mean.error, F64.max_value() / F64(2).sqrt())
}

test "a huge measurement of no weight doesn't wipe out a later one" {
  expect mean_of([(-5000.0, 1e20), (0.0, 1.0)]).value == 1.0
}

test "a rare event keeps its error, though its squared weight is too small for a float" {
  mean = mean_of([(0.0, 0.0), (-600.0, 1.0)])
  expect is_close(mean.value, F64(-600).exp())
  expect is_close(mean.error, F64(-600).exp() * F64(2).sqrt())
}

test "a weight that's too small for a float still counts if its measurement is large" {
  mean = mean_of([(0.0, 0.0), (-1000.0, F64(700).exp())])
  expect is_close(mean.value, F64(-300).exp())
  expect is_close(mean.error, F64(-300).exp() * F64(2).sqrt())
}

test "a weight fades all the way to nothing, even against the largest measurement" {
  expect is_close(mean_of([(0.0, 0.0), (-1410.0, F64(709).exp())]).value, F64(-701).exp())

  mean = mean_of([(0.0, 0.0), (each(-1500.0, -1e300), F64.max_value())])
  expect mean.value == 0.0 and mean.error == 0.0
}

fn expect_in_range(estimate: Estimate, samples: [Sample]) {
  expect estimate.log_total.is_finite()
  expect 1.0 <= estimate.effective_samples <= F64(samples.size) + 1e-9
  for i, mean in estimate.means {
    // Halving a number that's below the normal floats can round it by one step.
    expect samples.any(sample => sample.measurements[i] <= mean.value + 5e-324)
    expect samples.any(sample => sample.measurements[i] >= mean.value - 5e-324)
    expect mean.error.is_finite() and mean.error >= 0.0
    expect 0.0 <= mean.effective_samples <= F64(samples.size) + 1e-9
  }
}

test "nothing overflows, and each mean lies among its measurements" (seed: u32, size: u8) {
  for offset in 0..20 {
    samples = extreme_samples(seed +% u32(offset), 1 + Int(size) % 40)
    report = accumulate(samples, seed, 1 + offset % 5).assess().ignoring_warnings()
    expect_in_range(report.estimate, samples)
    expect_in_range(report.capped, samples)
    expect 0.0 < report.heaviest_share <= 1.0
  }
}

test "plain and capped estimates are the textbook ones, across the whole range of floats" (
  seed: u32,
  size: u8,
  few: SmallFew,
) {
  expect_merged_estimates(wide_samples(seed, 1 + Int(size)), seed, few)
}

test "a mean is right even if its terms are too small for a float to compare" {
  seed: u32 = 1799195453
  expect_merged_estimates(wide_samples(seed, 137), seed, few: 1)
}

// ---- Expectations

test "an expectation can mix the largest and smallest floats" {
  most = F64.max_value()
  var all = with_copies(100, most, [most, 0.0])
  add_copies(edit all, 100, -most, [0.0, 5e-324])
  found = all.expectations()
  for (verdict, log) in [
    (found.weight, most),
    (found.measurements[0], most),
    (found.measurements[1], -most),
  ] {
    expect balanced(verdict).value == :positive(log)
    expect_spread(balanced(verdict), "0.07071068", 100.0)
  }
}

test "expectations are the textbook ones across the whole range of floats" (
  seed: u32,
  size: u8,
  few: SmallFew,
) {
  expect_merged_expectations(wide_samples(seed, 1 + Int(size)), seed, few)
}

test "expectations are the textbook ones on the largest and smallest floats" (seed: u32, size: u8) {
  for offset in 0..20 {
    expect_merged_expectations(
      extreme_samples(seed +% u32(offset), 1 + Int(size) % 40),
      seed,
      1 + offset % 5,
    )
  }
}
