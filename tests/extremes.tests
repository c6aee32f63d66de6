// The rules that hold however large or small the numbers are.

import logweights { Estimate }
import ./helpers/accumulators { accumulate }
import ./helpers/samples { Run, Sample, extreme_samples, shifted }

// The plain estimate before and after a shift, and then the capped one.
fn around_shift(run: Run, seed: u32, shift: F64) -> List<(Estimate, Estimate)> {
  before = accumulate(run.samples(), seed, run.few).assess().ignoring_warnings()
  after = accumulate(shifted(run.samples(), shift), seed, run.few).assess().ignoring_warnings()
  [(before.estimate, after.estimate), (before.capped, after.capped)]
}

test "a shift that doesn't round changes no bit of the means" (run: Run, seed: u32, steps: i32) {
  shift = F64(steps) * 1024.0
  for (before, after) in around_shift(run, seed, shift) {
    expect after.means == before.means and after.effective_samples == before.effective_samples
    expect after.log_total.is_near(before.log_total + shift, 1e-15 * (shift.abs() + 3000.0))
  }
}

test "a shift that rounds changes the means only by rounding" (run: Run, seed: u32, steps: i16) {
  for (before, after) in around_shift(run, seed, F64(steps) / 0.7) {
    for i, mean in after.means { expect mean.value.is_near(before.means[i].value, 1e-10) }
  }
}

fn expect_in_range(estimate: Estimate, samples: [Sample]) {
  expect estimate.log_total.is_finite()
  expect 1.0 <= estimate.effective_samples <= F64(samples.size) + 1e-9
  for i, mean in estimate.means {
    // Halving a number that's below the normal floats can round it by one step.
    expect samples.any(sample => sample.measurements[i] <= mean.value + 5e-324)
    expect samples.any(sample => sample.measurements[i] >= mean.value - 5e-324)
    expect mean.error.is_finite() and mean.error >= 0.0
    expect 0.0 <= mean.effective_samples <= F64(samples.size) + 1e-9
  }
}

test "nothing overflows, and each mean lies among its measurements" (seed: u32, size: u8) {
  for offset in 0..20 {
    samples = extreme_samples(seed +% u32(offset), 1 + Int(size) % 40)
    report = accumulate(samples, seed, 1 + offset % 5).assess().ignoring_warnings()
    expect_in_range(report.estimate, samples)
    expect_in_range(report.capped, samples)
    expect 0.0 < report.heaviest_share <= 1.0
  }
}
