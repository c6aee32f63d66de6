// The rules that hold however large or small the numbers are.

import logweights { Estimate }
import random
import ./runs { Run, Sample, accumulate, width }

pub fn shifted(samples: [Sample], shift: F64) -> List<Sample> {
  samples.map(sample => Sample { ..sample, log_weight: sample.log_weight + shift })
}

// The plain estimate before and after a shift, and then the capped one.
fn around_shift(run: Run, seed: u32, shift: F64) -> List<(Estimate, Estimate)> {
  before = accumulate(run.samples(), seed, run.few).assess().ignoring_warnings()
  after = accumulate(shifted(run.samples(), shift), seed, run.few).assess().ignoring_warnings()
  [(before.estimate, after.estimate), (before.capped, after.capped)]
}

test "a shift that doesn't round changes no bit of the means" (run: Run, seed: u32, steps: i32) {
  shift = F64(steps) * 1024.0
  for (before, after) in around_shift(run, seed, shift) {
    expect after.means == before.means and after.effective_samples == before.effective_samples
    expect after.log_total.is_near(before.log_total + shift, 1e-15 * (shift.abs() + 3000.0))
  }
}

test "a shift that rounds changes the means only by rounding" (run: Run, seed: u32, steps: i16) {
  for (before, after) in around_shift(run, seed, F64(steps) / 0.7) {
    for i, mean in after.means { expect mean.value.is_near(before.means[i].value, 1e-10) }
  }
}

const magnitudes = [
  0.0,
  5e-324,
  1.5e-323,
  1e-308,
  1e-160,
  0.1,
  1.0,
  709.0,
  746.0,
  1420.0,
  1e160,
  1e308,
  F64.max_value(),
]

// Draws up to four extreme numbers, so that a run often has the same ones many times.
fn extreme_numbers(edit rng: random.Rng) -> List<F64> {
  rng.sample(magnitudes, 1 + rng.below(2))
    .flat_map(x => if rng.chance(0.7) { [x, -x] } else { [x, x] })
}

pub fn extreme_samples(seed: u32, size: Size) -> List<Sample> {
  var rng = random.new(seed)
  log_weights = extreme_numbers(edit rng)
  values = extreme_numbers(edit rng)
  List.filled_by(size, _ => Sample {
    log_weight: log_weights[rng.below(log_weights.size)],
    measurements: List.filled_by(width, _ => values[rng.below(values.size)]),
  })
}

fn expect_in_range(estimate: Estimate, samples: [Sample]) {
  expect estimate.log_total.is_finite()
  expect 1.0 <= estimate.effective_samples <= F64(samples.size) + 1e-9
  for i, mean in estimate.means {
    // Halving a number that's below the normal floats can round it by one step.
    expect samples.any(sample => sample.measurements[i] <= mean.value + 5e-324)
    expect samples.any(sample => sample.measurements[i] >= mean.value - 5e-324)
    expect mean.error.is_finite() and mean.error >= 0.0
    expect 0.0 <= mean.effective_samples <= F64(samples.size) + 1e-9
  }
}

test "nothing overflows, and each mean lies among its measurements" (seed: u32, size: u8) {
  for offset in 0..20 {
    samples = extreme_samples(seed +% u32(offset), 1 + Int(size) % 40)
    report = accumulate(samples, seed, 1 + offset % 5).assess().ignoring_warnings()
    expect_in_range(report.estimate, samples)
    expect_in_range(report.capped, samples)
    expect 0.0 < report.heaviest_share <= 1.0
  }
}
