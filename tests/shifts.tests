// What changes when every log weight is shifted by the same amount, and what doesn't.

import logweights { Estimate }
import ./helpers/accumulators { accumulate }
import ./helpers/answers { verdicts_of }
import ./helpers/samples { Run, shifted }

// The plain estimate before and after a shift, and then the capped one.
fn around_shift(run: Run, seed: u32, shift: F64) -> List<(Estimate, Estimate)> {
  before = accumulate(run.samples(), seed, run.few).assess().ignoring_warnings()
  after = accumulate(shifted(run.samples(), shift), seed, run.few).assess().ignoring_warnings()
  [(before.estimate, after.estimate), (before.capped, after.capped)]
}

test "a shift that doesn't round changes no bit of the means" (run: Run, seed: u32, steps: i32) {
  shift = F64(steps) * 1024.0
  for (before, after) in around_shift(run, seed, shift) {
    expect after.means == before.means and after.effective_samples == before.effective_samples
    expect after.log_total.is_near(before.log_total + shift, 1e-15 * (shift.abs() + 3000.0))
  }
}

test "a shift that rounds changes the means only by rounding" (run: Run, seed: u32, steps: i16) {
  for (before, after) in around_shift(run, seed, F64(steps) / 0.7) {
    for i, mean in after.means { expect mean.value.is_near(before.means[i].value, 1e-10) }
  }
}

test "a shift moves an expectation's logarithms, and changes no bit of the rest of it" (
  run: Run,
  seed: u32,
  steps: i32,
) {
  // The log weights are multiples of 1/64, so they stay exact up to 2^47.
  shift = F64(steps) * 32_768.0
  before = verdicts_of(accumulate(run.samples(), seed, run.few))
  for at, verdict in verdicts_of(accumulate(shifted(run.samples(), shift), seed, run.few)) {
    (was, now) = (before[at].ignoring_warnings(), verdict.ignoring_warnings())
    expect (verdict is :balanced(_)) == (before[at] is :balanced(_))
    expect now.relative_error == was.relative_error
      and now.effective_samples == was.effective_samples
    for (moved, number) in [(now.value, was.value), (now.error, was.error)] {
      margin = 1e-15 * (shift.abs() + 3000.0)
      expect match number {
        :zero => moved == :zero
        :positive(log) => moved is :positive(after) and after.is_near(log + shift, margin)
        :negative(log) => moved is :negative(after) and after.is_near(log + shift, margin)
      }
    }
  }
}
