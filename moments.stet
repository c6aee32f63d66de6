// The weighted mean of one measurement over a group of items, and what's needed for its error.
//
// These are kept as averages and distances, and not as sums of powers, so they can't overflow, and
// a large offset in the measurements doesn't cancel the error away.

import ./weights { Fraction, Mix, Weights }

// Below this, a sum of squares may be missing terms that underflowed.
const smallest_safe_square = 1e-290

// Each field is of the halved measurements, so that the gap between any two fits in a float.
pub type Moments {
  // The mean and the mean absolute value, by weight.
  average: F64,
  magnitude: F64,
  // The mean and the standard deviation, by squared weight.
  center: F64,
  spread: F64,
}

// The moments of a group that has one item.
pub fn Moments.single(measurement: F64) -> Moments {
  half = 0.5 * measurement
  Moments { average: half, magnitude: half.abs(), center: half, spread: 0.0 }
}

pub fn Moments.mean(self) -> F64 { 2.0 * @average }

// The mean's standard error, which is sqrt(Σ w²(x - mean)²) / Σ w.
pub fn Moments.error(self, weights: Weights) -> F64 {
  scale = weights.squares.sqrt() / weights.sum
  2.0 * (scale * @spread).hypot(scale * (@center - @average))
}

// How many items the mean really rests on, which is (Σ w|x|)² / Σ w²x². It's 0 if the terms are all
// zero, or too close to it for a float to tell how they compare.
pub fn Moments.effective_samples(self, weights: Weights) -> F64 {
  root_mean_square = @center.hypot(@spread)
  if root_mean_square < F64.smallest_normal() { return 0.0 }

  ratio = @magnitude / root_mean_square
  weights.effective_samples() * ratio * ratio
}

// The moments of two groups together.
pub inline fn combine(a: Moments, b: Moments, mix: Mix) -> Moments {
  between = mix.a.amplitude.of(mix.b.amplitude.of(b.center - a.center))
  Moments {
    average: blend(a.average, mix.a.share, b.average, mix.b.share),
    magnitude: blend(a.magnitude, mix.a.share, b.magnitude, mix.b.share),
    center: blend(a.center, mix.a.amplitude.squared(), b.center, mix.b.amplitude.squared()),
    spread: norm(mix.a.amplitude.of(a.spread), mix.b.amplitude.of(b.spread), between),
  }
}

// Averages two numbers whose shares add up to 1. It starts from the one with the larger share. A
// step from the other could round the larger share's number away, or overshoot it.
fn blend(a: F64, a_share: Fraction, b: F64, b_share: Fraction) -> F64 {
  if b_share.value() <= 0.5 { a + b_share.of(b - a) } else { b + a_share.of(a - b) }
}

// Returns sqrt(x² + y² + z²), even if the squares don't fit in a float.
fn norm(x: F64, y: F64, z: F64) -> F64 {
  squares = x * x + y * y + z * z
  if smallest_safe_square <= squares <= F64.max_value() {
    squares.sqrt()
  } else {
    x.hypot(y).hypot(z)
  }
}
