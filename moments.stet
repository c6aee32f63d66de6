// The weighted mean of one measurement over a group of items, and what's needed for its error.
//
// These are kept as averages and distances, and not as sums of powers, so they can't overflow, and
// a large offset in the measurements doesn't cancel the error away.

import ./norms { fourth_norm, norm }
import ./precise { Precise }
import ./weights { Fraction, Mix, Weights }

// Each field is of the halved measurements, so that the gap between any two fits in a float.
pub type Moments {
  // The mean, by weight.
  average: F64,
  // The mean and the standard deviation, by squared weight.
  center: F64,
  spread: F64,
  // The fourth root of Σ w⁴x⁴, over sqrt(Σ w²). This is mostly set by the largest terms.
  peak: F64,
  // What rounding took from the two means. The error comes from the gaps between means, which can
  // lie far below their last digits. With `Precise` fields, adding an item wouldn't be vectorized.
  average_remainder: F64 = 0.0,
  center_remainder: F64 = 0.0,
}

// The moments of a group that has one item.
pub fn Moments.single(measurement: F64) -> Moments {
  half = 0.5 * measurement
  Moments { average: half, center: half, spread: 0.0, peak: half.abs() }
}

fn Moments.precise_average(self) -> Precise {
  Precise { nearest: @average, remainder: @average_remainder }
}

fn Moments.precise_center(self) -> Precise {
  Precise { nearest: @center, remainder: @center_remainder }
}

pub fn Moments.mean(self) -> F64 { 2.0 * @average }

// The mean's standard error, which is sqrt(Σ w²(x - mean)²) / Σ w.
pub fn Moments.error(self, weights: Weights) -> F64 {
  scale = weights.squares.sqrt() / weights.sum
  2.0 * (scale * @spread).hypot(scale * @precise_center().minus(@precise_average()))
}

// How many items the mean really rests on. It's 0 if the terms are all zero, or too close to it for
// a float to tell how they compare.
pub fn Moments.effective_samples(self, weights: Weights) -> F64 {
  root_mean_square = @center.hypot(@spread)
  if root_mean_square < F64.smallest_normal() { return 0.0 }

  // This is (Σ wx)² / Σ w²x². It uses the terms' signs, since many that cancel out would otherwise
  // hide a few that carry the mean.
  in_sum = weights.effective_samples() * (@average / root_mean_square).powi(2)

  // That's small for any mean near zero, however many items agree on it. Such a mean rests on the
  // items that make up its noise, and there are (Σ w²x²)² / Σ w⁴x⁴ of those.
  in_squares = (root_mean_square / @peak).powi(4)
  max(in_sum, in_squares)
}

// The moments of two groups together.
pub inline fn combine(a: Moments, b: Moments, mix: Mix) -> Moments {
  (a_center, b_center) = (a.precise_center(), b.precise_center())
  average = blend(a.precise_average(), mix.a.share, b.precise_average(), mix.b.share)
  center = blend(a_center, mix.a.amplitude.squared(), b_center, mix.b.amplitude.squared())
  between = mix.a.amplitude.of(mix.b.amplitude.of(b_center.minus(a_center)))
  Moments {
    average: average.nearest,
    center: center.nearest,
    spread: norm(mix.a.amplitude.of(a.spread), mix.b.amplitude.of(b.spread), between),
    peak: fourth_norm(mix.a.amplitude.of(a.peak), mix.b.amplitude.of(b.peak)),
    average_remainder: average.remainder,
    center_remainder: center.remainder,
  }
}

// Averages two numbers whose shares add up to 1. It starts from the one with the larger share. A
// step from the other could round the larger share's number away, or overshoot it.
fn blend(a: Precise, a_share: Fraction, b: Precise, b_share: Fraction) -> Precise {
  gap = b.minus(a)
  if b_share.value() <= 0.5 { a.plus(b_share.of(gap)) } else { b.plus(a_share.of(-gap)) }
}
