// The weighted mean of one measurement over a group of items, and what's needed for its error.
//
// These are kept as averages and distances, and not as sums of powers, so they can't overflow, and
// a large offset in the measurements doesn't cancel the error away.

import ./norms { fourth_norm, norm }
import ./precise { Precise }
import ./weights { Fraction, Mix, Weights }

// Each field is of the halved measurements, so that the gap between any two fits in a float.
// Those named `by_weight` weigh each item by w, and those named `by_square` weigh it by w².
pub type Moments {
  half_mean_by_weight: F64,
  half_mean_by_square: F64,
  // The standard deviation around that second mean.
  half_deviation_by_square: F64,
  // The fourth root of Σ w⁴x⁴, over sqrt(Σ w²). This is mostly set by the largest terms.
  half_peak: F64,
  // What rounding took from the two means. The error comes from the gaps between means, which can
  // lie far below their last digits. With `Precise` fields, adding an item wouldn't be vectorized.
  remainder_by_weight: F64 = 0.0,
  remainder_by_square: F64 = 0.0,
}

// The moments of a group that has one item.
pub fn Moments.single(measurement: F64) -> Moments {
  half = 0.5 * measurement
  Moments {
    half_mean_by_weight: half,
    half_mean_by_square: half,
    half_deviation_by_square: 0.0,
    half_peak: half.abs(),
  }
}

fn Moments.precise_half_by_weight(self) -> Precise {
  Precise { nearest: @half_mean_by_weight, remainder: @remainder_by_weight }
}

fn Moments.precise_half_by_square(self) -> Precise {
  Precise { nearest: @half_mean_by_square, remainder: @remainder_by_square }
}

pub fn Moments.mean_by_weight(self) -> F64 { 2.0 * @half_mean_by_weight }

// The mean's standard error, which is sqrt(Σ w²(x - mean)²) / Σ w.
pub fn Moments.error(self, weights: Weights) -> F64 {
  scale = weights.squares.sqrt() / weights.sum
  half_gap = @precise_half_by_square().minus(@precise_half_by_weight())
  2.0 * (scale * @half_deviation_by_square).hypot(scale * half_gap)
}

// How many items the mean really rests on. It's 0 if the terms are all zero, or too close to it for
// a float to tell how they compare.
pub fn Moments.effective_samples(self, weights: Weights) -> F64 {
  half_root_mean_square = @half_mean_by_square.hypot(@half_deviation_by_square)
  if half_root_mean_square < F64.smallest_normal() { return 0.0 }

  // This is (Σ wx)² / Σ w²x². It uses the terms' signs, since many that cancel out would otherwise
  // hide a few that carry the mean.
  in_sum = weights.effective_samples() * (@half_mean_by_weight / half_root_mean_square).powi(2)

  // That's small for any mean near zero, however many items agree on it. Such a mean rests on the
  // items that make up its noise, and there are (Σ w²x²)² / Σ w⁴x⁴ of those.
  in_squares = (half_root_mean_square / @half_peak).powi(4)
  max(in_sum, in_squares)
}

// The moments of two groups together.
pub inline fn combine(a: Moments, b: Moments, mix: Mix) -> Moments {
  (a_by_weight, b_by_weight) = (a.precise_half_by_weight(), b.precise_half_by_weight())
  (a_by_square, b_by_square) = (a.precise_half_by_square(), b.precise_half_by_square())
  by_weight = blend(a_by_weight, mix.a.share, b_by_weight, mix.b.share)
  by_square = blend(a_by_square, mix.a.amplitude.squared(), b_by_square, mix.b.amplitude.squared())
  between = mix.a.amplitude.of(mix.b.amplitude.of(b_by_square.minus(a_by_square)))
  Moments {
    half_mean_by_weight: by_weight.nearest,
    half_mean_by_square: by_square.nearest,
    half_deviation_by_square: norm(
      mix.a.amplitude.of(a.half_deviation_by_square),
      mix.b.amplitude.of(b.half_deviation_by_square),
      between,
    ),
    half_peak: fourth_norm(mix.a.amplitude.of(a.half_peak), mix.b.amplitude.of(b.half_peak)),
    remainder_by_weight: by_weight.remainder,
    remainder_by_square: by_square.remainder,
  }
}

// Averages two numbers whose shares add up to 1. It starts from the one with the larger share. A
// step from the other could round the larger share's number away, or overshoot it.
fn blend(a: Precise, a_share: Fraction, b: Precise, b_share: Fraction) -> Precise {
  gap = b.minus(a)
  if b_share.value() <= 0.5 { a.plus(b_share.of(gap)) } else { b.plus(a_share.of(-gap)) }
}
