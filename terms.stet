// The terms of one expectation, summed over a group of items. A term is a weight times a
// measurement.
//
// The sums are relative to the largest term, and not to the largest weight, so an item that
// measures zero can't drown the others.

import ./basics { Finite }
import ./norms { norm }

// The exponential of a number keeps all of its digits from about -708 to 709, and this is a round
// number inside that range.
const largest_safe_exponent = 700.0

// Taking 1 from a ratio below this loses at most two digits, which isn't worth avoiding.
const smallest_close_ratio = 0.99

// If two terms are nearly equal though their log weights are further apart than this, their
// measurements make up for it. The two factors' distances from 1 are then large and cancel each
// other, so working from those would keep no more digits than the ratio has.
const largest_close_log_gap = 1.0

// A number that may be too large or too small for a float. Unless it's zero, its case holds the
// natural logarithm of its size.
pub type SignedLog = zero | positive(Finite) | negative(Finite)

// This is none for zero, which has no logarithm.
pub fn SignedLog.log_size(self) -> Finite? {
  match self {
    :zero => none
    :positive(log) | :negative(log) => log
  }
}

// The factors are kept apart, since a large log weight would round ln |measurement| away.
type Term { log_weight: F64, measurement: F64 }

// The fields after `count` are of the terms divided by `largest`, which are from -1 to 1.
pub type Terms {
  // The term of the largest size. Its measurement is 0 only if all of the terms are zero.
  largest: Term,
  count: F64,
  // The sums of their first, second and fourth powers.
  sum: F64 = 0.0,
  squares: F64 = 0.0,
  fourths: F64 = 0.0,
  // Their mean, less 1. If they're nearly equal, this keeps the digits in which they differ.
  offset: F64,
  // The square root of the sum of their squared distances from their mean.
  scatter: F64 = 0.0,
}

pub fn Terms.zeros(count: Int) -> Terms {
  Terms { largest: Term { log_weight: 0.0, measurement: 0.0 }, count: F64(count), offset: -1.0 }
}

// The terms of a group that has one item. Both numbers have to be finite.
pub fn Terms.single(log_weight: F64, measurement: F64) -> Terms {
  if measurement == 0.0 { return Terms.zeros(1) }
  largest = Term { log_weight, measurement }
  Terms { largest, count: 1.0, sum: 1.0, squares: 1.0, fourths: 1.0, offset: 0.0 }
}

// This is Σ term / n.
pub fn Terms.value(self) -> SignedLog {
  if @sum == 0.0 { return :zero }
  log = @log_per_item(@sum.abs())
  if (@sum > 0.0) == (@largest.measurement > 0.0) { :positive(log) } else { :negative(log) }
}

// This is sqrt(Σ (term - value)²) / n.
pub fn Terms.error(self) -> SignedLog {
  if @scatter == 0.0 { :zero } else { :positive(@log_per_item(@scatter)) }
}

// This doesn't use the two logarithms, which may have lost their decimals.
pub fn Terms.relative_error(self) -> Finite? {
  if @sum == 0.0 { none } else { Finite.of(@scatter / @sum.abs()) }
}

// The same formula as a mean's, which `Moments.effective_samples` explains.
pub fn Terms.effective_samples(self) -> F64 {
  if @squares == 0.0 { return 0.0 }
  max(@sum * @sum / @squares, @squares * @squares / @fourths)
}

// Returns ln(size * |largest| / count). The log weight comes last, so that it rounds only once.
fn Terms.log_per_item(self, size: F64) -> F64 {
  @largest.log_weight + (@largest.measurement.abs().ln() + (size.ln() - @count.ln()))
}

// The terms of two groups together.
pub inline fn combine(a: Terms, b: Terms) -> Terms {
  if a.count == 0.0 { return b }
  if b.count == 0.0 { return a }

  b_to_a = ratio_of(b.largest, a.largest)
  (high, low, ratio) = if b_to_a.abs() <= 1.0 {
    (a, b, b_to_a)
  } else {
    (b, a, ratio_of(a.largest, b.largest))
  }

  // The gap between the two means is most exact when it's measured from the nearer of 0 and 1.
  gap = if high.offset < -0.5 {
    ratio * low.sum / low.count - high.sum / high.count
  } else {
    ratio_less_one(low.largest, high.largest, ratio) + ratio * low.offset - high.offset
  }

  count = high.count + low.count
  low_share = low.count / count
  Terms {
    largest: high.largest,
    count,
    sum: high.sum + ratio * low.sum,
    squares: high.squares + ratio.powi(2) * low.squares,
    fourths: high.fourths + ratio.powi(4) * low.fourths,
    offset: high.offset + low_share * gap,
    scatter: norm(high.scatter, ratio * low.scatter, gap * (high.count * low_share).sqrt()),
  }
}

// Returns a / b, which is 0 whenever a is zero, and infinite if it's too large for a float. Only
// the difference of the log weights is used, so a shift of them all cancels out.
fn ratio_of(a: Term, b: Term) -> F64 {
  if a.measurement == 0.0 { return 0.0 }
  if b.measurement == 0.0 { return F64.infinity() }

  log_gap = a.log_weight - b.log_weight
  measured = a.measurement / b.measurement
  if log_gap.abs() < largest_safe_exponent
      and F64.smallest_normal() <= measured.abs() <= F64.max_value() {
    return log_gap.exp() * measured
  }

  // A factor doesn't fit in a float, though the product may, so the powers of two are set aside.
  // Measurements differ by at most e^1455, so the fourth root of any gap that they can close fits.
  (root, root_power) = (0.25 * log_gap).exp().frexp()
  (above, above_power) = a.measurement.frexp()
  (below, below_power) = b.measurement.frexp()
  (root.powi(4) * above / below).ldexp(4 * root_power + above_power - below_power)
}

// Returns a / b - 1, given their ratio. If both of their factors are close, it keeps the digits
// that the ratio has rounded away.
fn ratio_less_one(a: Term, b: Term, ratio: F64) -> F64 {
  log_gap = a.log_weight - b.log_weight
  if ratio < smallest_close_ratio or log_gap.abs() > largest_close_log_gap { return ratio - 1.0 }

  measured_less_one = (a.measurement - b.measurement) / b.measurement
  log_gap.expm1() * (1.0 + measured_less_one) + measured_less_one
}
