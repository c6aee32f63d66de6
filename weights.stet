// The total weight of a group of items, kept relative to the largest weight in the group.

// With each weight divided by the largest, `sum` adds up the weights and `squares` their squares.
// Both are between 1 and the number of items, unless the group is empty.
pub data Weights { log_largest: F64, sum: F64, squares: F64 }

pub fn Weights.empty() -> Weights {
  Weights { log_largest: -F64.infinity(), sum: 0.0, squares: 0.0 }
}

// The weights of a group that has one item.
pub fn Weights.single(log_weight: F64) -> Weights {
  Weights { log_largest: log_weight, sum: 1.0, squares: 1.0 }
}

pub fn Weights.is_empty(self) -> Bool { @log_largest == -F64.infinity() }

pub fn Weights.log_total(self) -> F64 { @log_largest + @sum.ln() }

// Kish's effective sample size: how many equal weights would give a mean that's as precise.
pub fn Weights.effective_samples(self) -> F64 { @sum * @sum / @squares }

// A number from 0 to 1, as two factors. It can be far too small for a float, and still give the
// right answer when it's applied to a measurement that's large enough.
pub type Fraction { first: F64, second: F64 }

pub fn Fraction.of(self, x: F64) -> F64 { x * @first * @second }

pub fn Fraction.value(self) -> F64 { @first * @second }

pub fn Fraction.squared(self) -> Fraction { Fraction { first: @value(), second: @value() } }

// How much one of two groups counts for when they're put together.
pub data Part {
  // Its share of the weight.
  share: Fraction,
  // The square root of its share of the squared weights, which would vanish much sooner.
  amplitude: Fraction,
}

// Two groups together, and the part that each has in them.
pub data Mix { weights: Weights, a: Part, b: Part }

// One of the groups may be empty.
pub inline fn mix(a: Weights, b: Weights) -> Mix {
  is_a_higher = a.log_largest >= b.log_largest
  (high, low) = if is_a_higher { (a, b) } else { (b, a) }

  // Only this difference is exponentiated, so a shift of all the log weights cancels out. It's
  // never positive, and if it overflows to minus infinity, the scale is rightly 0.
  root = (0.5 * (low.log_largest - high.log_largest)).exp()
  scale = root * root

  weights = Weights {
    log_largest: high.log_largest,
    sum: high.sum + scale * low.sum,
    squares: high.squares + scale * scale * low.squares,
  }

  high_part = high.part_of(weights, 1.0)
  low_part = low.part_of(weights, root)
  (a_part, b_part) = if is_a_higher { (high_part, low_part) } else { (low_part, high_part) }
  Mix { weights, a: a_part, b: b_part }
}

// `root` is the square root of the ratio of this group's largest weight to the whole's.
fn Weights.part_of(self, whole: Weights, root: F64) -> Part {
  Part {
    share: Fraction { first: root, second: root * (@sum / whole.sum) },
    amplitude: Fraction { first: root, second: root * (@squares / whole.squares).sqrt() },
  }
}
