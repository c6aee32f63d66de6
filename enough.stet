// How many effective samples are enough, for the weights, a mean or an expectation.

import ./basics { Few }

// If `few` items carry half of a sum, it has at most 4 * few effective samples. Asking for a
// quarter more than that means that rounding can't let such a sum through.
const samples_per_held_item = 5.0

// The order of the items decides how their samples round, so one part in a billion is forgiven.
const nearly_all = 0.999_999_999

// The fewest samples that count as this many.
pub fn least_counted_as(samples: F64) -> F64 { samples * nearly_all }

// The fewest samples that are enough, with `few` items held aside.
fn threshold_for(few: F64) -> F64 { least_counted_as(samples_per_held_item * few) }

// Each `few` has its own threshold, and they're all multiples of the first.
pub fn nearest_threshold(samples: F64) -> F64 {
  threshold_for((samples / threshold_for(1.0)).round())
}

pub fn is_too_few(effective_samples: F64, few: Few) -> Bool {
  effective_samples < threshold_for(F64(few))
}

// Five times `few` is enough, and so is one part in a billion less. The claims check the code above
// against this, so it repeats both numbers on purpose. If it shared them, a slip in one would
// change the claims too, and they'd still be proved.
pub spec fn is_enough(effective_samples: F64, few: Few) -> Bool {
  effective_samples >= 5.0 * F64(few) * 0.999_999_999
}
