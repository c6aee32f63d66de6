// The textbook formulas, worked out from a list of all the items.
//
// They share nothing with the package's code on purpose, so that one slip can't change both.

import math
import ./samples { Sample }

// The fewest samples that aren't flagged.
pub fn enough_for(few: Int) -> F64 { F64(5 * few) * 0.999_999_999 }

// Whether some `few` of the amounts make up half of their sum.
pub fn is_carried_by(few: Int, amounts: [F64]) -> Bool {
  math.exact_sum(amounts.sorted_by(amount => amount).last_items(few))
    >= 0.5 * math.exact_sum(amounts)
}

pub fn largest_log_weight(samples: [Sample]) -> F64 {
  samples.max_by(sample => sample.log_weight)?.log_weight else panic("a run has an item")
}

pub fn relative_weights(samples: [Sample]) -> List<F64> {
  largest = largest_log_weight(samples)
  samples.map(sample => (sample.log_weight - largest).exp())
}
