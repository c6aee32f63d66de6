// What an accumulator says about its items.

import ./sums { Sums }

// The package promises never to overflow, so this is tested on each number that it reports.
pub type Finite = F64 where it.is_finite()

// The weighted mean of one measurement.
pub data Mean {
  value: Finite,
  // One standard error, if the items are independent.
  error: Finite,
}

pub data Estimate {
  // The logarithm of the sum of the weights.
  log_total: Finite,
  // How many equally weighted items would be as informative.
  effective_samples: Finite,
  // One for each measurement, in the order that they were given.
  means: List<Mean>,
}

pub fn estimate_of(group: Sums) -> Estimate {
  Estimate {
    log_total: group.weights.log_total(),
    effective_samples: group.weights.effective_samples(),
    means: group.columns.map(column => Mean {
      value: column.mean(),
      error: column.error(group.weights),
    }),
  }
}
