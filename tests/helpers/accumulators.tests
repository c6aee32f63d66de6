// Accumulators that hold given items.

import logweights { Accumulator }

pub const zero_weight = -F64.infinity()

// An item's log weight and its one measurement.
pub type Pair = (F64, F64)

pub fn with_items(pairs: [Pair], few: Int = 10) -> Accumulator {
  var accumulator = Accumulator.new(1, few)
  for (log_weight, measurement) in pairs { accumulator.add(log_weight, [measurement]) }
  accumulator
}

pub fn with_weights(log_weights: [F64]) -> Accumulator {
  var accumulator = Accumulator.new(0)
  for log_weight in log_weights { accumulator.add(log_weight, []) }
  accumulator
}

pub fn with_copies(
  copies: Int,
  log_weight: F64,
  measurements: [F64],
  few: Int = 10,
) -> Accumulator {
  var accumulator = Accumulator.new(measurements.size, few)
  add_copies(edit accumulator, copies, log_weight, measurements)
  accumulator
}

pub fn add_copies(
  edit accumulator: Accumulator,
  copies: Int,
  log_weight: F64,
  measurements: [F64],
) {
  for _ in 0..copies { accumulator.add(log_weight, measurements) }
}
