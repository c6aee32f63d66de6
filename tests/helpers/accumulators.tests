// Ways to put items into an accumulator, directly or in pieces that are then merged.

import logweights { Accumulator }
import random
import ./samples { Sample, width }

pub const zero_weight = -F64.infinity()

// An item's log weight and its one measurement.
pub type Pair = (F64, F64)

pub fn with_items(pairs: [Pair], few: Int = 10) -> Accumulator {
  var accumulator = Accumulator.new(1, few)
  for (log_weight, measurement) in pairs { accumulator.add(log_weight, [measurement]) }
  accumulator
}

pub fn with_weights(log_weights: [F64]) -> Accumulator {
  var accumulator = Accumulator.new(0)
  for log_weight in log_weights { accumulator.add(log_weight, []) }
  accumulator
}

pub fn with_copies(
  copies: Int,
  log_weight: F64,
  measurements: [F64],
  few: Int = 10,
) -> Accumulator {
  var accumulator = Accumulator.new(measurements.size, few)
  add_copies(edit accumulator, copies, log_weight, measurements)
  accumulator
}

pub fn add_copies(
  edit accumulator: Accumulator,
  copies: Int,
  log_weight: F64,
  measurements: [F64],
) {
  for _ in 0..copies { accumulator.add(log_weight, measurements) }
}

// Deals the samples out to a few accumulators, and merges those at random, both along the way and
// at the end. The seed decides how.
pub fn accumulate(samples: [Sample], seed: u32, few: Int, columns: Size = width) -> Accumulator {
  empty = Accumulator.new(columns, few)
  var rng = random.new(seed)
  var pieces = List.filled(1 + rng.below(5), empty)
  for sample in samples {
    pieces[rng.below(pieces.size)].add(sample.log_weight, sample.measurements)
    if rng.chance(0.03) {
      piece = replace(edit pieces[rng.below(pieces.size)], empty)
      pieces[rng.below(pieces.size)].merge(piece)
    }
  }

  while pieces.size > 1 {
    piece = pieces.swap_remove(rng.below(pieces.size))
    pieces[rng.below(pieces.size)].merge(piece)
  }

  pieces[0]
}

// The same, after the seed has shuffled the samples.
pub fn shuffled_and_merged(
  take samples: List<Sample>,
  seed: u32,
  few: Int,
  columns: Size = width,
) -> Accumulator {
  var rng = random.new(seed)
  rng.shuffle(edit samples)
  accumulate(samples, seed, few, columns)
}

// Each group is a number of copies, their log weight and their one measurement.
pub type Group = (Int, F64, F64)

type Arrangement = given | reversed | shuffled

// Accumulates the groups with ten held aside. The test that calls this is run with the items in
// order, reversed and shuffled, and with each of those both added directly and merged from pieces.
pub fn in_any_order(groups: [Group]) -> Accumulator {
  var samples = groups.flat_map(((copies, log_weight, x)) => List.filled(copies, Sample {
    log_weight,
    measurements: [x],
  }))

  var rng = random.new(1)
  match each(Arrangement.all) {
    :given => {}
    :reversed => samples.reverse()
    :shuffled => rng.shuffle(edit samples)
  }

  if each(false, true) { return accumulate(samples, seed: 1, few: 10, columns: 1) }

  var all = Accumulator.new(1)
  for sample in samples { all.add(sample.log_weight, sample.measurements) }
  all
}
