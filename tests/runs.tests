// Generated runs of items, and a way to accumulate them in pieces.

import logweights { Accumulator }
import random

pub data Sample { log_weight: F64, measurements: List<F64> }

pub const width = 3

// How far apart the log weights are.
pub table Spread | step: F64 {
  equal          | 0.0
  narrow         | 0.015625
  moderate       | 0.125
  wide           | 1.0
  extreme        | 64.0
}

pub type Order = shuffled | rising | falling
pub type Few = Int where 1 <= it <= 12
pub data Run { seed: u32, size: u8, few: Few, spread: Spread, order: Order }

// The log weights often tie, and are multiples of 1/64, so that they can be shifted exactly. The
// measurements are a number of either sign, one with an offset, and an event that's 0 or 1.
pub fn Run.samples(self) -> List<Sample> {
  var rng = random.new(@seed), samples = List<Sample>()
  for i in 0..=Int(@size) {
    is_miss = i > 0 and rng.chance(0.1)
    log_weight = if is_miss { -F64.infinity() } else { F64(rng.between(-40, 40)) * @spread.step }
    event = if rng.chance(0.4) { 1.0 } else { 0.0 }
    samples.push(Sample { log_weight, measurements: [rng.normal(), 100.0 + rng.normal(), event] })
  }

  match @order {
    :shuffled => rng.shuffle(edit samples)
    :rising => samples.sort_by(sample => sample.log_weight)
    :falling => samples.sort_by(sample => -sample.log_weight)
  }

  samples
}

// The fewest samples that aren't flagged.
pub fn enough_for(few: Int) -> F64 { F64(5 * few) * 0.999_999_999 }

pub fn largest_log_weight(samples: [Sample]) -> F64 {
  samples.max_by(sample => sample.log_weight)?.log_weight else panic("a run has an item")
}

pub fn relative_weights(samples: [Sample]) -> List<F64> {
  largest = largest_log_weight(samples)
  samples.map(sample => (sample.log_weight - largest).exp())
}

// Deals the samples out to a few accumulators, and merges those at random, both along the way and
// at the end. The seed decides how.
pub fn accumulate(samples: [Sample], seed: u32, few: Int, columns: Size = width) -> Accumulator {
  empty = Accumulator.new(columns, few)
  var rng = random.new(seed)
  var pieces = List.filled(1 + rng.below(5), empty)
  for sample in samples {
    pieces[rng.below(pieces.size)].add(sample.log_weight, sample.measurements)
    if rng.chance(0.03) {
      piece = replace(edit pieces[rng.below(pieces.size)], empty)
      pieces[rng.below(pieces.size)].merge(piece)
    }
  }

  while pieces.size > 1 {
    piece = pieces.swap_remove(rng.below(pieces.size))
    pieces[rng.below(pieces.size)].merge(piece)
  }

  pieces[0]
}

// Each group is a number of copies, their log weight and their one measurement.
pub type Group = (Int, F64, F64)

type Arrangement = given | reversed | shuffled

// Accumulates the groups with ten held aside. The test that calls this is run with the items in
// order, reversed and shuffled, and with each of those both added directly and merged from pieces.
pub fn in_any_order(groups: [Group]) -> Accumulator {
  var samples = groups.flat_map(((copies, log_weight, x)) => List.filled(copies, Sample {
    log_weight,
    measurements: [x],
  }))

  var rng = random.new(1)
  match each(Arrangement.all) {
    :given => {}
    :reversed => samples.reverse()
    :shuffled => rng.shuffle(edit samples)
  }

  if each(false, true) { return accumulate(samples, seed: 1, few: 10, columns: 1) }

  var all = Accumulator.new(1)
  for sample in samples { all.add(sample.log_weight, sample.measurements) }
  all
}
