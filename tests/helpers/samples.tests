// Generated lists of items, from ordinary runs to the largest and smallest floats.

import random

pub data Sample { log_weight: F64, measurements: List<F64> }

pub const width = 3

// How far apart the log weights are.
pub table Spread | step: F64 {
  equal          | 0.0
  narrow         | 0.015625
  moderate       | 0.125
  wide           | 1.0
  extreme        | 64.0
}

pub type Order = shuffled | rising | falling

// A number to hold aside that's small enough for a generated run to leave some items out.
pub type SmallFew = Int where 1 <= it <= 12

pub data Run { seed: u32, size: u8, few: SmallFew, spread: Spread, order: Order }

// The log weights often tie, and are multiples of 1/64, so that they can be shifted exactly. The
// measurements are a number of either sign, one with an offset, and an event that's 0 or 1.
pub fn Run.samples(self) -> List<Sample> {
  var rng = random.new(@seed), samples = List<Sample>()
  for i in 0..=Int(@size) {
    is_miss = i > 0 and rng.chance(0.1)
    log_weight = if is_miss { -F64.infinity() } else { F64(rng.between(-40, 40)) * @spread.step }
    event = if rng.chance(0.4) { 1.0 } else { 0.0 }
    samples.push(Sample { log_weight, measurements: [rng.normal(), 100.0 + rng.normal(), event] })
  }

  match @order {
    :shuffled => rng.shuffle(edit samples)
    :rising => samples.sort_by(sample => sample.log_weight)
    :falling => samples.sort_by(sample => -sample.log_weight)
  }

  samples
}

// With so few values, items often agree in their weight and in some or all of their measurements.
pub fn tied_samples(seed: u32, size: Size) -> List<Sample> {
  var rng = random.new(seed)
  List.filled_by(size, _ => Sample {
    log_weight: F64(rng.below(2)),
    measurements: List.filled_by(width, _ => F64(rng.below(3) - 1)),
  })
}

// The log weights lie around a few levels. A measurement is either of any size at all, or of one
// that makes up for its item's weight, so that light items matter as much as heavy ones.
pub fn wide_samples(seed: u32, size: Size) -> List<Sample> {
  var rng = random.new(seed)
  depths = List.filled_by(1 + rng.below(3), _ => 1400.0 * rng.float())
  log_size = 1400.0 * rng.float() - 700.0
  List.filled_by(size, i => {
    depth = (if i == 0 { 0.0 } else { depths[rng.below(depths.size)] }) + rng.float()
    log_sizes = [1409.0 * rng.float() - 700.0, min(log_size + depth, 709.0), log_size]
    Sample {
      log_weight: -depth,
      measurements: List.filled_by(
        width,
        column => F64(rng.below(3) - 1) * log_sizes[column].exp(),
      ),
    }
  })
}

const magnitudes = [
  0.0,
  5e-324,
  1.5e-323,
  1e-308,
  1e-160,
  0.1,
  1.0,
  709.0,
  746.0,
  1420.0,
  1e160,
  1e308,
  F64.max_value(),
]

// Draws up to four extreme numbers, so that a run often has the same ones many times.
fn extreme_numbers(edit rng: random.Rng) -> List<F64> {
  rng.sample(magnitudes, 1 + rng.below(2))
    .flat_map(x => if rng.chance(0.7) { [x, -x] } else { [x, x] })
}

pub fn extreme_samples(seed: u32, size: Size) -> List<Sample> {
  var rng = random.new(seed)
  log_weights = extreme_numbers(edit rng)
  values = extreme_numbers(edit rng)
  List.filled_by(size, _ => Sample {
    log_weight: log_weights[rng.below(log_weights.size)],
    measurements: List.filled_by(width, _ => values[rng.below(values.size)]),
  })
}

pub fn shifted(samples: [Sample], shift: F64) -> List<Sample> {
  samples.map(sample => Sample { ..sample, log_weight: sample.log_weight + shift })
}
