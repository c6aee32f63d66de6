// When a result is flagged as dominated, and when it isn't.

import logweights { Accumulator }
import math
import random
import ./helpers/accumulators { accumulate, add_copies, zero_weight }
import ./helpers/answers { warnings_of }
import ./helpers/samples { Run, Sample, SmallFew, width }
import ./helpers/textbook { is_carried_by, relative_weights }

fn warnings_for_equal_items(copies: Int, few: Int) -> List<Text> {
  var accumulator = Accumulator.new(0, few)
  add_copies(edit accumulator, copies, -900.0, [])
  warnings_of(accumulator).map(warning => "{warning}")
}

test warnings_for_equal_items {
  1, 10  => ["the heaviest items carry 100.0% of the weight", "the weights amount to only 1.0 samples"]
  20, 10 => ["the heaviest items carry 50.0% of the weight", "the weights amount to only 20.0 samples"]
  21, 10 => ["the weights amount to only 21.0 samples"]
  49, 10 => ["the weights amount to only 49.0 samples"]
  50, 10 => []
  4, 1   => ["the weights amount to only 4.0 samples"]
  5, 1   => []
}

test "items of zero weight don't make up the numbers" {
  var accumulator = Accumulator.new(0)
  add_copies(edit accumulator, 1000, zero_weight, [])
  add_copies(edit accumulator, 3, 0.0, [])
  expect warnings_of(accumulator) == [:heaviest_items(1.0), :few_effective_samples(3.0)]
}

test "a balanced run is flagged once a giant is merged into it" {
  var light = Accumulator.new(0, few: 1), heavy = Accumulator.new(0, few: 1)
  add_copies(edit light, 1000, 0.0, [])
  expect warnings_of(light).is_empty()

  heavy.add(8.0, [])
  light.merge(heavy)
  expect warnings_of(light) is [:heaviest_items(_), :few_effective_samples(_)]
}

test "an event that few items saw is flagged, though the weights are even" {
  hits = each(0, 1, 3)
  var accumulator = Accumulator.new(2)
  add_copies(edit accumulator, 1000, 0.0, [1.0, 0.0])
  add_copies(edit accumulator, hits, each(0.0, -600.0), [1.0, 1.0])
  expect warnings_of(accumulator).map(warning => "{warning}")
    == ["mean 1 rests on only {hits}.0 samples"]
}

test "an event that many items saw isn't flagged, however rare it is" {
  var accumulator = Accumulator.new(1)
  add_copies(edit accumulator, 100, 0.0, [0.0])
  add_copies(edit accumulator, 100, -600.0, [1.0])
  expect warnings_of(accumulator).is_empty()
}

test "a mean that's dominated only once it's capped is flagged" {
  var accumulator = Accumulator.new(1)
  add_copies(edit accumulator, 1000, 0.0, [0.0])
  add_copies(edit accumulator, 10, F64(10).ln(), [0.1])
  add_copies(edit accumulator, 45, 0.0, [1.0])
  expect accumulator.assess().ignoring_warnings().estimate.means[0].effective_samples > 54.0
  expect warnings_of(accumulator) is [:thin_mean(0, samples)]
    and samples.is_near(46.0 * 46.0 / 45.1, 1e-12)
}

test "a mean that's dominated only until it's capped is flagged" {
  var accumulator = Accumulator.new(1)
  add_copies(edit accumulator, 1000, 0.0, [0.0])
  add_copies(edit accumulator, 1, F64(10).ln(), [1.0])
  add_copies(edit accumulator, 60, 0.0, [1.0])
  expect accumulator.assess().ignoring_warnings().capped.means[0].effective_samples > 60.0
  expect warnings_of(accumulator) is [:thin_mean(0, samples)]
    and samples.is_near(70.0 * 70.0 / 160.0, 1e-12)
}

test "a mean that one item carries is flagged, though the others are large and cancel out" {
  var accumulator = Accumulator.new(1)
  add_copies(edit accumulator, 5000, 0.0, [1.0])
  add_copies(edit accumulator, 5000, 0.0, [-1.0])
  accumulator.add(F64(1000).ln(), [1.0])
  expect accumulator.assess().ignoring_warnings().estimate.means[0].value.is_near(1.0 / 11.0, 1e-12)
  expect warnings_of(accumulator).map(warning => "{warning}")
    == ["mean 0 rests on only 1.0 samples"]
}

test "every warning that applies is given, in order" {
  var accumulator = Accumulator.new(3, few: 1)
  add_copies(edit accumulator, 1, F64(30).ln(), [1.0, 0.0, 0.0])
  add_copies(edit accumulator, 10, 0.0, [0.0, 1.0, 0.0])
  expect warnings_of(accumulator).map(warning => "{warning}") == [
    "the heaviest items carry 75.0% of the weight",
    "the weights amount to only 1.7 samples",
    "mean 0 rests on only 1.0 samples",
    "mean 2 rests on only 0.0 samples",
  ]
}

test "a mean whose terms are too small for a float to compare is flagged" {
  var tiny = Accumulator.new(1), small = Accumulator.new(1)
  add_copies(edit tiny, 100, 0.0, [1e-308])
  add_copies(edit small, 100, 0.0, [1e-307])
  expect warnings_of(tiny) == [:thin_mean(0, 0.0)]
  expect warnings_of(small).is_empty()
}

test "a result is flagged whenever a few items carry half of the weight" (run: Run, seed: u32) {
  samples = run.samples()
  if is_carried_by(run.few, relative_weights(samples)) {
    expect warnings_of(accumulate(samples, seed, run.few))
      .any(warning => warning is :few_effective_samples(_))
  }
}

test "a mean is flagged whenever a few items carry half of it" (run: Run, seed: u32) {
  samples = run.samples()
  weights = relative_weights(samples)
  warnings = warnings_of(accumulate(samples, seed, run.few))
  for column in 0..width {
    terms = List.filled_by(samples.size, i => weights[i] * samples[i].measurements[column].abs())
    if is_carried_by(run.few, terms) {
      expect warnings.any(warning => warning is :thin_mean(at, _) and at == column)
    }
  }
}

// At least a thousand items of similar weight. Their measurements cancel out exactly, cancel out
// apart from noise, and lean to one side.
fn crowd(edit rng: random.Rng) -> List<Sample> {
  var samples = List<Sample>()
  lean = rng.normal()
  for _ in 0..500 + rng.below(1000) {
    log_weight = rng.float()
    paired = rng.normal()
    for sign in [1.0, -1.0] {
      measurements: List<F64> = [sign * paired, rng.normal(), lean + rng.normal()]
      samples.push(Sample { log_weight, measurements })
    }
  }

  samples
}

// Up to `few` items that move one of the crowd's means by more than its value, and add more to its
// noise than the whole crowd does. They do it by their weights, their measurements or both.
fn giants(edit rng: random.Rng, samples: [Sample], column: Int, few: SmallFew) -> List<Sample> {
  terms = samples.map(sample => sample.log_weight.exp() * sample.measurements[column])
  count = 1 + rng.below(few)
  least = max(
    math.exact_sum(terms).abs() / F64(count),
    (math.exact_dot(terms, terms) / F64(count)).sqrt(),
  )

  sign = if rng.chance(0.5) { 1.0 } else { -1.0 }
  log_excess = 3.0 * rng.float()
  List.filled_by(count, _ => {
    log_term = least.ln() + log_excess * (1.0 + rng.float())
    log_weight = log_term * rng.float()
    var measurements = List.filled(width, 0.0)
    measurements[column] = sign * (log_term - log_weight).exp()
    Sample { log_weight, measurements }
  })
}

fn in_units(samples: [Sample], unit: F64) -> List<Sample> {
  samples.map(sample => Sample { ..sample, measurements: sample.measurements.map(x => x * unit) })
}

test "a mean is flagged once a few items take it over, whatever the others' signs, and not before" (
  seed: u32,
  few: SmallFew,
) {
  var rng = random.new(seed)
  unit = F64(10).powi(rng.between(-290, 290))
  samples = crowd(edit rng)
  expect warnings_of(accumulate(in_units(samples, unit), seed, few)).is_empty()

  column = rng.below(width)
  var all = samples + giants(edit rng, samples, column, few)
  rng.shuffle(edit all)
  expect warnings_of(accumulate(in_units(all, unit), seed, few))
    .any(warning => warning is :thin_mean(at, _) and at == column)
}

test "an expectation is flagged once a few items take it over, and the others' aren't" (
  seed: u32,
  few: SmallFew,
) {
  var rng = random.new(seed)
  var all = crowd(edit rng)
  before = accumulate(all, seed, few).expectations()
  expect before.weight is :balanced(_)
    and before.measurements.all(verdict => verdict is :balanced(_))

  column = rng.below(width)
  all += giants(edit rng, all, column, few)
  rng.shuffle(edit all)
  for at, verdict in accumulate(all, seed, few).expectations().measurements {
    expect (verdict is :dominated(_, _)) == (at == column)
  }
}

test "under five times `few` items are always flagged, whatever they are" (
  items: List<(F64, F64)>,
) {
  var accumulator = Accumulator.new(1, few: 1 + items.size / 5)
  for (log_weight, measurement) in items {
    if log_weight.is_finite() and measurement.is_finite() {
      accumulator.add(log_weight, [measurement])
    }
  }

  if accumulator.count > 0 { expect accumulator.assess() is :dominated(_, _) }
}
