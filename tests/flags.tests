// When a report or an expectation is flagged, and when it isn't. How a warning prints its samples
// is in warning_texts.tests.

import logweights { Accumulator }
import math
import random
import ./helpers/accumulators {
  accumulate, add_copies, in_any_order, shuffled_and_merged, with_copies, with_items, zero_weight,
}
import ./helpers/answers {
  balanced, expect_mean, flagged, heaviest_of, log_of, reads, report_of, texts_of, verdicts_of,
  warnings_of,
}
import ./helpers/samples { Run, Sample, SmallFew, wide_samples, width }
import ./helpers/textbook { is_carried_by, relative_weights }
import ./helpers/textbook_expectations { listed }
import ./helpers/textbook_logs { carried_share, log_terms }

// ---- Too few items, or uneven weights

// The arguments are the number of items, and how many are held aside.
fn report_warnings_for_equal_items(copies: Int, few: Int) -> List<Text> {
  var accumulator = Accumulator.new(0, few)
  add_copies(edit accumulator, copies, -900.0, [])
  warnings_of(accumulator).map(warning => "{warning}")
}

test report_warnings_for_equal_items {
  1, 10  => ["the heaviest items carry 100.0% of the weight", "the weights amount to only 1.0 samples"]
  20, 10 => ["the heaviest items carry 50.0% of the weight", "the weights amount to only 20.0 samples"]
  21, 10 => ["the weights amount to only 21.0 samples"]
  49, 10 => ["the weights amount to only 49.0 samples"]
  50, 10 => []
  4, 1   => ["the weights amount to only 4.0 samples"]
  5, 1   => []
}

fn expectation_warning_for_equal_items(copies: Int, few: Int) -> Text? {
  match with_copies(copies, -900.0, [], few).expectations().weight {
    :balanced(_) => none
    :dominated(_, warning) => "{warning}"
  }
}

test expectation_warning_for_equal_items {
  49, 10 => some("the expectation rests on only 49.0 samples")
  50, 10 => none
  4, 1   => some("the expectation rests on only 4.0 samples")
  5, 1   => none
}

test "under five times `few` items are always flagged, whatever they are" (
  items: List<(F64, F64)>,
) {
  var accumulator = Accumulator.new(1, few: 1 + items.size / 5)
  for (log_weight, measurement) in items {
    if log_weight.is_finite() and measurement.is_finite() {
      accumulator.add(log_weight, [measurement])
    }
  }

  if accumulator.count > 0 { expect accumulator.assess() is :dominated(_, _) }
}

test "items of zero weight don't count toward enough samples" {
  var accumulator = Accumulator.new(0)
  add_copies(edit accumulator, 1000, zero_weight, [])
  add_copies(edit accumulator, 3, 0.0, [])
  expect warnings_of(accumulator) == [:heaviest_items(1.0), :few_effective_samples(3.0)]
}

test "every warning that applies is given, in order" {
  var accumulator = Accumulator.new(3, few: 1)
  add_copies(edit accumulator, 1, F64(30).ln(), [1.0, 0.0, 0.0])
  add_copies(edit accumulator, 10, 0.0, [0.0, 1.0, 0.0])
  expect warnings_of(accumulator).map(warning => "{warning}") == [
    "the heaviest items carry 75.0% of the weight",
    "the weights amount to only 1.7 samples",
    "mean 0 rests on only 1.0 samples",
    "mean 2 rests on only 0.0 samples",
  ]
}

// ---- A few items carry a mean or an expectation

test "an event that few items saw is flagged, though the weights are even" {
  hits = each(0, 1, 3)
  var accumulator = Accumulator.new(2)
  add_copies(edit accumulator, 1000, 0.0, [1.0, 0.0])
  add_copies(edit accumulator, hits, each(0.0, -600.0), [1.0, 1.0])
  expect warnings_of(accumulator).map(warning => "{warning}")
    == ["mean 1 rests on only {hits}.0 samples"]
}

test "an event that many items saw isn't flagged, however rare it is" {
  var accumulator = Accumulator.new(1)
  add_copies(edit accumulator, 100, 0.0, [0.0])
  add_copies(edit accumulator, 100, -600.0, [1.0])
  expect warnings_of(accumulator).is_empty()
}

test "one failure among 1,000 successes is flagged only if the failures are what's measured" {
  successes = in_any_order([(1000, 0.0, 1.0), (1, 0.0, 0.0)])
  expect texts_of(successes) == []
  success = successes.assess().ignoring_warnings().estimate.means[0]
  expect reads(success.value, "0.999001") and reads(success.error, "0.000998502")

  failures = in_any_order([(1000, 0.0, 0.0), (1, 0.0, 1.0)])
  expect texts_of(failures)
    == ["mean 0 rests on only 1.0 samples", "the expectation rests on only 1.0 samples"]
  expect failures.expectations().weight is :balanced(_)
  failure = failures.assess().ignoring_warnings().estimate.means[0]
  expect reads(failure.value, "0.000999001") and reads(failure.error, "0.000998502")
}

test "a mean that's dominated only once it's capped is flagged" {
  var accumulator = Accumulator.new(1)
  add_copies(edit accumulator, 1000, 0.0, [0.0])
  add_copies(edit accumulator, 10, F64(10).ln(), [0.1])
  add_copies(edit accumulator, 45, 0.0, [1.0])
  expect accumulator.assess().ignoring_warnings().estimate.means[0].effective_samples > 54.0
  expect warnings_of(accumulator) is [:thin_mean(0, samples)]
    and samples.is_near(46.0 * 46.0 / 45.1, 1e-12)
}

test "a mean that's dominated only until it's capped is flagged" {
  var accumulator = Accumulator.new(1)
  add_copies(edit accumulator, 1000, 0.0, [0.0])
  add_copies(edit accumulator, 1, F64(10).ln(), [1.0])
  add_copies(edit accumulator, 60, 0.0, [1.0])
  expect accumulator.assess().ignoring_warnings().capped.means[0].effective_samples > 60.0
  expect warnings_of(accumulator) is [:thin_mean(0, samples)]
    and samples.is_near(70.0 * 70.0 / 160.0, 1e-12)
}

test "a mean that one item carries is flagged, though the others are large and cancel out" {
  var accumulator = Accumulator.new(1)
  add_copies(edit accumulator, 5000, 0.0, [1.0])
  add_copies(edit accumulator, 5000, 0.0, [-1.0])
  accumulator.add(F64(1000).ln(), [1.0])
  expect accumulator.assess().ignoring_warnings().estimate.means[0].value.is_near(1.0 / 11.0, 1e-12)
  expect warnings_of(accumulator).map(warning => "{warning}")
    == ["mean 0 rests on only 1.0 samples"]
}

test "an expectation whose terms cancel isn't flagged until one item carries what's left" {
  var all = with_copies(5000, 700.0, [1.0])
  add_copies(edit all, 5000, 700.0, [-1.0])
  cancelled = balanced(all.expectations().measurements[0])
  expect cancelled.value is :zero or (cancelled.value.log_size() is some(log) and log < 670.0)
  expect reads(log_of(cancelled.error), "695.394830") and cancelled.effective_samples == 10_000.0

  all.add(700.0, [1000.0])
  carried = flagged(all.expectations().measurements[0])
  expect reads(log_of(carried.value), "697.697315") and reads(carried.relative_error, "1.004938")
  expect reads(carried.effective_samples, "1.0201")
  expect balanced(all.expectations().weight).value == :positive(700.0)
}

test "ten items that are all of a mean aren't flagged if the others make most of its noise" {
  all = in_any_order([(5000, 0.0, 1.0), (5000, 0.0, -1.0), (10, 0.0, 25.0)])
  expect texts_of(all) == []

  mean = all.assess().ignoring_warnings().estimate.means[0]
  expect reads(mean.value, "0.0249750") and reads(mean.error, "0.0127324")
  expect reads(mean.effective_samples, "67.4274")
  expect reads(all.expectations().measurements[0].ignoring_warnings().relative_error, "0.509804")
}

test "a mean whose terms are too small for a float to compare is flagged" {
  var tiny = Accumulator.new(1), small = Accumulator.new(1)
  add_copies(edit tiny, 100, 0.0, [1e-308])
  add_copies(edit small, 100, 0.0, [1e-307])
  expect warnings_of(tiny) == [:thin_mean(0, 0.0)]
  expect warnings_of(small).is_empty()
}

test "50 terms that a float can't compare flag their mean, but not their expectation" {
  all = in_any_order([(50, 0.0, 1e-308), (50, 0.0, 0.0)])
  expect texts_of(all) == ["mean 0 rests on only 0.0 samples"]

  found = all.expectations().measurements[0].ignoring_warnings()
  expect reads(log_of(found.value), "-709.889356") and reads(found.relative_error, "0.100000")
  expect reads(found.effective_samples, "50.0000")
}

// ---- Whatever a few items carry half of is flagged, in generated runs

test "a result is flagged whenever a few items carry half of the weight" (run: Run, seed: u32) {
  samples = run.samples()
  if is_carried_by(run.few, relative_weights(samples)) {
    expect warnings_of(accumulate(samples, seed, run.few))
      .any(warning => warning is :few_effective_samples(_))
  }
}

test "a mean is flagged whenever a few items carry half of it" (run: Run, seed: u32) {
  samples = run.samples()
  weights = relative_weights(samples)
  warnings = warnings_of(accumulate(samples, seed, run.few))
  for column in 0..width {
    terms = List.filled_by(samples.size, i => weights[i] * samples[i].measurements[column].abs())
    if is_carried_by(run.few, terms) {
      expect warnings.any(warning => warning is :thin_mean(at, _) and at == column)
    }
  }
}

test "a mean that a few items carry is flagged, across the whole range of floats" (
  seed: u32,
  size: u8,
  few: SmallFew,
) {
  // These extra items even out the weights, so that only a mean can be dominated.
  samples = wide_samples(seed, 1 + Int(size))
    + List.filled(10 * few, Sample { log_weight: 0.0, measurements: List.filled(width, 0.0) })
  warnings = warnings_of(accumulate(samples, seed, few))
  for column in 0..width {
    if carried_share(log_terms(samples, sample => sample.measurements[column]), few) >= 0.5 {
      expect warnings.any(warning => warning is :thin_mean(at, _) and at == column)
    }
  }
}

test "an expectation is flagged whenever a few items carry half of it" (run: Run, seed: u32) {
  for samples in [run.samples(), wide_samples(seed, 1 + Int(run.size))] {
    for at, verdict in verdicts_of(accumulate(samples, seed, run.few)) {
      if is_carried_by(run.few, listed(samples, at).terms.map(term => term.abs())) {
        expect verdict is :dominated(_, _)
      }
    }
  }
}

// At least a thousand items of similar weight. Their measurements cancel out exactly, cancel out
// apart from noise, and lean to one side.
fn crowd(edit rng: random.Rng) -> List<Sample> {
  var samples = List<Sample>()
  lean = rng.normal()
  for _ in 0..500 + rng.below(1000) {
    log_weight = rng.float()
    paired = rng.normal()
    for sign in [1.0, -1.0] {
      measurements: List<F64> = [sign * paired, rng.normal(), lean + rng.normal()]
      samples.push(Sample { log_weight, measurements })
    }
  }

  samples
}

// Up to `few` items that move one of the crowd's means by more than its value, and add more to its
// noise than the whole crowd does. They do it by their weights, their measurements or both.
fn giants(edit rng: random.Rng, samples: [Sample], column: Int, few: SmallFew) -> List<Sample> {
  terms = samples.map(sample => sample.log_weight.exp() * sample.measurements[column])
  count = 1 + rng.below(few)
  least = max(
    math.exact_sum(terms).abs() / F64(count),
    (math.exact_dot(terms, terms) / F64(count)).sqrt(),
  )

  sign = if rng.chance(0.5) { 1.0 } else { -1.0 }
  log_excess = 3.0 * rng.float()
  List.filled_by(count, _ => {
    log_term = least.ln() + log_excess * (1.0 + rng.float())
    log_weight = log_term * rng.float()
    var measurements = List.filled(width, 0.0)
    measurements[column] = sign * (log_term - log_weight).exp()
    Sample { log_weight, measurements }
  })
}

fn in_units(samples: [Sample], unit: F64) -> List<Sample> {
  samples.map(sample => Sample { ..sample, measurements: sample.measurements.map(x => x * unit) })
}

test "a mean is flagged once a few items take it over, whatever the others' signs, and not before" (
  seed: u32,
  few: SmallFew,
) {
  var rng = random.new(seed)
  unit = F64(10).powi(rng.between(-290, 290))
  samples = crowd(edit rng)
  expect warnings_of(accumulate(in_units(samples, unit), seed, few)).is_empty()

  column = rng.below(width)
  var all = samples + giants(edit rng, samples, column, few)
  rng.shuffle(edit all)
  expect warnings_of(accumulate(in_units(all, unit), seed, few))
    .any(warning => warning is :thin_mean(at, _) and at == column)
}

test "an expectation is flagged once a few items take it over, and the other measurements' aren't" (
  seed: u32,
  few: SmallFew,
) {
  var rng = random.new(seed)
  var all = crowd(edit rng)
  before = accumulate(all, seed, few).expectations()
  expect before.weight is :balanced(_)
    and before.measurements.all(verdict => verdict is :balanced(_))

  column = rng.below(width)
  all += giants(edit rng, all, column, few)
  rng.shuffle(edit all)
  for at, verdict in accumulate(all, seed, few).expectations().measurements {
    expect (verdict is :dominated(_, _)) == (at == column)
  }
}

// ---- Just enough samples, or not quite enough

test "50 events among 1,000 equal weights are enough, in any order" {
  all = in_any_order([(50, 0.0, 1.0), (950, 0.0, 0.0)])
  expect texts_of(all) == []

  mean = all.assess().ignoring_warnings().estimate.means[0]
  expect reads(mean.value, "0.0500000") and reads(mean.error, "0.00689202")
}

test "50 events that measure 0.1 among 500 equal weights are enough, in any order" {
  expect texts_of(in_any_order([(50, 0.0, 0.1), (450, 0.0, 0.0)])) == []
}

test "49 events among 1,000 equal weights are flagged with 49.0 samples, in any order" {
  all = in_any_order([(49, 0.0, 1.0), (951, 0.0, 0.0)])
  expect texts_of(all)
    == ["mean 0 rests on only 49.0 samples", "the expectation rests on only 49.0 samples"]
  expect all.expectations().weight is :balanced(_)
}

// The hits' terms are all of one size, so each measurement rests on exactly as many samples as
// there are hits. They measure 1, some other number, and that number with either sign.
fn hits_among_misses(hits: Int, seed: u32) -> List<Sample> {
  var rng = random.new(seed)
  log_weight = 5000.0 * rng.normal()
  x = rng.normal().ldexp(rng.between(-400, 400))
  gap = 300.0 * (2.0 * rng.float() - 1.0).powi(5)
  misses = List.filled_by(500 + rng.below(1500), _ => Sample {
    log_weight: log_weight + gap + rng.float(),
    measurements: [0.0, 0.0, 0.0],
  })

  misses + List.filled_by(hits, _ => Sample {
    log_weight,
    measurements: [1.0, x, if rng.chance(0.5) { x } else { -x }],
  })
}

test "exactly enough events aren't flagged, however they're ordered and merged" (
  seed: u32,
  few: SmallFew,
) {
  expect texts_of(shuffled_and_merged(hits_among_misses(5 * few, seed), seed, few)) == []
}

test "unequal weights that amount to exactly enough aren't flagged, however they're merged" (
  seed: u32,
  few: SmallFew,
) {
  // 15 weights of 1 and 5 of 3 amount to 30² / 60 samples, which is enough with 3 held aside.
  light = Sample { log_weight: 0.0, measurements: [1.0, 0.1, -1e300] }
  heavy = Sample { ..light, log_weight: F64(3).ln() }
  samples = List.filled(15 * few, light) + List.filled(5 * few, heavy)
  expect texts_of(shuffled_and_merged(samples, seed, 3 * few)) == []
}

// One item is a little lighter than the others, so the weights, the means and the expectations all
// fall short of `count` samples by this part of it.
fn short_of(count: Int, part: F64) -> List<Sample> {
  n = F64(count)
  full = Sample { log_weight: 0.0, measurements: [1.0, 0.1, -1e300] }
  lighter = Sample { ..full, log_weight: (-n * (part / (n - 1.0)).sqrt()).log1p() }
  List.filled(count - 1, full) + [lighter]
}

test "one part in a billion short is enough for every verdict, and any more is flagged by all" (
  seed: u32,
  few: SmallFew,
) {
  expect texts_of(shuffled_and_merged(short_of(5 * few, 0.99e-9), seed, few)) == []
  expect texts_of(shuffled_and_merged(short_of(5 * few, 1.01e-9), seed, few)).size
    == 2 * (1 + width)
}

// ---- After a merge

test "a balanced run is flagged once a very heavy item is merged into it" {
  var light = Accumulator.new(0, few: 1), heavy = Accumulator.new(0, few: 1)
  add_copies(edit light, 1000, 0.0, [])
  expect warnings_of(light).is_empty()

  heavy.add(8.0, [])
  light.merge(heavy)
  expect warnings_of(light) is [:heaviest_items(_), :few_effective_samples(_)]
}

// Whether the report is flagged, then the weight's expectation, and then the measurement's.
fn flags_of(accumulator: Accumulator) -> List<Bool> {
  found = accumulator.expectations()
  [
    accumulator.assess() is :dominated(_, _),
    found.weight is :dominated(_, _),
    found.measurements[0] is :dominated(_, _),
  ]
}

test "a flagged run is balanced in a new accumulator that holds fewer aside" {
  other = with_items(List.filled_by(100, i => (700.0, F64(i + 1))), few: 30)
  expect flags_of(other) == [true, true, true]

  var all = Accumulator.new(1, few: 10)
  all.merge(other)
  expect flags_of(all) == [false, false, false]

  report = report_of(all)
  expect heaviest_of(all) == List.filled_by(10, i => (700.0, F64(100 - i)))
  expect report.heaviest_share.is_near(0.1, 1e-15)
  expect reads(report.estimate.log_total, "704.605170")
  expect_mean(report.estimate.means[0], "50.500000", "2.886607")
}

test "a balanced run is judged by the number that the receiver holds aside" {
  other = with_items(List.filled(15, (-0.1, 2.0)), few: 2)
  expect flags_of(other) == [false, false, false]

  var all = with_items(List.filled(30, (0.0, 1.0)), few: 10)
  all.merge(other)
  expect all.assess() is :dominated(_, [:few_effective_samples(weights), :thin_mean(0, mean)])
    and reads(weights, "44.9036")
    and reads(mean, "41.2716")

  expect reads(flagged(all.expectations().weight).effective_samples, "44.9036")
  expect reads(flagged(all.expectations().measurements[0]).effective_samples, "41.2716")
  expect heaviest_of(all) == List.filled(10, (0.0, 1.0))
  expect reads(report_of(all).heaviest_share, "0.229502")
}
