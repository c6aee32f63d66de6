// Results that rest on just enough samples, or on not quite enough.

import random
import ./helpers/accumulators { in_any_order, shuffled_and_merged }
import ./helpers/answers { log_of, reads, texts_of }
import ./helpers/samples { Sample, SmallFew, width }

test "50 events among 1,000 equal weights are enough, in any order" {
  all = in_any_order([(50, 0.0, 1.0), (950, 0.0, 0.0)])
  expect texts_of(all) == []

  mean = all.assess().ignoring_warnings().estimate.means[0]
  expect reads(mean.value, "0.0500000") and reads(mean.error, "0.00689202")
}

test "so are 50 that measure 0.1 among 500" {
  expect texts_of(in_any_order([(50, 0.0, 0.1), (450, 0.0, 0.0)])) == []
}

// The hits' terms are all of one size, so each measurement rests on exactly as many samples as
// there are hits. They measure 1, some other number, and that number with either sign.
fn hits_among_misses(hits: Int, seed: u32) -> List<Sample> {
  var rng = random.new(seed)
  log_weight = 5000.0 * rng.normal()
  x = rng.normal().ldexp(rng.between(-400, 400))
  gap = 300.0 * (2.0 * rng.float() - 1.0).powi(5)
  misses = List.filled_by(500 + rng.below(1500), _ => Sample {
    log_weight: log_weight + gap + rng.float(),
    measurements: [0.0, 0.0, 0.0],
  })

  misses + List.filled_by(hits, _ => Sample {
    log_weight,
    measurements: [1.0, x, if rng.chance(0.5) { x } else { -x }],
  })
}

test "exactly enough events aren't flagged, however they're ordered and merged" (
  seed: u32,
  few: SmallFew,
) {
  expect texts_of(shuffled_and_merged(hits_among_misses(5 * few, seed), seed, few)) == []
}

test "unequal weights that amount to exactly enough aren't flagged, however they're merged" (
  seed: u32,
  few: SmallFew,
) {
  // 15 weights of 1 and 5 of 3 amount to 30² / 60 samples, which is enough with 3 held aside.
  light = Sample { log_weight: 0.0, measurements: [1.0, 0.1, -1e300] }
  heavy = Sample { ..light, log_weight: F64(3).ln() }
  samples = List.filled(15 * few, light) + List.filled(5 * few, heavy)
  expect texts_of(shuffled_and_merged(samples, seed, 3 * few)) == []
}

// One item is a little lighter than the others, so the weights, the means and the expectations all
// fall short of `count` samples by this part of it.
fn short_of(count: Int, part: F64) -> List<Sample> {
  n = F64(count)
  full = Sample { log_weight: 0.0, measurements: [1.0, 0.1, -1e300] }
  lighter = Sample { ..full, log_weight: (-n * (part / (n - 1.0)).sqrt()).log1p() }
  List.filled(count - 1, full) + [lighter]
}

test "one part in a billion short is enough for every verdict, and any more is flagged by all" (
  seed: u32,
  few: SmallFew,
) {
  expect texts_of(shuffled_and_merged(short_of(5 * few, 0.99e-9), seed, few)) == []
  expect texts_of(shuffled_and_merged(short_of(5 * few, 1.01e-9), seed, few)).size
    == 2 * (1 + width)
}

test "one failure among 1,000 successes is flagged only if the failures are what's measured" {
  successes = in_any_order([(1000, 0.0, 1.0), (1, 0.0, 0.0)])
  expect texts_of(successes) == []
  success = successes.assess().ignoring_warnings().estimate.means[0]
  expect reads(success.value, "0.999001") and reads(success.error, "0.000998502")

  failures = in_any_order([(1000, 0.0, 0.0), (1, 0.0, 1.0)])
  expect texts_of(failures)
    == ["mean 0 rests on only 1.0 samples", "the expectation rests on only 1.0 samples"]
  expect failures.expectations().weight is :balanced(_)
  failure = failures.assess().ignoring_warnings().estimate.means[0]
  expect reads(failure.value, "0.000999001") and reads(failure.error, "0.000998502")
}

test "ten items that are all of a mean aren't flagged if the others make most of its noise" {
  all = in_any_order([(5000, 0.0, 1.0), (5000, 0.0, -1.0), (10, 0.0, 25.0)])
  expect texts_of(all) == []

  mean = all.assess().ignoring_warnings().estimate.means[0]
  expect reads(mean.value, "0.0249750") and reads(mean.error, "0.0127324")
  expect reads(mean.effective_samples, "67.4274")
  expect reads(all.expectations().measurements[0].ignoring_warnings().relative_error, "0.509804")
}

test "50 terms that a float can't compare flag their mean, but not their expectation" {
  all = in_any_order([(50, 0.0, 1e-308), (50, 0.0, 0.0)])
  expect texts_of(all) == ["mean 0 rests on only 0.0 samples"]

  found = all.expectations().measurements[0].ignoring_warnings()
  expect reads(log_of(found.value), "-709.889356") and reads(found.relative_error, "0.100000")
  expect reads(found.effective_samples, "50.0000")
}
