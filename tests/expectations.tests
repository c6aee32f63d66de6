// The expectations and their errors, and how they count items of zero weight or that measure zero.

import logweights { Accumulator, Expectation }
import random
import ./helpers/accumulators { accumulate, add_copies, with_copies, zero_weight }
import ./helpers/answers { balanced, expect_spread, flagged, log_of, reads }
import ./helpers/samples { Run, Sample, SmallFew, wide_samples, width }
import ./helpers/textbook_expectations { Listed, expect_listed, expect_merged_expectations, listed }

// This gives the weight's expectation and the measurement's.
fn three_groups(log_weight: F64) -> (Expectation, Expectation) {
  groups = [(100, log_weight, 1.0), (100, log_weight, 3.0), (800, zero_weight, 7.0)]
  is_merged = each(false, true)
  var all = Accumulator.new(1)
  for at in each([0, 1, 2], [0, 2, 1], [1, 0, 2], [1, 2, 0], [2, 0, 1], [2, 1, 0]) {
    (copies, group_weight, x) = groups[at]
    if is_merged {
      all.merge(with_copies(copies, group_weight, [x]))
    } else {
      add_copies(edit all, copies, group_weight, [x])
    }
  }

  found = all.expectations()
  (weight, measured) = (balanced(found.weight), balanced(found.measurements[0]))
  expect_spread(weight, "0.06324555", 200.0)
  expect_spread(measured, "0.07245688", 160.0)
  (weight, measured)
}

test "items of zero weight count in an expectation as zeros, in any order of adds or merges" {
  (weight, measured) = three_groups(-5000.0)
  expect reads(log_of(weight.value), "-5001.609438") and reads(log_of(weight.error), "-5004.370168")
  expect reads(log_of(measured.value), "-5000.916291")
  expect reads(log_of(measured.error), "-5003.541054")
}

test "an expectation keeps its relative error and samples when its logarithms lose their decimals" {
  (weight, measured) = three_groups(1e15)
  for number in [weight.value, weight.error, measured.value, measured.error] {
    expect log_of(number).is_near(1e15, 8.0)
  }
}

test "items that measure zero don't drown an expectation, as they do a mean" {
  var all = with_copies(1, 0.0, [0.0, 0.0])
  add_copies(edit all, 899, -2000.0, [1.0, 0.0])
  add_copies(edit all, 100, -9000.0, [0.0, -2.0])
  found = all.expectations()

  weight = flagged(found.weight)
  expect reads(log_of(weight.value), "-6.907755") and weight.effective_samples == 1.0

  first = balanced(found.measurements[0])
  expect reads(log_of(first.value), "-2000.106472")
  expect_spread(first, "0.01059939", 899.0)

  second = balanced(found.measurements[1])
  expect second.value is :negative(log) and reads(log, "-9001.609438")
  expect reads(second.value.log_size(), "-9001.609438")
  expect_spread(second, "0.09486833", 100.0)

  :dominated(report, _) = all.assess() else panic("one item is all of the weight")
  expect report.estimate.means.map(mean => (mean.value, mean.error)) == [(0.0, 0.0), (0.0, 0.0)]
}

test "items that measure zero only add to an expectation's count, whatever they weigh" (
  seed: u32,
  size: u8,
  few: SmallFew,
) {
  samples = wide_samples(seed, 1 + Int(size))
  misses = [F64.max_value(), 1e6, 0.0, F64.min_value(), -F64.infinity()].map(log_weight => Sample {
    log_weight,
    measurements: List.filled(width, 0.0),
  })

  var all = samples + misses, rng = random.new(seed)
  rng.shuffle(edit all)

  for column, verdict in accumulate(all, seed, few).expectations().measurements {
    list = listed(samples, 1 + column)
    expect_listed(verdict, Listed { ..list, terms: list.terms + misses.map(_ => 0.0) }, few)
  }
}

test "an empty accumulator has no expectations, and items of no weight give a flagged zero" {
  var all = Accumulator.new(1)
  expect all.expectations() fails :no_items

  add_copies(edit all, 5, zero_weight, [1.0])
  nothing = Expectation { value: :zero, error: :zero, relative_error: none, effective_samples: 0.0 }
  expect flagged(all.expectations().weight) == nothing
  expect flagged(all.expectations().measurements[0]) == nothing
  expect nothing.value.log_size() is none
  expect all.assess() fails :no_weight

  add_copies(edit all, 3, -800.0, [1.0])
  for verdict in [all.expectations().weight, all.expectations().measurements[0]] {
    expect reads(log_of(flagged(verdict).value), "-800.980829")
    expect_spread(flagged(verdict), "0.4564355", 3.0)
  }
}

test "one run gives the chances of two rare events, though the misses outweigh the hits" {
  var rng = random.new(each(1, 2, 3)), all = Accumulator.new(2)
  for _ in 0..100_000 {
    x = 300.0 + rng.normal()
    all.add(300.0 * (150.0 - x), [F64(Int(x > 300.0)), F64(Int(x > 300.5))])
  }

  found = all.expectations()
  expect found.weight is :dominated(_, _)
  for at, truth in [-45006.623, -45156.749] {
    chance = balanced(found.measurements[at])
    expect log_of(chance.value).is_near(truth, 0.3)
    expect chance.relative_error is some(ratio) and 0.04 < ratio < 0.09
  }
}

test "merged pieces give the textbook expectations" (run: Run, seed: u32) {
  expect_merged_expectations(run.samples(), seed, run.few)
}
