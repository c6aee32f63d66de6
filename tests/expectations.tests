// Expectations whose answers are known.

import logweights { Accumulator, Expectation }
import random
import ./helpers/accumulators { add_copies, with_copies, zero_weight }
import ./helpers/answers { balanced, flagged, log_of, reads }

fn expect_spread(found: Expectation, relative_error: Str, samples: F64) {
  expect reads(found.relative_error, relative_error)
  expect found.effective_samples.is_near(samples, 1e-9)
}

// This gives the weight's expectation and the measurement's.
fn three_groups(log_weight: F64) -> (Expectation, Expectation) {
  groups = [(100, log_weight, 1.0), (100, log_weight, 3.0), (800, zero_weight, 7.0)]
  is_merged = each(false, true)
  var all = Accumulator.new(1)
  for at in each([0, 1, 2], [0, 2, 1], [1, 0, 2], [1, 2, 0], [2, 0, 1], [2, 1, 0]) {
    (copies, group_weight, x) = groups[at]
    if is_merged {
      all.merge(with_copies(copies, group_weight, [x]))
    } else {
      add_copies(edit all, copies, group_weight, [x])
    }
  }

  found = all.expectations()
  (weight, measured) = (balanced(found.weight), balanced(found.measurements[0]))
  expect_spread(weight, "0.06324555", 200.0)
  expect_spread(measured, "0.07245688", 160.0)
  (weight, measured)
}

test "items of zero weight count with a term of zero, in any order of adds or merges" {
  (weight, measured) = three_groups(-5000.0)
  expect reads(log_of(weight.value), "-5001.609438") and reads(log_of(weight.error), "-5004.370168")
  expect reads(log_of(measured.value), "-5000.916291")
  expect reads(log_of(measured.error), "-5003.541054")
}

test "logarithms that have lost their decimals leave the rest as it was" {
  (weight, measured) = three_groups(1e15)
  for number in [weight.value, weight.error, measured.value, measured.error] {
    expect log_of(number).is_near(1e15, 8.0)
  }
}

test "items that measure zero don't drown an expectation, as they do a mean" {
  var all = with_copies(1, 0.0, [0.0, 0.0])
  add_copies(edit all, 899, -2000.0, [1.0, 0.0])
  add_copies(edit all, 100, -9000.0, [0.0, -2.0])
  found = all.expectations()

  weight = flagged(found.weight)
  expect reads(log_of(weight.value), "-6.907755") and weight.effective_samples == 1.0

  first = balanced(found.measurements[0])
  expect reads(log_of(first.value), "-2000.106472")
  expect_spread(first, "0.01059939", 899.0)

  second = balanced(found.measurements[1])
  expect second.value is :negative(log) and reads(log, "-9001.609438")
  expect reads(second.value.log_size(), "-9001.609438")
  expect_spread(second, "0.09486833", 100.0)

  :dominated(report, _) = all.assess() else panic("one item is all of the weight")
  expect report.estimate.means.map(mean => (mean.value, mean.error)) == [(0.0, 0.0), (0.0, 0.0)]
}

test "terms that cancel aren't flagged until one item carries what's left" {
  var all = with_copies(5000, 700.0, [1.0])
  add_copies(edit all, 5000, 700.0, [-1.0])
  cancelled = balanced(all.expectations().measurements[0])
  expect cancelled.value is :zero or (cancelled.value.log_size() is some(log) and log < 670.0)
  expect reads(log_of(cancelled.error), "695.394830") and cancelled.effective_samples == 10_000.0

  all.add(700.0, [1000.0])
  carried = flagged(all.expectations().measurements[0])
  expect reads(log_of(carried.value), "697.697315") and reads(carried.relative_error, "1.004938")
  expect reads(carried.effective_samples, "1.0201")
  expect balanced(all.expectations().weight).value == :positive(700.0)
}

test "terms that are nearly equal give their small error" {
  var all = with_copies(5000, -5000.0, [1_000_000_001.0])
  add_copies(edit all, 5000, -5000.0, [999_999_999.0])
  measured = balanced(all.expectations().measurements[0])
  expect reads(log_of(measured.value), "-4979.276734")
  expect measured.relative_error is some(ratio) and ratio.is_near(1e-11, 1e-23)

  weight = balanced(all.expectations().weight)
  expect weight.value == :positive(-5000.0) and weight.error == :zero
}

test "the largest and smallest floats can be mixed" {
  most = F64.max_value()
  var all = with_copies(100, most, [most, 0.0])
  add_copies(edit all, 100, -most, [0.0, 5e-324])
  found = all.expectations()
  for (verdict, log) in [
    (found.weight, most),
    (found.measurements[0], most),
    (found.measurements[1], -most),
  ] {
    expect balanced(verdict).value == :positive(log)
    expect_spread(balanced(verdict), "0.07071068", 100.0)
  }
}

test "no items are refused, but items of no weight give a flagged zero" {
  var all = Accumulator.new(1)
  expect all.expectations() fails :no_items

  add_copies(edit all, 5, zero_weight, [1.0])
  nothing = Expectation { value: :zero, error: :zero, relative_error: none, effective_samples: 0.0 }
  expect flagged(all.expectations().weight) == nothing
  expect flagged(all.expectations().measurements[0]) == nothing
  expect nothing.value.log_size() is none
  expect all.assess() fails :no_weight

  add_copies(edit all, 3, -800.0, [1.0])
  for verdict in [all.expectations().weight, all.expectations().measurements[0]] {
    expect reads(log_of(flagged(verdict).value), "-800.980829")
    expect_spread(flagged(verdict), "0.4564355", 3.0)
  }
}

test "one run gives the chances of two rare events, though the misses outweigh the hits" {
  var rng = random.new(each(1, 2, 3)), all = Accumulator.new(2)
  for _ in 0..100_000 {
    x = 300.0 + rng.normal()
    all.add(300.0 * (150.0 - x), [F64(Int(x > 300.0)), F64(Int(x > 300.5))])
  }

  found = all.expectations()
  expect found.weight is :dominated(_, _)
  for at, truth in [-45006.623, -45156.749] {
    chance = balanced(found.measurements[at])
    expect log_of(chance.value).is_near(truth, 0.3)
    expect chance.relative_error is some(ratio) and 0.04 < ratio < 0.09
  }
}

test "the README's example of a chance gives what it says" {
  var rng = random.new(1), accumulator = Accumulator.new(width: 1)
  for _ in 0..100_000 {
    x = 300.0 + rng.normal()
    accumulator.add(300.0 * (150.0 - x), [if x > 300.0 { 1.0 } else { 0.0 }])
  }

  chance = balanced(accumulator.expectations().measurements[0])
  expect reads(log_of(chance.value), "-45006.71") and reads(chance.relative_error, "0.06")
}
