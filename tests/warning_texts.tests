// How a warning prints its samples.

import logweights { Accumulator }
import ./expectations { reads }
import ./runs { in_any_order }
import ./thresholds { texts_of }

// The samples that the warnings carry, in the same order as their texts.
fn samples_of(accumulator: Accumulator) -> List<F64> {
  :dominated(_, [:few_effective_samples(weights), :thin_mean(0, mean)]) =
    accumulator.assess() else panic("the weights and the mean are both short")

  found = accumulator.expectations()
  (:dominated(_, weight), :dominated(_, measured)) =
    (found.weight, found.measurements[0]) else panic("both expectations are short")

  [weights, mean, weight.samples, measured.samples]
}

test "49 events print as 49.0, in any order" {
  all = in_any_order([(49, 0.0, 1.0), (951, 0.0, 0.0)])
  expect texts_of(all)
    == ["mean 0 rests on only 49.0 samples", "the expectation rests on only 49.0 samples"]
  expect all.expectations().weight is :balanced(_)
}

test "nearly 50 samples print as 49.9, and are carried unrounded" {
  (groups, carried) = if each(false, true) {
    (List.filled_by(50, i => (1, -0.001 * F64(i), 1.0)), "49.9896")
  } else {
    (List.filled_by(50, i => (1, if i < 49 { 0.0 } else { -0.001 }, 1.0)), "49.999999")
  }

  all = in_any_order(groups)
  expect texts_of(all) == [
    "the weights amount to only 49.9 samples",
    "mean 0 rests on only 49.9 samples",
    "the expectation rests on only 49.9 samples",
    "the expectation rests on only 49.9 samples",
  ]

  expect samples_of(all).all(samples => reads(samples, carried))
}

test "samples are rounded down, though they're far from the threshold" {
  all = in_any_order([(30, 0.0, 1.0), (15, -0.1, 2.0)])
  expect texts_of(all).first_items(2)
    == ["the weights amount to only 44.9 samples", "mean 0 rests on only 41.2 samples"]
  expect reads(samples_of(all)[0], "44.9036") and reads(samples_of(all)[1], "41.2716")
}
