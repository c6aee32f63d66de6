// How a warning prints its samples.

import logweights { Accumulator, TooFewSamples, Warning }
import ./helpers/accumulators { in_any_order }
import ./helpers/answers { reads, texts_of }
import ./helpers/textbook { enough_for }

// The samples that the warnings carry, in the same order as their texts.
fn samples_of(accumulator: Accumulator) -> List<F64> {
  :dominated(_, [:few_effective_samples(weights), :thin_mean(0, mean)]) =
    accumulator.assess() else panic("the weights and the mean are both short")

  found = accumulator.expectations()
  (:dominated(_, weight), :dominated(_, measured)) =
    (found.weight, found.measurements[0]) else panic("both expectations are short")

  [weights, mean, weight.samples, measured.samples]
}

test "nearly 50 samples print as 49.9, and are carried unrounded" {
  (groups, carried) = if each(false, true) {
    (List.filled_by(50, i => (1, -0.001 * F64(i), 1.0)), "49.9896")
  } else {
    (List.filled_by(50, i => (1, if i < 49 { 0.0 } else { -0.001 }, 1.0)), "49.999999")
  }

  all = in_any_order(groups)
  expect texts_of(all) == [
    "the weights amount to only 49.9 samples",
    "mean 0 rests on only 49.9 samples",
    "the expectation rests on only 49.9 samples",
    "the expectation rests on only 49.9 samples",
  ]

  expect samples_of(all).all(samples => reads(samples, carried))
}

test "samples are rounded down, though they're far from the threshold" {
  all = in_any_order([(30, 0.0, 1.0), (15, -0.1, 2.0)])
  expect texts_of(all).first_items(2)
    == ["the weights amount to only 44.9 samples", "mean 0 rests on only 41.2 samples"]
  expect reads(samples_of(all)[0], "44.9036") and reads(samples_of(all)[1], "41.2716")
}

// The number that each kind of warning prints for these samples.
fn printed(samples: F64) -> List<Text> {
  texts = [
    "{Warning.few_effective_samples(samples)}",
    "{Warning.thin_mean(0, samples)}",
    "{TooFewSamples { samples }}",
  ]

  texts.map(text => {
    number = text.cut_text(" only ").1?.strip_suffix(" samples") else panic("it reads {text}")
    copy number
  })
}

// Up to here, one part in a billion is well under a tenth of a sample.
type Tenths = Int where 0 <= it <= 100_000_000

test "every warning rounds down, unless it's within one part in a billion of the next tenth" (
  tenths: Tenths,
  position: u8,
) {
  (low, high) = (F64(tenths) / 10.0, F64(tenths + 1) / 10.0)
  between = low + 0.8 * (high - low) * F64(position) / 255.0
  for samples in [low * (1.0 - 0.99e-9), low, between, high * (1.0 - 1.01e-9)] {
    expect printed(samples) == List.filled(3, "{tenths / 10}.{tenths % 10}")
  }
}

test "no warning prints a number that would have been enough, however many are held aside" (
  number: u16,
  zeros: u8,
) {
  few = (1 + Int(number)) * Int(10).pow(Int(zeros) % 10)
  enough = enough_for(few)
  for gap in [0.0, 0.01, 0.05, 0.1] {
    samples = (enough - gap).nextafter(0.0)
    for digits in printed(samples) {
      expect digits.to_float() is some(shown) and samples - 0.11 < shown < enough
    }
  }
}

test "a huge number prints as the next tenth, unless that would have been enough" {
  expect printed(1e9)[0] == "1000000000.0" and printed(999_999_997.95)[0] == "999999998.0"

  // With 200 million held aside, 999,999,999 samples are enough.
  expect printed(999_999_998.95)[0] == "999999998.9"
}
