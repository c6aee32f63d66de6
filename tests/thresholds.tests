// Results that rest on just enough samples, or on not quite enough.

import logweights { Accumulator }
import ./expectations { reads }
import ./runs { in_any_order }

// The report's warnings, and then those of the weight's expectation and of each measurement's.
fn texts_of(accumulator: Accumulator) -> List<Text> {
  var texts = List<Text>()
  if accumulator.assess() is :dominated(_, warnings) {
    texts += warnings.map(warning => "{warning}")
  }

  found = accumulator.expectations()
  for verdict in [found.weight] + found.measurements {
    if verdict is :dominated(_, warning) { texts.push("{warning}") }
  }

  texts
}

test "50 events among 1,000 equal weights are enough, in any order" {
  all = in_any_order([(50, 0.0, 1.0), (950, 0.0, 0.0)])
  expect texts_of(all) == []

  mean = all.assess().ignoring_warnings().estimate.means[0]
  expect reads(mean.value, "0.0500000") and reads(mean.error, "0.00689202")
}

test "so are 50 that measure 0.1 among 500" {
  expect texts_of(in_any_order([(50, 0.0, 0.1), (450, 0.0, 0.0)])) == []
}
