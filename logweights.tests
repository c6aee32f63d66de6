const zero_weight = -F64.infinity()

fn with_weights(log_weights: [F64]) -> Accumulator {
  var accumulator = Accumulator.new()
  for log_weight in log_weights { accumulator.add(log_weight) }
  accumulator
}

test "weights of 1, 3 and 4 total 8, at any scale" {
  shift = each(0.0, 5000.0, -5000.0)
  estimate = with_weights([1.0, 3.0, 4.0].map(weight => weight.ln() + shift)).estimate()
  expect estimate.log_total.is_near(F64(8).ln() + shift, 1e-11)
  expect estimate.effective_samples.is_near(64.0 / 26.0, 1e-11)
}

test "the largest and smallest log weights can be mixed" {
  estimate = with_weights([F64.min_value(), F64.max_value(), 0.0, F64.max_value()]).estimate()
  expect estimate.log_total == F64.max_value() and estimate.effective_samples == 2.0
}

test "an item of zero weight is counted, and adds nothing" {
  accumulator = with_weights([zero_weight, 2.0, zero_weight])
  expect accumulator.count == 3
  expect accumulator.estimate() == with_weights([2.0]).estimate()
}

test "there's no estimate without any weight" {
  expect with_weights([]).estimate() fails :no_weight
  expect with_weights([zero_weight]).estimate() fails :no_weight
}

test "a bad log weight is refused, and changes nothing" {
  var accumulator = with_weights([1.0])
  expect accumulator.add(each(F64.nan(), F64.infinity())) fails :bad_log_weight
  expect accumulator == with_weights([1.0])
}
