import ./tests/helpers/accumulators { with_items, with_weights, zero_weight }
import ./tests/helpers/answers { is_close }

// This is tried with all of the items held aside, and with only one.
fn mean_of(pairs: [(F64, F64)]) -> Mean {
  with_items(pairs, each(10, 1)).assess().ignoring_warnings().estimate.means[0]
}

fn expect_unchanged(after: Accumulator, before: Accumulator) {
  expect after.width == before.width and after.count == before.count
  expect after.held == before.held and after.runner_up == before.runner_up
  expect after.rest.total().weights == before.rest.total().weights
  expect after.rest.total().columns == before.rest.total().columns
  expect after.expectations() == before.expectations()
}

test "the README's example gives what it says, with ten items held" {
  var accumulator = Accumulator.new(width: 1)
  for i in 0..1000 {
    x = F64(i) / 1000.0
    accumulator.add(-5000.0 - x, [x])
  }

  :balanced(report) = accumulator.assess() else panic("these weights are nearly even")
  mean = report.estimate.means[0]
  expect report.estimate.log_total.to_fixed(2) == "-4993.55"
  expect "{mean.value.to_fixed(3)} ± {mean.error.to_fixed(3)}" == "0.418 ± 0.009"
  expect report.heaviest.size == 10
}

test "weights of 1, 3 and 4 total 8, at any scale" {
  shift = each(0.0, 5000.0, -5000.0)
  estimate = with_weights([1.0, 3.0, 4.0].map(weight => weight.ln() + shift))
    .assess()
    .ignoring_warnings().estimate
  expect estimate.log_total.is_near(F64(8).ln() + shift, 1e-11)
  expect estimate.effective_samples.is_near(64.0 / 26.0, 1e-11)
}

test "the largest and smallest log weights can be mixed" {
  estimate = with_weights([F64.min_value(), F64.max_value(), 0.0, F64.max_value()])
    .assess()
    .ignoring_warnings().estimate
  expect estimate.log_total == F64.max_value() and estimate.effective_samples == 2.0
}

test "an item of zero weight is counted, and adds nothing" {
  accumulator = with_weights([zero_weight, 2.0, zero_weight])
  expect accumulator.count == 3
  expect accumulator.assess().ignoring_warnings().estimate
    == with_weights([2.0]).assess().ignoring_warnings().estimate
}

test "there's no estimate without any weight" {
  expect with_weights([]).assess() fails :no_weight
  expect with_weights([zero_weight]).assess() fails :no_weight
}

test "a bad item is refused, and changes nothing" {
  var accumulator = Accumulator.new(2)
  accumulator.add(1.0, [2.0, 3.0])
  before = accumulator

  expect accumulator.add(each(F64.nan(), F64.infinity()), [0.0, 0.0]) fails :bad_log_weight
  expect accumulator.add(0.0, [0.0]) fails :wrong_width(2)
  expect accumulator.add(0.0, [0.0, 0.0, 0.0]) fails :wrong_width(2)

  bad = each(F64.nan(), F64.infinity(), -F64.infinity())
  expect accumulator.add(each(0.0, zero_weight), [0.0, bad]) fails :bad_measurement(1)
  expect_unchanged(accumulator, before)
}

test "an item that's wrong in several ways is refused for the first of them" {
  nan = F64.nan()
  var accumulator = Accumulator.new(2)
  expect accumulator.add(nan, [nan]) fails :bad_log_weight
  expect accumulator.add(0.0, [nan]) fails :wrong_width(2)
  expect accumulator.add(0.0, [nan, F64.infinity()]) fails :bad_measurement(0)
  expect accumulator.add(zero_weight, [nan, 0.0]) fails :bad_measurement(0)
  expect accumulator.count == 0
}

fn message_for(problem: Problem) -> Text { "{problem}" }

test message_for {
  :bad_log_weight     => "a log weight has to be finite, or minus infinity for a weight of zero"
  :bad_measurement(2) => "measurement 2 isn't finite"
  :wrong_width(1)     => "each item needs 1 measurement"
  :wrong_width(3)     => "each item needs 3 measurements"
  :wrong_few(10)      => "an item that the other accumulator didn't hold aside belongs among the heaviest 10"
  :too_many_items     => "the number of items doesn't fit in an Int"
  :no_weight          => "no item has a weight above zero"
  :no_items           => "no item has been added"
}

test "a mean and its error match a calculation by hand, at any scale" {
  unit = each(1.0, 1e300, 1e-300)
  mean = mean_of([(0.0, 2.0 * unit), (F64(3).ln(), 6.0 * unit), (F64(4).ln(), -1.0 * unit)])
  expect is_close(mean.value, 2.0 * unit)
  expect is_close(mean.error, F64(0 + 9 * 16 + 16 * 9).sqrt() / 8.0 * unit)
}

test "the largest and smallest measurements can be mixed" {
  mean = mean_of([(0.0, F64.max_value()), (0.0, F64.min_value())])
  expect mean.value == 0.0 and is_close(mean.error, F64.max_value() / F64(2).sqrt())
}

test "a measurement that never varies is its own mean, with no error" {
  value = each(0.1, F64.max_value())
  mean = mean_of([(0.3, value), (7.0, value), (-2.0, value)])
  expect mean.value == value and mean.error == 0.0
}

test "a large offset doesn't swamp the error" {
  expect is_close(mean_of([(0.0, 1e12 - 1.0), (0.0, 1e12 + 1.0)]).error, F64(0.5).sqrt())
}

test "a huge measurement of no weight doesn't wipe out a later one" {
  expect mean_of([(-5000.0, 1e20), (0.0, 1.0)]).value == 1.0
}

test "a rare event keeps its error, though its squared weight is too small for a float" {
  mean = mean_of([(0.0, 0.0), (-600.0, 1.0)])
  expect is_close(mean.value, F64(-600).exp())
  expect is_close(mean.error, F64(-600).exp() * F64(2).sqrt())
}

test "a weight that's too small for a float still counts if its measurement is large" {
  mean = mean_of([(0.0, 0.0), (-1000.0, F64(700).exp())])
  expect is_close(mean.value, F64(-300).exp())
  expect is_close(mean.error, F64(-300).exp() * F64(2).sqrt())
}

test "a weight fades all the way to nothing, even against the largest measurement" {
  expect is_close(mean_of([(0.0, 0.0), (-1410.0, F64(709).exp())]).value, F64(-701).exp())

  mean = mean_of([(0.0, 0.0), (each(-1500.0, -1e300), F64.max_value())])
  expect mean.value == 0.0 and mean.error == 0.0
}

test "a merge that's refused changes nothing" {
  var accumulator = with_items([(0.0, 1.0)])
  expect accumulator.merge(with_weights([0.0])) fails :wrong_width(1)
  expect accumulator.merge(with_items(List.filled(4, (0.0, 1.0)), few: 3)) fails :wrong_few(10)
  expect_unchanged(accumulator, with_items([(0.0, 1.0)]))
}

test "a merge that's wrong in all three ways is refused for its width" {
  var all = with_items([(0.0, 1.0)], few: 2), other = Accumulator.new(2, few: 1)
  other.add(5.0, [1.0, 1.0])
  for _ in 0..62 {
    all.merge(copy all)
    other.merge(copy other)
  }

  expect all.merge(other) fails :wrong_width(1)
  expect all.count == 1 << 62
}

test "the count is exact up to the largest Int, and more items are refused" {
  var accumulator = with_items([(0.0, 3.0)])
  for _ in 0..62 {
    accumulator.merge(copy accumulator)
    accumulator.add(0.0, [3.0])
  }

  before = accumulator
  expect accumulator.count == Int.max_value()
  expect accumulator.add(0.0, [1.0]) fails :too_many_items
  expect accumulator.merge(with_items([(0.0, 1.0)], each(10, 1, 30))) fails :too_many_items
  expect accumulator.merge(with_items([(1.0, 1.0), (1.0, 2.0)], few: 1)) fails :too_many_items
  expect_unchanged(accumulator, before)
  expect is_close(accumulator.assess().ignoring_warnings().estimate.log_total, 63.0 * F64(2).ln())
}
