// The README's examples, and the calls that are refused. The other tests are in tests/, with a file
// for each subject.

import random
import ./tests/helpers/accumulators { with_items, with_weights, zero_weight }
import ./tests/helpers/answers { balanced, is_close, log_of, reads }

test "the README's example of a mean gives what it says, with ten items held" {
  var accumulator = Accumulator.new(width: 1)
  for i in 0..1000 {
    x = F64(i) / 1000.0
    accumulator.add(-5000.0 - x, [x])
  }

  :balanced(report) = accumulator.assess() else panic("these weights are nearly even")
  mean = report.estimate.means[0]
  expect report.estimate.log_total.to_fixed(2) == "-4993.55"
  expect "{mean.value.to_fixed(3)} ± {mean.error.to_fixed(3)}" == "0.418 ± 0.009"
  expect report.heaviest.size == 10
}

test "the README's example of a chance gives what it says" {
  var rng = random.new(1), accumulator = Accumulator.new(width: 1)
  for _ in 0..100_000 {
    x = 300.0 + rng.normal()
    accumulator.add(300.0 * (150.0 - x), [if x > 300.0 { 1.0 } else { 0.0 }])
  }

  chance = balanced(accumulator.expectations().measurements[0])
  expect reads(log_of(chance.value), "-45006.71") and reads(chance.relative_error, "0.06")
}

test "there's no estimate without any weight" {
  expect with_weights([]).assess() fails :no_weight
  expect with_weights([zero_weight]).assess() fails :no_weight
}

fn expect_unchanged(after: Accumulator, before: Accumulator) {
  expect after.width == before.width and after.count == before.count
  expect after.held == before.held and after.runner_up == before.runner_up
  expect after.rest.total().weights == before.rest.total().weights
  expect after.rest.total().columns == before.rest.total().columns
  expect after.expectations() == before.expectations()
}

test "a bad item is refused, and changes nothing" {
  var accumulator = Accumulator.new(2)
  accumulator.add(1.0, [2.0, 3.0])
  before = accumulator

  expect accumulator.add(each(F64.nan(), F64.infinity()), [0.0, 0.0]) fails :bad_log_weight
  expect accumulator.add(0.0, [0.0]) fails :wrong_width(2)
  expect accumulator.add(0.0, [0.0, 0.0, 0.0]) fails :wrong_width(2)

  bad = each(F64.nan(), F64.infinity(), -F64.infinity())
  expect accumulator.add(each(0.0, zero_weight), [0.0, bad]) fails :bad_measurement(1)
  expect_unchanged(accumulator, before)
}

test "an item that's wrong in several ways is refused for the first of them" {
  nan = F64.nan()
  var accumulator = Accumulator.new(2)
  expect accumulator.add(nan, [nan]) fails :bad_log_weight
  expect accumulator.add(0.0, [nan]) fails :wrong_width(2)
  expect accumulator.add(0.0, [nan, F64.infinity()]) fails :bad_measurement(0)
  expect accumulator.add(zero_weight, [nan, 0.0]) fails :bad_measurement(0)
  expect accumulator.count == 0
}

fn message_for(problem: Problem) -> Text { "{problem}" }

test message_for {
  :bad_log_weight     => "a log weight has to be finite, or minus infinity for a weight of zero"
  :bad_measurement(2) => "measurement 2 isn't finite"
  :wrong_width(1)     => "each item needs 1 measurement"
  :wrong_width(3)     => "each item needs 3 measurements"
  :wrong_few(10)      => "an item that the other accumulator didn't hold aside belongs among the heaviest 10"
  :too_many_items     => "the number of items doesn't fit in an Int"
  :no_weight          => "no item has a weight above zero"
  :no_items           => "no item has been added"
}

test "a merge that's refused changes nothing" {
  var accumulator = with_items([(0.0, 1.0)])
  expect accumulator.merge(with_weights([0.0])) fails :wrong_width(1)
  expect accumulator.merge(with_items(List.filled(4, (0.0, 1.0)), few: 3)) fails :wrong_few(10)
  expect_unchanged(accumulator, with_items([(0.0, 1.0)]))
}

test "a merge that's wrong in all three ways is refused for its width" {
  var all = with_items([(0.0, 1.0)], few: 2), other = Accumulator.new(2, few: 1)
  other.add(5.0, [1.0, 1.0])
  for _ in 0..62 {
    all.merge(copy all)
    other.merge(copy other)
  }

  expect all.merge(other) fails :wrong_width(1)
  expect all.count == 1 << 62
}

test "the count is exact up to the largest Int, and more items are refused" {
  var accumulator = with_items([(0.0, 3.0)])
  for _ in 0..62 {
    accumulator.merge(copy accumulator)
    accumulator.add(0.0, [3.0])
  }

  before = accumulator
  expect accumulator.count == Int.max_value()
  expect accumulator.add(0.0, [1.0]) fails :too_many_items
  expect accumulator.merge(with_items([(0.0, 1.0)], each(10, 1, 30))) fails :too_many_items
  expect accumulator.merge(with_items([(1.0, 1.0), (1.0, 2.0)], few: 1)) fails :too_many_items
  expect_unchanged(accumulator, before)
  expect is_close(accumulator.assess().ignoring_warnings().estimate.log_total, 63.0 * F64(2).ln())
}
