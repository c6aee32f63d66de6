// Totals, weighted means and expectations from weights that are given as natural logarithms, for
// simulations whose weights are too large or too small for a float.

pub module

import ./basics { is_finite }
import ./cap { cap_of_split, is_cap_among }
import ./cascade { Cascade }
import ./expectation
import ./heaviest { Heaviest, are_heaviest, beats, is_heaviest_first, is_runner_up }
import ./report
import ./sums { Sums }
import ./term_sums { TermSums }
import ./terms
import ./verdict

pub type Few = basics.Few
pub type Finite = basics.Finite
pub type Item = basics.Item
pub type Verdict = verdict.Verdict
pub type Warning = verdict.Warning
pub type Report = report.Report
pub type Estimate = report.Estimate
pub type Mean = report.Mean
pub type Expectations = expectation.Expectations
pub type ExpectationVerdict = expectation.ExpectationVerdict
pub type Expectation = expectation.Expectation
pub type TooFewSamples = expectation.TooFewSamples
pub type SignedLog = terms.SignedLog

// Why a call was refused. A call that's refused changes nothing.
pub type Problem =
  | bad_log_weight
  | bad_measurement(Int)  // This holds the measurement's position.
  | wrong_width(Int)      // This holds the number of measurements that was expected.
  | wrong_few(Int)        // This holds the `few` of the accumulator that refused the merge.
  | too_many_items
  | no_weight
  | no_items

Problem is Shown {
  fn text(self) -> Text {
    match self {
      :bad_log_weight => "a log weight has to be finite, or minus infinity for a weight of zero"
      :bad_measurement(at) => "measurement {at} isn't finite"
      :wrong_width(width) => "each item needs {width.with_noun("measurement", "measurements")}"
      :wrong_few(few) =>
        "an item that the other accumulator didn't hold aside belongs among the heaviest {few}"
      :too_many_items => "the number of items doesn't fit in an Int"
      :no_weight => "no item has a weight above zero"
      :no_items => "no item has been added"
    }
  }
}

pub type Count = Int where it >= 0

pub type Accumulator {
  // How many measurements each item has.
  pub readonly width: Size,
  // How many items have been added, including those of zero weight.
  pub readonly count: Count,
  held: Heaviest,
  // The items that aren't held, apart from those of zero weight.
  rest: Cascade<Sums>,
  // The heaviest of those. It decides whether an accumulator that holds more can take this one in.
  runner_up: Item?,
  // The expectations' terms, for all of the items that have any weight, whether or not they're
  // held.
  terms: Cascade<TermSums>,
  // How many items have zero weight.
  weightless: Count,
  // Every item that has been added with a weight above zero. This is never stored.
  weighted: ProofOnly<List<Item>> = proof_only([]),
}
  claim are_heaviest(@held.items, @held.few, @weighted)
  claim is_runner_up(@runner_up, @held.few, @weighted)
  claim @rest.width == @width and every item in @held.items { item.measurements.size == @width }
  // Each item that has any weight is either held or in the sums, exactly once.
  claim every item: Item {
    @held.items.count_of(item) + @rest.count_of(item) == @weighted.count_of(item)
  }
  // Each item is either among the expectations' terms or counted as having no weight, exactly once.
  claim @terms.width == @width and @weighted.size + @weightless == @count
  claim every item: Item { @terms.count_of(item) == @weighted.count_of(item) }

// Each item will have `width` measurements, and the heaviest `few` items will be held aside.
pub fn Accumulator.new(width: Size, few: Few = 10) -> Accumulator {
  claim result.count == 0 and result.width == width and result.held.few == few
  claim result.weighted.size == 0

  Accumulator {
    width,
    count: 0,
    held: Heaviest.new(few),
    rest: Cascade.new(width),
    runner_up: none,
    terms: Cascade.new(width),
    weightless: 0,
  }
}

// Adds one item. A log weight of minus infinity is a weight of zero, so that item is only counted.
pub fn Accumulator.add(edit self, log_weight: F64, measurements: [F64]) fails Problem {
  spec is_valid = (log_weight.is_finite() or log_weight == -F64.infinity())
    and measurements.size == old @width
    and measurements.all(x => x.is_finite())

  claim never panics
  claim succeeds == (is_valid and old @count < Int.max_value())
  claim @width == old @width and @held.few == old @held.few
  claim if succeeds { @count == old @count + 1 } else { identical(self, old self) }
  claim if succeeds and log_weight.is_finite() {
    identical(@weighted, old @weighted + [Item { log_weight, measurements }])
  } else {
    identical(@weighted, old @weighted)
  }

  // A refusal names something that's really wrong.
  claim if fails :bad_log_weight { log_weight.is_nan() or log_weight == F64.infinity() }
  claim if fails :wrong_width(width) { width == @width and measurements.size != width }
  claim if fails :bad_measurement(at) { measurements.get(at) is some(x) and not x.is_finite() }

  if log_weight.is_nan() or log_weight == F64.infinity() { fail :bad_log_weight }
  if measurements.size != @width { fail :wrong_width(@width) }
  if measurements.find_where(x => not x.is_finite()) is some(at) { fail :bad_measurement(at) }
  @count = @count.checked_add(1) else fail :too_many_items

  if log_weight == -F64.infinity() {
    @weightless += 1
    return
  }

  @terms.add(log_weight, measurements)
  hold_or_sum(edit @held, edit @rest, edit @runner_up, log_weight, measurements, @weighted)
  @weighted = proof_only(@weighted + [Item { log_weight, measurements }])
}

// Holds the item if it's among the heaviest, and sums whichever item is then left out.
inline fn hold_or_sum(
  edit held: Heaviest,
  edit rest: Cascade<Sums>,
  edit runner_up: Item?,
  log_weight: Finite,
  measurements: [F64],
  seen: ProofOnly<List<Item>>,
) {
  spec item = Item { log_weight, measurements }

  proved require is_finite(item) and measurements.size == rest.width
  proved require every each in held.items { each.measurements.size == rest.width }
  proved require are_heaviest(held.items, held.few, seen)
    and is_runner_up(runner_up, held.few, seen)

  claim never panics
  claim held.few == old held.few and rest.width == old rest.width
  claim every each in held.items { each.measurements.size == rest.width }
  claim are_heaviest(held.items, held.few, seen + [item])
  claim is_runner_up(runner_up, held.few, seen + [item])
  claim every each: Item {
    held.items.count_of(each) + rest.count_of(each)
      == (old held).items.count_of(each) + (old rest).count_of(each) + Int(identical(item, each))
  }

  // Most items don't even beat the runner-up, and this spares them a copy.
  if not beats(log_weight, measurements, runner_up) {
    rest.add(log_weight, measurements)
  } else if held.offer(Item { log_weight, measurements }) is some(displaced) {
    rest.add(displaced.log_weight, displaced.measurements)
    runner_up = displaced
  }
}

// Adds all of the other accumulator's items, as when runs were made side by side. This one keeps
// its own `few`. An item can't be taken back out of the sums, so the merge is refused if one that
// the other didn't hold belongs among this one's heaviest. That needs the other to hold fewer.
pub fn Accumulator.merge(edit self, other: Accumulator) fails Problem {
  spec fits = other.width == old @width and old @count + other.count <= Int.max_value()
  spec are_heaviest_held = heaviest.include_heaviest(
    old @held.items + other.held.items,
    old @held.few,
    old @weighted + other.weighted,
  )

  claim never panics
  claim succeeds == (fits and are_heaviest_held)
  claim if fits and other.held.few >= old @held.few { succeeds }
  claim @width == old @width and @held.few == old @held.few
  claim if succeeds { @count == old @count + other.count } else { identical(self, old self) }
  claim if succeeds { identical(@weighted, old @weighted + other.weighted) }

  proof heaviest.runner_up_decides(
    @held.items, @held.few, @weighted, other.held, other.runner_up, other.weighted,
  )

  if other.width != @width { fail :wrong_width(@width) }
  count = @count.checked_add(other.count) else fail :too_many_items
  if other.runner_up is some(item) and @held.would_keep(item, behind: other.held.items.size) {
    fail :wrong_few(@held.few)
  }

  @count = count
  @weighted = proof_only(@weighted + other.weighted)
  @weightless += other.weightless
  @terms.merge(other.terms)
  @rest.merge(other.rest)
  for at, item in other.held.items {
    invariant every each in @held.items { each.measurements.size == @width }
    invariant are_heaviest(@held.items, @held.few, old @weighted + other.held.items[..at])
    invariant is_runner_up(@runner_up, @held.few, old @weighted + other.held.items[..at])
    invariant every each: Item {
      @held.items.count_of(each) + @rest.count_of(each) + other.held.items[at..].count_of(each)
        == @weighted.count_of(each)
    }

    hold_or_sum(
      edit @held,
      edit @rest,
      edit @runner_up,
      item.log_weight,
      item.measurements,
      proof_only(old @weighted + other.held.items[..at]),
    )
  }

  if other.runner_up is some(item) and beats(item.log_weight, item.measurements, @runner_up) {
    @runner_up = item
  }
}

// Reports on the items so far, and says whether too few of them dominate. More can be added later.
pub fn Accumulator.assess(self) -> Verdict fails Problem {
  claim fails == (@weighted.size == 0)
  claim if succeeds {
    are_heaviest(result.report().heaviest, @held.few, @weighted)
      and is_heaviest_first(result.report().heaviest)
  }

  claim if succeeds {
    is_cap_among(@weighted, result.report().heaviest, result.report().log_cap)
  }

  claim if succeeds {
    result.report().estimate.means.size == @width and result.report().capped.means.size == @width
  }

  claim if succeeds {
    (result is :balanced(_)) == verdict.is_well_spread(result.report(), @held.few)
  }

  claim if succeeds and result is :dominated(report, warnings) {
    warnings.size > 0 and identical(warnings, verdict.warnings_for(report, @held.few))
  }

  // Every item ranks at least as high as the lowest bar, so if there are any, one is held.
  spec lowest = Item { log_weight: F64.min_value(), measurements: [] }
  prove heaviest.count_at_least(@weighted, lowest) == @weighted.size

  if @held.items.is_empty() { fail :no_weight }
  rest = @rest.total()

  // The report is given each item exactly once.
  prove every item: Item {
    @held.items.count_of(item) + rest.items.count_of(item) == @weighted.count_of(item)
  }

  found = report.of(@held.items, rest)
  proof cap_of_split(@weighted, @held.items, rest.items, found.log_cap)
  verdict.judge(found, @held.few)
}

// Gives the mean over all of the items of the weight, and of the weight times each measurement.
// Each has its own verdict. More can be added later.
pub fn Accumulator.expectations(self) -> Expectations fails Problem {
  claim fails == (@count == 0)
  claim if succeeds { result.measurements.size == @width }
  claim if succeeds { expectation.are_well_judged(result, @held.few) }

  if @count == 0 { fail :no_items }
  expectation.of(@terms.total(), @weightless, @held.few)
}
