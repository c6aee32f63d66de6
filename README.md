# logweights
A Stet package for totals and weighted means when the weights are too large or too small for a float, as in simulations of rare events. You give it each item's log weight and measurements. It gives back the log total, means with errors, the effective number of samples and an estimate with the heaviest weights capped. It also gives expectations, such as a rare event's chance, with their errors. It flags a result that too few items carry, but [can't tell what your draws never reached](#a-balanced-result-can-still-be-far-out).

Add it with `stet add PATH/TO/THIS/FOLDER local/logweights`.

```stet
import local/logweights { Accumulator }

fn main() {
  var accumulator = Accumulator.new(width: 1)
  for i in 0..1000 {
    x = F64(i) / 1000.0
    accumulator.add(-5000.0 - x, [x])  // The weight is e^(-5000 - x).
  }

  match accumulator.assess() {
    :balanced(report) => {
      mean = report.estimate.means[0]
      Console.print("log total {report.estimate.log_total.to_fixed(2)}")
      Console.print("mean {mean.value.to_fixed(3)} ± {mean.error.to_fixed(3)}")
    }
    :dominated(_, warnings) => for warning in warnings { Console.print("warning: {warning}") }
  }
}
```

That prints `log total -4993.55` and `mean 0.418 ± 0.009`. demo/main.stet estimates a chance of e^-804 and its error from merged runs, once well and once badly. Build it with `stet build demo/main.stet -o tmp/demo`, and run `tmp/demo`.

## Calls
| Call | What it does |
|-|-|
| `Accumulator.new(width, few = 10)` | Starts with no items. Each will have `width` measurements, and the heaviest `few` are held aside. `few` has to be at least 1. |
| `add(log_weight, measurements)` | Adds an item. The logarithm is natural. Minus infinity is a weight of zero, and that item is only counted. Any other number that isn't finite is refused. |
| `merge(other)` | Adds all of another accumulator's items. Its `width` has to be the same. Its `few` can differ, as described under Merging. |
| `count` | The number of items so far. The log of the mean weight is `log_total - ln(count)`. |
| `assess()` | Returns `:balanced(report)` or `:dominated(report, warnings)`, and fails if no item has any weight. `ignoring_warnings()` takes the report out of either. |
| `expectations()` | Returns the expectation of the `weight` alone, and a list of those of the `measurements`, in order. Each has its own verdict. It fails with `:no_items` if nothing has been added. |

Neither `assess` nor `expectations` changes anything, so you can add or merge more afterwards.

Adding an item takes about 70 ns, plus about 40 ns for each measurement, and up to `few` more steps if it has to be held. Log weights that are hundreds apart can double that. The expectations are half to two thirds of the cost, whether or not you ask for them, since each takes an exponential of its own. An item of zero weight costs almost nothing. A merge takes up to `few` steps for each item that the other accumulator holds. Memory grows only with the logarithm of the count.

## Merging
After `a.merge(b)`, all of `b`'s items count in `a`, including those of zero weight, and `b` is unchanged. `a` keeps its own `few`, which decides how many items it reports as heaviest, where its cap lies, and the thresholds for all of its verdicts. Apart from rounding, its answers are those that adding every item to it would have given. You can add and merge more afterwards, and merge the result into another accumulator.

A merge that's refused changes nothing. There are three reasons:

| Problem | When |
|-|-|
| `wrong_width(width)` | The two take different numbers of measurements. |
| `too_many_items` | The count would pass 2^63 − 1. |
| `wrong_few(few)` | An item that `b` didn't hold aside belongs among `a`'s heaviest. `b` kept only its sums, so `a` couldn't report it or cap it. |

**`wrong_few` can only happen if `b` holds fewer aside than `a`.** Even then, the merge is accepted if `b` holds all of its items that have any weight, or if the two hold `few` items between them that are at least as heavy as all that `b` didn't hold. Measurements break a tie in weight. Runs of the same simulation and length seldom meet that if their numbers are far apart.

**The order of merges can decide whether one is refused.** Say that `b` and `c` each hold 1 aside, `b` has log weights 0 and −1, and `c` has 1. A new accumulator that holds 2 refuses `b`, but accepts `c` and then `b`. Merging into the smallest number held aside avoids that, in any order. So:

- To combine runs, merge into the one that holds the fewest aside, or into a new accumulator with that number.
- To see how the capped estimate depends on `few`, make the run with the largest number that you'll want, and merge it into a new accumulator for each smaller one.

## The report
| Field | What it is |
|-|-|
| `estimate.log_total` | ln Σw |
| `estimate.effective_samples` | (Σw)² / Σw² |
| `estimate.means[i]` | `value` is Σwx / Σw, `error` is √Σw²(x − value)² / Σw, and `effective_samples` is how many items the mean rests on. That's (Σwx)² / Σw²x², or (Σw²x²)² / Σw⁴x⁴ if that's larger, as it can be when terms of both signs cancel out. |
| `capped`, `log_cap` | Another estimate, with the held items' weights lowered to the heaviest weight that isn't held. It's steadier, but biased. |
| `heaviest`, `heaviest_share` | The held items, heaviest first, and their share of the weight. |

The error is one standard error for independent items. It's too small when few items dominate, and it doesn't include the bias of capping.

An error keeps its digits even if it's far below the mean's last digit, as in 1 ± 1.9e-20, or if the measurements differ only in their last bits. The mean is still rounded to a float, so to get a tiny chance, measure that event and not its opposite. The error is a float too: below about 1e-308 it starts to lose digits, below about 1e-314 it may have fewer than six, and below 5e-324 it's 0.

## Warnings
| Warning | When |
|-|-|
| `heaviest_items(share)` | The held items carry half of the weight or more. |
| `few_effective_samples(n)` | The weights amount to fewer than `5 * few` samples. |
| `thin_mean(i, n)` | Mean `i`, plain or capped, rests on fewer than `5 * few` samples, as when only a few items saw an event, or none did. |

A number of samples that falls short of `5 * few` by no more than one part in a billion counts as enough, so rounding doesn't flag a result that rests on exactly enough. The held items' share has no such allowance.

A warning's text rounds its samples down to one decimal, so it never prints a number that would have been enough. A number within one part in a billion of the next tenth prints as that tenth, so 49 events print as 49.0. The number that the warning carries isn't rounded.

A result is flagged if any `few` items carry half of the weight, or half of a mean. If a measurement has both signs, that means half of Σw|x|, or else half of both Σwx and Σw²x², so a mean isn't flagged just for being near zero. In each case there are at most `4 * few` effective samples, which leaves room for rounding.

### A balanced result can still be far out
A balanced verdict is about the items that you added. It can't tell that your simulation never reached some heavier ones, and nor can the error. That goes for expectations too.

**Your draws need tails at least as wide as the real distribution's.** If they're narrower, much of the answer lies in heavy items that are seldom drawn, even though every weight is correct. For example, estimate a standard normal's mean square, which is 1, from 10,000 normal draws. Of 1,000 runs for each row, as measured by test/narrow_draws.stet:

| The draws' standard deviation | Balanced | Of those, over three errors out |
|-|-|-|
| 1.5 | 1,000 | 2 |
| 1.0 | 1,000 | 6 |
| 0.7 | 941 | 46 |
| 0.5 | 548 | 359 |
| 0.3 | 230 | 230 |

With an honest error, about 3 in 1,000 would be that far out.

**Don't rerun until the verdict is balanced.** With draws that are too narrow, the flagged runs are the ones that drew a heavy item, so rerunning picks out the runs that missed the heavy items. Widen the draws instead.

## Expectations
A mean divides by the total weight, and an expectation divides by the number of items.

- **Use an expectation** for a chance, or for any average under the real distribution that may be too small or too large for a float. One accumulator serves many events: measure 1 or 0 for each. Items that measure zero never drown it, whatever they weigh.
- **Use a mean** if you only know the weights up to a constant factor, or want an average given that an event happened, such as the demo's overshoot.

**An expectation needs correctly normalised weights, and every draw added.** Each weight has to be the real density over the density that you drew from, with all of their constants. A draw that misses has to be added too, with a measurement of 0 or a log weight of minus infinity. A factor that's left out, or a miss that's skipped, changes the answer, and no verdict can tell.

```stet
import local/logweights { Accumulator }
import random

fn main() {
  // The chance that a standard normal number is above 300, from draws around 300.
  var rng = random.new(1), accumulator = Accumulator.new(width: 1)
  for _ in 0..100_000 {
    x = 300.0 + rng.normal()
    accumulator.add(300.0 * (150.0 - x), [if x > 300.0 { 1.0 } else { 0.0 }])
  }

  match accumulator.expectations().measurements[0] {
    :balanced(chance) => {
      if chance.value is :positive(log) and chance.relative_error is some(ratio) {
        Console.print("chance e^{log.to_fixed(2)} ± {(100.0 * ratio).to_fixed(0)}%")
      }
    }
    :dominated(_, warning) => Console.print("warning: {warning}")
  }
}
```

That prints `chance e^-45006.71 ± 6%`, and the true chance is e^-45006.62.

An item's term is its weight times the measurement, or just its weight. All n items count: one of zero weight has a term of zero, and a held one isn't capped.

| Field | What it is |
|-|-|
| `value` | Σ term / n, as `:positive(log)` or `:negative(log)` with the natural logarithm of its size, or else `:zero`. `log_size()` gives that logarithm, or none. |
| `error` | √Σ(term − value)² / n, as `:positive(log)` or `:zero`. It's one standard error for independent items. |
| `relative_error` | The error over the value's size. It's none if the value is zero, or if the ratio is too large for a float. |
| `effective_samples` | How many items it rests on, by the same formula as a mean's. It's 0 if all of the terms are zero. |

The verdict is `:dominated(expectation, warning)` if it rests on fewer than `5 * few` samples, with the same allowance of one part in a billion, and `warning.samples` gives them. Otherwise it's `:balanced(expectation)`, even if the report or another expectation is flagged. `ignoring_warnings()` takes the expectation out of either.

Terms that cancel may leave a trace of rounding, of either sign, in place of `:zero`. Terms that are nearly equal give their small error, down to the last bit of their measurements or log weights. But if their log weights are far apart, and their measurements make up for it, they're only told apart to about 1e-16 times that gap.

## What's proved and what's tested
The proofs cover which items are counted, held and summed, and how a verdict follows from its numbers. **Working out the totals, means, expectations, errors, shares and effective samples is only tested.** So it's also only tested that nothing overflows, and that a result that too few items carry is always flagged.

Proved of `add` and `merge`:
- They never panic, and never change `width` or `few`.
- The count is exact.
- An item is refused exactly when it's invalid as described under Calls, or the count would pass 2^63 − 1.
- A merge is refused exactly when one of the three reasons under Merging applies. The third never does if the other accumulator holds at least as many aside. Which `Problem` a merge gives is only tested.
- A refusal changes nothing.
- Each item that has any weight is either held aside or passed to the report's sums, exactly once. It's also passed to the expectations' sums exactly once.

Proved of `assess`, unless it panics:
- It fails exactly when no item has any weight.
- It reports the heaviest `few` of the items that have any weight, heaviest first, through any adds and merges. Of equal weights, the larger measurements win, compared from the first on.
- `log_cap` is the heaviest log weight that isn't held, or the lightest held one if no other item has any weight. Lowering the weights to it is only tested.
- Both estimates have `width` means.
- A report is balanced exactly when its own numbers meet none of the conditions under Warnings. Otherwise it has just the warnings that apply, in the table's order, each with the report's own number. For `thin_mean`, that's the smaller of the plain and the capped mean's samples.

Proved of `expectations`, unless it panics:
- It fails exactly when there are no items. Otherwise `measurements` has `width` entries. Their order is only tested.
- An expectation is flagged exactly when its `effective_samples` falls short of `5 * few` by more than one part in a billion, and the warning gives that number.
- An error is never negative, and a value of zero has no relative error.

Checked on every call: `assess` and `expectations` panic rather than return a number that's infinite or NaN. That check covers only the numbers that they return, and not the steps that lead to them.

Only tested:
- Nothing overflows, on mixtures of the largest and smallest floats.
- Shifting the log weights leaves the means unchanged: bit for bit if the shift itself doesn't round, and otherwise apart from rounding.
- Both estimates match the textbook formulas on runs of up to 256 items, however they're ordered, split and merged. With weights down to e^-1400 and measurements from 1e-304 to 1e307, the means agree to 1e-11 of the terms' size. The errors agree to 1e-11 of their own size, or to 1e-318 if that's more, even when the heavy items all measure the same or differ only in their last bits.
- An event and its opposite give the same error, plain and capped, however each is ordered, split and merged.
- Both estimates, `heaviest_share` and the expectations match them when the merged runs hold different numbers aside, from 1 to 12. That's with ordinary measurements, and log weights from -2,560 to 2,560.
- Both estimates and `heaviest_share` match them too when runs of up to 33,000 items are merged. So does the plain estimate when a run is doubled 54 times.
- In runs of ten million items, the total, the mean, the weights' effective samples and `heaviest_share` keep 13 digits. That holds for one accumulator, for 400,000 merges in either direction, and for as many from runs that hold 10 to 30 aside.
- A result is flagged whenever `few` items carry half of the weight or half of a mean, as described under Warnings. A thousand items with similar weights and normal measurements aren't flagged, even if their mean is zero.
- Weights, means and expectations that rest on exactly enough samples aren't flagged, however they're ordered, split and merged. The exception is a mean whose weighted terms are under about 4.5e-308, which a float can't compare, so it has 0 samples.
- A warning's text rounds its samples down, and never to a number that would have been enough.
- The expectations match the textbook formulas to 1e-11 of their own terms' size, on runs of up to 256 items, however they're split and merged. That includes the largest and smallest floats, items of any weight that measure zero, and runs that are doubled 54 times. In the runs of ten million items, they keep 13 digits.
- Terms that differ only in their last bits give their error to 11 digits.
- A shift that doesn't round moves an expectation's logarithms, and changes no bit of the rest.
- An expectation is flagged whenever `few` items carry half of it, in the same sense as for a mean.
