# logweights
This Stet package works out totals and weighted means when the weights are too large or too small for a float, as in simulations of rare events. You give it each item's log weight and measurements. It gives back the log total, means with errors, the effective number of samples, and a second estimate with the heaviest weights capped. It can also estimate a rare event's chance. It flags a result that too few items carry, but it [can't tell when your draws are too narrow](#narrow-draws-can-give-a-balanced-result-thats-far-out).

## Getting started
In your project, run `stet add PATH/TO/THIS/FOLDER local/logweights`. Save this program as src/main.stet, and run it with `stet run`.

```stet
import local/logweights { Accumulator }

fn main() {
  var accumulator = Accumulator.new(width: 1)
  for i in 0..1000 {
    x = F64(i) / 1000.0
    accumulator.add(-5000.0 - x, [x])  // The weight is e^(-5000 - x).
  }

  match accumulator.assess() {
    :balanced(report) => {
      mean = report.estimate.means[0]
      Console.print("log total {report.estimate.log_total.to_fixed(2)}")
      Console.print("mean {mean.value.to_fixed(3)} ± {mean.error.to_fixed(3)}")
    }
    :dominated(_, warnings) => for warning in warnings { Console.print("warning: {warning}") }
  }
}
```

It prints `log total -4993.55` and `mean 0.418 ± 0.009`. The accumulator holds the ten heaviest items aside, and keeps only sums of the rest. Its verdict is `:dominated` if too few items carry the result, and `:balanced` otherwise.

For a larger example, run `stet run demo/main.stet` in this folder. It estimates a chance of e^-804 from merged runs, once well and once badly.

## What's proved and what's tested
The proofs cover which items are counted, held and summed, and how a verdict follows from its numbers. **The arithmetic that works out those numbers is only tested.**

These are proved, and what they say of `assess` and `expectations` holds unless the call panics:
- `add` and `merge` never panic, and they keep the count exact. They refuse a call exactly when the rules below say to, and a refusal changes nothing.
- Each item that has any weight is either held aside or passed to the report's sums, exactly once. It's also passed to the expectations' sums exactly once.
- A report lists exactly the heaviest items, in order, through any adds and merges. Its `log_cap` is the one described below.
- A report or an expectation is flagged exactly when its own numbers call for it, and it carries just the warnings that apply.
- `assess` fails exactly when no item has any weight, and `expectations` fails exactly when there are no items. Otherwise they give an answer for each measurement.
- An expectation's error is never negative.

One rule is checked on every call: `assess` and `expectations` panic rather than return a number that's infinite or NaN.

These are only tested:
- Nothing overflows, even on mixtures of the largest and smallest floats.
- The totals, means, expectations, errors, shares and effective samples match the textbook formulas, and so does the capped estimate. The tests order, split and merge the items in many ways, and most ask for about 11 digits. The longest runs have ten million items.
- Shifting all of the log weights equally leaves the means unchanged, apart from rounding.
- A result is flagged whenever a few items carry half of it, as [described below](#the-report).
- Rounding doesn't flag a result that rests on exactly enough samples, unless it's a mean whose terms are too small for a float to compare.
- The answers come in the order of the measurements, a refused merge names the right problem, and a warning prints its samples rounded down.

## Limits
### Narrow draws can give a balanced result that's far out
A verdict is about the items that you added. Neither it nor the error can tell that your simulation never reached some heavier ones. That goes for expectations too.

**Your draws need tails at least as wide as the real distribution's.** If they're narrower, much of the answer lies in heavy items that are seldom drawn, even though every weight is correct. For example, test/narrow_draws.stet estimates a standard normal's mean square from 10,000 normal draws, and does so 1,000 times for each row:

| The draws' standard deviation | Balanced | Of those, over three errors out |
|-|-|-|
| 1.5 | 1,000 | 2 |
| 1.0 | 1,000 | 6 |
| 0.7 | 941 | 46 |
| 0.5 | 548 | 359 |
| 0.3 | 230 | 230 |

With an honest error, about 3 in 1,000 would be that far out.

**Don't rerun until the verdict is balanced.** The flagged runs are the ones that drew a heavy item, so rerunning picks out those that missed them. Widen the draws instead.

### Other limits
- **No verdict notices draws that are repeated,** as when a run is merged twice. They count as new draws, so the error comes out too small.
- **A weight of zero has to be minus infinity.** A finite stand-in such as −1e300 can become the cap, which spoils the capped estimate.
- **An accumulator can't be saved.** So a run can't be resumed, or merged with one from another process.
- **A mean is rounded to a float.** To get a tiny chance, measure that event and not its opposite. NOTES.md has the limits that lie in a float's last digits.

## Calls
| Call | What it does |
|-|-|
| `Accumulator.new(width, few = 10)` | Starts with no items. Each will have `width` measurements, and the heaviest `few` are held aside. `few` has to be at least 1. |
| `add(log_weight, measurements)` | Adds an item. The logarithm is natural. Minus infinity is a weight of zero, and that item is only counted. |
| `merge(other)` | Adds all of another accumulator's items. |
| `count` | Gives the number of items so far. The log of the mean weight is `log_total - ln(count)`. |
| `assess()` | Returns `:balanced(report)` or `:dominated(report, warnings)`. It fails with `:no_weight` if no item has any weight. |
| `expectations()` | Returns the expectation of the `weight` alone, and a list of those of the `measurements`. Each has its own verdict. It fails with `:no_items` if nothing has been added. |

`ignoring_warnings()` takes the report or the expectation out of any verdict. You can go on adding and merging after `assess` or `expectations`.

An item is refused if its log weight is NaN or plus infinity, if it doesn't have `width` finite measurements, or if the count would pass 2^63 − 1. So a draw of zero weight still needs measurements, such as 0.

Adding an item takes about 70 ns, plus 40 ns for each measurement, and log weights that are hundreds apart can double that. Each item that has to be held takes up to `few` more steps, in a merge too. Memory grows only with the logarithm of the count.

## The report
| Field | What it is |
|-|-|
| `estimate.log_total` | ln Σw |
| `estimate.effective_samples` | (Σw)² / Σw² |
| `estimate.means[i].value` | Σwx / Σw |
| `estimate.means[i].error` | √Σw²(x − value)² / Σw |
| `estimate.means[i].effective_samples` | How many items the mean rests on. That's (Σwx)² / Σw²x², or (Σw²x²)² / Σw⁴x⁴ if that's larger, as it can be when terms cancel out. |
| `heaviest`, `heaviest_share` | The held items, heaviest first, and their share of the weight. Of equal weights, the larger measurements win, compared from the first on. |
| `log_cap` | The heaviest log weight that isn't held. If every item with any weight is held, it's the lightest of them, so the capped means are unweighted. |
| `capped` | Another estimate, with the held items' log weights lowered to `log_cap`. It's steadier, but biased. |

An error is one standard error for independent items. It's too small when few items dominate, and it doesn't include the bias of capping.

A report is flagged with each of these warnings that applies, in this order:

| Warning | When |
|-|-|
| `heaviest_items(share)` | The held items carry half of the weight or more. |
| `few_effective_samples(n)` | The weights amount to too few samples. |
| `thin_mean(i, n)` | Mean `i`, plain or capped, rests on too few samples, as when only a few items saw an event, or none did. `n` is the smaller of the two numbers. |

Too few samples means fewer than `5 * few`, though one part in a billion is forgiven. That catches any `few` items that carry half of the weight, of a mean or of an expectation. If a measurement has both signs, they have to carry half of Σw|x|, or else half of both Σwx and Σw²x², so a mean isn't flagged just for being near zero.

## Expectations
A mean divides by the total weight, and an expectation divides by the number of items.

- **Use an expectation** for a chance, or for any average under the real distribution that may not fit in a float. One accumulator serves many events if you measure 1 or 0 for each.
- **Use a mean** if you only know the weights up to a constant factor, or want an average given that an event happened.

**An expectation needs correctly normalised weights, and every draw added.** Each weight has to be the real density over the density that you drew from, with all of their constants. Add a draw that misses with a measurement of 0, or a log weight of minus infinity. No verdict can tell that a factor or a miss was left out.

```stet
import local/logweights { Accumulator }
import random

fn main() {
  // The chance that a standard normal number is above 300, from draws around 300.
  var rng = random.new(1), accumulator = Accumulator.new(width: 1)
  for _ in 0..100_000 {
    x = 300.0 + rng.normal()
    accumulator.add(300.0 * (150.0 - x), [if x > 300.0 { 1.0 } else { 0.0 }])
  }

  match accumulator.expectations().measurements[0] {
    :balanced(chance) => {
      if chance.value is :positive(log) and chance.relative_error is some(ratio) {
        Console.print("chance e^{log.to_fixed(2)} ± {(100.0 * ratio).to_fixed(0)}%")
      }
    }
    :dominated(_, warning) => Console.print("warning: {warning}")
  }
}
```

It prints `chance e^-45006.71 ± 6%`, and the true chance is e^-45006.62.

An item's term is its weight times the measurement, or just its weight. All n items count, and none is capped.

| Field | What it is |
|-|-|
| `value` | Σ term / n, as `:zero`, or as `:positive(log)` or `:negative(log)` with the logarithm of its size. `log_size()` gives that logarithm, or none. |
| `error` | √Σ(term − value)² / n, as `:zero` or `:positive(log)`. |
| `relative_error` | The error over the value's size. It's none if the value is zero, or if the ratio is too large for a float. |
| `effective_samples` | How many items it rests on, by the same formula as a mean's. It's 0 if all of the terms are zero. |

The verdict is `:dominated(expectation, warning)` if it rests on too few samples, and `warning.samples` gives them. Otherwise it's `:balanced(expectation)`, even if the report or another expectation is flagged.

## Merging
After `a.merge(b)`, `a` answers as if every item had been added to it, apart from rounding, and `b` is unchanged. `a` keeps its own `width` and `few`. A merge is refused for three reasons:

| Problem | When |
|-|-|
| `wrong_width(width)` | The two take different numbers of measurements. |
| `too_many_items` | The count would pass 2^63 − 1. |
| `wrong_few(few)` | An item that `b` didn't hold aside belongs among `a`'s heaviest `few`. `b` kept only its sums, so `a` couldn't report it or cap it. |

`wrong_few` can only happen if `b` holds fewer aside than `a`, and it's likely if their numbers are far apart. The order of merges can then decide whether one is refused. Say that `b` and `c` each hold 1 aside, `b` has log weights 0 and −1, and `c` has 1. A new accumulator that holds 2 refuses `b`, but accepts `c` and then `b`.

So to combine runs, merge into the one that holds the fewest aside. To see how the capped estimate depends on `few`, make the run with the largest number that you'll want, and merge it into a new accumulator for each smaller one.

## Working on the package
AGENTS.md says where the code and the tests are, and NOTES.md has the rules that a change has to keep.
