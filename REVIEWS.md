# Reviews

## 2027-01-09, at 39cf679
**No bug found.** Items below are written as (log weight, measurement), and `few` is 10 unless it's given.

### What was tried
All of it went through a separate program that adds the package as README.md says.
- About 10,000 accumulators from random adds and merges, against 300-bit arithmetic. They had the largest and smallest floats, many ties, zero weights, 0 to 3 measurements, `few` from 1 to 2^63 − 1, merges with themselves, and more adds after a refused merge. Counts, heaviest items, caps and refusals were exact, and the other numbers agreed apart from rounding. Nothing panicked, and nothing went unflagged when `few` items carried half of Σw or Σw|x|.
- Known answers: four million lognormal weights from four tasks, a run doubled until its count was refused, both of README.md's examples, and the demo. Invalid items were refused and not counted.
- Times for random, rising, equal and widely spread weights, with up to ten million items or 1,000 measurements, and with `few` from 10 up.

### For the owner to decide
These aren't counted as bugs, since README.md or NOTES.md allows each of them. They could still hurt a user. The most serious come first.

1. **Many merges into an accumulator that holds more aside are refused,** though the ticket asks for "larger or smaller". With 300 normal log weights in each run, a run that held 10 was refused 193 times out of 200 by one that held 30, and 68 times by one that held 20. So a program can work on one seed and fail on the next. A new accumulator that holds 11 refuses 11 items of (0, 1) from a run that holds 10. This is the open question in NOTES.md. Is refusing better than reporting fewer heaviest items?
2. **One item can carry a mean's error, with no flag.** 10,000 items of (0, 1000) and one of (0, 1000000) give a balanced 1099.9 ± 99.9. Take 1000 off every measurement, and the same run is flagged as resting on 1 sample. Likewise, 1,000 successes and one failure give a balanced 0.999 ± 0.001. Does SPEC.md's "always flagged" cover the error too?
3. **With both signs, a few items can carry all of a mean, with no flag.** Take 5,000 each of (0, 1) and (0, −1), and ten of (0, 25). The mean and the expectation are a balanced 0.0250 ± 0.0127, and without those ten they'd be 0. README.md's rule lets this through, since the ten carry under half of Σw²x². Is that the right line?
4. **No verdict notices draws that are missing or repeated.** Each of these is balanced:
   - 1,000 hits of (−5, 1) and 9,000 misses have a chance of e^-7.30. If each miss is given as (−∞, NaN), and the caller carries on after the refusals, it's e^-5 ± 0. Should an item of zero weight be counted whatever it measures?
   - Five items are flagged, but not once they've been merged with themselves five times.
   - Draws that never leave −1 to 1 give 0.294 ± 0.003 for a standard normal's mean square, which is 1.
5. **A mean's error is unreliable when it's down in the mean's last digits.** With 100 items of (0, 1) and 100,000 of (−50, 0), it's 6.1e-22, and exact arithmetic gives 1.9e-20. With −38 in place of −50, the mean is 1 − 2.6e-14 ± 2.6e-15, and should be 1 − 3.1e-14 ± 3.1e-15. Both are balanced. That's rounding on the scale of the mean, but it could mislead someone who takes one minus the mean as a rare event's chance. In the first case, measuring the event itself gave the right answer.
6. **A large `few` is slow,** and README.md suggests running with the largest that you'll want. A million random items took 0.08 s with `few` up to 1,000, 0.3 s with 10,000, and 15 s with 100,000. With rising weights, 10,000 took 9 s. Are such numbers meant to be usable?
7. **On a threshold, the order of the items decides the verdict.** 50 events among 1,000 equal weights were balanced in 15 of 30 shuffles.

## 2027-01-09, second review, at 461f5f4
**No bug found.** This one looked where the review above didn't. Items are written as they are there.

### What was tried
All of it went through separate programs that add the package as README.md says.
- **Other builds.** 12,300 scripts of adds and merges gave the same bits in a development build, a plain build, a release, JavaScript and Wasm.
- **Where the arithmetic's cases meet.** Those scripts had gaps in log weight where a weight or one of its powers vanishes (177 to 1,490), measurements that make up for such gaps or differ in their last bits, sorted input, runs of about one batch, and doubling until the count was refused. Against 400-bit arithmetic, counts, heaviest items, caps and refusals were exact. The rest agreed to about 1e-11 or better, with means and their errors judged on the scale of the terms.
- **Whether an error means what it says.** 20 simulations with known answers were each run 2,000 times. With independent draws and mild weights, 4% to 6% of the means and expectations were more than two errors out, as they should be. For heavy tails, see 1 below.
- **Memory and time.** A million rounds of adds, merges, refusals and reports stayed under 15 MB. Widely spread weights and tiny measurements made adding up to four times as slow as ordinary ones, but stayed under twice README.md's figure. A histogram of 1,000 bins on equal weights took about 30 µs an item.
- **An importer's view.** Every public type can be imported by name. A copy is unaffected by later adds. The order of the expectations, and which of several problems a merge names, were as documented. A `few` of 0 stops the program at the caller's line.

### For the owner to decide
These are in addition to the seven above, and the documents allow each of them. The most serious come first.

1. **An ordinary mistake in a simulation often gives a balanced result that's many errors out.** README.md says that a verdict can't tell what was never drawn, but that doesn't take a contrived case. Estimate a standard normal's mean square, which is 1, from 10,000 normal draws that are too narrow, with the correct weights. Of 2,000 runs:

   | The draws' standard deviation | Balanced | Of those, over three errors out |
   |-|-|-|
   | 0.9 | 2,000 | 8 |
   | 0.7 | 1,912 | 108 |
   | 0.6 | 1,631 | 362 |
   | 0.5 | 1,132 | 767 |
   | 0.3 | 460 | 460 |

   An honest error would be that far out about 3 times in 1,000. The expectations do much the same. A flagged run is one that drew a heavy item, so rerunning until the verdict is balanced picks out the runs that missed them. Should the verdict also look at how fast the held weights fall off, or README.md warn against such reruns?
2. **The order of merges decides whether they're refused.** A is new and holds 2 aside. B holds 1, with log weights 0 and −1, and C holds 1, with log weight 1. A refuses B, but takes C and then B. In the ticket's situation, a run that holds 30 took all of 20 runs that hold 10 in 9 of 200 tries, with 300 normal log weights in each. Trying the refused ones once more at the end made that 62. So a program that merges runs as they finish can fail by timing alone. This bears on the open question in NOTES.md.
3. **An accumulator can't be saved, or sent to another process.** The compiler refuses both `Bytes` and `Json` for a record that holds one, and a report can't be merged. So runs can only be merged within one process, and a long one can't be resumed. The package also has no exports, so another language needs a wrapper in Stet. SPEC.md asks for neither. Are they wanted?
4. **A finite stand-in for a weight of zero changes the capped estimate.** Take five hits, (0, 1) to (−4, 1), and 995 misses that measure 0. With the misses at −∞, the capped mean is 1 and the capped log total is −2.39. With them at −1e300, those are 0.005 and −1e300, since the cap falls to the misses' weight. Five hits are always flagged, but that's just when a user turns to the capped estimate.
5. **A warning can seem to contradict its threshold.** 50 items with log weights from 0 to −0.049 give "the weights amount to only 50.0 samples", though 50 is enough. The number is rounded up for printing.
