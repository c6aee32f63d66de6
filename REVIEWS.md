# Reviews

## 2027-01-09, at 39cf679
**No bug found.** Items below are written as (log weight, measurement), and `few` is 10 unless it's given.

### What was tried
All of it went through a separate program that adds the package as README.md says.
- About 10,000 accumulators from random adds and merges, against 300-bit arithmetic. They had the largest and smallest floats, many ties, zero weights, 0 to 3 measurements, `few` from 1 to 2^63 − 1, merges with themselves, and more adds after a refused merge. Counts, heaviest items, caps and refusals were exact, and the other numbers agreed apart from rounding. Nothing panicked, and nothing went unflagged when `few` items carried half of Σw or Σw|x|.
- Known answers: four million lognormal weights from four tasks, a run doubled until its count was refused, both of README.md's examples, and the demo. Invalid items were refused and not counted.
- Times for random, rising, equal and widely spread weights, with up to ten million items or 1,000 measurements, and with `few` from 10 up.

### For the owner to decide
These aren't counted as bugs, since README.md or NOTES.md allows each of them. They could still hurt a user. The most serious come first.

1. **Many merges into an accumulator that holds more aside are refused,** though the ticket asks for "larger or smaller". With 300 normal log weights in each run, a run that held 10 was refused 193 times out of 200 by one that held 30, and 68 times by one that held 20. So a program can work on one seed and fail on the next. A new accumulator that holds 11 refuses 11 items of (0, 1) from a run that holds 10. This is the open question in NOTES.md. Is refusing better than reporting fewer heaviest items?
2. **One item can carry a mean's error, with no flag.** 10,000 items of (0, 1000) and one of (0, 1000000) give a balanced 1099.9 ± 99.9. Take 1000 off every measurement, and the same run is flagged as resting on 1 sample. Likewise, 1,000 successes and one failure give a balanced 0.999 ± 0.001. Does SPEC.md's "always flagged" cover the error too?
3. **With both signs, a few items can carry all of a mean, with no flag.** Take 5,000 each of (0, 1) and (0, −1), and ten of (0, 25). The mean and the expectation are a balanced 0.0250 ± 0.0127, and without those ten they'd be 0. README.md's rule lets this through, since the ten carry under half of Σw²x². Is that the right line?
4. **No verdict notices draws that are missing or repeated.** Each of these is balanced:
   - 1,000 hits of (−5, 1) and 9,000 misses have a chance of e^-7.30. If each miss is given as (−∞, NaN), and the caller carries on after the refusals, it's e^-5 ± 0. Should an item of zero weight be counted whatever it measures?
   - Five items are flagged, but not once they've been merged with themselves five times.
   - Draws that never leave −1 to 1 give 0.294 ± 0.003 for a standard normal's mean square, which is 1.
5. **A mean's error is unreliable when it's down in the mean's last digits.** With 100 items of (0, 1) and 100,000 of (−50, 0), it's 6.1e-22, and exact arithmetic gives 1.9e-20. With −38 in place of −50, the mean is 1 − 2.6e-14 ± 2.6e-15, and should be 1 − 3.1e-14 ± 3.1e-15. Both are balanced. That's rounding on the scale of the mean, but it could mislead someone who takes one minus the mean as a rare event's chance. In the first case, measuring the event itself gave the right answer.
6. **A large `few` is slow,** and README.md suggests running with the largest that you'll want. A million random items took 0.08 s with `few` up to 1,000, 0.3 s with 10,000, and 15 s with 100,000. With rising weights, 10,000 took 9 s. Are such numbers meant to be usable?
7. **On a threshold, the order of the items decides the verdict.** 50 events among 1,000 equal weights were balanced in 15 of 30 shuffles.
