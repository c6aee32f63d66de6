# Notes

## Rules that must always hold
1. Finite log weights never overflow: whatever finite numbers I put in, every number that I get back is finite.
2. Shifting all my log weights equally leaves the means unchanged, apart from rounding. It shifts an expectation's two logarithms by as much, and leaves the rest of it unchanged, however large the shift is.
3. The item count is exact, however I split and merge my runs.
4. The heaviest items are exactly the heaviest that I put in, however I split and merge my runs.
5. A result that's dominated by too few items is always flagged.
6. The total, the means and their errors are what exact arithmetic would give, apart from rounding, however long my runs are and whichever I merge into which.
7. An item or a merge that's refused changes nothing.
8. Each item that has any weight is in the result exactly once.
9. An expectation and its error are finite, and what exact arithmetic gives apart from rounding, however I split and merge my runs. Items that measure zero never drown it, whatever they weigh.
10. An expectation that too few items carry is always flagged.
11. A merge never changes the number that my accumulator was set up to hold aside, and its verdicts go by that number.
12. The plain total, means and expectations don't depend on how many items each run held aside, apart from rounding.
13. A mean's error is right on its own scale, however far below the mean's last digit it is. So measuring an event as 1 or 0, or measuring its opposite, gives the same error to six digits, however I order, split and merge my items. That needs an error above about 1e-314, where a float has the digits to spare.
14. A result that rests on exactly enough samples isn't flagged for its samples, however I order, split and merge my items. A mean whose terms are too small for a float to compare counts as resting on none.
15. A warning never prints a number of samples that would have been enough.

## Other rules
- A merge that would lose one of the heaviest items is refused, since a run keeps only sums of the items that it doesn't hold aside. Accepting it would break rule 4.
- If a merge is wrong in several ways, it's refused for the number of measurements first, then for the count, and then for what's held aside.
- Too few items is `few`, which is 10 unless the caller changes it. They dominate when they carry half of the weight, of a mean or of an expectation. Anything that falls short of `5 * few` effective samples by more than one part in a billion is flagged too.
- When measurements have both signs, any item is half of a mean or an expectation that's close enough to zero. So to carry it, the few also have to carry half of Σw²x², or else half of Σw|x|. That errs toward flagging: normal measurements around zero need about 150 items of equal weight to be balanced, and a few thousand if the log weights have a standard deviation of 1.
- A measurement that's always zero is flagged, since "0 ± 0" for an event that no item saw would mislead.
- An error that few items carry isn't flagged, if its mean or expectation isn't: 1,000 successes give a balanced "1 ± 0", and one failure among them a balanced "0.999 ± 0.001". Measuring the failures gets both flagged.
- A mean that's too small for a float is "0 ± 0", and flagged with 0 samples, as when the items that saw an event weigh e^-800 of the others. The expectation serves that user.
- An item of zero weight needs real measurements. A NaN is refused, so a draw that misses needs stand-ins such as 0, or it isn't counted.
- The heaviest weights are capped at the heaviest weight that isn't held aside.
- Of items that weigh the same, those with the larger measurements are held, comparing from the first measurement on. 0 and -0 count as equal, so either may be held.
- An item of zero weight is never held.
- If every item with any weight is held, the cap is the lightest of them, so the capped means are unweighted.
- If a measurement's weighted terms are so small that √(Σw²x² / Σw²) is under about 4.5e-308, a float can no longer compare them, so its mean has 0 effective samples and is flagged. Its expectation has no such limit.
- If the held items carry exactly half of the weight, rounding can decide whether that warning is given. Such a result is flagged for its samples either way.
- From 100 million samples on, one part in a billion is a tenth or more, so a tenth that's just under a threshold can itself be enough. A number isn't rounded up to the next tenth if, for any `few`, the number is too few and that tenth is enough: 999,999,998.95 prints as 999999998.9.
- Every warning that applies is given, in the order of README.md's table, and thin means in the order of their measurements.
