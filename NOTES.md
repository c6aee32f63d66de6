# Notes

## Rules that must always hold
1. Whatever finite numbers I put in, every number that I get back is finite. The total, the means, the expectations and their errors are what exact arithmetic would give, apart from rounding. That holds however long my runs are, however I split and merge them, and however many items each held aside. Items that measure zero never drown an expectation, whatever they weigh.
2. A mean's error is right on its own scale, however far below the mean's last digit it is. So measuring an event as 1 or 0, or measuring its opposite, gives the same error to six digits, however I order, split and merge my items. That needs an error above about 1e-314, where a float has the digits to spare.
3. Shifting all my log weights equally leaves the means unchanged, apart from rounding. It shifts an expectation's two logarithms by as much, and leaves the rest of it unchanged, however large the shift is.
4. However I split and merge my runs, the item count is exact, and each item that has any weight is in the result exactly once.
5. The heaviest items are exactly the heaviest that I put in, however I split and merge my runs.
6. A report or an expectation that too few items carry is always flagged.
7. A result that rests on exactly enough samples isn't flagged for its samples, however I order, split and merge my items. A mean whose terms are too small for a float to compare counts as resting on none.
8. A warning never prints a number of samples that would have been enough.
9. An item or a merge that's refused changes nothing.
10. A merge never changes the number that my accumulator was set up to hold aside, and its verdicts go by that number.

## Other rules
- If an item is wrong in several ways, it's refused for its log weight first, then for the number of measurements, then for the first measurement that isn't finite, and then for the count.
- If a merge is wrong in several ways, it's refused for the number of measurements first, then for the count, and then for what's held aside.
- When measurements break a tie in weight, 0 and -0 count as equal, so either item may be held.
- Measurements of both signs err toward being flagged. Normal ones around zero need about 150 items of equal weight to be balanced, and a few thousand if the log weights have a standard deviation of 1.
- An error that few items carry isn't flagged, if its mean or expectation isn't: 1,000 successes give a balanced "1 ± 0", and one failure among them a balanced "0.999 ± 0.001". Measuring the failures gets both flagged.
- A mean that's too small for a float is "0 ± 0", and flagged with 0 samples, as when the items that saw an event weigh e^-800 of the others. The expectation serves that user.
- A mean's error is a float too. Below about 1e-308 it starts to lose digits, and below 5e-324 it's 0.
- If a measurement's weighted terms are so small that √(Σw²x² / Σw²) is under about 4.5e-308, a float can no longer compare them, so its mean has 0 effective samples and is flagged. Its expectation has no such limit.
- An expectation's terms that cancel may leave a trace of rounding, of either sign, in place of `:zero`.
- An expectation's terms that are nearly equal give their small error, down to the last bit of their measurements or log weights. But if their log weights are far apart, and their measurements make up for it, they're only told apart to about 1e-16 times that gap.
- A shift of the log weights that doesn't itself round changes no bit of the means, or of an expectation's relative error and samples.
- The held items' share has no allowance for rounding, so if they carry exactly half of the weight, rounding can decide whether that warning is given. Such a result is flagged for its samples either way.
- A warning's text rounds its samples down to one decimal, but a number within one part in a billion of the next tenth prints as that tenth, so 49 events print as 49.0. The number that the warning carries isn't rounded.
- From 100 million samples on, one part in a billion is a tenth or more, so a tenth that's just under a threshold can itself be enough. A number isn't rounded up to the next tenth if, for any `few`, the number is too few and that tenth is enough: 999,999,998.95 prints as 999999998.9.
- Thin means are warned of in the order of their measurements.
