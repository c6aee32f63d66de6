# Notes

## Open questions
- SPEC.md doesn't say how few items are too few. Here it's `few`, which is 10 unless the caller changes it, and they dominate when they carry half of the weight or half of a mean. Anything with under `5 * few` effective samples is flagged too.
- It doesn't say what carrying a mean is when measurements have both signs. Any item is half of a mean that's close enough to zero, so here the few also have to carry half of Σw²x², or else half of Σw|x|. That errs toward flagging: normal measurements around zero need about 150 items of equal weight to be balanced, and a few thousand if the log weights have a standard deviation of 1.
- It doesn't say whether a measurement that's always zero is dominated. Here it's flagged, since "0 ± 0" for an event that no item saw would mislead.
- It doesn't say where the heaviest weights are capped. Here it's at the heaviest weight that isn't held aside.

## Rules that must always hold
1. Finite log weights never overflow: whatever finite numbers I put in, every number that I get back is finite.
2. Shifting all my log weights equally leaves the means unchanged, apart from rounding.
3. The item count is exact, however I split and merge my runs.
4. The heaviest items are exactly the heaviest that I put in, however I split and merge my runs.
5. A result that's dominated by too few items is always flagged.
6. The total, the means and their errors are what exact arithmetic would give, apart from rounding, however long my runs are and whichever I merge into which.
7. An item or a merge that's refused changes nothing.
8. Each item that has any weight is in the result exactly once.

## Other rules
- Of items that weigh the same, those with the larger measurements are held, comparing from the first measurement on. 0 and -0 count as equal, so either may be held.
- An item of zero weight is never held, and its measurements still have to be finite.
- If every item with any weight is held, the cap is the lightest of them, so the capped means are unweighted.
- If a measurement's weighted terms are so small that √(Σw²x² / Σw²) is under about 4.5e-308, a float can no longer compare them, so its mean has 0 effective samples and is flagged.
- Every warning that applies is given, in the order of README.md's table, and thin means in the order of their measurements.
