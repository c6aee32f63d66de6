# Notes

## Open questions
- SPEC.md doesn't say how few items are too few. Here it's `few`, which is 10 unless the caller changes it, and they dominate when they carry half of the weight or half of a mean. Anything with under `5 * few` effective samples is flagged too.
- It doesn't say what carrying a mean is when measurements have both signs. Any item is half of a mean that's close enough to zero, so here the few also have to carry half of Σw²x², or else half of Σw|x|. That errs toward flagging: normal measurements around zero need about 150 items of equal weight to be balanced, and a few thousand if the log weights have a standard deviation of 1.
- It doesn't say whether a measurement that's always zero is dominated. Here it's flagged, since "0 ± 0" for an event that no item saw would mislead.
- It doesn't say whether an error that few items carry is dominated, if the mean isn't. Here it isn't flagged: 1,000 successes give a balanced "1 ± 0", and one failure among them a balanced "0.999 ± 0.001". Measuring the failures gets both flagged. Flagging errors would flag every constant measurement too.
- It doesn't say what becomes of a mean that's too small for a float. Here it's "0 ± 0", and flagged with 0 samples, as when the items that saw an event weigh e^-800 of the others. The alternative is to report each mean's logarithm too.
- It doesn't say whether an item of zero weight needs real measurements. Here a NaN is refused, so a draw that misses needs stand-ins such as 0, or it isn't counted. The alternative is to ignore them.
- It doesn't say where the heaviest weights are capped. Here it's at the heaviest weight that isn't held aside.

## Rules that must always hold
1. Finite log weights never overflow: whatever finite numbers I put in, every number that I get back is finite.
2. Shifting all my log weights equally leaves the means unchanged, apart from rounding.
3. The item count is exact, however I split and merge my runs.
4. The heaviest items are exactly the heaviest that I put in, however I split and merge my runs.
5. A result that's dominated by too few items is always flagged.
6. The total, the means and their errors are what exact arithmetic would give, apart from rounding, however long my runs are and whichever I merge into which.
7. An item or a merge that's refused changes nothing.
8. Each item that has any weight is in the result exactly once.

## Other rules
- Of items that weigh the same, those with the larger measurements are held, comparing from the first measurement on. 0 and -0 count as equal, so either may be held.
- An item of zero weight is never held.
- If every item with any weight is held, the cap is the lightest of them, so the capped means are unweighted.
- If a measurement's weighted terms are so small that √(Σw²x² / Σw²) is under about 4.5e-308, a float can no longer compare them, so its mean has 0 effective samples and is flagged.
- A result that's exactly on a threshold can fall on either side by rounding. With exactly `5 * few` events among equal weights, the order of the items decides whether it's flagged.
- Every warning that applies is given, in the order of README.md's table, and thin means in the order of their measurements.
