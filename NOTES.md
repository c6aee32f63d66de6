# Notes

## Open questions
- SPEC.md doesn't say how few items are too few. Here it's 10, which the caller can change, and they dominate when they carry half of the weight. A result with under 50 effective samples is flagged too.
- It doesn't say where the heaviest weights are capped. Here it's at the heaviest weight that isn't held aside.

## Rules that must always hold
1. Finite log weights never overflow: whatever finite numbers I put in, every number that I get back is finite.
2. Shifting all my log weights equally leaves the means unchanged, apart from rounding.
3. The item count is exact, however I split and merge my runs.
4. The heaviest items are exactly the heaviest that I put in, however I split and merge my runs.
5. A result that's dominated by too few items is always flagged.
6. The total, the means and their errors are what exact arithmetic would give, apart from rounding.
7. An item or a merge that's refused changes nothing.
