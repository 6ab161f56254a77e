# Notes

## Rules that must always hold
These hold for every batch, whether it's complete, has holes or was joined. After a join, they're judged against what was first measured.

1. A point that passed still passes after it's stored, and one that failed still fails.
2. A failing measurement comes back exactly.
3. The interval that I read contains what was measured, and is the same whichever other readings were missed.
4. Against revised limits, I'm never told a pass or a fail that the true measurement wouldn't get. I'm told "undecided" just when a limit divides the interval.
5. Rounding is never coarser than I asked for, and is finest at the limits. In a join, what I ask for is the first batch's precision.
6. I can read any one part without touching the others, even if they're damaged or left over.
7. A damaged batch is refused. It doesn't crash my program, or give me other measurements or other holes.
8. A newly written batch never gives me a measurement or a hole from another copy in place of its own. That's as sure as rule 7, and needn't stop a forger.
9. Every batch that's already stored reads as it did.
10. A reading comes back as missed just when I stored it as missed, and then never gets a pass, a fail or a value.
11. A part never passes with more missed than I allowed, and no allowance hides a failing or an undecided point behind a pass. A point with no limits in the check isn't counted, unless it's a key point or the part has no reading at all.
12. A joined batch has every part of both, once each and in order, and no others. The first batch's parts read exactly as they did.
13. Parts that missed a point don't skew its usual deviation.

## Other rules
- A point with no more than 64 readings gets the trimmed mean of them all as its usual deviation.
- A point with holes has a usual deviation within 1/32 of its tolerance of its trimmed mean if over about two fifths of the parts missed it, if its middle half spans over about a quarter of its tolerance, or if the batch has under 64 points. Otherwise it comes from the sample. So it does if only parts outside the sample missed it, and it's then what the complete batch would give.
- An impossible allowance is refused even for a part that fails.
- A missed reading never counts as a failing one, in the choice of format or in space.
- A design value may be outside its limits, as a press fit's is.
- If a precision's `edge` is coarser than its `middle`, then `middle` applies everywhere.
- A batch may have no parts or no points.
- A join is refused for the first of these that applies: the first batch doesn't open, the second doesn't, the numbers of points differ, a point differs, a part of the first is damaged, a part of the second is, or an edge of the first's bins divides an interval of the second. It names the earliest point or part.
- Whether two precisions can be joined depends on the readings alone, and there's to be no new version that joins them all. A second batch with no parts, or with only failing and missed readings, joins at any precision.
- A joined batch's usual deviations are learned from a guess at each reading: the design value if that's in its interval, and otherwise the midpoint. So at a point with holes, a bin's width is added to how far one may be from its trimmed mean.
- Bins aren't stored, but worked out from the header, so a change to their layout needs a new version. So does any narrowing of what a header may hold.
