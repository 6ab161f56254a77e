# Notes

## Open questions
- **Is it all right that earlier releases give 0 for one kind of usual deviation in a new batch?** That's at a point whose usual value fails, and that over a third of the parts missed, in version 6. They read its intervals and verdicts correctly, and this release reads all of it. Version 6 as they know it spends three bytes on each hole at such a point, which breaks the promised cost: a batch of 5,000 points and 300 parts with 200 such points would be some 80,000 bytes larger than the complete one, where 37,500 is allowed. The choices are this, that cost, or a new version.

## Rules that must always hold
1. A point that passed still passes after it's stored, and one that failed still fails.
2. A failing measurement comes back exactly.
3. The interval that I read contains what was measured.
4. Against revised limits, I'm never told a pass or a fail that the true measurement wouldn't get. I'm told "undecided" just when a limit divides the interval.
5. Rounding is never coarser than I asked for, and is finest at the limits. In a join, what I ask for is the first batch's precision.
6. I can read any one part without touching the others, even if they're damaged or left over.
7. A damaged batch is refused. It doesn't crash my program or give me other measurements.
8. A newly written batch never gives me a measurement from another copy in place of its own. That's as sure as rule 7, and needn't stop a forger.
9. Every batch that's already stored reads as it did.
10. A reading comes back as missed just when I stored it as missed, and then never gets a pass, a fail or a value.
11. A part never passes with more missed than I allowed, and no allowance hides a failing or an undecided point behind a pass. A point with no limits in the check isn't counted, unless it's a key point or the part has no reading at all.
12. Rules 1 to 5 hold for the measured points of a scan with holes, which get the intervals that they would in a complete one. Rules 6 to 8 guard which points were missed as they do the readings.
13. A joined batch has every part of both, once each and in order, and no others.
14. The first batch's parts read exactly as they did. Rules 1 to 5 hold for the second's, against what was first measured.
15. A reading is missed after a join just when it was missed before.
16. Parts that missed a point don't skew its usual deviation.

## Other rules
- A measurement exactly on a limit passes. So a revised limit on an interval's outer end, which leaves all of the interval passing, gives a pass and not "undecided".
- A point's usual deviation is a trimmed mean: that of the middle half of a sample of 64 of its readings, or of all if it has no more. Wherever its holes fall, it's about as near that of all its real readings as if those were stored alone. With none, it's 0. It affects a batch's size and what `usual_deviations` says, and never an interval or a verdict.
- Speed may cost a third more space, so the fast format is kept unless the slow one is a quarter smaller. That's an aim, which is judged from samples and needn't be guaranteed.
- Any reading may be missed, even all of a part's or a point's, but a part without exactly one entry for each point is refused.
- A part's verdict is the first that applies: failed, missed, undecided, passed. It's missed if a key point is, if more points with limits are than were allowed, or if it has points and no reading. By default none are allowed.
- An allowance with a negative count, or a key position that isn't a point's, is refused, even for a part that fails.
- A batch with nothing missed has the same bytes however it's handed over, though as one that may have holes, it may take as long to write as one that has them. One with a missed reading has a version that older releases refuse.
- In a batch of thousands of points and hundreds of parts, missing 1% of readings here and there, or a fifth in long runs, costs at most 0.2 bits a point in each part, and about twice the time. So the format is chosen as if the batch were complete, but a missed reading never counts as a failing one, there or in space. README.md says where that cost stops holding.
- For now, parts and points are known by their positions, and have no serial numbers or names.
- A design value may be outside its limits, as a press fit's is.
- A point with nothing to scale its bins by is stored exactly. That's one with no limits, or with one limit that its design value is on or beyond.
- If a precision's `edge` is coarser than its `middle`, then `middle` applies everywhere.
- A batch may have no parts or no points. It can't be added to once it's written, but two can be joined into a new one.
- A join is refused for the first of these that applies: the first batch doesn't open, the second doesn't, the numbers of points differ, a point differs, a part of the first is damaged, a part of the second is, or an edge of the first's bins divides an interval of the second. It names the earliest point or part.
- Whether two precisions can be joined depends on the readings alone, and there's to be no new version that joins them all. A second batch with no parts, or with only failing and missed readings, joins at any precision.
- A joined batch takes about the space that storing all its parts at once would. Its usual deviations may be a bin's width from that batch's, since they're learned from a guess at each reading: the design value if that's in its interval, and otherwise the midpoint. At a point with holes, that bin's width is added to how far it may be from its trimmed mean.
- A batch with a damaged header, or of the wrong length, is refused as a whole, even if its first parts are intact.
- The same input always gives the same bytes.
- Bins aren't stored, but worked out from the header, so a change to their layout needs a new version. So does any narrowing of what a header may hold.
