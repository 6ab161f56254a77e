# Notes

## Open questions
- **Does "as quick to write" cover a complete batch that's handed over as one that may have holes?** Through `encode` it's as quick as it was. Through `encode_with_holes` it gets the same bytes, but takes about 1.5 times as long, since each reading has to be unpacked. Matching `encode` would take another way to hand it over, such as plain numbers and a separate list of holes, and then I'd be making up a number for each again.

## Rules that must always hold
1. A point that passed still passes after it's stored, and one that failed still fails.
2. A failing measurement comes back exactly.
3. The interval that I read contains what was measured.
4. Against revised limits, I'm never told a pass or a fail that the true measurement wouldn't get. I'm told "undecided" just when a limit divides the interval.
5. Rounding is never coarser than I asked for, and is finest at the limits.
6. I can read any one part without touching the others, even if they're damaged or left over.
7. A damaged batch is refused. It doesn't crash my program or give me other measurements.
8. A newly written batch never gives me a measurement from another copy in place of its own. That's as sure as rule 7, and needn't stop a forger.
9. Every batch that's already stored reads as it did.
10. A reading comes back as missed just when I stored it as missed, and then never gets a pass, a fail or a value.
11. A part never passes with more missed than I allowed, and no allowance hides a failing or an undecided point behind a pass. A point with no limits in the check isn't counted, unless it's a key point or the part has no reading at all.
12. Rules 1 to 5 hold for the measured points of a scan with holes, which get the intervals that they would in a complete one. Rules 6 to 8 guard which points were missed as they do the readings.

## Other rules
- A measurement exactly on a limit passes. So a revised limit on an interval's outer end, which leaves all of the interval passing, gives a pass and not "undecided".
- A point's usual deviation is a trimmed mean: that of the middle half of a sample of 64 of its real readings, or of all if it has no more. With none, it's 0. It affects a batch's size and what `usual_deviations` says, and never an interval or a verdict.
- Speed may cost a third more space, so the fast format is kept unless the slow one is a quarter smaller. That's an aim, which is judged from samples and needn't be guaranteed.
- Any reading may be missed, even all of a part's or a point's, but a part without exactly one entry for each point is refused.
- A part's verdict is the first that applies: failed, missed, undecided, passed. It's missed if a key point is, if more points with limits are than were allowed, or if it has points and no reading. By default none are allowed.
- An allowance with a negative count, or a key position that isn't a point's, is refused, even for a part that fails.
- A batch with nothing missed has the same bytes however it's handed over. One with a missed reading has a version that older releases refuse.
- In a batch of thousands of points and hundreds of parts, missing 1% of readings here and there, or a fifth in long runs, costs at most 0.2 bits a point in each part, and about twice the time. So the format is chosen as if the batch were complete.
- For now, parts and points are known by their positions, and have no serial numbers or names.
- A design value may be outside its limits, as a press fit's is.
- A point with nothing to scale its bins by is stored exactly. That's one with no limits, or with one limit that its design value is on or beyond.
- If a precision's `edge` is coarser than its `middle`, then `middle` applies everywhere.
- A batch may have no parts or no points. It can't be added to once it's written.
- A batch with a damaged header, or of the wrong length, is refused as a whole, even if its first parts are intact.
- The same input always gives the same bytes.
- Bins aren't stored, but worked out from the header, so a change to their layout needs a new version. So does any narrowing of what a header may hold.
