# Notes

## Open questions
- **Will a batch ever be corrected and written over its old copy?** A part's checksum ties it to its header, and a small correction can leave the header the same. If such a write stops partway, the mix of old and new parts reads without an error. Write a new file and rename it. The alternative is a new format, with a digest of all the parts in its header.

## Rules that must always hold
1. A point that passed still passes after it's stored, and one that failed still fails.
2. A failing measurement comes back exactly.
3. The interval that I read contains what was measured.
4. Against revised limits, I'm never told a pass or a fail that the true measurement wouldn't get. I'm told "undecided" just when a limit divides the interval.
5. Rounding is never coarser than I asked for, and is finest at the limits.
6. I can read any one part without decoding the others, even if they're damaged.
7. A damaged batch is refused. It doesn't crash my program or give me other measurements.

## Other rules
- A measurement exactly on a limit passes. So a revised limit on an interval's outer end, which leaves all of the interval passing, gives a pass and not "undecided".
- A point's usual deviation is a trimmed mean: that of the middle half of a sample of 64 parts. It affects a batch's size and what `usual_deviations` says, and never an interval or a verdict.
- Speed may cost a third more space, so the fast format is kept unless the slow one is a quarter smaller. That's an aim, which is judged from samples and needn't be guaranteed.
- For now, a scan can't miss a point: a part without exactly one measurement for each point is refused.
- For now, parts and points are known by their positions, and have no serial numbers or names.
- A design value may be outside its limits, as a press fit's is.
- A point with nothing to scale its bins by is stored exactly. That's one with no limits, or with one limit that its design value is on or beyond.
- If a precision's `edge` is coarser than its `middle`, then `middle` applies everywhere.
- A batch may have no parts or no points. It can't be added to once it's written.
- A batch with a damaged header, or of the wrong length, is refused as a whole.
- A batch in format 1 or 2 must always read the same. Bins aren't stored, but worked out from the header, so a change to their layout needs a new version. So does any narrowing of what a header may hold.
