# Notes

## Open questions
- **Should the whole parts of a file of the wrong length still read?** A correction can change a batch's length, so a write that stops partway can leave a file that's longer or shorter than its header says. Here that's refused as a whole, as any batch of the wrong length is, even though its first parts are whole. The alternative is to open it and refuse only the parts that are missing or left over, but then `open` would no longer say that a batch was cut short.

## Rules that must always hold
1. A point that passed still passes after it's stored, and one that failed still fails.
2. A failing measurement comes back exactly.
3. The interval that I read contains what was measured.
4. Against revised limits, I'm never told a pass or a fail that the true measurement wouldn't get. I'm told "undecided" just when a limit divides the interval.
5. Rounding is never coarser than I asked for, and is finest at the limits.
6. I can read any one part without touching the others, even if they're damaged or left over.
7. A damaged batch is refused. It doesn't crash my program or give me other measurements.
8. A newly written batch never gives me a measurement from another copy in place of its own. That's as sure as rule 7, and needn't stop a forger.
9. Every batch that's already stored reads as it did.

## Other rules
- A measurement exactly on a limit passes. So a revised limit on an interval's outer end, which leaves all of the interval passing, gives a pass and not "undecided".
- A point's usual deviation is a trimmed mean: that of the middle half of a sample of 64 parts. It affects a batch's size and what `usual_deviations` says, and never an interval or a verdict.
- Speed may cost a third more space, so the fast format is kept unless the slow one is a quarter smaller. That's an aim, which is judged from samples and needn't be guaranteed.
- For now, a scan can't miss a point: a part without exactly one measurement for each point is refused.
- For now, parts and points are known by their positions, and have no serial numbers or names.
- A design value may be outside its limits, as a press fit's is.
- A point with nothing to scale its bins by is stored exactly. That's one with no limits, or with one limit that its design value is on or beyond.
- If a precision's `edge` is coarser than its `middle`, then `middle` applies everywhere.
- A batch may have no parts or no points. It can't be added to once it's written.
- A batch with a damaged header, or of the wrong length, is refused as a whole.
- The same input always gives the same bytes.
- Bins aren't stored, but worked out from the header, so a change to their layout needs a new version. So does any narrowing of what a header may hold.
