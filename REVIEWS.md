# Reviews

## 2027-01-08, at 0e2d654
Two bugs, both in batches where a point is missed in many parts in a row. Neither changes an interval or a verdict. Below, every point has design value 0 and limits of ±500, at the default precision.

### Bugs
**1. `usual_deviations` is far off for a point that's missed in a long run of parts.** That's what a join gives when a point was only added to the scan later, as in the ticket's case 6.
- Input: one point. Batch B has 1,000 parts, of which the first 100 read 700 and the other 900 read 0. Batch A has 1,000 parts that all miss the point. Join them, in either order.
- Right answer: 0, as B alone gives. A adds no reading, and the middle half of the real ones are all 0. NOTES.md calls it a trimmed mean of a sample of the real readings, and README.md says that's near the whole batch's, even if parts drift.
- It gave 262. `encode_with_holes` gives the same for A's parts and then B's.
- Drift shows it too. Of 1,000 parts, let the first 200 miss the point, and part i of the rest read i − 600. The right answer is about 0, which those 800 give alone, and it gave −94. With 10,000 parts, of which the first half miss it and the rest drift from −400 to 400, it gave −289. Missing half of 1,000 drifting parts at random was only 2 off.

**2. Holes cost five times the promised space, or ten times the time, if the few parts that did measure those points failed there.**
- Input: 5,000 points and 300 parts, with normal noise whose standard deviation is 80. Part 0 reads 700 higher at points 0 to 999. Parts 0 to 4 are complete, and the rest miss points 0 to 999, which is just under a fifth of the readings.
- Right answer: NOTES.md says that missing a fifth in long runs costs at most 0.2 bits a point and about twice the time, and that the format is chosen as if the batch were complete. The complete batch takes 677,996 bytes, so that allows 715,496.
- It took 889,550, which is 1.13 bits a point more. Without part 0's fault it took 661,785.
- If only part 0 is complete, and it reads 700 higher at just points 0 to 199, the batch has version 5 where the complete one has 4. It's smaller, but took 14 ms to write against 1.3, and 14 ms to read against 1.5.

### For the owner to decide
README.md or NOTES.md names each of these gaps. I tried them, and they could hurt a user.
- **A join gives a version with a fingerprint to an old batch that was already a mix.** Two copies of version 1 had the parts (499), (501) and (501), (499). The first 44 bytes of one and the rest of the other read as two passes. Joined, they still do, and have version 3, which README.md says has the check.
- **Whether two precisions join depends on the readings.** After a batch at the default, one at 64 and 1,024 is refused for 64 of the 1,001 passing values. That stopped 1 of 100 ordinary batches of five parts and 3,000 points, so it can work for months and then fail. One at 8 and 128 was refused all 100 times. This is the open question in NOTES.md.
- **A join that succeeds can coarsen the second batch for good, with no warning,** even if the first has no parts. 36 to 43 became 12 to 43, as the ticket asks.
- **An ordinary joined batch can be over a third larger than one stored at once.** For 3,000 points and 300 parts, with a mean of 8 and a standard deviation of 8, two halves joined took 155,267 bytes against 114,892. The worst of 1,500 batches with that little noise was 38% larger. The ticket asks for about as much space.
- **A small batch can need gigabytes to join.** One of 95 KB, with 20,000 steady points and 5,000 parts, took 1.8 GB and 9 s to join to itself.

### What else I tried
None of this showed a fault.
- 3,000 generated batches, each written by five earlier releases, in versions 1 to 4. They had 1 to 333 points, 0 to 200 parts, odd precisions, one limit or none, and readings on the limits and at ±10^18. Each read as today's does, and joined before and after a batch with 0% to 100% missed. I compared the result's intervals, version, usual deviations and size with those of the same parts stored at once. The release before `join` read 3,000 of the results.
- Joining a batch that's cut short at every byte, and one that's written twice over. Parts with no reading, checks with no limits, and the largest allowance.
- Joins of extreme shapes, from no points and 2 million parts to 2 million points and 2 parts. A result of 50,000 points and 10,000 parts took 15 s and 4.7 GB.
- README.md's examples in a program that imports the package. Its first `stet prove` took under a minute.
