# Reviews

## 2027-01-08, at 0e2d654
Two bugs, both in batches where a point is missed in many parts in a row. Neither changes an interval or a verdict. Below, every point has design value 0 and limits of ±500, at the default precision.

### Bugs
**1. `usual_deviations` is far off for a point that's missed in a long run of parts.** That's what a join gives when a point was only added to the scan later, as in the ticket's case 6.
- Input: one point. Batch B has 1,000 parts, of which the first 100 read 700 and the other 900 read 0. Batch A has 1,000 parts that all miss the point. Join them, in either order.
- Right answer: 0, as B alone gives. A adds no reading, and the middle half of the real ones are all 0. NOTES.md calls it a trimmed mean of a sample of the real readings, and README.md says that's near the whole batch's, even if parts drift.
- It gave 262. `encode_with_holes` gives the same for A's parts and then B's.
- Drift shows it too. Of 1,000 parts, let the first 200 miss the point, and part i of the rest read i − 600. The right answer is about 0, which those 800 give alone, and it gave −94. With 10,000 parts, of which the first half miss it and the rest drift from −400 to 400, it gave −289. Missing half of 1,000 drifting parts at random was only 2 off.

**2. Holes cost five times the promised space, or ten times the time, if the few parts that did measure those points failed there.**
- Input: 5,000 points and 300 parts, with normal noise whose standard deviation is 80. Part 0 reads 700 higher at points 0 to 999. Parts 0 to 4 are complete, and the rest miss points 0 to 999, which is just under a fifth of the readings.
- Right answer: NOTES.md says that missing a fifth in long runs costs at most 0.2 bits a point and about twice the time, and that the format is chosen as if the batch were complete. The complete batch takes 677,996 bytes, so that allows 715,496.
- It took 889,550, which is 1.13 bits a point more. Without part 0's fault it took 661,785.
- If only part 0 is complete, and it reads 700 higher at just points 0 to 199, the batch has version 5 where the complete one has 4. It's smaller, but took 14 ms to write against 1.3, and 14 ms to read against 1.5.

### For the owner to decide
README.md or NOTES.md names each of these gaps. I tried them, and they could hurt a user.
- **A join gives a version with a fingerprint to an old batch that was already a mix.** Two copies of version 1 had the parts (499), (501) and (501), (499). The first 44 bytes of one and the rest of the other read as two passes. Joined, they still do, and have version 3, which README.md says has the check.
- **Whether two precisions join depends on the readings.** After a batch at the default, one at 64 and 1,024 is refused for 64 of the 1,001 passing values. That stopped 1 of 100 ordinary batches of five parts and 3,000 points, so it can work for months and then fail. One at 8 and 128 was refused all 100 times. This is the open question in NOTES.md.
- **A join that succeeds can coarsen the second batch for good, with no warning,** even if the first has no parts. 36 to 43 became 12 to 43, as the ticket asks.
- **An ordinary joined batch can be over a third larger than one stored at once.** For 3,000 points and 300 parts, with a mean of 8 and a standard deviation of 8, two halves joined took 155,267 bytes against 114,892. The worst of 1,500 batches with that little noise was 38% larger. The ticket asks for about as much space.
- **A small batch can need gigabytes to join.** One of 95 KB, with 20,000 steady points and 5,000 parts, took 1.8 GB and 9 s to join to itself.

### What else I tried
None of this showed a fault.
- 3,000 generated batches, each written by five earlier releases, in versions 1 to 4. They had 1 to 333 points, 0 to 200 parts, odd precisions, one limit or none, and readings on the limits and at ±10^18. Each read as today's does, and joined before and after a batch with 0% to 100% missed. I compared the result's intervals, version, usual deviations and size with those of the same parts stored at once. The release before `join` read 3,000 of the results.
- Joining a batch that's cut short at every byte, and one that's written twice over. Parts with no reading, checks with no limits, and the largest allowance.
- Joins of extreme shapes, from no points and 2 million parts to 2 million points and 2 parts. A result of 50,000 points and 10,000 parts took 15 s and 4.7 GB.
- README.md's examples in a program that imports the package. Its first `stet prove` took under a minute.

## 2027-01-08, again, at 1f64352
Two more bugs, both where parts come from a mold's cavities in turn, and a point is only measured in every second or third part. They break the same promises as the two above, but no point is missed in more than two parts in a row, and no reading fails. Neither changes an interval or a verdict. Points and precision are as above, and parts count from 0.

### Bugs
**1. `usual_deviations` takes one cavity's fault for what's usual.**
- Input: one point and 3,000 parts. Part i is only measured if i is a multiple of 3. It then reads 400 if i is a multiple of 5, and otherwise 0.
- Right answer: 0. Of the 1,000 real readings, 800 are 0, and so is all of their middle half. Those readings alone give 0, and so does the complete batch. README.md says that it's near the whole batch's even if parts come in a cycle.
- It gave 375. Among 3,000 points with a little noise, in format 2, it gave 368 against 8.
- It depends on which cavity comes first. With the 400s at parts 1, 6, 11 and so on, it gave 0.
- A smaller case has 300 parts, with the even ones measured, and 400 at multiples of 3. The right answer is about 68, and it gave 312.

**2. Such holes cost more than the promised space, or about ten times the time.**
- Input: 5,000 points and 900 parts, with normal noise whose standard deviation is 30. Parts 0, 5, 10 and so on read 300 higher at points 0 to 1,499. Only parts 0, 3, 6 and so on measure those points, so just a fifth of the readings are missed, in runs of 1,500.
- Right answer: NOTES.md allows 0.2 bits a point and about twice the time, with the format chosen as if the batch were complete. The complete batch takes 1,487,220 bytes, so that allows 1,599,720.
- It took 1,642,416, which is 0.28 bits a point more.
- With a standard deviation of 20, it has version 5 where the complete one has 4. It's smaller, but took 23 ms to write against 1.8, and 31 ms to read and check against 3.4.

### For the owner to decide
- **A complete batch's usual deviation can be far off if its cycle is longer than eight parts.** Of 3,000 parts, let six read 200 and the next six −200, in turn. It gave 162, where all the parts' trimmed mean is 0. It was 100 or more off for 9 of 245 batch sizes, and for none with a cycle of eight. NOTES.md allows that, as a sample of 64, but README.md's "near the whole batch's" doesn't warn of it.
- **`encode` needs more memory than README.md's 40 bytes a point.** With 500,000 points and 200 parts, peak resident memory beyond the input and the result was 117 bytes a point in format 2, and 237 in format 1. That's small beside the input's 1,600.

### What else I tried
None of this showed a fault.
- 20,000 generated batches in versions 3 to 6, with counts of points and parts around 64 and 128. They had designs and limits on both sides of what format 2 holds, extreme precisions, and readings beside the limits or off by 2^16 or 2^32. I checked each interval, its own verdict, and its verdict against a revised limit on or beside one of its ends. Up to 64 parts, the usual deviations were exactly the trimmed means.
- Six damaged copies of each of those, with up to 4,096 bytes set to 0, set to 255 or copied from elsewhere in the batch. No part read as anything else.
- Whether the bytes depend on the build. The first 1,000 batches matched on one core and four, from 16 tasks at once, without AVX-512, in a development build and in an importer's release. The first 300 matched as JavaScript and as Wasm.
- The cost of nine patterns of holes in eleven kinds of batch, such as glare at fixed points, blank parts, scrap parts, press fits and a coarse gauge. All kept their format, and cost under 0.2 bits a point.
- Very sparse readings in 2 million parts, and in 20,000 points and 10,000 parts. None took over 1.4 s to write.
