# partscan
A Stet package that stores measured parts compactly, with rounding that never changes a pass or a fail. It takes each point's design value and limits, learns the batch's usual deviation, and codes what's left. Any one part can be read by itself, and checked against revised limits.

Add it with `stet add DIR lab/partscan`, where DIR is this folder.

```stet
import lab/partscan { Limits, Point }

fn main() {
  points = [
    Point(12_000, Limits.between(11_500, 12_500)),  // A bore, in micrometers.
    Point(0, Limits.at_most(300)),                  // Flatness.
  ]
  bytes = partscan.encode(points, [[12_040, 110], [12_500, 301]])

  batch = partscan.open(bytes)
  first = batch.part(0)
  flatness = first.intervals[1]
  Console.print("{flatness.low} to {flatness.high}")  // 96 to 127
  Console.print("{batch.part(1).check(batch.limits()).overall()}")  // failed

  var revised = batch.limits()
  revised[1] = Limits.at_most(120)
  Console.print("{first.check(revised).verdicts[1]}")  // undecided
}
```

Values are whole numbers within ±10^18, in any unit. Use the smallest step that your instrument reports, so that converting to it rounds nothing. A measurement on a limit passes.

| Call | What it does |
|-|-|
| `Point(design, limits)` | Describes a point. Its limits come from `Limits.between`, `at_least` or `at_most`. A limit at ±10^18 counts as none. |
| `encode(points, parts, precision)` | Returns a batch's bytes. `precision` is optional. |
| `encode_with_holes(points, parts, precision)` | The same, for parts in which a missed reading is `none`. |
| `join(first, second)` | Takes two batches' bytes, and returns those of one that has the parts of both. |
| `open(bytes)` | Checks the header, and returns a Batch, which has `part_count()`, `points()`, `limits()` and `usual_deviations()`. |
| `batch.part(index)` | Checks and decodes one part. Each of its `intervals` has `low` and `high`, `exact()` gives a failing measurement, and `is_missed()` says that there was no reading. |
| `part.check(limits)` | Returns a Report, whose `verdicts` are `:passed`, `:failed`, `:undecided` or `:missed`. It also has `overall()`, `overall_allowing(allowance)` and `points_with(verdict)`. |

demo/main.stet is a longer example, which `stet build demo/main.stet -o tmp/demo` builds. The formats are described at the top of src/container.stet.

## Usual deviations
A point's usual deviation estimates its trimmed mean, which is the mean of the middle half of its readings. With nothing missed, it comes from a sample of 64 parts, from all through the batch. That's good for drift, and for **cycles of up to eight parts**. For two kinds of part that read 400 apart, in batches of up to 6,000 parts:

| Cycle | More than 32 off | Worst |
|-|-:|-:|
| 2 to 8 parts | under 1 batch in 100 | 60 off |
| 9 parts or more | about 1 in 4 | 220 off |

So with a longer cycle, it can be off by over half the distance between the readings. It's only sure to be between the lowest and the highest. If six parts read 200 and the next six −200, 3,000 of them give 162 for 0.

A point with holes is about as near the trimmed mean of its real readings as if those were stored alone, though with over 64 of them it may not be the same number. It's held to within 1/32 of its tolerance of that mean if over about two fifths of the parts missed it, if its middle half spans over about a quarter of its tolerance, or if the batch has under 64 points. Otherwise it comes from the sample. So it does if only parts outside the sample missed it, and it's then what the complete batch would give.

## Missed points
```stet
import lab/partscan { Allowance, Limits, Point }

fn main() {
  points = List.filled(3, Point(0, Limits.between(-500, 500)))
  bytes = partscan.encode_with_holes(points, [[40, none, 499], [0, 100, 0]])

  batch = partscan.open(bytes)
  part = batch.part(0)
  Console.print("{part.intervals[1].is_missed()}")  // true

  report = part.check(batch.limits())
  Console.print("{report.points_with(:missed)}")  // [1]
  Console.print("{report.overall()}")  // missed
  Console.print("{report.overall_allowing(Allowance { missed: 1 })}")  // passed
  Console.print("{report.overall_allowing(Allowance { missed: 1, key_points: [1] })}")  // missed
}
```

A part still needs an entry for each point. A missed point's interval is the whole range of values, and its verdict is `:missed` against any limits. The measured points read as they would in a complete batch. A usual deviation comes from a point's real readings alone, and is 0 if it has none.

An allowance is the most points that may be missed, and the positions of any key points, which may not be. `overall()` allows none. One with a negative count, or a position that isn't a point's, is refused. A part's verdict is the first of these that applies:
1. It fails if any measured point does.
2. It's missed if a key point is, if more are than were allowed, or if it has points and no reading at all. A point with no limits in this check isn't counted toward that number, which is the report's `counted_misses`.
3. It's undecided if any point is.
4. It passes.

**Update the programs that read before you store a hole.** A batch with a missed reading has version 5 or 6, which older releases refuse as an unknown version. One with nothing missed has the same bytes from either call.

A missed reading takes about the space of a passing one, and the format is chosen as if the batch were complete and those had passed. These are from demo/holes.stet, for 5,000 points and 300 to 1,000 parts, against `encode` with nothing missed. The longer times are for fewer parts.

| Missed | More bits a point | Times as long to encode | To read and check |
|-|-:|-:|-:|
| Nothing, through `encode_with_holes` | 0 | 1.4 to 1.6 | 1.0 |
| 1%, here and there | 0.13 | 1.7 to 2.2 | 1.5 |
| A fifth, in a run that starts anywhere | 0.00 | 1.6 to 2.0 | 1.2 |
| A fifth, the same in every part | -0.38 | 1.6 to 2.2 | 1.2 |

So with thousands of points and hundreds of parts, missing 1% here and there, or a fifth in long runs of points, costs at most 0.2 bits a point and about twice the time. That includes points that are added partway, or measured on every second or third part, or on just a few that failed there. It stops holding in these cases:
- The parts that measured a point are unlike those that missed it, as when only the noisiest cavity is measured. Its holes cost what its passing readings do, and the format can differ from the complete batch's.
- A point's usual value fails, and either two thirds of the parts measured it, or it's wild: more than a tolerance off for every two holes. It's then stored as a wide point is, holes and all, at three bytes a part in format 2.
- Most points hardly vary, apart from the same few cavities. A hole can then move a usual value into the next bin, which has cost 0.7 bits a point in format 1.
- Points all through the scan have holes and readings that spread widely. Writing can then take three times as long, since it looks at every reading twice.

**Update the programs that read usual deviations too.** If a point's usual value fails and over a third of the parts missed it, a new batch of version 6 stores that value in a way that earlier releases don't know. They read every interval and verdict, but give 0 for that point's usual deviation.

`encode_with_holes` takes readings of 9 bytes each in memory. It adds about 600 bytes a point to what `encode` needs, or twice that in format 1, and up to 140 bytes a part for each core.

## Joining batches
```stet
import lab/partscan { Limits, Point }

fn main() {
  points = List.filled(3, Point(0, Limits.between(-500, 500)))
  monday = partscan.encode(points, [[40, 0, 499], [501, 100, 0]])
  tuesday = partscan.encode_with_holes(points, [[100, none, -730]])
  bytes = partscan.join(monday, tuesday)

  batch = partscan.open(bytes)
  Console.print("{batch.part_count()}")  // 3
  Console.print("{batch.part(2).check(batch.limits()).verdicts}")  // [passed, missed, failed]
}
```

The result has the first's parts and then the second's, with the first's points and precision. Either may be of any version. It's a newly written batch like any other, and can be joined again. Its usual deviations are learned from the intervals of both, and may be a bin's width from those of the same parts stored at once. A point with holes is about as near its trimmed mean as it would be there, give or take a bin's width, but now and then it's further than that from the other's number.

| A join is refused with | When |
|-|-|
| `:unreadable(side, reason)` | The `:first` or the `:second` doesn't open, or has a damaged part, which is counted within that batch. |
| `:point_counts_differ(first, second)` | They have different numbers of points. |
| `:points_differ_at(position)` | That's the first point whose design value or limits differ. |
| `:divided_reading(Place { part, point })` | The second has another precision, and that reading's interval isn't inside one of the first's bins. |

**Use one precision for the batches that you mean to join.** With another, the second's intervals are widened to the first's bins, for good. If an edge between two bins divides one, nothing says which side the measurement was on, so the join is refused. That's nearly sure if the second is coarser, and can happen if it's finer, since finer bins don't all line up with coarser ones.

A joined batch takes about the space of the same parts stored at once. Sixty batches of five parts and 3,000 points come to 405,361 bytes, against 405,354. Of 1,000 generated batches that were joined five parts at a time, 997 were at most 5% larger. The worst two were a third larger, since they fell on the other side of the choice of format. In another trial, ten parts that hardly varied were 9% larger.

Each join reads and writes all the parts, and needs 9 bytes of memory for each reading, however small the batches are. So limit the points and parts of one that you don't trust. A result of 5,000 points and 1,000 parts took 0.07 s, and one of 50,000 and 10,000 took 10 s and under 5 GB.

## Rounding
Bins are laid out inward from each limit, so both limits are on an edge. By default, no bin is wider than 1/16 of the point's tolerance, and those at the limits are no wider than 1/256 of it. For ±500, that's 32 values in the middle and 2 at the limits. With only one limit, the tolerance is twice the room between it and the design value.

Finer bins leave fewer points undecided after a revision. Ask for them with `Precision { middle: 64, edge: 1024 }`. Each doubling of `middle` costs about a bit a measurement.

## Storing a corrected batch
If a batch is written over another copy and the write stops partway, the file has pieces of both. If it opens, each part reads as it does in the copy whose header the file has, or is refused as damaged, however little the two differ. The parts that came with that header, and are whole, still read. A file that's longer or shorter than its header says doesn't open. The check comes from a 4-byte fingerprint of all the parts, which is in the header.

**Batches that were stored before there were fingerprints read as they did, and don't have this check.** Pieces of two of those can still read as one batch, with no error. A join's result has the check, but a join can't tell that one of those was already a mix. To tell whether a batch has the check, look at its version, which is its fourth byte, `bytes[3]`. `encode` always writes 3 or 4, which releases from before then refuse as an unknown version.

| | Format 1 | Format 2 |
|-|-|-|
| Has the check | version 3, or 5 with holes | version 4, or 6 with holes |
| Doesn't | version 1 | version 2 |

## Size and speed
These are from demo/bench.stet, on made-up door panels with normal noise. Encoding used four cores, and reading one, with AVX-512. With only AVX2, allow about 1.7 times as long. Real scans haven't been tried.

| Points | Parts | Bits a measurement | Encode | Open | Read and check a part |
|-:|-:|-:|-:|-:|-:|
| 5,000 | 30 | 4.1 | 1 ms | 0.03 ms | 0.008 ms |
| 5,000 | 1,000 | 3.0 | 5 ms | 0.05 ms | 0.008 ms |
| 50,000 | 10,000 | 2.9 | 0.5 s | 0.7 ms | 0.11 ms |

demo/archive.stet encodes, reads and checks 500 batches, with 900 million measurements in all, in about 2 seconds.

`encode` needs all of a batch's measurements in memory, at 8 bytes each. Apart from its result, it adds about 40 bytes a point. `open` can take 75 times the size of a header, so limit the size of a batch that you don't trust.

Those times are for format 2. `encode` chooses the format, `open` reads both, and they give the same answers. Format 1 is ten or more times slower to write and to read. It's used in three cases:
- The batch has under 64 points.
- A sample of its parts suggests that format 1 is a quarter smaller. That happens if most points hardly vary, or if more than a few measurements in a hundred fail or are at wide points. A point is wide if it has no limits, a limit more than 7,000 units from its design value, or a design value beyond ±10^9. So is one whose only limit is more than about 4,000 units away, or whose readings spread over a thousand bins or so, as they can at a very fine precision. So micrometers are usually fast, and nanometers usually aren't.
- Once format 2 is written, a second sample suggests that format 1 is a fifth smaller, and writing that too shows that it's a quarter smaller. That happens if readings fall in clusters, as they do from a coarse gauge or from a mold's several cavities. Such a batch takes format 1's time to write, whichever is kept.

So `encode` aims for a complete batch that's never more than a third larger than in format 1. That rests on samples, so it isn't guaranteed: it missed 2 of 200,000 generated batches with clusters, drift, dents, and steady or wide points, and 9 of 16,000 with a few very costly parts or points. The worst was 43% larger. The tests check about 200 of each kind. Made-up panels of 1,000 points, with 30 or 300 parts, are within 5% of format 1. A batch with few points or parts is mostly header, and can differ by more.

## What's proved
The proofs follow your calls, from `encode` through the bytes to `open`, `part` and `check`. They hold for all points, parts and precisions, in both formats. They have these limits:
- They're about batches that this release writes, unless a rule says "any bytes". That older batches still read correctly is only tested.
- That damage changes a checksum, and so is noticed, is only tested.
- They don't show that encoding or joining ends.
- They assume that memory doesn't run out, which even a small batch can make it do in a join. They also assume that Stet's own libraries keep their claims, and that work on several cores gives what it would on one.

**Storing and reading,** with holes or without (src/promises.stet and src/hole_promises.stet):
- What was written opens, with the same points, limits and number of parts, and every part can be read.
- Each interval contains its measurement, and gets the same pass or fail. A failing measurement comes back exactly.
- A reading comes back as missed just when it was stored as missed. It then has no exact value, and its verdict is `:missed` against any limits.
- Holes don't change the interval that a measurement gets.
- The version is 5 or 6 if a reading was missed, and otherwise 3 or 4.
- Encoding only fails if a part has the wrong number of entries, or a measurement that's out of range. It names the first such part, and gives a true reason.

**Rounding,** where a single value always counts as narrow enough:
- No interval is wider than `middle` allows, and none that touches a limit is wider than `edge` allows.
- Intervals narrow toward the limits. One that's wider than `edge` allows is no wider than a quarter of the measurement's distance from the nearer limit.
- Intervals are wide in the middle. If a measurement is inside both limits by five times the width that `middle` allows, its interval has more than half that width.

**Verdicts:**
- Against any limits, a point never gets a pass or a fail that its measurement wouldn't.
- A measured point is undecided just when a limit has some of its interval on each side. That never happens with its own limits.
- A part's verdict follows the four rules in "Missed points", and an allowance is refused just when that section says.
- If a part passes a check, every measured point is within that check's limits. No key point was missed, and no more points with limits were missed than were allowed. If it has points, it has a reading.
- `points_with` lists just the points with that verdict.

**Damage:**
- A batch that's cut short, or has more after it, is refused.
- A part reads the same whatever is written over the other parts, so long as the header and the batch's length are unchanged.
- A whole part that's left over from another batch, at the same position, is refused as damaged if the two headers have different checksums. That they do is only tested.
- For any bytes, `open` and `part` always end, and only succeed if the header's checksum, or the part's, matches. Neither `open` nor a batch's methods can crash.
- `part` says `no_such_part` just when there's none. Its only other failure is that this part is damaged.

**Joining** (src/join_promises.stet). Two batches that this release wrote, with the same points and precision, are never refused. The rest holds for any bytes, and so for every version. It compares the result with what the two batches read as, so a wrong reading in either is carried over.
- The result opens, with the same points, the first's precision, and as many parts as the two have together.
- The first's parts come first, and read exactly as they did. `join` makes sure of that by a check on every call, and refuses a forged part that would change, as damaged.
- The second's follow in order. A reading is missed just when it was before. Any other gets the interval that its measurement would at the first's precision.
- The result is an ordinary batch, as `encode_with_holes` writes them. So the rules on versions and damage hold for it, and it can be joined again.
- The reason for a refusal is true. The parts before a damaged one all read, and a divided reading's two ends are in different bins.

No index, sum or conversion can fail anywhere in the package, apart from three counts in `encode`. Those are checked at run time, and only a batch of some 2^56 measurements or bytes could reach them.

A program that imports the package proves some of this again, so its first `stet prove` takes up to a minute longer. slow/importer.sh checks that the examples above can be proved that way.

## What's only tested
- That damage changes a checksum, so that it's refused and doesn't give other measurements. That's tried on every bit of a small batch, with holes and without, and every byte of six stored ones. A 32-bit checksum catches nearly all accidents, and doesn't stop someone from forging a batch.
- That copies which differ get headers with different checksums, and that a part with pieces of both is refused. That's tried on 4,000 mixes of a batch and a slightly changed copy, and on every join of two copies that miss different points. It rests on 32 bits too, so about one pair of copies in 4 billion would get by.
- That stored batches still read the same. The proofs are about today's writer and today's reader, and would allow a change to both. golden/ has fourteen batches, in all six versions and at seven precisions, with listings of all that they read as.
- That the same input gives the same bytes, and that a batch with nothing missed gets the same from either call.
- That a usual deviation comes from real readings alone, and that holes don't skew it. That's tried on drawn runs, cycles and scatters of holes, with readings that drift, step or come from cavities, stored at once and joined.
- That holes cost at most 0.2 bits a point and leave the format as it was. That's tried on seven kinds of batch, on slow points among cavities and failing parts, and at full size in test/full_size_holes.stet and test/full_size_sparse.stet.
- That a joined batch's usual deviations are within the widest bin of those of the same parts stored at once, and that it's about as large. That's tried on generated batches, and at full size in test/full_size_join.stet.
- That `join` accepts batches from earlier releases. Also which reason it gives if several apply, and that a divided reading is the first one.
- The sizes above and the choice of format, and that `usual_deviations` gives a sample's trimmed mean, which is as near the whole batch's as "Usual deviations" says. The times, the memory, the counts of misses and the size of the largest batch in the table were measured by hand.
- Which reason is given for refusing an allowance, or by `open` for refusing a batch. Damage to the first 12 bytes can look like another kind of file, another version or a batch that's cut short.
