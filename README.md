# partscan
partscan is a Stet package that stores the measurements of manufactured parts in a few bits each. It rounds them, but never in a way that changes a pass or a fail, and it keeps failing measurements exactly. You can read any one part by itself, and check it against limits that were revised after it was stored.

## Store, read and check a batch
Add the package with `stet add DIR lab/partscan`, where DIR is this folder. This program stores two parts that were each measured at two points.

```stet
import lab/partscan { Limits, Point }

fn main() {
  points = [
    Point(12_000, Limits.between(11_500, 12_500)),  // A bore, in micrometers.
    Point(0, Limits.at_most(300)),                  // Flatness.
  ]
  bytes = partscan.encode(points, [[12_040, 110], [12_500, 301]])

  batch = partscan.open(bytes)
  first = batch.part(0)
  flatness = first.intervals[1]
  Console.print("{flatness.low} to {flatness.high}")  // 96 to 127
  Console.print("{batch.part(1).check(batch.limits()).overall()}")  // failed

  var revised = batch.limits()
  revised[1] = Limits.at_most(120)
  Console.print("{first.check(revised).verdicts[1]}")  // undecided
}
```

**Store.** A `Point` has a design value and limits, which come from `Limits.between`, `at_least` or `at_most`. A measurement on a limit passes. Values are whole numbers within ±10^18, and a limit at either end of that range counts as none. Use the smallest step that your instrument reports as the unit, so that converting to it rounds nothing. Each part lists one measurement for each point, and `encode` returns the batch's bytes for you to save. Parts and points are known only by their positions, from 0.

**Read.** `open` checks the header and returns a batch, which has `part_count()`, `points()`, `limits()` and `usual_deviations()`. `batch.part(index)` checks and decodes one part. Each measurement comes back as an interval from `low` to `high` that contains it. `exact()` gives the measurement if it was stored exactly, as every failing one is.

**Check.** `part.check(limits)` takes limits for each point, and returns a report. Each of its `verdicts` is `:passed`, `:failed`, `:undecided` or `:missed`. A point is undecided if a revised limit has some of its interval on each side, which never happens with the batch's own limits. `overall()` gives the part's verdict, and `points_with(verdict)` lists the points that got one.

demo/main.stet is a longer example, which `stet build demo/main.stet -o tmp/demo` builds.

## Rounding
Values are rounded into bins, which are laid out inward from each limit. By default, no bin is wider than 1/16 of the point's tolerance, and those at the limits are no wider than 1/256 of it. For ±500, that's 32 values in the middle and 2 at the limits. With only one limit, the tolerance is twice the room between it and the design value. A point is stored exactly if it has no limits, or one limit that its design value is on or beyond.

Finer bins leave fewer points undecided after a revision. To ask for them, give `encode` a third argument such as `Precision { middle: 64, edge: 1024 }`. Each doubling of `middle` costs about a bit a measurement.

## Missed points
If a scan can miss readings, use `encode_with_holes`, and write `none` for each hole. A part still needs an entry for each point.

```stet
import lab/partscan { Allowance, Limits, Point }

fn main() {
  points = List.filled(3, Point(0, Limits.between(-500, 500)))
  bytes = partscan.encode_with_holes(points, [[40, none, 499], [0, 100, 0]])

  batch = partscan.open(bytes)
  part = batch.part(0)
  Console.print("{part.intervals[1].is_missed()}")  // true

  report = part.check(batch.limits())
  Console.print("{report.points_with(:missed)}")  // [1]
  Console.print("{report.overall()}")  // missed
  Console.print("{report.overall_allowing(Allowance { missed: 1 })}")  // passed
  Console.print("{report.overall_allowing(Allowance { missed: 1, key_points: [1] })}")  // missed
}
```

A missed point's interval is the whole range of values, and its verdict is `:missed` against any limits. The measured points read as they would in a complete batch.

An allowance gives the most points that may be missed, and the positions of any key points, which may not be. `overall()` allows none. An allowance is refused if its count is negative, or if a position isn't a point's. A part's verdict is the first of these that applies:
1. It fails if any measured point does.
2. It's missed if a key point is, if more are than were allowed, or if it has points and no reading at all. A point with no limits in this check isn't counted toward that number, which is the report's `counted_misses`.
3. It's undecided if any point is.
4. It passes.

**Update the programs that read your batches before you store a hole.** Releases from before holes refuse such a batch as an unknown version. Some later ones read every interval and verdict, but silently give 0 as a point's usual deviation if its usual value fails and over a third of the parts missed it.

## Joining batches
A batch can't be added to, but `join` makes a new one from two that have the same points.

```stet
import lab/partscan { Limits, Point }

fn main() {
  points = List.filled(3, Point(0, Limits.between(-500, 500)))
  monday = partscan.encode(points, [[40, 0, 499], [501, 100, 0]])
  tuesday = partscan.encode_with_holes(points, [[100, none, -730]])
  bytes = partscan.join(monday, tuesday)

  batch = partscan.open(bytes)
  Console.print("{batch.part_count()}")  // 3
  Console.print("{batch.part(2).check(batch.limits()).verdicts}")  // [passed, missed, failed]
}
```

The result has the first's parts and then the second's, at the first's precision. It takes about the space of the same parts stored at once, though it can be a third larger or so if it gets the other format. Either batch may be of any version, and the result can be joined again.

| A join is refused with | When |
|-|-|
| `:unreadable(side, reason)` | The `:first` or the `:second` doesn't open, or has a damaged part, which is counted within that batch. |
| `:point_counts_differ(first, second)` | They have different numbers of points. |
| `:points_differ_at(position)` | That's the first point whose design value or limits differ. |
| `:divided_reading(Place { part, point })` | The second has another precision, and that reading's interval isn't inside one of the first's bins. |

**Use one precision for the batches that you mean to join.** With another, the second's intervals are widened to the first's bins for good, or the join is refused. A refusal is nearly sure if the second is coarser, and can happen if it's finer.

## Usual deviations
`usual_deviations()` tells how far each point usually is from its design value. That's an estimate of the mean of the middle half of its real readings, and is 0 if it has none. It affects a batch's size, and never an interval or a verdict.

It comes from a sample of 64 parts from all through the batch, which copes with drift and with cycles of up to eight parts, such as a mold's cavities. **Don't rely on it if your parts come in a longer cycle.** It's then only sure to be between the lowest reading and the highest. With two kinds of part that read 400 apart, it was at worst 60 off for cycles of up to eight, and 220 off for longer ones.

A point with holes is about as near the mean of its middle half as if its real readings were stored alone. A joined batch's usual deviations may be a bin's width from those of the same parts stored at once, and now and then further at a point with holes.

## Damage and versions
A batch is refused as a whole if its header is damaged or its length is wrong. A damaged part is refused by itself, and the others still read. The checksums catch nearly all accidents, but don't stop someone from forging a batch.

If you write a batch over another copy and the write stops partway, the file has pieces of both. Each part then reads as it does in the copy whose header the file has, or is refused as damaged. **Batches of versions 1 and 2 don't have this check,** so pieces of two can read as one batch with no error, and a join can't tell that one was already a mix. A batch's version is `bytes[3]`.

| Batch | Format 1 | Format 2 |
|-|-|-|
| It's from an early release, and has no check for mixed copies. | version 1 | version 2 |
| It has every reading. | version 3 | version 4 |
| It has a hole. | version 5 | version 6 |

This release reads all six, and writes 3 to 6. An earlier release refuses the versions that came after it. src/container.stet describes the bytes.

## Size, speed and memory
These figures are from demo/bench.stet, on made-up door panels in format 2. **Real scans haven't been tried.** Encoding used four cores and reading used one, with AVX-512. With only AVX2, allow about 1.7 times as long.

| Points | Parts | Bits a measurement | Encode | Open | Read and check a part |
|-:|-:|-:|-:|-:|-:|
| 5,000 | 30 | 4.1 | 1 ms | 0.03 ms | 0.008 ms |
| 5,000 | 1,000 | 3.0 | 5 ms | 0.05 ms | 0.008 ms |
| 50,000 | 10,000 | 2.9 | 0.5 s | 0.7 ms | 0.11 ms |

**Formats.** `encode` chooses one of two formats, which give the same answers. Format 1 is ten or more times slower to write and to read. It's used if the batch has under 64 points, or if it looks a quarter smaller. That's judged from samples, so a batch is now and then more than a third larger than it would be in format 1. Expect format 1 in these cases:
- Most points hardly vary.
- Readings fall in clusters, as they do from a coarse gauge or a mold's cavities. Such a batch may take format 1's time to write even if format 2 is kept.
- More than a few measurements in a hundred fail or are at wide points. A point is wide if it has no limits, a limit over 7,000 units from its design value, an only limit over about 4,000 away, a design value beyond ±10^9, or readings that spread over a thousand bins or so. So micrometers are usually fast, and nanometers usually aren't.

**Holes.** With thousands of points and hundreds of parts, missing 1% of readings here and there, or a fifth in long runs of points, costs at most 0.2 bits a point and about twice the time. The format is chosen as if the batch were complete. With nothing missed, `encode_with_holes` gives the same bytes as `encode`, but may still take that long. Holes can cost more in these cases:
- The parts that measured a point are unlike those that missed it, as when only the noisiest cavity is measured. The format can then differ too.
- A point's usual value fails, and either two thirds of the parts measured it, or it's more than a tolerance off for every two holes. It then takes three bytes a part in format 2.
- Most points hardly vary, apart from the same few cavities. That has cost 0.7 bits a point in format 1.
- Points all through the scan have holes and readings that spread widely. Writing can then take three times as long.

**Memory.** All of a batch's readings have to be in memory, at 8 bytes each for `encode` and 9 for `encode_with_holes`. This is how many more bytes each point took at the peak, apart from the result, with 500,000 points and 200 parts:

| Batch | `encode` | `encode_with_holes` |
|-|-:|-:|
| It's written in format 2. | 120 | 820 |
| It's written in format 1. | 180 | 870 |
| It has clusters, and is written in both. | 390 | 1,030 |

More parts take more. With 1,000 parts, `encode` took 170, 210 and 840. Holes also take up to 140 bytes a part for each core.

**Limit the size of a batch that you don't trust.** `open` can take 75 times the size of its header. Limit its points and parts too before you join it, since `join` needs 9 bytes for each reading, however small the batches are. Each join reads and writes all the parts, so one of 50,000 points and 10,000 parts takes about 10 s and 5 GB.

## What's proved
The proofs follow your calls, from `encode` through the bytes to `open`, `part` and `check`. They hold for all points, parts and precisions, in both formats, with holes or without. They're about batches that this release writes, except where they say "any bytes". They don't show that encoding or joining ends. They assume that memory doesn't run out, that Stet's own libraries keep their claims, and that work on several cores gives what it would on one.

**Storing and reading** (src/promises.stet and src/hole_promises.stet)
- What was written opens, with the same points, limits and number of parts, and every part can be read.
- Each interval contains its measurement, and gets the same pass or fail. A failing measurement comes back exactly.
- A reading comes back as missed just when it was stored as missed, and then has no exact value. Holes don't change the interval that a measurement gets.
- The version is 5 or 6 if a reading was missed, and otherwise 3 or 4.
- Encoding only fails if a part has the wrong number of entries, or a measurement that's out of range. It names the first such part, and gives a true reason.

**Rounding,** where a single value always counts as narrow enough
- No interval is wider than `middle` allows, and none that touches a limit is wider than `edge` allows.
- An interval that's wider than `edge` allows is no wider than a quarter of the measurement's distance from the nearer limit.
- If a measurement is inside both limits by five times the width that `middle` allows, its interval has more than half that width.

**Verdicts**
- Against any limits, a point never gets a pass or a fail that its measurement wouldn't, and a missed point is `:missed`.
- A measured point is undecided just when a limit has some of its interval on each side, and never with its own limits.
- A part's verdict follows the four rules in "Missed points", and an allowance is refused just when that section says.
- If a part passes, every measured point is within the check's limits, and the allowance was met. If it has points, it has a reading.
- `points_with` lists just the points with that verdict.

**Damage**
- A batch that's cut short, or has more after it, is refused.
- A part reads the same whatever is written over the other parts, so long as the header and the batch's length are unchanged.
- A whole part that's left over from another batch, at the same position, is refused if the two headers have different checksums.
- For any bytes, `open` and `part` always end, and only succeed if the checksum matches. Neither `open` nor a batch's methods can crash. `part` only fails because there's no such part, or because that part is damaged.

**Joining** (src/join_promises.stet)
- Two batches that this release wrote, with the same points and precision, are never refused.
- For any bytes, the result has the same points, the first's precision, and the parts of both in order. It's an ordinary batch, so the rules on versions and damage hold for it. A wrong reading in either batch is carried over.
- The first's parts read exactly as they did. That's checked on every call, and a forged part that would change is refused as damaged.
- A reading of the second's is missed just when it was before. Any other gets the interval that its measurement would at the first's precision.
- The reason for a refusal is true.

No index, sum or conversion can fail, apart from a few counts in `encode`. Those are checked at run time, and only a batch of some 2^56 measurements or bytes could reach them.

A program that imports the package proves some of this again, so its first `stet prove` takes longer. slow/importer.sh runs and proves the examples above that way.

## What's only tested
- Damage changes a checksum, and so is noticed. Copies that differ get headers with different checksums, and a part with pieces of both is refused. Those rest on 32 bits, so about one case in 4 billion would get by.
- Batches from earlier releases still read the same, and can be joined. golden/ has batches of all six versions.
- The same input gives the same bytes, and a batch with nothing missed gets the same bytes from either call.
- Usual deviations come from real readings alone, and are as near as "Usual deviations" says.
- The choice of format, the cost of holes and the size of a joined batch are as described above.
- `open` gives the right reason for refusing a batch, though damage to the first 12 bytes can look like another kind of file, another version or a batch that's cut short. A refused allowance gives the right reason too, and a refused join gives the first that applies.

The sizes in the first two rows of the speed table are tested. The times, the memory and the other figures were measured by hand.
