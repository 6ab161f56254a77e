# partscan
A Stet package that stores measured parts compactly, with rounding that never changes a pass or a fail. It takes each point's design value and limits, learns the batch's usual deviation, and codes what's left. Any one part can be read by itself, and checked against revised limits.

Add it with `stet add DIR lab/partscan`, where DIR is this folder.

```stet
import lab/partscan { Limits, Point }

fn main() {
  points = [
    Point(12_000, Limits.between(11_500, 12_500)),  // A bore, in micrometers.
    Point(0, Limits.at_most(300)),                  // Flatness.
  ]
  bytes = partscan.encode(points, [[12_040, 110], [12_500, 301]])

  batch = partscan.open(bytes)
  first = batch.part(0)
  flatness = first.intervals[1]
  Console.print("{flatness.low} to {flatness.high}")  // 96 to 127
  Console.print("{batch.part(1).check(batch.limits()).overall()}")  // failed

  var revised = batch.limits()
  revised[1] = Limits.at_most(120)
  Console.print("{first.check(revised).verdicts[1]}")  // undecided
}
```

Values are whole numbers within ±10^18, in any unit. Use the smallest step that your instrument reports, so that converting to it rounds nothing. A measurement on a limit passes.

| Call | What it does |
|-|-|
| `Point(design, limits)` | Describes a point. Its limits come from `Limits.between`, `at_least` or `at_most`. A limit at ±10^18 counts as none. |
| `encode(points, parts, precision)` | Returns a batch's bytes. `precision` is optional. |
| `open(bytes)` | Checks the header, and returns a Batch, which has `part_count()`, `points()`, `limits()` and `usual_deviations()`. |
| `batch.part(index)` | Checks and decodes one part. Each of its `intervals` has `low` and `high`, and `exact()` gives a failing measurement. |
| `part.check(limits)` | Returns a Report, whose `verdicts` are `:passed`, `:failed` or `:undecided`. It also has `overall()` and `points_with(verdict)`. |

demo/main.stet is a longer example, which `stet build demo/main.stet -o tmp/demo` builds. The formats are described at the top of partscan.stet.

## Rounding
Bins are laid out inward from each limit, so both limits are on an edge. By default, no bin is wider than 1/16 of the point's tolerance, and those at the limits are no wider than 1/256 of it. For ±500, that's 32 values in the middle and 2 at the limits. With only one limit, the tolerance is twice the room between it and the design value.

Finer bins leave fewer points undecided after a revision. Ask for them with `Precision { middle: 64, edge: 1024 }`. Each doubling of `middle` costs about a bit a measurement.

## Storing a corrected batch
If a batch is written over another copy and the write stops partway, the file has pieces of both. If it opens, each part reads as it does in the copy whose header the file has, or is refused as damaged, however little the two differ. The parts that came with that header, and are whole, still read. A file that's longer or shorter than its header says doesn't open. The check comes from a 4-byte fingerprint of all the parts, which is in the header.

**Batches that were stored before there were fingerprints read as they did, and can't gain this check.** Pieces of two of those can still read as one batch, with no error. To tell whether a batch has the check, look at its version, which is its fourth byte, `bytes[3]`. `encode` always writes 3 or 4, which older releases of this package refuse as an unknown version.

| | Format 1 | Format 2 |
|-|-|-|
| Has the check | version 3 | version 4 |
| Doesn't | version 1 | version 2 |

## Size and speed
These are from demo/bench.stet, on made-up door panels with normal noise. Encoding used four cores, and reading one, with AVX-512. With only AVX2, allow about 1.7 times as long. Real scans haven't been tried.

| Points | Parts | Bits a measurement | Encode | Open | Read and check a part |
|-:|-:|-:|-:|-:|-:|
| 5,000 | 30 | 4.1 | 1 ms | 0.03 ms | 0.008 ms |
| 5,000 | 1,000 | 3.0 | 5 ms | 0.05 ms | 0.008 ms |
| 50,000 | 10,000 | 2.9 | 0.5 s | 0.7 ms | 0.11 ms |

demo/archive.stet encodes, reads and checks 500 batches, with 900 million measurements in all, in about 2 seconds.

`encode` needs all of a batch's measurements in memory, at 8 bytes each. Apart from its result, it adds about 40 bytes a point. `open` can take 75 times the size of a header, so limit the size of a batch that you don't trust.

Those times are for format 2. `encode` chooses the format, `open` reads both, and they give the same answers. Format 1 is ten or more times slower to write and to read. It's used in three cases:
- The batch has under 64 points.
- A sample of its parts suggests that format 1 is a quarter smaller. That happens if most points hardly vary, or if more than a few measurements in a hundred fail or are at wide points. A point is wide if it has no limits, a limit more than 7,000 units from its design value, or a design value beyond ±10^9. So is one whose only limit is more than about 4,000 units away, or whose readings spread over a thousand bins or so, as they can at a very fine precision. So micrometers are usually fast, and nanometers usually aren't.
- Once format 2 is written, a second sample suggests that format 1 is a fifth smaller, and writing that too shows that it's a quarter smaller. That happens if readings fall in clusters, as they do from a coarse gauge or from a mold's several cavities. Such a batch takes format 1's time to write, whichever is kept.

So `encode` aims for a batch that's never more than a third larger than in format 1. That rests on samples, so it isn't guaranteed: it missed 2 of 200,000 generated batches with clusters, drift, dents, and steady or wide points, and 9 of 16,000 with a few very costly parts or points. The worst was 43% larger. The tests check about 200 of each kind. Made-up panels of 1,000 points, with 30 or 300 parts, are within 5% of format 1. A batch with few points or parts is mostly header, and can differ by more.

## What's proved
src/promises.stet states these of the calls that you make, from `encode` through the bytes to `open`, `part` and `check`. They hold for all points, parts and precisions, in both formats.
- What `encode` wrote opens, with the same points, limits and number of parts, and every part can be read.
- Each interval contains its measurement, and gets the same pass or fail. A failing measurement comes back exactly.
- No interval is wider than `middle` allows, and none that touches a limit is wider than `edge` allows. Any other that's wider than `edge` allows is at most a quarter of the measurement's distance from the nearer limit. A single value is always allowed. The tolerance that those divide is as "Rounding" says, except that with one limit it stops at the end of the range of values, and is 0 if there's no room.
- Intervals are wide in the middle. If a measurement is inside both limits by five times the width that `middle` allows, its interval has more than half that width.
- Against any limits, a point never gets a pass or a fail that its measurement wouldn't. Against its own, it's never undecided.
- A part reads the same whatever is written over the other parts.
- A batch that's cut short, or has more after it, is refused.
- What `encode` wrote has version 3 or 4.
- A whole part that's left over from another batch, with the same index, is refused as damaged, so long as the two headers have different checksums. That they do is only tested.

Claims on the functions themselves add these:
- `encode` only fails by naming the first part that has the wrong number of measurements, or one that's out of range, and the reason that it gives is true. `part` says `no_such_part` just when there's none, and its only other failure is that this part is damaged.
- A point is undecided exactly when a limit has some of its interval on each side. A part passes exactly when all of its points do, and fails exactly when one does. `points_with` lists just the points with that verdict.
- No bytes, however they're forged, can crash `open` or a batch's methods. `open` and `part` always end, and only succeed if the header's checksum, or the part's, matches.
- No index, sum or conversion can fail anywhere in the package, apart from three counts in `encode`. Those are checked at run time, and only a batch of some 2^56 measurements or bytes could reach them.

The proofs assume that memory doesn't run out, that Stet's own libraries keep their claims, and that work on several cores gives what it would on one. They don't show that `encode` ends.

A program that imports the package proves some of this again, so its first `stet prove` takes up to a minute longer. slow/importer.sh checks that the example above can.

## What's only tested
- That damage changes a checksum, so that it's refused and doesn't give other measurements. That's tried on every bit of a small batch, and every byte of four stored ones. A 32-bit checksum catches nearly all accidents, and doesn't stop someone from forging a batch.
- That copies which differ get headers with different checksums, and that a part with pieces of both is refused. That's tried on 4,000 mixes of a batch and a slightly changed copy. It rests on 32 bits too, so about one pair of copies in 4 billion would get by.
- That stored batches still read the same. The proofs are about today's writer and today's reader, and would allow a change to both. golden/ has eleven batches, in all four versions and at seven precisions, with listings of all that they read as.
- That the same input gives the same bytes.
- The sizes above and the choice of format, and that `usual_deviations` gives a sample's trimmed mean, which is near the whole batch's even if parts drift or come in a cycle. The times, the memory, the counts of misses and the size of the largest batch in the table were measured by hand.
- Which reason `open` gives for refusing a batch. Damage to the first 12 bytes can look like another kind of file, another version or a batch that's cut short.
