// That the two formats give the same answers, and that the choice between them keeps a batch small.

import partscan { Limits, Point, Precision, encode, open }
import random
import /demo/supplier { Scans }
import /src/choice { Rival }
import /src/estimate
import /src/limits
import /src/reader { Format }
import /src/readings { Readings }
import /src/sampling
import /src/writer { parts_per_wave }
import ./support/batches { bits_each, in_format_1, in_format_2, read_all, stored_in }
import ./support/made_up {
  awkward_scans, bracket, brackets, mixed_scans, most, noise, points_of_500,
}

test "format 2 gives all of format 1's answers" (seed: u32) {
  var rng = random.new(seed)
  scans = mixed_scans(rng.between(64, 200), rng.below(1 << rng.below(8)), edit rng)
  precision = Precision { middle: rng.between(4, 4 << rng.below(8)), edge: rng.between(1, 600) }
  in_2 = in_format_2(scans, precision)
  in_1 = in_format_1(scans, precision)
  expect in_2[3] == Format.format_2.version
  expect read_all(in_2) == read_all(in_1)
  expect open(in_2).points() == scans.points and open(in_2).limits() == open(in_1).limits()
  expect open(in_2).usual_deviations() == open(in_1).usual_deviations()
}

test "the same scans give the same bytes each time" {
  var rng = random.new(1)
  scans = mixed_scans(64, 2 * parts_per_wave + 1, edit rng)
  format = each(Format.all)
  first = stored_in(scans, format)
  expect stored_in(scans, format) == first
}

// ## Size

// What README.md says of the choice of format.
fn expect_compact(scans: Scans, precision: Precision) -> List<u8> {
  bytes = encode(scans.points, scans.parts, precision)
  expect 3 * bytes.size <= 4 * in_format_1(scans, precision).size
  bytes
}

test "a batch of steady points still takes well under a bit a measurement" {
  bytes = encode(bracket().repeat(100), List.filled(300, brackets[0].repeat(100)))
  expect 8 * bytes.size < 300 * 300 / 2
}

test "a gauge that reads in coarse steps is stored compactly" {
  var rng = random.new(1)
  parts = List.filled_by(
    300,
    _ => List.filled_by(2000, _ => (noise(80, edit rng) + 50).floor_div(100) * 100),
  )
  scans = Scans { points: points_of_500(2000), parts }
  expect bits_each(expect_compact(scans, Precision {}), scans) < 2.4
}

test "parts from two cavities in turn are stored compactly" {
  var rng = random.new(1)
  offsets = List.filled_by(2000, _ => noise(100, edit rng))
  parts = List.filled_by(256, index => {
    offsets.map(offset => (1 - 2 * (index % 2)) * offset + noise(20, edit rng))
  })

  scans = Scans { points: points_of_500(2000), parts }
  expect bits_each(expect_compact(scans, Precision {}), scans) < 4.1
}

test "an awkward batch is at most a third larger than in format 1" {
  // The last six get past an estimate from only 48 points, or one that counts weights twice.
  seed = each(0..206)
  var rng =
    random.new(if seed < 200 { seed } else { [2932, 3463, 7751, 866, 9453, 35_563][seed - 200] })
  _ = expect_compact(awkward_scans(edit rng), Precision { middle: 16 << rng.below(5) })
}

test "the fingerprint doesn't tip a batch into the larger format" {
  // Each took this many bytes without one, which was only just a quarter less than in format 2.
  (seed, earlier_size) = each((3353, 1560), (5715, 291), (5938, 997))
  var rng = random.new(seed)
  (point_count, part_count, step) = (rng.between(60, 80), rng.between(1, 60), rng.between(30, 200))
  parts =
    List.filled_by(part_count, _ => List.filled_by(point_count, _ => step * rng.between(-1, 1)))
  expect encode(points_of_500(point_count), parts).size == earlier_size + 4
}

type Oddity = parts | points

// Readings are tight or coarse, which favors format 1, and a few take far more bits than the rest.
// Those are of parts that sat wrongly in the fixture, or of points that have no limits.
fn lopsided_scans(seed: Int, oddity: Oddity) -> Scans {
  var rng = random.new(seed)
  (deviation, step) = (rng.between(10, 80), [1, 100][rng.below(2)])
  (share, offset) = (0.06 * rng.float(), rng.between(400, 400 << rng.below(22)))
  (point_count, part_count) = if oddity == :parts { (64, 500) } else { (1000, 60) }
  are_wide = List.filled_by(point_count, _ => oddity == :points and rng.chance(share))
  parts = List.filled_by(part_count, _ => {
    shift = if oddity == :parts and rng.chance(share) { offset } else { 0 }
    are_wide.map(is_wide => {
      shift + noise(if is_wide { offset } else { deviation }, edit rng).floor_div(step) * step
    })
  })

  margins = are_wide.map(is_wide => if is_wide { limits.max_value } else { 500 })
  Scans { points: margins.map(margin => Point(0, Limits.between(-margin, margin))), parts }
}

test "a few costly parts or points don't hide that format 1 is much smaller" {
  (seed, oddity) = each((57, Oddity.parts), (131, Oddity.points))
  expect expect_compact(lopsided_scans(seed, oddity), Precision {})[3] == Format.format_1.version
}

test "a lopsided batch is at most a third larger than in format 1" {
  _ = expect_compact(lopsided_scans(each(0..100), each(Oddity.all)), Precision {})
}

fn ordinary_scans(part_count: Size) -> Scans { supplier.scans(1000, part_count) }

test "an ordinary batch stays in format 2, within 5% of format 1's size" {
  scans = ordinary_scans(each(30, 300))
  given = Readings.of(scans.points, scans.parts)
  in_2 = choice.try_format_2(given, Precision {}) else panic("it was turned down")
  in_1 = writer.in_format_1(given, Precision {})
  expect 100 * in_2.bytes.size <= 105 * in_1.size
  expect encode(scans.points, scans.parts) == in_2.bytes

  // A poor estimate would have it encoded twice, or let an awkward batch by.
  sample = estimate.Sample { given, parts: sampling.by_cost(in_2.row_sizes, 64) }
  expect (estimate.format_1_size(in_2.learned, sample, 48) / F64(in_1.size) - 1.0).abs() < 0.1
  expect not Rival.of(in_2, given).may_be_beaten(in_2, given)
}

test "each doubling of `middle` costs about a bit a measurement" {
  scans = ordinary_scans(100)
  bits = [16, 32, 64].map(
    middle => bits_each(encode(scans.points, scans.parts, Precision { middle }), scans)
  )
  expect 0.8 < bits[1] - bits[0] < 1.1 and 0.8 < bits[2] - bits[1] < 1.1
}
