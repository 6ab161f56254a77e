// Files that have pieces of two copies of a batch, as they do if a write stops partway.

import partscan { Interval, Limits, Verdict, encode, encode_with_holes, open }
import random { Rng }
import /demo/supplier { Scans }
import /src/reader { Format }
import /src/readings
import /src/writer { parts_per_wave }
import ./support/batches { part_edges, read_all, spliced_after_part_0, stored_in }
import ./support/made_up { points_of_500 }

// A batch with a part for each of these readings, which it has at point 0.
fn copy_with(readings: [Int], point_count: Size) -> List<u8> {
  parts = List.filled_by(readings.size, index => {
    List.filled_by(point_count, at => {
      if at == 0 { readings[index] } else { (37 * at + 101 * index) % 301 - 150 }
    })
  })

  encode(points_of_500(point_count), parts)
}

test "a part from a copy in which two changed places is refused" {
  (first, last, interval, verdict) = each(
    (499, 501, Interval { low: 499, high: 500 }, Verdict.passed),
    (501, 499, Interval { low: 501, high: 501 }, Verdict.failed),
  )
  mixed =
    spliced_after_part_0(copy_with([first, 0, 0, 0, last], 1), copy_with([last, 0, 0, 0, first], 1))
  batch = open(mixed)
  expect batch.part(0).intervals == [interval]
  expect batch.part(0).check(batch.limits()).overall() == verdict
  expect batch.part(4) fails :damaged_part(4)
}

test "a pass and a fail never read as two of either, wherever a write stops" {
  (first, second) = each((499, 501), (501, 499))
  (front, rest) = (copy_with([first, second], 1), copy_with([second, first], 1))
  expect front.size == rest.size
  for cut in 0..=front.size {
    mixed = concat([front[..cut], rest[cut..]])
    decoded = read_all(mixed) catch _ { continue }
    allowed = Limits.between(-500, 500)
    expect decoded[0][0].check(allowed) != decoded[1][0].check(allowed)
  }
}

test "a failing reading from before a correction is refused" {
  mixed =
    spliced_after_part_0(copy_with([511, 0, 0, 0, 521], 64), copy_with([510, 0, 0, 0, 520], 64))
  expect open(mixed).part(0).intervals[0].exact() == 511
  expect open(mixed).part(4) fails :damaged_part(4)
}

test "any one of 300 parts is refused if it's left over, and the others still read" {
  stale = each(0..300)
  [earlier, corrected] = [510, 511].map(reading => {
    copy_with(List.filled_by(300, index => if index == stale { reading } else { 0 }), 64)
  }) else panic("there are two copies")

  (theirs, ours) = (part_edges(earlier), part_edges(corrected))
  mixed = concat([
    corrected[..ours[stale]],
    earlier[theirs[stale]..theirs[stale + 1]],
    corrected[ours[stale + 1]..],
  ])

  batch = open(mixed)
  expect batch.part(stale) fails :damaged_part(_)
  for index, intervals in read_all(corrected) {
    if index != stale { expect batch.part(index).intervals == intervals }
  }
}

test "two copies that miss different points never read as a mix" {
  point_count = each(3, 64)
  first_hole = each(0, 1)
  [front, rest] = [first_hole, 1 - first_hole].map(hole => {
    parts = List.filled_by(5, index => {
      List<Int?>.filled_by(point_count, at => {
        if index == 4 and at == hole { none } else { (37 * at + 101 * index) % 301 - 150 }
      })
    })

    encode_with_holes(points_of_500(point_count), parts)
  }) else panic("there are two copies")

  for cut in 0..=min(front.size, rest.size) {
    mixed = concat([front[..cut], rest[cut..]])
    batch = open(mixed) catch _ { continue }
    header_end = 16 + Int(mixed.load_le64(4))
    own = [front, rest].first_where(bytes => bytes.starts_with(mixed[..header_end]))
      else panic("it opened with neither copy's header")
    for index, intervals in read_all(own) {
      part = batch.part(index) catch :damaged_part(_) { continue }
      expect part.intervals == intervals
    }
  }
}

// Small changes, which often leave what's usual and the size of each row as they were.
type Correction = one_reading | same_in_two_parts | readings_swapped | parts_swapped | parts_rotated

fn correct(edit scans: Scans, correction: Correction, edit rng: Rng) {
  (one, other, at) =
    (rng.below(scans.parts.size), rng.below(scans.parts.size), rng.below(scans.points.size))
  step = [1, -1, 32, -32][rng.below(4)]
  match correction {
    :one_reading => scans.parts[one][at] += step
    :same_in_two_parts => {
      for index in [one, other] { scans.parts[index][at] += step }
    }
    :readings_swapped => {
      reading = scans.parts[one][at]
      scans.parts[one][at] = replace(edit scans.parts[other][at], reading)
    }
    :parts_swapped => scans.parts.swap(one, other)
    :parts_rotated => scans.parts.rotate_left(one)
  }
}

// The old bytes, with the new ones written over some stretches, of which the first is at the start.
fn partly_overwritten(earlier: [u8], later: [u8], edit rng: Rng) -> List<u8> {
  size = if rng.chance(0.5) { earlier.size } else { later.size }
  cuts = List.filled_by(rng.between(1, 4), _ => rng.below(size + 1))
  List.filled_by(size, at => {
    is_written = cuts.count(cut => cut <= at) % 2 == 0
    if at >= earlier.size or is_written and at < later.size { later[at] } else { earlier[at] }
  })
}

fn has_header_of(file: [u8], own: [u8]) -> Bool {
  file.size == own.size and file.starts_with(own[..part_edges(own)[0]])
}

// Each part reads as it does in `own`, or else it isn't whole and is refused.
fn expect_only_parts_of(file: [u8], own: [u8]) {
  (batch, edges) = (open(file), part_edges(own))
  for index, intervals in read_all(own) {
    part = batch.part(index) catch :damaged_part(_) {
      expect file[edges[index]..edges[index + 1]] != own[edges[index]..edges[index + 1]]
      continue
    }

    expect part.intervals == intervals
  }
}

test "pieces of two copies only read as the copy whose header they have" {
  (format, correction) = (each(Format.all), each(Correction.all))
  var rng = random.new(each(0..40))
  point_count = if format == :format_2 { rng.between(64, 70) } else { rng.between(1, 6) }
  parts = List.filled_by(rng.between(2, [5, 3 * parts_per_wave][rng.below(2)]), _ => {
    List.filled_by(point_count, at => rng.between(-150, 150) + if at == 0 { 500 } else { 0 })
  })

  var scans = Scans { points: points_of_500(point_count), parts }
  earlier = stored_in(scans, format)
  correct(edit scans, correction, edit rng)
  later = stored_in(scans, format)
  for _ in 0..10 {
    file = partly_overwritten(earlier, later, edit rng)
    owners = [earlier, later].filter(own => has_header_of(file, own))
    if owners.is_empty() { expect open(file) fails _ }
    for own in owners { expect_only_parts_of(file, own) }
  }
}
