// Scans with missed readings, and what those cost.

import partscan {
  Allowance, BadPart, CountMismatch, Interval, Limits, Point, Precision, Verdict, encode,
  encode_with_holes, open,
}
import random
import /demo/supplier { Misses, Scans }
import /src/choice { Rival }
import /src/limits
import /src/readings { Readings }
import /src/writer
import ./support/batches { read_all }
import ./support/made_up {
  awkward_scans, bracket, mixed_scans, most, no_limits, points_of_500, with_random_holes,
  with_slow_points,
}

fn four_parts() -> List<u8> {
  parts: List<List<Int?>> = [[40, none, 499], [501, none, 0], [none, none, none], [0, 100, 0]]
  encode_with_holes(points_of_500(3), parts)
}

fn verdicts_allowing(allowance: Allowance) -> List<Verdict> {
  bytes = four_parts()
  batch = open(bytes)
  List.filled_by(4, index => batch.part(index).check(batch.limits()).overall_allowing(allowance))
}

test "a missed point reads back as missed" {
  bytes = four_parts()
  batch = open(bytes)
  first = batch.part(0)
  expect first.intervals == [
    Interval { low: 12, high: 43 },
    Interval { low: -most, high: most },
    Interval { low: 499, high: 500 },
  ]
  expect first.intervals[1].is_missed() and first.intervals[1].exact() is none
  expect batch.part(1).intervals[0].exact() == 501

  reports = List.filled_by(4, index => batch.part(index).check(batch.limits()))
  expect reports[0].verdicts == [:passed, :missed, :passed]
  expect reports[0].points_with(:missed) == [1]
  expect reports.map(report => report.overall()) == [:missed, :failed, :missed, :passed]
}

test "an allowance lets a part pass with a hole, unless it's at a key point" {
  expect verdicts_allowing(Allowance { missed: each(1, 3) }) == [:passed, :failed, :missed, :passed]
  expect verdicts_allowing(Allowance { missed: 1, key_points: [1] })
    == [:missed, :failed, :missed, :passed]
  expect verdicts_allowing(Allowance { missed: -1 }) fails :negative_count(-1)
  expect verdicts_allowing(Allowance { key_points: [3] }) fails :no_such_point(3)
}

test "an allowance doesn't hide an undecided point" {
  bytes = four_parts()
  var revised = open(bytes).limits()
  revised[0] = Limits.between(-500, 20)
  report = open(bytes).part(0).check(revised)
  expect report.verdicts == [:undecided, :missed, :passed]
  expect report.overall() == :missed
  expect report.overall_allowing(Allowance { missed: 1 }) == :undecided
}

test "a missed point with no limits isn't counted, but is still missed" {
  bytes = four_parts()
  var revised = open(bytes).limits()
  revised[1] = no_limits()
  report = open(bytes).part(0).check(revised)
  expect report.verdicts[1] == :missed and report.overall() == :passed
  expect report.overall_allowing(Allowance { key_points: [1] }) == :missed
  expect open(bytes).part(2).check(List.filled(3, no_limits())).overall() == :missed
}

test "no number stands for a missed reading" {
  bytes = encode_with_holes(points_of_500(3), [[most, none, -most]])
  part = open(bytes).part(0)
  expect part.intervals.map(interval => interval.exact()) == [most, none, -most]
  expect part.check(open(bytes).limits()).verdicts == [:failed, :missed, :failed]
  expect part.check(open(bytes).limits()).overall() == :failed

  wild = each(most + 1, Int.min_value(), Int.max_value())
  expect encode_with_holes(points_of_500(3), [[none, wild, 0]]) fails BadPart {
    part: 0,
    reason: :out_of_range_at(1),
  }

  expect encode_with_holes(points_of_500(3), [[none, 0]]) fails BadPart {
    part: 0,
    reason: :wrong_count(CountMismatch { points: 3, given: 2 }),
  }
}

test "a scan with holes reads as the complete one does, apart from them" (seed: u32) {
  var rng = random.new(seed)
  scans = mixed_scans(rng.below(200), rng.below(1 << rng.below(9)), edit rng)
  precision = Precision { middle: rng.between(1, 4 << rng.below(8)), edge: rng.between(1, 600) }
  parts = with_random_holes(scans, edit rng)
  var expected = read_all(encode(scans.points, scans.parts, precision))
  for index, part in parts {
    for at, reading in part {
      expect not expected[index][at].is_missed()
      if reading is none { expected[index][at] = limits.whole_range }
    }
  }

  bytes = encode_with_holes(scans.points, parts, precision)
  expect read_all(bytes) == expected and open(bytes).points() == scans.points
  expect (bytes[3] > 4) == parts.any(part => part.has(none))

  given = Readings.with_holes(scans.points, parts)
  in_1 = writer.in_format_1(given, precision)
  expect read_all(in_1) == expected
  expect open(bytes).usual_deviations() == open(in_1).usual_deviations()
}

test "a batch with nothing missed has the same bytes however it's handed over" (seed: u32) {
  var rng = random.new(seed)
  scans = if rng.chance(0.5) {
    awkward_scans(edit rng)
  } else {
    mixed_scans(rng.below(200), rng.below(1 << rng.below(9)), edit rng)
  }

  parts = supplier.with_misses(scans.parts, :nothing)
  expect encode_with_holes(scans.points, parts) == encode(scans.points, scans.parts)
}

test "a batch may miss every reading" {
  (points, part_count) = (bracket().repeat(each(1, 30)), each(1, 70))
  bytes = encode_with_holes(points, List.filled(part_count, List<Int?>.filled(points.size, none)))
  expect read_all(bytes) == List.filled(part_count, List.filled(points.size, limits.whole_range))
  expect open(bytes).usual_deviations() == List.filled(points.size, 0)
}

test "a batch with no parts has nothing missed" {
  points = List.filled(each(0, 1, 64), Point(600, Limits.between(-500, 500)))
  expect encode_with_holes(points, []) == encode(points, [])
}

test "the first part that can't be stored is named among holes too" {
  var rng = random.new(1)
  scans = mixed_scans(each(9, 70), each(9, 100), edit rng)
  var parts = supplier.with_misses(scans.parts, :fixed_clamp)
  parts[5][each(0, scans.points.size / 5)] = each(Int.min_value(), limits.max_value + 1)
  if each(false, true) { parts[7].clear() }
  expect encode_with_holes(scans.points, parts) fails BadPart {
    part: 5,
    reason: :out_of_range_at(_),
  }

  parts[2].push(none)
  expect encode_with_holes(scans.points, parts) fails BadPart { part: 2, reason: :wrong_count(_) }
}

// ## Cost

type Batches = ordinary | tight | steady | coarse_gauge | two_cavities | press_fits | some_wide

fn scans_of(kind: Batches) -> Scans {
  var rng = random.new(1), points = points_of_500(2000)
  for at, edit point in points {
    if kind == :press_fits and at % 5 == 0 { point = Point(600, point.limits) }
    if kind == :some_wide and at % 80 == 0 { point = Point(0, Limits.between(-most, most)) }
  }

  parts = List.filled_by(200, index => {
    points.map(_ => {
      noise = made_up.noise(80, edit rng)
      match kind {
        :tight => noise / 4
        :steady => noise / 20
        :coarse_gauge => noise.floor_div(150) * 150
        :two_cavities => noise / 20 + 400 * (index % 2) - 200
        :ordinary | :press_fits | :some_wide => noise
      }
    })
  })

  Scans { points, parts }
}

test "holes cost at most 0.2 bits a point, and leave the format as it was" {
  set_time_limit(120s)
  scans = scans_of(each(Batches.all))
  complete = encode(scans.points, scans.parts)
  misses = each(Misses.all)
  holed = encode_with_holes(scans.points, supplier.with_misses(scans.parts, misses))
  if misses == :nothing {
    expect holed == complete
  } else {
    expect 5 * 8 * (holed.size - complete.size) <= 2000 * 200
    expect holed[3] == complete[3] + 2
  }
}

test "a press fit that's never measured has a usual deviation of 0" {
  var scans = scans_of(:press_fits)
  point_count = each(60, 2000)
  parts = supplier.with_misses(scans.parts.map(part => copy part[..point_count]), :fixed_clamp)
  bytes = encode_with_holes(scans.points[..point_count], parts)
  for at, usual in open(bytes).usual_deviations() {
    if parts[0][at] is none {
      expect usual == 0
    } else {
      expect (usual + scans.points[at].design).abs() < 60
    }
  }
}

test "measuring every few parts costs no more than promised, whichever cavity is off" {
  set_time_limit(120s)
  (cavities, every_nth) = each((5, 2), (7, 2), (5, 3), (8, 3))
  faulty = each(0..cavities)
  var rng = random.new(faulty)
  points = points_of_500(320)

  // A fifth of the readings are missed.
  slow_points = points.size * every_nth / (5 * (every_nth - 1))
  parts = List.filled_by(rng.between(500, 1500), index => {
    offset = if index % cavities == faulty { 300 } else { 0 }
    List.filled_by(
      points.size,
      at => rng.between(-60, 60) + if at < slow_points { offset } else { 0 },
    )
  })

  complete = encode(points, parts)
  holed =
    encode_with_holes(points, with_slow_points(parts, slow_points, index => index % every_nth == 0))
  expect 5 * 8 * (holed.size - complete.size) <= points.size * parts.size
  expect holed[3] == complete[3] + 2
}

test "holes cost no more than promised if the few parts that measured them failed" {
  set_time_limit(120s)
  var rng = random.new(each(0..40))
  (part_count, few) = (rng.between(200, 400), rng.between(1, 1 << rng.between(0, 4)))
  measuring = rng.sample(List.filled_by(part_count, index => index), few)
  faulty = measuring.first_items(rng.between(1, 3))
  faults = List.filled_by(64, _ => rng.between(-3000, 3000))
  points = List.filled_by(320, at => {
    Point(0, [Limits.between(-500, 500), Limits.at_least(-500), Limits.at_most(500)][at % 3])
  })

  noise = rng.between(50, 200)
  parts = List.filled_by(part_count, index => {
    is_faulty = faulty.has(index)
    List.filled_by(points.size, at => {
      rng.between(-noise, noise) + if is_faulty and at < faults.size { faults[at] } else { 0 }
    })
  })

  complete = encode(points, parts)
  holed =
    encode_with_holes(points, with_slow_points(parts, faults.size, index => measuring.has(index)))
  expect 5 * 8 * (holed.size - complete.size) <= points.size * part_count
  expect holed[3] == complete[3] + 2

  alone = encode(points, measuring.map(index => parts[index]))
  expect open(holed).usual_deviations()[..faults.size]
    == open(alone).usual_deviations()[..faults.size]
  for index in measuring {
    expect open(holed).part(index).intervals == open(complete).part(index).intervals
  }
}

test "holes don't have a batch written twice if format 1 is nearly a fifth smaller" {
  set_time_limit(120s)
  var rng = random.new(each(0..4))
  parts = List.filled_by(900, index => {
    List<Int?>.filled_by(640, at => {
      fault = if at < 192 and index % 5 == 0 { 300 } else { 0 }
      if at < 192 and index % 3 != 0 { none } else { fault + made_up.noise(20, edit rng) }
    })
  })

  points = points_of_500(640)
  given = Readings.with_holes(points, parts).folded()
  in_2 = choice.try_format_2(given, Precision {}) else panic("it was turned down")
  expect not Rival.of(in_2, given).may_be_beaten(in_2, given)
}
