// Storing a batch, reading it back and checking its parts. The other subjects are in tests/.

import random
import ./src/choice
import ./src/limits
import ./src/plain
import ./src/reader { Format }
import ./src/readings { Readings }
import ./src/writer { parts_per_wave }
import ./tests/support/batches { read_all, stored_brackets }
import ./tests/support/made_up { bracket, brackets, mixed_scans, no_limits, points_of_500 }

// Stores the parts, and holds what's read back to the first three rules in NOTES.md.
fn expect_kept(points: [Point], parts: [List<Int>], precision: Precision) {
  bytes = encode(points, parts, precision)
  decoded = read_all(bytes)
  if choice.try_format_2(Readings.of(points, parts), precision) is some(in_2) {
    expect read_all(in_2.bytes) == decoded
  }

  expect open(bytes).points() == points and decoded.size == parts.size
  for index, part in parts {
    expect decoded[index].size == points.size
    for at, measured in part {
      (interval, allowed) = (decoded[index][at], points[at].limits)
      if allowed.low <= measured <= allowed.high {
        expect allowed.low <= interval.low <= measured <= interval.high <= allowed.high
      } else {
        expect interval.low == measured and interval.high == measured
      }
    }
  }
}

test "any measurements keep their verdicts" (
  columns: List<(Point, [Value; 3])>,
  precision: Precision,
) {
  parts = List.filled_by(3, index => columns.map(column => Int(column.1[index])))
  expect_kept(columns.map(column => column.0), parts, precision)
}

test "measurements beside the limits keep their verdicts" (point: Point, precision: Precision) {
  var parts = List<List<Int>>()
  for edge in [limits.min_value, point.limits.low, point.limits.high, limits.max_value] {
    for value in edge - 2..=edge + 2 {
      if Value.of(value) is not none { parts.push([value]) }
    }
  }

  expect_kept([point], parts, precision)
}

test "a noisy batch reads back as the plain version rounds it" (seed: u32, part_count: u8) {
  var rng = random.new(seed)
  margins = List.filled_by(12, _ => 1 + rng.below(1 << rng.between(1, 40)))
  parts =
    List.filled_by(part_count, _ => margins.map(m => rng.between(-m, m) + rng.between(-m, m) / 2))
  decoded = read_all(encode(margins.map(m => Point(0, Limits.between(-m, m))), parts))
  for at, margin in margins {
    passing = plain.passing_bins(-margin, margin, 16, 256)
    expect decoded.map(part => (Int(part[at].low), Int(part[at].high)))
      == parts.map(part => plain.rounded(passing, part[at]))
  }
}

test "a batch may have no parts, or no points" {
  expect_kept(bracket(), [], Precision {})
  expect_kept([], [[], []], Precision {})
  expect_kept([], [], Precision {})
}

test "a precision as fine as the tolerance stores everything exactly" {
  decoded = read_all(encode(bracket(), brackets, Precision { middle: 1000 }))
  expect decoded.map(part => part.filter_map(interval => interval.exact())) == brackets
}

test "a point with nothing to scale its bins by is stored exactly" {
  points = [Point(0, Limits.at_most(0)), Point(0, no_limits())]
  parts: List<List<Int?>> = [[-7, 12_345], [0, none], [3, -9]]
  bytes = encode_with_holes(points, parts)
  expect read_all(bytes).map(part => part.map(interval => interval.exact())) == parts

  batch = open(bytes)
  expect batch.part(1).intervals[1].is_missed()
  expect List.filled_by(3, index => batch.part(index).check(batch.limits()).overall())
    == [:passed, :passed, :failed]
  expect batch.usual_deviations() == [-1, 6168]
}

test "an `edge` that's coarser than `middle` gives way to it" {
  bytes = encode(points_of_500(1), [[-500], [500], [501]], Precision { middle: 16, edge: 2 })
  expect read_all(bytes).map(part => (Int(part[0].low), Int(part[0].high)))
    == [(-500, -469), (469, 500), (501, 501)]
}

test "points of every spread can share a batch" {
  var rng = random.new(3)
  parts = List.filled_by(20, _ => List.filled_by(236, at => rng.below(1 << (at / 4))))
  expect_kept(List.filled(236, Point(0, Limits.between(0, 0))), parts, Precision {})
}

test "any points keep their verdicts among ordinary ones" (
  columns: List<(Point, [Value; 3])>,
  precision: Precision,
) {
  var rng = random.new(1)
  var scans = mixed_scans(130, 3, edit rng)
  for (point, measurements) in columns.first_items(5) {
    at = rng.below(130)
    scans.points[at] = point
    for index in 0..3 { scans.parts[index][at] = measurements[index] }
  }

  expect_kept(scans.points, scans.parts, precision)
}

test "parts stay in order from one wave to the next, in either format" {
  var rng = random.new(1)
  scans = mixed_scans(each(3, 64), 2 * parts_per_wave + 1, edit rng)
  expect_kept(scans.points, scans.parts, Precision {})
}

// ## Refusals

test "a part that can't be stored is named" {
  expect encode(bracket(), [[1, 2, 3], [1, 2]]) fails BadPart {
    part: 1,
    reason: :wrong_count(CountMismatch { points: 3, given: 2 }),
  }

  expect encode(bracket(), [[1, 2, Int.min_value()]]) fails BadPart {
    part: 0,
    reason: :out_of_range_at(2),
  }
}

test "the first part that can't be stored is named in a large batch too" {
  var rng = random.new(1)
  var scans = mixed_scans(70, 9, edit rng)
  scans.points[20] = Point(0, Limits.between(-90_000, 90_000))
  (at, wild) = (each(0, 20, 69), each(Int.min_value(), limits.max_value + 1, Int.max_value()))
  for edit part in scans.parts[5..each(6, 9)] { part[at] = wild }
  if each(false, true) { scans.parts[7].clear() }
  expect encode(scans.points, scans.parts) fails BadPart { part: 5, reason: :out_of_range_at(_) }

  scans.parts[2].push(0)
  expect encode(scans.points, scans.parts) fails BadPart { part: 2, reason: :wrong_count(_) }
}

test "a part that isn't there is refused" {
  bytes = stored_brackets(each(Format.all))
  expect open(bytes).part(each(-1, 3, Int.max_value())) fails :no_such_part(_)
}

test "failures explain themselves" {
  short = BadPart { part: 4, reason: :wrong_count(CountMismatch { points: 3, given: 2 }) }
  expect "{short}"
    == "part 4 has the wrong number of measurements: expected one for each of 3 points, but got 2"
  expect "{ReadError.damaged_part(7)}" == "part 7 is damaged"
  expect "{BadAllowance.no_such_point(3)}" == "the key point 3 isn't one of the part's points"
  expect "{BadPoint.crossed_limits(2, 1)}" == "the lower limit 2 is above the upper limit 1"
}

// ## Revised limits

test "a batch's own limits give the original verdicts" {
  bytes = encode(bracket(), brackets)
  batch = open(bytes)
  reports = List.filled_by(3, index => batch.part(index).check(batch.limits()))
  expect reports.map(report => report.overall()) == [:passed, :failed, :failed]
  expect reports[1].verdicts == [:passed, :failed, :passed]
  expect reports[2].points_with(:passed) == [1, 2]
}

test "a revised limit inside an interval leaves the point undecided" {
  bytes = encode(bracket(), brackets)
  batch = open(bytes)
  part = batch.part(0)
  expect part.intervals[1] == Interval { low: 96, high: 127 }

  (limit, verdict) = each((95, Verdict.failed), (96, :undecided), (126, :undecided), (127, :passed))
  var revised = batch.limits()
  revised[1] = Limits.at_most(limit)
  expect part.check(revised).verdicts == [:passed, verdict, :passed]
  expect part.check(revised).overall() == verdict
}

test "a failing point is always decided, whatever the revised limit" {
  bytes = encode(bracket(), brackets)
  batch = open(bytes)
  limit = each(298..305)
  var revised = batch.limits()
  revised[1] = Limits.at_most(limit)
  expect batch.part(1).check(revised).verdicts[1] == if limit >= 301 { :passed } else { :failed }
}

test "a revised verdict never contradicts the measurement" (cells: List<(Point, Value, Limits)>) {
  bytes = encode(cells.map(cell => cell.0), [cells.map(cell => Int(cell.1))])
  report = open(bytes).part(0).check(cells.map(cell => cell.2))
  for at, (_, measured, revised) in cells {
    expect report.verdicts[at]
      != if revised.low <= measured <= revised.high { :failed } else { :passed }
  }
}

test "a check needs limits for every point" {
  bytes = encode(bracket(), brackets)
  expect open(bytes).part(0).check([]) fails CountMismatch { points: 3, given: 0 }
}

// ## Allowances

// A part whose points get these verdicts against ±500.
fn part_with(wanted: [Verdict]) -> Part {
  Part {
    intervals: wanted.map(verdict => match verdict {
      :passed => Interval { low: 0, high: 9 }
      :failed => Interval { low: 501, high: 501 }
      :undecided => Interval { low: 500, high: 501 }
      :missed => limits.whole_range
    }),
  }
}

test "a part gets the first verdict that applies" (
  cells: List<(Verdict, Bool, Bool)>,
  allowed: u8,
) {
  var revised = List<Limits>(), allowance = Allowance { missed: allowed % 3 }
  var missed = 0, counted = 0, key_is_missed = false, is_failed = false, is_undecided = false
  for at, (verdict, has_limits, is_key) in cells {
    revised.push(if has_limits { Limits.between(-500, 500) } else { no_limits() })
    if is_key { allowance.key_points.push(at) }
    missed += Int(verdict == :missed)
    counted += Int(verdict == :missed and has_limits)
    key_is_missed = key_is_missed or verdict == :missed and is_key
    is_failed = is_failed or verdict == :failed and has_limits
    is_undecided = is_undecided or verdict == :undecided and has_limits
  }

  rules = [
    (is_failed, Verdict.failed),
    (key_is_missed or counted > allowance.missed or 0 < missed == cells.size, Verdict.missed),
    (is_undecided, Verdict.undecided),
  ]
  report = part_with(cells.map(cell => cell.0)).check(revised)
  expect report.overall_allowing(allowance) == (rules.first_where(rule => rule.0)?.1 else :passed)
  expect report.overall() == report.overall_allowing(Allowance {})
}

test "an impossible allowance is refused, even for a part that fails" {
  report = part_with([each(Verdict.all), :missed]).check(List.filled(2, Limits.between(-500, 500)))
  expect report.overall_allowing(Allowance { missed: -1 }) fails :negative_count(-1)
  at = each(-1, 2, Int.max_value())
  expect report.overall_allowing(Allowance { key_points: [1, at] }) fails :no_such_point(_)
}

test "naming a key point twice is harmless" {
  report = part_with([:passed, :missed]).check(List.filled(2, Limits.between(-500, 500)))
  expect report.overall_allowing(Allowance { missed: 1, key_points: [0, 0] }) == :passed
  expect report.overall_allowing(Allowance { missed: 9, key_points: [1, 1] }) == :missed
}
