import random
import ./demo/supplier { Scans }
import ./src/choice { Rival }
import ./src/format_2_rows
import ./src/layout { Layout }
import ./src/limits
import ./src/plain
import ./src/reader { Format }
import ./src/readings { Readings }
import ./src/writer { parts_per_wave }
import ./tests/support/batches { assemble, read_all, stored_brackets, stored_with_holes }
import ./tests/support/made_up {
  awkward_scans, bracket, brackets, mixed_scans, no_limits, noise, points_of_500, with_random_holes,
}

// Stores the parts, and holds what's read back to the first three rules in NOTES.md.
fn expect_kept(points: [Point], parts: [List<Int>], precision: Precision) {
  bytes = encode(points, parts, precision)
  decoded = read_all(bytes)
  if choice.try_format_2(Readings.of(points, parts), precision) is some(in_2) {
    expect read_all(in_2.bytes) == decoded
  }

  expect open(bytes).points() == points and decoded.size == parts.size
  for index, part in parts {
    expect decoded[index].size == points.size
    for at, measured in part {
      (interval, allowed) = (decoded[index][at], points[at].limits)
      if allowed.low <= measured <= allowed.high {
        expect allowed.low <= interval.low <= measured <= interval.high <= allowed.high
      } else {
        expect interval.low == measured and interval.high == measured
      }
    }
  }
}

test "any measurements keep their verdicts" (
  columns: List<(Point, [Value; 3])>,
  precision: Precision,
) {
  parts = List.filled_by(3, index => columns.map(column => Int(column.1[index])))
  expect_kept(columns.map(column => column.0), parts, precision)
}

test "measurements beside the limits keep their verdicts" (point: Point, precision: Precision) {
  var parts = List<List<Int>>()
  for edge in [limits.min_value, point.limits.low, point.limits.high, limits.max_value] {
    for value in edge - 2..=edge + 2 {
      if Value.of(value) is not none { parts.push([value]) }
    }
  }

  expect_kept([point], parts, precision)
}

test "a noisy batch reads back as the plain version rounds it" (seed: u32, part_count: u8) {
  var rng = random.new(seed)
  margins = List.filled_by(12, _ => 1 + rng.below(1 << rng.between(1, 40)))
  parts =
    List.filled_by(part_count, _ => margins.map(m => rng.between(-m, m) + rng.between(-m, m) / 2))
  decoded = read_all(encode(margins.map(m => Point(0, Limits.between(-m, m))), parts))
  for at, margin in margins {
    passing = plain.passing_bins(-margin, margin, 16, 256)
    expect decoded.map(part => (Int(part[at].low), Int(part[at].high)))
      == parts.map(part => plain.rounded(passing, part[at]))
  }
}

test "a batch may have no parts, or no points" {
  expect_kept(bracket(), [], Precision {})
  expect_kept([], [[], []], Precision {})
  expect_kept([], [], Precision {})
}

test "a precision as fine as the tolerance stores everything exactly" {
  decoded = read_all(encode(bracket(), brackets, Precision { middle: 1000 }))
  expect decoded.map(part => part.filter_map(interval => interval.exact())) == brackets
}

test "a point with nothing to scale its bins by is stored exactly" {
  points = [Point(0, Limits.at_most(0)), Point(0, no_limits())]
  parts: List<List<Int?>> = [[-7, 12_345], [0, none], [3, -9]]
  bytes = encode_with_holes(points, parts)
  expect read_all(bytes).map(part => part.map(interval => interval.exact())) == parts

  batch = open(bytes)
  expect batch.part(1).intervals[1].is_missed()
  expect List.filled_by(3, index => batch.part(index).check(batch.limits()).overall())
    == [:passed, :passed, :failed]
  expect batch.usual_deviations() == [-1, 6168]
}

test "an `edge` that's coarser than `middle` gives way to it" {
  bytes = encode(points_of_500(1), [[-500], [500], [501]], Precision { middle: 16, edge: 2 })
  expect read_all(bytes).map(part => (Int(part[0].low), Int(part[0].high)))
    == [(-500, -469), (469, 500), (501, 501)]
}

test "a part that can't be stored is named" {
  expect encode(bracket(), [[1, 2, 3], [1, 2]]) fails BadPart {
    part: 1,
    reason: :wrong_count(CountMismatch { points: 3, given: 2 }),
  }

  expect encode(bracket(), [[1, 2, Int.min_value()]]) fails BadPart {
    part: 0,
    reason: :out_of_range_at(2),
  }
}

test "a part that isn't there is refused" {
  bytes = stored_brackets(each(Format.all))
  expect open(bytes).part(each(-1, 3, Int.max_value())) fails :no_such_part(_)
}

test "a batch's own limits give the original verdicts" {
  bytes = encode(bracket(), brackets)
  batch = open(bytes)
  reports = List.filled_by(3, index => batch.part(index).check(batch.limits()))
  expect reports.map(report => report.overall()) == [:passed, :failed, :failed]
  expect reports[1].verdicts == [:passed, :failed, :passed]
  expect reports[2].points_with(:passed) == [1, 2]
}

test "a revised limit inside an interval leaves the point undecided" {
  bytes = encode(bracket(), brackets)
  batch = open(bytes)
  part = batch.part(0)
  expect part.intervals[1] == Interval { low: 96, high: 127 }

  (limit, verdict) = each((95, Verdict.failed), (96, :undecided), (126, :undecided), (127, :passed))
  var revised = batch.limits()
  revised[1] = Limits.at_most(limit)
  expect part.check(revised).verdicts == [:passed, verdict, :passed]
  expect part.check(revised).overall() == verdict
}

test "a failing point is always decided, whatever the revised limit" {
  bytes = encode(bracket(), brackets)
  batch = open(bytes)
  limit = each(298..305)
  var revised = batch.limits()
  revised[1] = Limits.at_most(limit)
  expect batch.part(1).check(revised).verdicts[1] == if limit >= 301 { :passed } else { :failed }
}

test "a revised verdict never contradicts the measurement" (cells: List<(Point, Value, Limits)>) {
  bytes = encode(cells.map(cell => cell.0), [cells.map(cell => Int(cell.1))])
  report = open(bytes).part(0).check(cells.map(cell => cell.2))
  for at, (_, measured, revised) in cells {
    expect report.verdicts[at]
      != if revised.low <= measured <= revised.high { :failed } else { :passed }
  }
}

test "a check needs limits for every point" {
  bytes = encode(bracket(), brackets)
  expect open(bytes).part(0).check([]) fails CountMismatch { points: 3, given: 0 }
}

test "points of every spread can share a batch" {
  var rng = random.new(3)
  parts = List.filled_by(20, _ => List.filled_by(236, at => rng.below(1 << (at / 4))))
  expect_kept(List.filled(236, Point(0, Limits.between(0, 0))), parts, Precision {})
}

test "failures explain themselves" {
  short = BadPart { part: 4, reason: :wrong_count(CountMismatch { points: 3, given: 2 }) }
  expect "{short}"
    == "part 4 has the wrong number of measurements: expected one for each of 3 points, but got 2"
  expect "{ReadError.damaged_part(7)}" == "part 7 is damaged"
  expect "{BadAllowance.no_such_point(3)}" == "the key point 3 isn't one of the part's points"
  expect "{BadPoint.crossed_limits(2, 1)}" == "the lower limit 2 is above the upper limit 1"
}

test "any points keep their verdicts among ordinary ones" (
  columns: List<(Point, [Value; 3])>,
  precision: Precision,
) {
  var rng = random.new(1)
  var scans = mixed_scans(130, 3, edit rng)
  for (point, measurements) in columns.first_items(5) {
    at = rng.below(130)
    scans.points[at] = point
    for index in 0..3 { scans.parts[index][at] = measurements[index] }
  }

  expect_kept(scans.points, scans.parts, precision)
}

test "parts stay in order from one wave to the next, in either format" {
  var rng = random.new(1)
  scans = mixed_scans(each(3, 64), 2 * parts_per_wave + 1, edit rng)
  expect_kept(scans.points, scans.parts, Precision {})
}

test "the first part that can't be stored is named in a large batch too" {
  var rng = random.new(1)
  var scans = mixed_scans(70, 9, edit rng)
  scans.points[20] = Point(0, Limits.between(-90_000, 90_000))
  (at, wild) = (each(0, 20, 69), each(Int.min_value(), limits.max_value + 1, Int.max_value()))
  for edit part in scans.parts[5..each(6, 9)] { part[at] = wild }
  if each(false, true) { scans.parts[7].clear() }
  expect encode(scans.points, scans.parts) fails BadPart { part: 5, reason: :out_of_range_at(_) }

  scans.parts[2].push(0)
  expect encode(scans.points, scans.parts) fails BadPart { part: 2, reason: :wrong_count(_) }
}

// ## Allowances

// A part whose points get these verdicts against ±500.
fn part_with(wanted: [Verdict]) -> Part {
  Part {
    intervals: wanted.map(verdict => match verdict {
      :passed => Interval { low: 0, high: 9 }
      :failed => Interval { low: 501, high: 501 }
      :undecided => Interval { low: 500, high: 501 }
      :missed => limits.whole_range
    }),
  }
}

test "a part gets the first verdict that applies" (
  cells: List<(Verdict, Bool, Bool)>,
  allowed: u8,
) {
  var revised = List<Limits>(), allowance = Allowance { missed: allowed % 3 }
  var missed = 0, counted = 0, key_is_missed = false, is_failed = false, is_undecided = false
  for at, (verdict, has_limits, is_key) in cells {
    revised.push(if has_limits { Limits.between(-500, 500) } else { no_limits() })
    if is_key { allowance.key_points.push(at) }
    missed += Int(verdict == :missed)
    counted += Int(verdict == :missed and has_limits)
    key_is_missed = key_is_missed or verdict == :missed and is_key
    is_failed = is_failed or verdict == :failed and has_limits
    is_undecided = is_undecided or verdict == :undecided and has_limits
  }

  rules = [
    (is_failed, Verdict.failed),
    (key_is_missed or counted > allowance.missed or 0 < missed == cells.size, Verdict.missed),
    (is_undecided, Verdict.undecided),
  ]
  report = part_with(cells.map(cell => cell.0)).check(revised)
  expect report.overall_allowing(allowance) == (rules.first_where(rule => rule.0)?.1 else :passed)
  expect report.overall() == report.overall_allowing(Allowance {})
}

test "an impossible allowance is refused, even for a part that fails" {
  report = part_with([each(Verdict.all), :missed]).check(List.filled(2, Limits.between(-500, 500)))
  expect report.overall_allowing(Allowance { missed: -1 }) fails :negative_count(-1)
  at = each(-1, 2, Int.max_value())
  expect report.overall_allowing(Allowance { key_points: [1, at] }) fails :no_such_point(_)
}

test "naming a key point twice is harmless" {
  report = part_with([:passed, :missed]).check(List.filled(2, Limits.between(-500, 500)))
  expect report.overall_allowing(Allowance { missed: 1, key_points: [0, 0] }) == :passed
  expect report.overall_allowing(Allowance { missed: 9, key_points: [1, 1] }) == :missed
}

// ## Holes

test "a scan with holes reads as the complete one does, apart from them" (seed: u32) {
  var rng = random.new(seed)
  scans = mixed_scans(rng.below(200), rng.below(1 << rng.below(9)), edit rng)
  precision = Precision { middle: rng.between(1, 4 << rng.below(8)), edge: rng.between(1, 600) }
  parts = with_random_holes(scans, edit rng)
  var expected = read_all(encode(scans.points, scans.parts, precision))
  for index, part in parts {
    for at, reading in part {
      expect not expected[index][at].is_missed()
      if reading is none { expected[index][at] = limits.whole_range }
    }
  }

  bytes = encode_with_holes(scans.points, parts, precision)
  expect read_all(bytes) == expected and open(bytes).points() == scans.points
  expect (bytes[3] > 4) == parts.any(part => part.has(none))

  given = Readings.with_holes(scans.points, parts)
  in_1 = writer.in_format_1(given, precision)
  expect read_all(in_1) == expected
  expect open(bytes).usual_deviations() == open(in_1).usual_deviations()
}

test "a batch with nothing missed has the same bytes however it's handed over" (seed: u32) {
  var rng = random.new(seed)
  scans = if rng.chance(0.5) {
    awkward_scans(edit rng)
  } else {
    mixed_scans(rng.below(200), rng.below(1 << rng.below(9)), edit rng)
  }

  parts = supplier.with_misses(scans.parts, :nothing)
  expect encode_with_holes(scans.points, parts) == encode(scans.points, scans.parts)
}

test "holes don't have a batch written twice if format 1 is nearly a fifth smaller" {
  set_time_limit(120s)
  var rng = random.new(each(0..4))
  parts = List.filled_by(900, index => {
    List<Int?>.filled_by(640, at => {
      fault = if at < 192 and index % 5 == 0 { 300 } else { 0 }
      if at < 192 and index % 3 != 0 { none } else { fault + noise(20, edit rng) }
    })
  })

  points = points_of_500(640)
  given = Readings.with_holes(points, parts)
  in_2 = choice.try_format_2(given, Precision {}) else panic("it was turned down")
  expect not Rival.of(in_2, given).may_be_beaten(in_2, given)
}

test "a batch may miss every reading" {
  (points, part_count) = (bracket().repeat(each(1, 30)), each(1, 70))
  bytes = encode_with_holes(points, List.filled(part_count, List<Int?>.filled(points.size, none)))
  expect read_all(bytes) == List.filled(part_count, List.filled(points.size, limits.whole_range))
  expect open(bytes).usual_deviations() == List.filled(points.size, 0)
}

test "a batch with no parts has nothing missed" {
  points = List.filled(each(0, 1, 64), Point(600, Limits.between(-500, 500)))
  expect encode_with_holes(points, []) == encode(points, [])
}

test "the first part that can't be stored is named among holes too" {
  var rng = random.new(1)
  scans = mixed_scans(each(9, 70), each(9, 100), edit rng)
  var parts = supplier.with_misses(scans.parts, :fixed_clamp)
  parts[5][each(0, scans.points.size / 5)] = each(Int.min_value(), limits.max_value + 1)
  if each(false, true) { parts[7].clear() }
  expect encode_with_holes(scans.points, parts) fails BadPart {
    part: 5,
    reason: :out_of_range_at(_),
  }

  parts[2].push(none)
  expect encode_with_holes(scans.points, parts) fails BadPart { part: 2, reason: :wrong_count(_) }
}

// ## Joins

test "a joined batch reads as its parts would if they were stored at once" (seed: u32) {
  var rng = random.new(seed)
  scans = mixed_scans(rng.below(200), rng.below(1 << rng.below(9)), edit rng)
  precision = Precision { middle: rng.between(1, 4 << rng.below(8)), edge: rng.between(1, 600) }
  (parts, cut) = (with_random_holes(scans, edit rng), rng.below(scans.parts.size + 1))
  at_once = encode_with_holes(scans.points, parts, precision)
  joined = join(
    encode_with_holes(scans.points, parts[..cut], precision),
    writer.in_format_1(Readings.with_holes(scans.points, parts[cut..]), precision),
  )

  expect read_all(joined) == read_all(at_once) and open(joined).points() == scans.points
  expect (joined[3] > 4) == parts.any(part => part.has(none))
  (found, expected) = (open(joined).usual_deviations(), open(at_once).usual_deviations())
  for at, point in scans.points {
    expect (found[at] - expected[at]).abs() <= point.tolerance() / precision.middle
  }
}

test "any measurements read the same after a join" (
  columns: List<(Point, [Value?; 3])>,
  precision: Precision,
) {
  points = columns.map(column => column.0)
  parts =
    List.filled_by(3, index => columns.map(column => column.1[index].map(value => Int(value))))
  [first, second, at_once] = [parts[..1], parts[1..], parts[..]].map(some_parts => {
    encode_with_holes(points, some_parts, precision)
  }) else panic("there are three batches")

  expect read_all(join(first, second)) == read_all(at_once)
}

test "another precision is refused just when the plain version divides an interval" {
  precisions = [(16, 256), (64, 1024), (4, 1000), (16, 16), (1, 1), (1000, 1000)]
  (ours, theirs) = (precisions[each(0..6)], precisions[each(0..6)])
  points = [Point(0, Limits.between(-300, 307))]
  first = encode(points, [], Precision { middle: ours.0, edge: ours.1 })
  our_bins = plain.passing_bins(-300, 307, ours.0, ours.1)
  their_bins = plain.passing_bins(-300, 307, theirs.0, theirs.1)
  for measured in -302..310 {
    second = encode(points, [[measured]], Precision { middle: theirs.0, edge: theirs.1 })
    (before, after) = (plain.rounded(their_bins, measured), plain.rounded(our_bins, measured))
    if after.0 <= before.0 and before.1 <= after.1 {
      expect read_all(join(first, second)) == [[Interval { low: after.0, high: after.1 }]]
    } else {
      expect join(first, second) fails :divided_reading(Place { part: 0, point: 0 })
    }
  }
}

test "any flipped bit in either batch stops a join" {
  sound = stored_with_holes(each(Format.all))
  var bytes = copy sound
  for bit in 0..8 * bytes.size {
    bytes[bit / 8] ^= u8(1) << (bit % 8)
    expect join(bytes, sound) fails :unreadable(:first, _)
    expect join(sound, bytes) fails :unreadable(:second, _)
    bytes[bit / 8] ^= u8(1) << (bit % 8)
  }
}

test "a forged batch whose intervals aren't its own bins is refused, and not widened" {
  points = List.filled(64, Point(0, Limits.at_least(-500)))
  parts = List.filled(1, List.filled(64, 0))
  sound = choice.layout_unless_wasteful(Readings.of(points, parts), Precision {})
    else panic("it suits format 2")

  // This has no upper limit, so the room above it only sets the width of its bins.
  var blocks = copy sound.blocks
  blocks[0].above[0] = 0
  forged = Layout.of(sound.precision, 64, blocks, []) else panic("the block is possible")
  rows = format_2_rows.encode(forged, Readings.of(points, parts), 0, 1) else panic("0 is in range")
  bytes = assemble(:format_2, forged.header_bytes([rows[0].size()]), [rows[0].coded])

  expect open(bytes).points() == points and read_all(bytes) != read_all(encode(points, parts))
  expect join(bytes, bytes) fails :unreadable(:first, :damaged_part(0))
}

fn joined_by_fives(scans: Scans) -> List<u8> {
  var joined = encode(scans.points, [])
  for five in scans.parts.chunks(5) { joined = join(joined, encode(scans.points, five)) }
  joined
}

test "an awkward batch takes about the same space if it's joined from small ones" {
  var rng = random.new(each(0..100))
  scans = awkward_scans(edit rng)
  expect 100 * joined_by_fives(scans).size <= 105 * encode(scans.points, scans.parts).size
}
