// What promises.stet says of `encode`, for scans that may have holes, and rules 10 and 11.

part of partscan

// What was written opens, with the same points, limits and number of parts.
pub proof fn holed_points_read_back(points: [Point], parts: [List<Int?>], precision: Precision) {
  claim if encode_with_holes(points, parts, precision) returns bytes {
    open(bytes).points() == points
      and open(bytes).limits() == points.map(point => point.limits)
      and open(bytes).part_count() == parts.size
  }

  if encode_with_holes(points, parts, precision) returns bytes {
    held_batch_opens(bytes, Readings.with_holes(points, parts), precision)
  }
}

// Every part can be read. A reading comes back as missed just when it was, and then has no value.
// Any other keeps rules 1, 2, 3 and 5.
pub proof fn readings_read_back(
  points: [Point],
  parts: [List<Int?>],
  precision: Precision,
  index: Size,
  at: Size,
) {
  require index < parts.size, at < points.size
  claim if encode_with_holes(points, parts, precision) returns bytes {
    parts[index].size == points.size
      and open(bytes).part(index).intervals.size == points.size
      and is_reading(open(bytes).part(index).intervals[at], parts[index][at], points[at], precision)
  }

  if encode_with_holes(points, parts, precision) returns bytes {
    given = Readings.with_holes(points, parts)
    held_part_reads(bytes, given, precision, index, at)
    if at < parts[index].size and parts[index][at] is some(measured) and limits.is_value(measured) {
      bins.rounding_keeps_verdicts(points[at], precision, measured)
    }
  }
}

spec fn is_reading(interval: Interval, reading: Int?, point: Point, precision: Precision) -> Bool {
  measured = reading else return interval.is_missed() and interval.exact() is none
  not interval.is_missed()
    and bins.is_faithful(interval, measured, point, precision)
    and limits.is_value(measured)
    and bins.rounded(point, precision, measured) == interval
}

// A measurement gets the interval that it would in any complete batch.
pub proof fn holes_change_no_interval(
  points: [Point],
  parts: [List<Int?>],
  complete: [List<Int>],
  precision: Precision,
  index: Size,
  at: Size,
) {
  require index < min(parts.size, complete.size), at < points.size
  claim if encode_with_holes(points, parts, precision) returns bytes
      and encode(points, complete, precision) returns other
      and at < min(parts[index].size, complete[index].size)
      and parts[index][at] == complete[index][at] {
    open(bytes).part(index).intervals[at] == open(other).part(index).intervals[at]
  }

  readings_read_back(points, parts, precision, index, at)
  if encode(points, complete, precision) returns other {
    held_part_reads(other, Readings.of(points, complete), precision, index, at)
  }
}

// Against any limits, a missed point is missed, and no other is. A measured one never gets a pass
// or a fail that its measurement wouldn't, and against its own limits it's never undecided.
pub proof fn holed_verdicts_are_true(
  points: [Point],
  parts: [List<Int?>],
  precision: Precision,
  index: Size,
  revised: [Limits],
  at: Size,
) {
  require index < parts.size, at < points.size, revised.size == points.size
  claim if encode_with_holes(points, parts, precision) returns bytes {
    verdict = open(bytes).part(index).check(revised).verdicts[at]
    if parts[index][at] is some(measured) {
      passes = revised[at].low <= measured <= revised[at].high
      verdict == (if passes { Verdict.passed } else { Verdict.failed })
        or verdict == :undecided and revised[at] != points[at].limits
    } else {
      verdict == :missed
    }
  }

  readings_read_back(points, parts, precision, index, at)
}

// Rule 11, in terms of what was handed over. If a part passes, all that was measured is within its
// limits, something was, no key point was missed, and no more with limits than were allowed.
pub proof fn pass_is_earned(
  points: [Point],
  parts: [List<Int?>],
  precision: Precision,
  index: Size,
  revised: [Limits],
  allowance: Allowance,
) {
  require index < parts.size, revised.size == points.size
  claim if encode_with_holes(points, parts, precision) returns bytes
      and open(bytes).part(index).check(revised).overall_allowing(allowance) returns verdict
      and verdict == :passed {
    deserves_pass(parts[index], revised, allowance)
  }

  if encode_with_holes(points, parts, precision) returns bytes {
    given = Readings.with_holes(points, parts)
    part_is_kept(bytes, given, precision, index)
    kept_part_is_rounded(bytes, index, scan_of(given, precision, index))
    intervals = open(bytes).part(index).intervals
    prove every at in 0..points.size {
      is_reading(intervals[at], parts[index][at], points[at], precision)
    } by {
      readings_read_back(points, parts, precision, index, at)
    }

    misses_are_holes(intervals, parts[index], revised, points.size)
  }
}

spec fn deserves_pass(part: [Int?], revised: [Limits], allowance: Allowance) -> Bool {
  part.size == revised.size
    and (every at in 0..part.size {
      if part[at] is some(measured) { revised[at].low <= measured <= revised[at].high }
    })
    and (part.size == 0 or any reading in part { reading is not none })
    and (every at in allowance.key_points { 0 <= at < part.size and part[at] is not none })
    and holes_with_limits(part, revised, part.size) <= allowance.missed
}

// How many of the first points were missed, and have a limit.
spec fn holes_with_limits(part: [Int?], revised: [Limits], count: Int) -> Int {
  decreases count

  if not (0 < count <= min(part.size, revised.size)) { return 0 }
  has_limit =
    revised[count - 1].low > limits.min_value or revised[count - 1].high < limits.max_value
  holes_with_limits(part, revised, count - 1) + Int(part[count - 1] is none and has_limit)
}

proof fn misses_are_holes(intervals: [Interval], part: [Int?], revised: [Limits], count: Int) {
  require intervals.size == part.size
  require every at in 0..part.size { intervals[at].is_missed() == (part[at] is none) }
  decreases count
  claim verdicts.misses_in(intervals, revised, 0, count) == holes_with_limits(part, revised, count)

  if count > 0 { misses_are_holes(intervals, part, revised, count - 1) }
}

// Rule 6.
pub proof fn holed_part_outlives_the_others(
  points: [Point],
  parts: [List<Int?>],
  precision: Precision,
  index: Size,
  damaged: [u8],
) {
  require index < parts.size
  claim if encode_with_holes(points, parts, precision) returns bytes
      and share_part(bytes, damaged, open(bytes).row_sizes(), index) {
    open(damaged).part(index).intervals == open(bytes).part(index).intervals
  }

  if encode_with_holes(points, parts, precision) returns bytes
      and share_part(bytes, damaged, open(bytes).row_sizes(), index) {
    held_part_survives(bytes, Readings.with_holes(points, parts), precision, index, damaged)
  }
}

// Part of rule 7.
pub proof fn holed_wrong_length_is_refused(
  points: [Point],
  parts: [List<Int?>],
  precision: Precision,
  other: [u8],
) {
  claim if encode_with_holes(points, parts, precision) returns bytes and other.size != bytes.size {
    if other.starts_with(bytes) or bytes.starts_with(other) { open(other) fails _ }
  }

  if encode_with_holes(points, parts, precision) returns bytes and other.size != bytes.size {
    only_held_length_opens(bytes, Readings.with_holes(points, parts), precision, other)
  }
}

// A batch has version 5 or 6 if a reading was missed, and otherwise 3 or 4.
pub proof fn holes_need_a_new_version(points: [Point], parts: [List<Int?>], precision: Precision) {
  claim if encode_with_holes(points, parts, precision) returns bytes {
    if any part in parts { part.has(none) } { 5 <= bytes[3] <= 6 } else { 3 <= bytes[3] <= 4 }
  }

  if encode_with_holes(points, parts, precision) returns bytes {
    container.version_tells_of_holes(bytes, Readings.with_holes(points, parts), precision)
  }
}
