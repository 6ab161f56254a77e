// The words in which claims describe a join, and the lemmas behind join_promises.stet.

part of partscan

// It was missed, or it's one of these bins.
spec fn is_bin(interval: Interval, point_bins: Bins) -> Bool {
  interval.is_missed() or point_bins.holding(interval) == interval
}

// It was missed, or it's inside one of these bins.
spec fn fits(interval: Interval, point_bins: Bins) -> Bool {
  interval.is_missed() or point_bins.holding(interval) is not none
}

spec fn are_all_bins(intervals: [Interval], points: [Point], precision: Precision) -> Bool {
  intervals.size == points.size
    and every at in 0..points.size { is_bin(intervals[at], Bins(points[at], precision)) }
}

spec fn all_fit(intervals: [Interval], points: [Point], precision: Precision) -> Bool {
  intervals.size == points.size
    and every at in 0..points.size { fits(intervals[at], Bins(points[at], precision)) }
}

spec fn is_divided_at(
  intervals: [Interval],
  at: Size,
  points: [Point],
  precision: Precision,
) -> Bool {
  at < min(intervals.size, points.size) and not fits(intervals[at], Bins(points[at], precision))
}

spec fn Batch.has_bins(self, index: Size, points: [Point], precision: Precision) -> Bool {
  @part(index) returns part and are_all_bins(part.intervals, points, precision)
}

spec fn Batch.fits_bins(self, index: Size, points: [Point], precision: Precision) -> Bool {
  @part(index) returns part and all_fit(part.intervals, points, precision)
}

spec fn Batch.reads_before(self, end: Size) -> Bool {
  every index in 0..end { @part(index) succeeds }
}

// These stand for the batch's first parts.
spec fn Batch.is_guessed_by(self, parts: [List<Int?>], points: [Point]) -> Bool {
  parts.size <= @part_count() and every index in 0..parts.size {
    @part(index) returns part
      and part.intervals.size == points.size
      and are_guesses(parts[index], part.intervals)
  }
}

spec fn are_guesses(part: [Int?], intervals: [Interval]) -> Bool {
  part.size == intervals.size and every at in 0..part.size {
    if part[at] is some(guessed) {
      not intervals[at].is_missed() and intervals[at].low <= guessed <= intervals[at].high
    } else {
      intervals[at].is_missed()
    }
  }
}

spec fn first_differ_at(first: [Point], second: [Point], at: Size) -> Bool {
  at < first.size == second.size
    and first[at] != second[at]
    and every earlier in 0..at { first[earlier] == second[earlier] }
}

// Each guess reads back as the bin that holds the interval that it came from.
proof fn guessed_part_reads(
  points: [Point],
  parts: [List<Int?>],
  precision: Precision,
  index: Size,
  before: [Interval],
) {
  require index < parts.size, before.size == points.size, are_guesses(parts[index], before)
  require every at in 0..points.size { fits(before[at], Bins(points[at], precision)) }

  claim if encode_with_holes(points, parts, precision) returns bytes {
    after = open(bytes).part(index).intervals
    after.size == points.size and every at in 0..points.size {
      is_widened(after[at], before[at], Bins(points[at], precision))
    }
  }

  if encode_with_holes(points, parts, precision) returns bytes {
    held_batch_opens(bytes, Readings.with_holes(points, parts), precision)
    kept_part_is_rounded(
      bytes,
      index,
      scan_of(Readings.with_holes(points, parts), precision, index),
    )
    after = open(bytes).part(index).intervals
    prove every at in 0..points.size {
      is_widened(after[at], before[at], Bins(points[at], precision))
    } by {
      readings_read_back(points, parts, precision, index, at)
      if parts[index][at] is some(guessed) {
        bins.holding_is_rounding(points[at], precision, before[at], guessed)
      }
    }
  }
}

spec fn is_widened(after: Interval, before: Interval, point_bins: Bins) -> Bool {
  after.is_missed() == before.is_missed()
    and (before.is_missed() or point_bins.holding(before) == after)
}

// Each of its parts is intact, and is some scan's row, as all that an encoder writes are.
spec fn Batch.is_genuine(self) -> Bool {
  every index in 0..@part_count() { @has_scan(index) }
}

spec fn Batch.has_scan(self, index: Size) -> Bool {
  any plan: Plan {
    any scan: Scan { @keeps(index, plan, scan) }
  }
}

spec fn Batch.keeps(self, index: Size, plan: Plan, scan: Scan) -> Bool {
  plan.is_sound()
    and @reader.follows(plan)
    and @is_intact(index)
    and scan.is_in(plan, @parts[index].row, @catalog.sizes[index])
}

proof fn genuine_part_has_bins(batch: Batch, index: Size) {
  spec points = batch.reader.points()
  spec precision = batch.reader.precision()
  claim if batch.has_scan(index) { are_all_bins(batch.part(index).intervals, points, precision) }

  if batch.part(index) returns part {
    prove every scan: Scan {
      if scan.reads_as(part.intervals) { are_all_bins(part.intervals, scan.points, scan.precision) }
    } by {
      scan_has_bins(scan, part.intervals)
    }
  }
}

proof fn scan_has_bins(scan: Scan, intervals: [Interval]) {
  require scan.reads_as(intervals)

  claim are_all_bins(intervals, scan.points, scan.precision)

  prove every at in 0..intervals.size {
    is_bin(intervals[at], Bins(scan.points[at], scan.precision))
  } by {
    if scan.readings[at] is some(measured) {
      bins.bin_holds_itself(scan.points[at], scan.precision, measured)
    }
  }
}

proof fn held_batch_is_genuine(bytes: [u8], given: Readings, precision: Precision) {
  require holds(bytes, given, precision)

  claim if open(bytes) returns batch { batch.is_genuine() }

  if open(bytes) returns batch {
    prove every written: Written {
      if written.is_in(bytes, given, precision) { batch.is_genuine() }
    } by {
      prove batch.is_opened_from(bytes, written)
      prove every index in 0..batch.part_count() { batch.has_scan(index) } by {
        prove batch.keeps(index, written.plan, scan_of(given, precision, index))
      }
    }
  }
}

proof fn held_batches_are_joined(
  first: [u8],
  second: [u8],
  ours: Readings,
  theirs: Readings,
  precision: Precision,
) {
  require holds(first, ours, precision), holds(second, theirs, precision)
  require ours.points == theirs.points

  claim not (join(first, second) fails _)

  // Both open with the same points and precision, and have only parts that an encoder wrote.
  held_batch_opens(first, ours, precision)
  held_batch_opens(second, theirs, precision)
  held_batch_is_genuine(first, ours, precision)
  held_batch_is_genuine(second, theirs, precision)
}
