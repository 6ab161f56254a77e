// The rules in NOTES.md for a join, stated of the calls that a user makes. Unless they say how the
// two batches were written, they hold for any bytes, and so for every version.

part of partscan

// The result opens, with the points of both, the first's precision and as many parts as both.
// This and the next two are rule 12.
pub proof fn joined_batch_opens(first: [u8], second: [u8]) {
  claim if join(first, second) returns bytes {
    open(bytes).points() == open(first).points()
      and open(bytes).points() == open(second).points()
      and open(bytes).reader.precision() == open(first).reader.precision()
      and open(bytes).part_count() == open(first).part_count() + open(second).part_count()
  }

  if join(first, second) returns bytes {
    (points, precision) = (open(first).points(), open(first).reader.precision())
    parts = joined_parts(open(first), open(second), points, precision)
    held_batch_opens(bytes, Readings.with_holes(points, parts), precision)
  }
}

// The first batch's parts come first, and read exactly as they did, with their holes.
pub proof fn first_parts_read_the_same(first: [u8], second: [u8], index: Size) {
  claim if join(first, second) returns bytes and index < open(first).part_count() {
    open(bytes).part(index).intervals == open(first).part(index).intervals
  }

  if join(first, second) succeeds and index < open(first).part_count() {
    (points, precision) = (open(first).points(), open(first).reader.precision())
    parts = joined_parts(open(first), open(second), points, precision)
    prove open(first).has_bins(index, points, precision)
    before = open(first).part(index).intervals
    prove are_guesses(parts[index], before)
    guessed_part_reads(points, parts, precision, index, before)
  }
}

// The second's come next. A reading is missed just when it was. Any other reads as its measurement
// would at the first's precision, and keeps rules 1, 2, 3 and 5, wherever in its interval that was.
pub proof fn second_parts_follow(first: [u8], second: [u8], index: Size, at: Size, measured: Int) {
  claim if join(first, second) returns bytes
      and index < open(second).part_count()
      and at < open(second).points().size {
    (point, precision) = (open(first).points()[at], open(first).reader.precision())
    before = open(second).part(index).intervals
    after = open(bytes).part(open(first).part_count() + index).intervals
    after.size == before.size
      and after[at].is_missed() == before[at].is_missed()
      and if not before[at].is_missed() and before[at].contains(measured) {
        is_reading(after[at], measured, point, precision)
      }
  }

  if join(first, second) succeeds
      and index < open(second).part_count()
      and at < open(second).points().size {
    (points, precision) = (open(first).points(), open(first).reader.precision())
    parts = joined_parts(open(first), open(second), points, precision)
    prove open(second).fits_bins(index, points, precision)
    (before, moved) = (open(second).part(index).intervals, open(first).part_count() + index)
    prove are_guesses(parts[moved], before)
    guessed_part_reads(points, parts, precision, moved, before)
    if not before[at].is_missed() and before[at].contains(measured) {
      bins.holding_is_rounding(points[at], precision, before[at], measured)
      bins.rounding_keeps_verdicts(points[at], precision, measured)
    }
  }
}

// The result is what `encode_with_holes` writes for some parts, so all of hole_promises.stet holds
// of it, and it can be joined again.
pub proof fn joined_batch_is_ordinary(first: [u8], second: [u8]) {
  claim if join(first, second) returns bytes {
    any parts: List<List<Int?>> {
      encode_with_holes(open(first).points(), parts, open(first).reader.precision()) returns same
        and same == bytes
    }
  }
}

// Two batches with the same points and precision are never refused, whichever call wrote each.
pub proof fn complete_batches_are_joined(
  points: [Point],
  ours: [List<Int>],
  theirs: [List<Int>],
  precision: Precision,
) {
  claim if encode(points, ours, precision) returns first
      and encode(points, theirs, precision) returns second {
    not (join(first, second) fails _)
  }

  if encode(points, ours, precision) returns first
      and encode(points, theirs, precision) returns second {
    (front, back) = (Readings.of(points, ours), Readings.of(points, theirs))
    held_batches_are_joined(first, second, front, back, precision)
  }
}

pub proof fn holed_batches_are_joined(
  points: [Point],
  ours: [List<Int?>],
  theirs: [List<Int?>],
  precision: Precision,
) {
  claim if encode_with_holes(points, ours, precision) returns first
      and encode_with_holes(points, theirs, precision) returns second {
    not (join(first, second) fails _)
  }

  if encode_with_holes(points, ours, precision) returns first
      and encode_with_holes(points, theirs, precision) returns second {
    (front, back) = (Readings.with_holes(points, ours), Readings.with_holes(points, theirs))
    held_batches_are_joined(first, second, front, back, precision)
  }
}

pub proof fn one_of_each_is_joined(
  points: [Point],
  complete: [List<Int>],
  holed: [List<Int?>],
  precision: Precision,
  is_holed_first: Bool,
) {
  claim if encode(points, complete, precision) returns one
      and encode_with_holes(points, holed, precision) returns other {
    if is_holed_first { not (join(other, one) fails _) } else { not (join(one, other) fails _) }
  }

  if encode(points, complete, precision) returns one
      and encode_with_holes(points, holed, precision) returns other {
    (plain, with_holes) = (Readings.of(points, complete), Readings.with_holes(points, holed))
    if is_holed_first {
      held_batches_are_joined(other, one, with_holes, plain, precision)
    } else {
      // It's the same lemma in either order.
      held_batches_are_joined(one, other, plain, with_holes, precision)
    }
  }
}
