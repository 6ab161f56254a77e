// Joins two stored batches into one.
//
// The measurements are gone, so each is replaced by a guess from within its interval, and those are
// encoded as any scans are. That's only sound if all of the interval is in one bin of the new
// batch, since any of its values may be the one that was measured.

part of partscan

// One of the two batches that `join` is given.
pub type Side = first | second

// The positions of a part in its own batch, and of a point, from 0.
pub data Place { part: Size, point: Size }

pub type JoinError =
  | unreadable(Side, ReadError)
  | point_counts_differ(Size, Size)
  | points_differ_at(Size)
  // The second batch has another precision, and an interval that's in none of the first's bins.
  | divided_reading(Place)

pub JoinError is Shown {
  fn text(self) -> Text {
    match self {
      :unreadable(side, reason) => "the {side.name} batch can't be read: {reason}"
      :point_counts_differ(first, second) =>
        "the first batch has {first} points, and the second has {second}"
      :points_differ_at(at) => "the batches have different design values or limits at point {at}"
      :divided_reading(Place { part, point }) =>
        "the second batch has another precision, and its part {part}'s reading of point {point} "
          + "doesn't fit in one of the first's bins"
    }
  }
}

// Returns a batch that has the first's parts and then the second's, at the first's precision.
pub fn join(first: [u8], second: [u8]) -> List<u8> fails JoinError {
  // src/join_promises.stet says what it returns. It only refuses for a reason that's true.
  claim if fails :unreadable(side, reason) {
    bytes = if side == :first { first } else { second }
    if open(bytes) fails error {
      error == reason
    } else {
      batch = open(bytes)
      reason is :damaged_part(index)
        and index < batch.part_count()
        and batch.reads_before(index)
        and (batch.part(index) fails _
          or side == :first
            and not are_all_bins(
              batch.part(index).intervals,
              batch.points(),
              batch.reader.precision(),
            ))
    }
  }

  claim if fails :point_counts_differ(ours, theirs) {
    ours != theirs and ours == open(first).points().size and theirs == open(second).points().size
  }

  claim if fails :points_differ_at(at) {
    first_differ_at(open(first).points(), open(second).points(), at)
  }

  claim if fails :divided_reading(place) {
    (points, precision) = (open(first).points(), open(first).reader.precision())
    place.part < open(second).part_count()
      and is_divided_at(open(second).part(place.part).intervals, place.point, points, precision)
  }

  front = open(first) catch reason { fail :unreadable(:first, reason) }
  back = open(second) catch reason { fail :unreadable(:second, reason) }
  (points, precision) = (front.points(), front.reader.precision())
  compare_points(points, back.points())

  parts = joined_parts(front, back, points, precision)
  encode_with_holes(points, parts, precision) catch _ { never }
}

fn compare_points(first: [Point], second: [Point]) fails JoinError {
  claim succeeds == (first == second)
  claim if fails error {
    match error {
      :point_counts_differ(ours, theirs) =>
        ours == first.size and theirs == second.size and ours != theirs
      :points_differ_at(at) => first_differ_at(first, second, at)
      else => false
    }
  }

  if first.size != second.size { fail :point_counts_differ(first.size, second.size) }
  for at, point in first {
    if point != second[at] { fail :points_differ_at(at) }
  }
}

// Returns the parts to encode at this precision.
fn joined_parts(
  front: Batch,
  back: Batch,
  points: [Point],
  precision: Precision,
) -> List<List<Int?>> fails JoinError {
  proved require points.size == front.reader.points().size == back.reader.points().size

  spec count = front.part_count()
  claim if succeeds {
    result.size == count + back.part_count()
      and front.is_guessed_by(result[..count], points)
      and back.is_guessed_by(result[count..], points)
      and (every index in 0..count { front.has_bins(index, points, precision) })
      and every index in 0..back.part_count() { back.fits_bins(index, points, precision) }
  }

  claim if succeeds {
    every part in result { limits.can_store_with_holes(part, points.size) }
  }

  spec are_alike = front.reader.points() == points
    and back.reader.points() == points
    and front.reader.precision() == precision
    and back.reader.precision() == precision
  claim if are_alike and front.is_genuine() and back.is_genuine() { succeeds }
  claim if fails error {
    match error {
      :unreadable(:first, :damaged_part(index)) => index < count
        and front.reads_before(index)
        and (front.part(index) fails _
          or not are_all_bins(front.part(index).intervals, points, precision))
      :unreadable(:second, :damaged_part(index)) =>
        index < back.part_count() and back.reads_before(index) and back.part(index) fails _
      :divided_reading(place) => place.part < back.part_count()
        and is_divided_at(back.part(place.part).intervals, place.point, points, precision)
      else => false
    }
  }

  grid = points.map(point => Bins(point, precision))
  var parts = List<List<Int?>>()
  for index in 0..front.part_count() {
    invariant parts.size == index and front.is_guessed_by(parts, points)
    invariant every done in 0..index { front.has_bins(done, points, precision) }

    proof genuine_part_has_bins(front, index)
    part = front.part(index) catch reason { fail :unreadable(:first, reason) }

    // Only a forged batch has an interval that isn't one of its own bins, and it would be widened.
    if not are_bins(part.intervals, grid) { fail :unreadable(:first, :damaged_part(index)) }
    parts.push(guesses(part.intervals, points))
  }

  // Damage is reported even if it comes after a divided reading.
  var divided: Place? = none
  for index in 0..back.part_count() {
    invariant parts.size == count + index and front.is_guessed_by(parts[..count], points)

    // The second's parts go after the first's.
    invariant back.is_guessed_by(parts[count..], points)
    invariant if divided is some(place) {
      place.part < back.part_count()
        and is_divided_at(back.part(place.part).intervals, place.point, points, precision)
    } else {
      every done in 0..index { back.fits_bins(done, points, precision) }
    }

    invariant if are_alike and back.is_genuine() { divided is none }

    proof genuine_part_has_bins(back, index)
    part = back.part(index) catch reason { fail :unreadable(:second, reason) }
    if divided is none and first_divided(part.intervals, grid) is some(point) {
      divided = Place { part: index, point }
    }

    parts.push(guesses(part.intervals, points))
  }

  if divided is some(place) { fail :divided_reading(place) }
  parts
}

fn are_bins(intervals: [Interval], grid: [Bins]) -> Bool {
  proved require intervals.size == grid.size

  claim result == every at in 0..grid.size { is_bin(intervals[at], grid[at]) }

  for at, interval in intervals {
    if not interval.is_missed() and grid[at].holding(interval) != interval { return false }
  }

  true
}

// Returns the first point that was measured, and whose interval is in none of its bins.
fn first_divided(intervals: [Interval], grid: [Bins]) -> Size? {
  proved require intervals.size == grid.size

  claim if result is some(at) { at < grid.size and not fits(intervals[at], grid[at]) }
  claim every at in 0..(result else grid.size) { fits(intervals[at], grid[at]) }

  for at, interval in intervals {
    if not interval.is_missed() and grid[at].holding(interval) is none { return at }
  }

  none
}

fn guesses(intervals: [Interval], points: [Point]) -> List<Int?> {
  proved require intervals.size == points.size

  claim are_guesses(result, intervals) and limits.can_store_with_holes(result, points.size)

  List.filled_by(points.size, at => guess(intervals[at], points[at].design))
}

// Any value in the interval would read back the same, but usual deviations are learned from these.
// With midpoints alone, a point that stays on its design value would seem to be up to half a bin
// off, and a batch of those could be a third larger.
inline fn guess(interval: Interval, design: Value) -> Int? {
  if interval.is_missed() { return none }
  if interval.contains(design) { design } else { interval.low + (interval.high - interval.low) / 2 }
}
