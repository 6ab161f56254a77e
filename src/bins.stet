// The uneven rounding of one point's measurements.
//
// Every value belongs to one bin, and the bins are numbered in order, from 0 at the lower limit.
// They're laid out inward from each limit, so there's an edge exactly on both. Outside the limits,
// each value has a bin to itself, which is how failing measurements are stored exactly.
//
//          low                                            split                high
//     ......|||||||| | | | |   |   |   |   |   |   |   |  |   |   | | | | ||||||||......
//
// Widths are powers of two, so going between a value and its bin takes no search or division.

part bins_proofs

import ./limits { Distance, Interval, Limits, Point, Value, Verdict, max_value, min_value }

pub type Divisions = Int where it >= 1

// How finely to round, as fractions of each point's tolerance. No bin is wider than 1/middle of
// it, and those that touch a limit are no wider than 1/edge. A bin always holds at least one value.
pub data Precision { middle: Divisions = 16, edge: Divisions = 256 }

pub type BinNumber = Int where 2 * min_value <= it <= 2 * max_value

// The base-2 logarithm of a bin's width.
type Shift = Int where 0 <= it <= 60

// The bins that lead inward from a limit, each of which is a rung. Eight have the finest width,
// and then the width doubles after every four, until it's the coarsest. So past the first eight,
// no bin is wider than a quarter of its distance from the limit.
pub data Ladder { finest: Shift, coarsest: Shift } where finest <= coarsest

pub inline fn Ladder.shift_at(self, distance: Distance) -> Shift {
  (u64(distance).bit_width() - 3).clamp(@finest, @coarsest)
}

pub inline fn Ladder.rung_at(self, distance: Distance) -> Distance {
  claim result <= distance

  shift = @shift_at(distance)
  4 * (shift - @finest) + (distance >> shift)
}

pub inline fn Ladder.shift_of(self, rung: Distance) -> Shift {
  (@finest + (rung >> 2) - 1).clamp(@finest, @coarsest)
}

// Returns the first and last distances that a rung covers.
inline fn Ladder.span(self, rung: Distance) -> (Int, Int) {
  shift = @shift_of(rung)
  first = (rung - 4 * (shift - @finest)) << shift
  (first, first + (1 << shift) - 1)
}

// Returns the widest bin that fits in `room`, or one of a single value if there's no room.
fn widest_within(room: Distance) -> Shift {
  claim 1 << result <= max(room, 1) < 2 << result

  max(u64(room).bit_width() - 1, 0)
}

pub fn Ladder.new(tolerance: Distance, precision: Precision) -> Ladder {
  coarsest = widest_within(tolerance / precision.middle)
  Ladder { finest: min(widest_within(tolerance / precision.edge), coarsest), coarsest }
}

pub type Bins {
  limits: Limits,
  ladder: Ladder,
  split: Value,  // The last value on the lower limit's ladder. Both ladders are cut off here.
  split_bin: Distance,  // The number of the bin that holds `split`.
  top_bin: Distance,  // The number of the bin that holds the upper limit.
}
  claim @is_laid_out()

pub fn Bins.new(point: Point, precision: Precision) -> Bins {
  claim never panics
  claim result.limits == point.limits and result.ladder == Ladder(point.tolerance(), precision)
  claim 1 << result.ladder.coarsest <= max(point.tolerance() / precision.middle, 1)
  claim 1 << result.ladder.finest <= max(point.tolerance() / precision.edge, 1)

  (low, high) = (point.limits.low, point.limits.high)
  ladder = Ladder(point.tolerance(), precision)

  // A sliver is left where the ladders meet. That would waste bits in the middle, where most
  // measurements are, so they meet as soon as the upper one has reached its full width.
  split = max(low + (high - low) / 2, high - (4 << ladder.coarsest))
  split_bin = ladder.rung_at(split - low)
  upper_rungs = if split < high { ladder.rung_at(high - split - 1) + 1 } else { 0 }
  Bins { limits: point.limits, ladder, split, split_bin, top_bin: split_bin + upper_rungs }
}

pub inline fn Bins.number_of(self, value: Value) -> BinNumber {
  claim never panics

  (low, high) = (@limits.low, @limits.high)
  if value < low { return value - low }
  if value > high { return @top_bin + (value - high) }
  if value <= @split {
    @ladder.rung_at(value - low)
  } else {
    @top_bin - @ladder.rung_at(high - value)
  }
}

// Returns the values in a bin, or none if there's no such bin.
pub inline fn Bins.interval(self, number: BinNumber) -> Interval? {
  claim never panics

  (low, high) = (@limits.low, @limits.high)
  if number < 0 { return exactly(low + number) }
  if number > @top_bin { return exactly(high + (number - @top_bin)) }
  if number <= @split_bin {
    proof rung_starts_in_reach(@ladder, number, @split - low)
    (near, far) = @ladder.span(number)
    Interval { low: low + near, high: min(low + far, @split) }
  } else {
    proof rung_starts_in_reach(@ladder, @top_bin - number, high - @split - 1)
    (near, far) = @ladder.span(@top_bin - number)
    Interval { low: max(high - far, @split + 1), high: high - near }
  }
}

// Returns the bin that holds all of an interval, or none if an edge between two bins divides it.
pub inline fn Bins.holding(self, interval: Interval) -> Interval? {
  bin = try @interval(@number_of(interval.low))
  if interval.high <= bin.high { bin } else { none }
}

inline fn exactly(number: Int) -> Interval? {
  value = try Value.of(number)
  Interval { low: value, high: value }
}
