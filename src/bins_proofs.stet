// The rules of rounding, and the lemmas that prove them.

part of bins

// What a measurement should read back as, in either format.
pub spec fn rounded(point: Point, precision: Precision, measured: Value) -> Interval? {
  opaque

  bins = Bins(point, precision)
  bins.interval(bins.number_of(measured))
}

// The intervals are what a part should read back as.
pub spec fn are_rounded(
  intervals: [Interval],
  points: [Point],
  precision: Precision,
  part: [Int],
) -> Bool {
  intervals.size == points.size and part.size == points.size and every at in 0..points.size {
    limits.is_value(part[at]) and rounded(points[at], precision, part[at]) == intervals[at]
  }
}

// The interval keeps all that's promised of a measurement.
pub spec fn is_faithful(bin: Interval, measured: Int, point: Point, precision: Precision) -> Bool {
  passes = point.limits.low <= measured <= point.limits.high
  widest = max(point.tolerance() / precision.middle, 1)
  narrowest = max(point.tolerance() / precision.edge, 1)

  // It contains the measurement, and gets its verdict, so it isn't taken for a missed one.
  bin.low <= measured <= bin.high
    and bin.check(point.limits) == (if passes { Verdict.passed } else { Verdict.failed })
    // A failing measurement is exact.
    and (passes or bin.exact() == measured)
    // It's as fine as was asked for, and narrows toward the nearer limit.
    and width(bin) <= widest
    and width(bin) <= max(narrowest, margin(point.limits, measured) / 4)
    // A bin that touches a limit is as fine as `edge` asks.
    and (point.limits.low < bin.low and bin.high < point.limits.high or width(bin) <= narrowest)
    // Well inside the limits, it's more than half as wide as `middle` allows.
    and (margin(point.limits, measured) < 5 * widest or 2 * width(bin) > widest)
}

// This holds for every point, precision and measurement.
pub proof fn rounding_keeps_verdicts(point: Point, precision: Precision, measured: Value) {
  claim rounded(point, precision, measured) is some(bin)
    and is_faithful(bin, measured, point, precision)

  bin_holds_value(Bins(point, precision), measured)
  middle_bin_is_coarsest(Bins(point, precision), measured)
}

// All the values in a bin round to it.
proof fn bin_rounds_alike(point: Point, precision: Precision, measured: Value, other: Value) {
  require rounded(point, precision, measured) is some(bin) and bin.low <= other <= bin.high

  claim rounded(point, precision, other) == rounded(point, precision, measured)

  spec ladder = Ladder(point.tolerance(), precision)
  spec low = point.limits.low
  spec high = point.limits.high
  if low <= measured <= high {
    rounds_to_bin_around(point, precision, measured)
    rounds_to_bin_around(point, precision, other)
    rung_is_shared(ladder, measured - low, other - low)
    rung_is_shared(ladder, high - measured, high - other)
  }
}

proof fn rung_is_shared(ladder: Ladder, distance: Distance, other: Distance) {
  claim if ladder.floor(distance) <= other <= ladder.ceiling(distance) {
    ladder.floor(other) == ladder.floor(distance)
      and ladder.ceiling(other) == ladder.ceiling(distance)
  }

  rung_leads_back(ladder, distance)
  rung_leads_back(ladder, other)
  rungs_are_in_order(ladder, min(distance, other), max(distance, other))
}

// If a bin holds an interval, any of the interval's values rounds to it.
pub proof fn holding_is_rounding(
  point: Point,
  precision: Precision,
  interval: Interval,
  value: Value,
) {
  require interval.low <= value <= interval.high

  claim if Bins(point, precision).holding(interval) is some(bin) {
    rounded(point, precision, value) == bin
  }

  rounding_keeps_verdicts(point, precision, interval.low)
  if Bins(point, precision).holding(interval) is not none {
    bin_rounds_alike(point, precision, interval.low, value)
  }
}

// No bin holds an interval just when its two ends round to different ones.
pub proof fn division_is_real(point: Point, precision: Precision, interval: Interval) {
  claim (Bins(point, precision).holding(interval) is none)
    == (rounded(point, precision, interval.low) != rounded(point, precision, interval.high))

  rounding_keeps_verdicts(point, precision, interval.high)
  holding_is_rounding(point, precision, interval, interval.high)
}

pub proof fn bin_holds_itself(point: Point, precision: Precision, measured: Value) {
  claim rounded(point, precision, measured) is some(bin)
    and Bins(point, precision).holding(bin) == bin

  if rounded(point, precision, measured) is some(bin) {
    bin_rounds_alike(point, precision, measured, bin.low)
  }
}

// The first and last values of a passing value's bin, worked out with no bin numbers.
pub spec fn Ladder.bin_around(self, low: Int, high: Int, value: Int) -> (Int, Int) {
  require low <= value <= high, high - low <= 2 * max_value

  split = max(low + (high - low) / 2, high - (4 << @coarsest))
  if value <= split {
    (low + @floor(value - low), min(low + @ceiling(value - low), split))
  } else {
    (max(high - @ceiling(high - value), split + 1), high - @floor(high - value))
  }
}

// The first and last distances on the same rung as this one.
pub spec fn Ladder.floor(self, distance: Distance) -> Int {
  (distance >> @shift_at(distance)) << @shift_at(distance)
}

pub spec fn Ladder.ceiling(self, distance: Distance) -> Int {
  @floor(distance) + (1 << @shift_at(distance)) - 1
}

pub proof fn rounds_to_bin_around(point: Point, precision: Precision, value: Value) {
  spec low = point.limits.low
  spec high = point.limits.high

  require low <= value <= high

  claim rounded(point, precision, value) is some(bin)
    and (Int(bin.low), Int(bin.high))
      == Ladder(point.tolerance(), precision).bin_around(low, high, value)

  bin_is_around(Bins(point, precision), value)
}

proof fn bin_is_around(bins: Bins, value: Value) {
  spec low = bins.limits.low
  spec high = bins.limits.high

  require low <= value <= high

  claim bins.interval(bins.number_of(value)) is some(bin)
    and (Int(bin.low), Int(bin.high)) == bins.ladder.bin_around(low, high, value)

  if value <= bins.split {
    rung_leads_back(bins.ladder, value - low)
    rungs_are_in_order(bins.ladder, value - low, bins.split - low)
  } else {
    rung_leads_back(bins.ladder, high - value)
    rungs_are_in_order(bins.ladder, high - value, high - bins.split - 1)
  }
}

pub proof fn rung_leads_back(ladder: Ladder, distance: Distance) {
  spec rung = ladder.rung_at(distance)
  claim ladder.shift_of(rung) == ladder.shift_at(distance)
  claim ladder.start_of(rung) == ladder.floor(distance)
  claim 0 <= ladder.floor(distance) <= distance <= ladder.ceiling(distance)
}

pub proof fn rungs_are_in_order(ladder: Ladder, near: Distance, far: Distance) {
  require near <= far
  claim ladder.rung_at(near) <= ladder.rung_at(far)
  claim if ladder.rung_at(near) < ladder.rung_at(far) { ladder.ceiling(near) < far }

  rung_leads_back(ladder, near)
  rung_starts_in_reach(ladder, ladder.rung_at(near), far)
}

spec fn width(bin: Interval) -> Int { bin.high - bin.low + 1 }

// How far a value is inside the nearer limit. It's negative for one that fails.
spec fn margin(allowed: Limits, value: Int) -> Int {
  min(value - allowed.low, allowed.high - value)
}

// The ladders meet at the split, and neither has a wide bin near the other's limit.
spec fn Bins.is_laid_out(self) -> Bool {
  (low, high) = (@limits.low, @limits.high)
  if not (low <= @split <= high) { return false }
  upper_rungs = if @split < high { @ladder.rung_at(high - @split - 1) + 1 } else { 0 }
  @split == max(low + (high - low) / 2, high - (4 << @ladder.coarsest))
    and @split_bin == @ladder.rung_at(@split - low)
    and @top_bin == @split_bin + upper_rungs
}

proof fn bin_holds_value(bins: Bins, value: Value) {
  spec low = bins.limits.low
  spec high = bins.limits.high
  spec room = margin(bins.limits, value)
  spec stored = bins.interval(bins.number_of(value))
  claim stored is some(bin) and bin.low <= value <= bin.high
  claim stored is some(bin)
    and if room < 0 { width(bin) == 1 } else { low <= bin.low and bin.high <= high }
  claim stored is some(bin) and width(bin) <= 1 << bins.ladder.coarsest
  claim stored is some(bin) and width(bin) <= max(1 << bins.ladder.finest, room / 4)

  if low <= value <= bins.split {
    rung_covers(bins.ladder, value - low)
    rung_starts_in_reach(bins.ladder, bins.ladder.rung_at(value - low), bins.split - low)
  } else if bins.split < value <= high {
    rung_covers(bins.ladder, high - value)
    rung_starts_in_reach(bins.ladder, bins.ladder.rung_at(high - value), high - bins.split - 1)
  }
}

proof fn middle_bin_is_coarsest(bins: Bins, value: Value) {
  claim if margin(bins.limits, value) >= 5 << bins.ladder.coarsest {
    bins.interval(bins.number_of(value)) is some(bin) and width(bin) == 1 << bins.ladder.coarsest
  }

  if margin(bins.limits, value) >= 0 { bin_is_around(bins, value) }
}

// The first distance on a rung, which here may be too large for an Int.
pub spec fn Ladder.start_of(self, rung: Distance) -> Int {
  (rung - 4 * (@shift_of(rung) - @finest)) << @shift_of(rung)
}

// A distance is on its own rung, and that rung is no wider than the ladder allows there.
proof fn rung_covers(ladder: Ladder, distance: Distance) {
  spec rung = ladder.rung_at(distance)
  spec size = 1 << ladder.shift_of(rung)
  claim 0 <= ladder.start_of(rung) <= distance < ladder.start_of(rung) + size
  claim size <= 1 << ladder.coarsest
  claim size <= max(1 << ladder.finest, distance / 4)
}

// The rungs that start within a distance are just those up to its own.
proof fn rung_starts_in_reach(ladder: Ladder, rung: Distance, distance: Distance) {
  claim ladder.start_of(rung) >= 0
  claim (ladder.start_of(rung) <= distance) == (rung <= ladder.rung_at(distance))

  spec own = ladder.shift_at(distance)
  spec other = ladder.shift_of(rung)
  if other < own {
    prove ladder.start_of(rung) < 8 << other <= 4 << own <= distance
  } else if own < other {
    prove distance < 8 << own <= 4 << other <= ladder.start_of(rung)
  }
}
