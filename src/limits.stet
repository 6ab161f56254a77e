// Measurements, their limits, and the verdict on a measurement that's only known to an interval.

must not panic

// Eighteen digits leave room in 64 bits for the difference of any two values, and its sign.
pub const max_value = 1_000_000_000_000_000_000
pub const min_value = -max_value

// A measurement, a design value or a limit, as a whole number of the caller's unit.
pub type Value = Int where min_value <= it <= max_value

pub spec fn is_value(number: Int) -> Bool { min_value <= number <= max_value }

// The part has one measurement for each point, and none is out of range.
pub spec fn can_store(part: [Int], point_count: Int) -> Bool {
  part.size == point_count and every measured in part { is_value(measured) }
}

// The same of a part that may have holes.
pub spec fn can_store_with_holes(part: [Int?], point_count: Int) -> Bool {
  part.size == point_count and every reading in part {
    if reading is some(measured) { is_value(measured) }
  }
}

// How far apart two values are.
pub type Distance = Int where 0 <= it <= 2 * max_value

pub type BadPoint = out_of_range(Int) | crossed_limits(Int, Int)

pub BadPoint is Shown {
  fn text(self) -> Text {
    match self {
      :out_of_range(number) => "{number} is outside the range of values, which is ±10^18"
      :crossed_limits(low, high) => "the lower limit {low} is above the upper limit {high}"
    }
  }
}

fn to_value(number: Int) -> Value fails BadPoint {
  Value.of(number) else fail :out_of_range(number)
}

// The values that pass, including both ends. A side with no limit is at the end of Value's range.
pub type Limits { pub readonly low: Value, pub readonly high: Value } where low <= high

pub fn Limits.between(low: Int, high: Int) -> Limits fails BadPoint {
  claim succeeds == (min_value <= low <= high <= max_value)
  claim if succeeds { result.low == low and result.high == high }

  (lowest, highest) = (to_value(low), to_value(high))
  if lowest > highest { fail :crossed_limits(low, high) }
  Limits { low: lowest, high: highest }
}

pub fn Limits.at_least(low: Int) -> Limits fails BadPoint {
  claim succeeds == (min_value <= low <= max_value)
  claim if succeeds { result.low == low and result.high == max_value }

  Limits.between(low, max_value)
}

pub fn Limits.at_most(high: Int) -> Limits fails BadPoint {
  claim succeeds == (min_value <= high <= max_value)
  claim if succeeds { result.low == min_value and result.high == high }

  Limits.between(min_value, high)
}

// The limits that have these two ends, in either order.
pub inline fn spanning(first: Value, second: Value) -> Limits {
  Limits { low: min(first, second), high: max(first, second) }
}

// Whether an exact measurement passes.
pub fn Limits.allows(self, measurement: Int) -> Bool {
  claim result == not (measurement < @low or measurement > @high)

  @low <= measurement <= @high
}

// A place that's measured on every part. Its design value may be outside its limits, as the
// nominal size of a press fit is.
pub type Point { pub readonly design: Value, pub readonly limits: Limits }

pub fn Point.new(design: Int, limits: Limits) -> Point fails BadPoint {
  claim succeeds == (min_value <= design <= max_value)
  claim if succeeds { result.design == design and result.limits == limits }

  Point { design: to_value(design), limits }
}

// The distance between the limits. With only one limit, it's as if the design value were midway
// to a second. It's 0 if that gives no scale to round by.
pub fn Point.tolerance(self) -> Distance {
  spec has_low = @limits.low != min_value
  spec has_high = @limits.high != max_value
  spec span = @limits.high - @limits.low
  spec room = if has_low { @design - @limits.low } else { @limits.high - @design }
  claim if has_low and has_high { result == span }
  claim if has_low != has_high {
    result == if room <= 0 { 0 } else { min(2 * room, span) }
  }

  claim if not has_low and not has_high { result == 0 }

  // It never allows more than the limits do.
  claim result <= span

  (low, high) = (@limits.low, @limits.high)
  match (low > min_value, high < max_value) {
    (true, true) => high - low
    (true, false) => (2 * (@design - low)).clamp(0, high - low)
    (false, true) => (2 * (high - @design)).clamp(0, high - low)
    (false, false) => 0
  }
}

// The values that a stored measurement may have had, including both ends.
pub data Interval { low: Value, high: Value } where low <= high

pub fn Interval.contains(self, measurement: Int) -> Bool {
  claim result == not (measurement < @low or measurement > @high)

  @low <= measurement <= @high
}

// The measurement itself, if it was stored exactly, as every failing one is.
pub fn Interval.exact(self) -> Int? {
  claim (result is none) == (@low < @high)
  claim if result is some(only) { only == @low }

  if @low == @high { @low } else { none }
}

// What a missed reading comes back as. No measurement's bin is this wide.
pub const whole_range = Interval { low: min_value, high: max_value }

pub fn Interval.is_missed(self) -> Bool { @low == min_value and @high == max_value }

pub type Verdict = passed | failed | undecided | missed

pub fn Interval.check(self, limits: Limits) -> Verdict {
  // A pass or a fail is right, wherever in the interval the measurement was.
  claim every measurement: Int {
    if @contains(measurement) {
      result != if limits.allows(measurement) { Verdict.failed } else { Verdict.passed }
    }
  }

  // A missed reading gets no other verdict, even where there are no limits.
  claim (result == :missed) == (self == whole_range)

  // A measurement is undecided just when a limit has some of its interval on each side.
  claim if self != whole_range {
    (result == :undecided) == (@low < limits.low <= @high or @low <= limits.high < @high)
  }

  if @is_missed() { return :missed }
  if limits.low <= @low and @high <= limits.high { return :passed }
  if @high < limits.low or limits.high < @low { :failed } else { :undecided }
}

// A part's verdict, from those of its points. One failing point settles it.
pub fn overall(verdicts: [Verdict], misses_too_much: Bool) -> Verdict {
  spec has_no_reading = verdicts.size > 0 and verdicts.all(verdict => verdict == :missed)
  claim (result == :failed) == verdicts.has(:failed)
  claim (result == :missed) == (not verdicts.has(:failed) and (misses_too_much or has_no_reading))
  claim (result == :passed)
    == (result != :missed and verdicts.all(verdict => verdict is :passed | :missed))

  if verdicts.has(:failed) { return :failed }
  if misses_too_much or verdicts.has(:missed) and verdicts.all(verdict => verdict == :missed) {
    return :missed
  }

  if verdicts.has(:undecided) { :undecided } else { :passed }
}
