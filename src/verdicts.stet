// Judges all of a part's points, 64 at a time. The rules themselves are in limits.stet.

import ./limits { Interval, Limits, Verdict }

// Returns what `Interval.check` says of each interval, by the limits in the same position.
pub simd fn check_each(intervals: [Interval], allowed: [Limits]) -> List<Verdict> {
  require allowed.size == intervals.size

  tested claim result.size == intervals.size
  tested claim every at in 0..intervals.size { result[at] == intervals[at].check(allowed[at]) }

  var verdicts = List.filled(intervals.size, Verdict.passed)
  for block in 0..intervals.size / 64 {
    start = 64 * block
    if all_pass(intervals[start..start + 64], allowed[start..start + 64]) { continue }

    var counts = [u8(0); 64]
    for lane in 0..64 {
      counts[lane] = strikes(intervals[start + lane], allowed[start + lane])
    }

    for lane in 0..64 { verdicts[start + lane] = verdict_for(counts[lane]) }
  }

  for at in intervals.size / 64 * 64..intervals.size {
    verdicts[at] = intervals[at].check(allowed[at])
  }

  verdicts
}

inline fn all_pass(intervals: [Interval], allowed: [Limits]) -> Bool {
  require intervals.size == 64, allowed.size == 64

  var signs = 0
  for at in 0..64 {
    signs |= (intervals[at].low - allowed[at].low) | (allowed[at].high - intervals[at].high)
  }

  signs >= 0
}

// Counts one if some of the interval fails, and another if all of it does.
inline fn strikes(interval: Interval, allowed: Limits) -> u8 {
  either_is_negative(interval.low - allowed.low, allowed.high - interval.high)
    + either_is_negative(interval.high - allowed.low, allowed.high - interval.low)
}

// Returns 1 or 0. Comparing would keep the loop from being vectorized, so it takes the sign bit.
inline fn either_is_negative(first: Int, second: Int) -> u8 { u8(u64.wrap(first | second) >> 63) }

inline fn verdict_for(count: u8) -> Verdict {
  if count == 0 { :passed } else if count == 2 { :failed } else { :undecided }
}

// A part's verdict, from those of its points.
pub simd fn overall(verdicts: [Verdict]) -> Verdict {
  tested claim same as limits.overall

  // A verdict's position is 0, 1 or 2, so each but a pass has a bit to itself.
  var seen: u8 = 0
  for verdict in verdicts { seen |= u8(Int(verdict)) }
  if seen == 0 { :passed } else if seen == Int(Verdict.undecided) { :undecided } else { :failed }
}
