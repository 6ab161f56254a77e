// Judges all of a part's points, 64 at a time. The rules themselves are in limits.stet.

import ./limits { Interval, Limits, Verdict }

// Returns what `Interval.check` says of each interval, by the limits in the same position.
pub simd fn check_each(intervals: [Interval], allowed: [Limits]) -> List<Verdict> {
  require allowed.size == intervals.size

  claim result.size == intervals.size
  claim every at in 0..intervals.size { result[at] == intervals[at].check(allowed[at]) }

  var verdicts = List.filled(intervals.size, Verdict.passed), start: Size = 0
  while start + 64 <= intervals.size {
    // This is why a block that all passes can be skipped.
    invariant every at in start..verdicts.size { verdicts[at] == :passed }

    end = start + 64
    if not all_pass(intervals[start..end], allowed[start..end]) {
      check_block(intervals[start..end], allowed[start..end], edit verdicts[start..end])
    }

    start = end
  }

  for next in start..intervals.size { verdicts[next] = intervals[next].check(allowed[next]) }

  verdicts
}

inline fn all_pass(intervals: [Interval], allowed: [Limits]) -> Bool {
  require intervals.size == 64, allowed.size == 64

  claim if result {
    every at in 0..64 { intervals[at].check(allowed[at]) == :passed }
  }

  var signs = 0
  for lane in 0..64 {
    invariant if signs >= 0 {
      every at in 0..lane { intervals[at].check(allowed[at]) == :passed }
    }

    signs |= (intervals[lane].low - allowed[lane].low) | (allowed[lane].high - intervals[lane].high)
  }

  signs >= 0
}

inline fn check_block(intervals: [Interval], allowed: [Limits], edit verdicts: [Verdict]) {
  require intervals.size == 64, allowed.size == 64, verdicts.size == 64

  claim every at in 0..64 { verdicts[at] == intervals[at].check(allowed[at]) }

  var counts = [u8(0); 64]
  for lane in 0..64 { counts[lane] = strikes(intervals[lane], allowed[lane]) }

  for lane in 0..64 { verdicts[lane] = verdict_for(counts[lane]) }
}

// Counts one if some of the interval fails, and another if all of it does.
inline fn strikes(interval: Interval, allowed: Limits) -> u8 {
  claim verdict_for(result) == interval.check(allowed)

  either_is_negative(interval.low - allowed.low, allowed.high - interval.high)
    + either_is_negative(interval.high - allowed.low, allowed.high - interval.low)
}

// Returns 1 or 0. Comparing would keep the loop from being vectorized, so it takes the sign bit.
inline fn either_is_negative(first: Int, second: Int) -> u8 { u8(u64.wrap(first | second) >> 63) }

inline fn verdict_for(count: u8) -> Verdict {
  if count == 0 { :passed } else if count == 2 { :failed } else { :undecided }
}

// A part's verdict, from those of its points.
pub simd fn overall(verdicts: [Verdict]) -> Verdict {
  claim same as limits.overall

  // A verdict's position is 0, 1 or 2, so each but a pass has a bit to itself.
  var seen: u8 = 0
  for verdict in verdicts { seen |= u8(Int(verdict)) }
  if seen == 0 { :passed } else if seen == Int(Verdict.undecided) { :undecided } else { :failed }
}
