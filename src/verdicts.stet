// Judges all of a part's points, 64 at a time. The rules themselves are in limits.stet.

import ./limits { Interval, Limits, Value, Verdict, max_value, min_value }

// Returns what `Interval.check` says of each interval, by the limits in the same position, and how
// many of them count against an allowance.
pub simd fn check_each(intervals: [Interval], allowed: [Limits]) -> (List<Verdict>, Size) {
  require allowed.size == intervals.size

  claim result.0.size == intervals.size
  claim every at in 0..intervals.size { result.0[at] == intervals[at].check(allowed[at]) }
  claim result.1 == misses_in(intervals, allowed, 0, intervals.size)

  var verdicts = List.filled(intervals.size, Verdict.passed), misses: Size = 0, start: Size = 0
  while start + 64 <= intervals.size {
    // This is why a block that all passes can be skipped.
    invariant every at in start..verdicts.size { verdicts[at] == :passed }

    end = start + 64
    proof misses_add_up(intervals, allowed, start, 64)
    if not all_pass(intervals[start..end], allowed[start..end]) {
      misses += check_block(intervals[start..end], allowed[start..end], edit verdicts[start..end])
    }

    start = end
  }

  for next in start..intervals.size {
    invariant misses == misses_in(intervals, allowed, 0, next)

    verdicts[next] = intervals[next].check(allowed[next])
    misses += counted(intervals[next], allowed[next])
  }

  (verdicts, misses)
}

// How many of some points are missed, and have a limit.
pub spec fn misses_in(intervals: [Interval], allowed: [Limits], from: Int, to: Int) -> Int {
  decreases to - from
  claim 0 <= result <= max(to - from, 0)

  if not (0 <= from < to <= min(intervals.size, allowed.size)) { return 0 }
  has_limit = allowed[to - 1].low > min_value or allowed[to - 1].high < max_value
  misses_in(intervals, allowed, from, to - 1) + Int(intervals[to - 1].is_missed() and has_limit)
}

proof fn misses_add_up(intervals: [Interval], allowed: [Limits], start: Size, count: Int) {
  require allowed.size == intervals.size, start + 64 <= intervals.size, 0 <= count <= 64
  decreases count

  spec in_block = misses_in(intervals[start..start + 64], allowed[start..start + 64], 0, count)
  claim misses_in(intervals, allowed, 0, start + count)
    == misses_in(intervals, allowed, 0, start) + in_block
  claim in_block == 0 or any at in start..start + count { intervals[at].is_missed() }

  if count > 0 { misses_add_up(intervals, allowed, start, count - 1) }
}

// It may say false of a block that has the lowest value, which is how it leaves out missed ones.
inline fn all_pass(intervals: [Interval], allowed: [Limits]) -> Bool {
  require intervals.size == 64, allowed.size == 64

  claim if result {
    every at in 0..64 { intervals[at].check(allowed[at]) == :passed }
  }

  var signs = 0
  for lane in 0..64 {
    invariant if signs >= 0 {
      every at in 0..lane { intervals[at].check(allowed[at]) == :passed }
    }

    lowest = max(allowed[lane].low, min_value + 1)
    signs |= (intervals[lane].low - lowest) | (allowed[lane].high - intervals[lane].high)
  }

  signs >= 0
}

inline fn check_block(intervals: [Interval], allowed: [Limits], edit verdicts: [Verdict]) -> u8 {
  require intervals.size == 64, allowed.size == 64, verdicts.size == 64

  claim every at in 0..64 { verdicts[at] == intervals[at].check(allowed[at]) }
  claim result == misses_in(intervals, allowed, 0, 64)

  var counts = [u8(0); 64], misses: u8 = 0
  for lane in 0..64 { counts[lane] = strikes(intervals[lane], allowed[lane]) }

  for lane in 0..64 { verdicts[lane] = verdict_for(counts[lane]) }

  for lane in 0..64 { misses += counted(intervals[lane], allowed[lane]) }

  misses
}

// Returns 1 for a missed point that has a limit, and otherwise 0.
inline fn counted(interval: Interval, allowed: Limits) -> u8 {
  is_negative(short_of_all(interval.low, interval.high) & ~short_of_all(allowed.low, allowed.high))
}

// Counts one if some of the interval fails, and another if all of it does. A missed reading has 3.
inline fn strikes(interval: Interval, allowed: Limits) -> u8 {
  claim verdict_for(result) == interval.check(allowed)

  count = either_is_negative(interval.low - allowed.low, allowed.high - interval.high)
    + either_is_negative(interval.high - allowed.low, allowed.high - interval.low)
  count | (3 * is_negative(short_of_all(interval.low, interval.high)))
}

// It's negative just if the two ends take in the whole range of values.
inline fn short_of_all(low: Value, high: Value) -> Int {
  (max_value - min_value - 1) - (high - low)
}

// Returns 1 or 0. Comparing would keep the loop from being vectorized, so it takes the sign bit.
inline fn is_negative(number: Int) -> u8 { u8(u64.wrap(number) >> 63) }

inline fn either_is_negative(first: Int, second: Int) -> u8 { is_negative(first | second) }

inline fn verdict_for(count: u8) -> Verdict {
  if count == 0 {
    :passed
  } else if count == 1 {
    :undecided
  } else if count == 2 {
    :failed
  } else {
    :missed
  }
}

// A part's verdict, from those of its points.
pub simd fn overall(verdicts: [Verdict], misses_too_much: Bool) -> Verdict {
  claim same as limits.overall

  var kinds: u8 = 0
  for at, verdict in verdicts {
    invariant kinds < 16
    invariant has_bit(kinds, 0) == verdicts[..at].has(:passed)
      and has_bit(kinds, 1) == verdicts[..at].has(:failed)
    invariant has_bit(kinds, 2) == verdicts[..at].has(:undecided)
      and has_bit(kinds, 3) == verdicts[..at].has(:missed)

    kinds |= bit_for(verdict)
  }

  if kinds & bit_for(:failed) != 0 { return :failed }
  if misses_too_much or kinds == bit_for(:missed) { return :missed }
  if kinds & bit_for(:undecided) != 0 { :undecided } else { :passed }
}

inline fn bit_for(verdict: Verdict) -> u8 { [u8(1), 2, 4, 8][Int(verdict)] }
