import random
import ./limits { Value, max_value, min_value }

// Few enough that ends often tie, and with the largest differences that there can be.
const ends: List<Value> = [min_value, min_value + 1, -1, 0, 1, 2, max_value - 1, max_value]

fn any_interval(edit rng: random.Rng) -> Interval {
  (first, second) = (ends[rng.below(ends.size)], ends[rng.below(ends.size)])
  Interval { low: min(first, second), high: max(first, second) }
}

test "a part of any size gets the verdicts that its points get one at a time" (
  seed: u32,
  size: u8,
) {
  var rng = random.new(seed)
  intervals = List.filled_by(size, _ => any_interval(edit rng))
  allowed = List
    .filled_by(size, _ => any_interval(edit rng))
    .map(each => Limits.between(each.low, each.high))
  (verdicts, misses) = check_each(intervals, allowed)
  expect verdicts == List.filled_by(size, at => intervals[at].check(allowed[at]))

  no_limits = Limits.between(min_value, max_value)
  are_counted = List.filled_by(size, at => intervals[at].is_missed() and allowed[at] != no_limits)
  expect misses == are_counted.count(is_counted => is_counted)
}

test "one point anywhere settles a part's verdict" {
  (others, odd_one) = each(
    (Verdict.passed, Verdict.failed),
    (:passed, :undecided),
    (:undecided, :failed),
    (:missed, :passed),
  )
  for at in 0..150 {
    var verdicts = List.filled(150, others)
    verdicts[at] = odd_one
    expect overall(verdicts, misses_too_much: false) == odd_one
  }
}

test "one point that doesn't pass is found among many that do" {
  (low, high, verdict) = each((-1, 0, Verdict.undecided), (9, 10, :undecided), (10, 10, :failed))
  for at in 0..150 {
    var intervals = List.filled(150, Interval { low: 0, high: 9 })
    intervals[at] = Interval { low, high }
    (verdicts, _) = check_each(intervals, List.filled(150, Limits.between(0, 9)))
    expect verdicts[at] == verdict and verdicts.count(other => other == :passed) == 149
  }
}

test "a missed point is found among many that pass, even with no limits" {
  for at in 0..150 {
    var intervals = List.filled(150, Interval { low: 0, high: 9 })
    intervals[at] = limits.whole_range
    (verdicts, _) = check_each(intervals, List.filled(150, Limits.between(min_value, max_value)))
    expect verdicts[at] == :missed and verdicts.count(other => other == :passed) == 149
  }
}
