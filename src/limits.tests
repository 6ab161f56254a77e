test "a verdict agrees with trying every value in the interval" {
  low = each(0..5)
  high = each(low..5)
  for lower in -1..6 {
    for upper in lower..6 {
      passing = List.filled_by(high - low + 1, i => low + i).count(n => lower <= n <= upper)
      verdict = Interval { low, high }.check(Limits.between(lower, upper))
      expect (verdict == :passed) == (passing == high - low + 1)
      expect (verdict == :failed) == (passing == 0)
    }
  }
}

test "a measurement on a limit passes" {
  limits = Limits.between(-5, 5)
  expect [-6, -5, 5, 6].map(n => limits.allows(n)) == [false, true, true, false]
  expect Limits.at_least(3).allows(max_value) and not Limits.at_least(3).allows(2)
  expect Limits.at_most(3).allows(min_value) and not Limits.at_most(3).allows(4)
}

test "impossible points are refused" {
  expect Limits.between(2, 1) fails :crossed_limits(2, 1)
  expect Limits.at_least(max_value + 1) fails :out_of_range(_)
  expect Limits.at_most(Int.min_value()) fails :out_of_range(_)
  expect Point(min_value - 1, Limits.between(0, 1)) fails :out_of_range(_)
}

test "a one-sided tolerance is measured from the design value" {
  expect Point(0, Limits.between(20, 35)).tolerance() == 15
  expect Point(100, Limits.at_least(70)).tolerance() == 60
  expect Point(0, Limits.at_most(50)).tolerance() == 100
  expect Point(60, Limits.at_most(50)).tolerance() == 0
  expect Point(0, Limits.between(min_value, max_value)).tolerance() == 0
}

expect Interval { low: 4, high: 4 }.exact() == 4
expect Interval { low: 4, high: 5 }.exact() is none

test "a missed reading has no value, and is missed against any limits" (limits: Limits) {
  expect whole_range.exact() is none and whole_range.check(limits) == :missed
  expect whole_range.check(Limits.between(min_value, max_value)) == :missed
}

test overall {
  [], false                             => :passed
  [:passed, :passed], false             => :passed
  [:passed, :undecided], false          => :undecided
  [:undecided, :failed, :passed], false => :failed
  [:passed, :missed], false             => :passed
  [:undecided, :missed], false          => :undecided
  [:undecided, :missed], true           => :missed
  [:failed, :missed], true              => :failed
  [:missed, :missed], false             => :missed
}
