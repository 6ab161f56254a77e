// What a list of holes means.

part of holes

import ./size_list

// The point after the last that the steps reach.
spec fn end_of(steps: [Size]) -> Int {
  decreases steps.size
  claim result >= 0

  last = steps.last() else return 0
  end_of(steps[..steps.size - 1]) + last / 2 + 1
}

// The steps say that this point was missed.
spec fn covers(steps: [Size], at: Int) -> Bool {
  decreases steps.size
  claim if result { 0 <= at < end_of(steps) }

  last = steps.last() else return false
  earlier = steps[..steps.size - 1]
  covers(earlier, at)
    or at == end_of(steps) - 1
    or last % 2 == 1 and end_of(earlier) <= at < end_of(steps)
}

pub spec fn Holes.has(self, at: Int) -> Bool { covers(@steps, at) }

spec fn spelling(steps: [Size]) -> [u8] {
  if steps.is_empty() { [] } else { size_list.sizes_bytes(steps) }
}

spec fn are_steps_for(steps: [Size], missed: [Bool]) -> Bool {
  end_of(steps) <= missed.size and every at in 0..missed.size { covers(steps, at) == missed[at] }
}

// The bytes list just the points that were missed.
pub spec fn lists(bytes: [u8], missed: [Bool]) -> Bool {
  any steps: List<Size> { bytes == spelling(steps) and are_steps_for(steps, missed) }
}

pub proof fn only_holes_take_bytes(bytes: [u8], missed: [Bool]) {
  require lists(bytes, missed)
  claim (bytes.size > 0) == missed.has(true)

  prove every steps: List<Size> {
    if are_steps_for(steps, missed) and steps.size > 0 { missed[end_of(steps) - 1] }
  }
}

// The intervals are as they were, except that those of the missed points have the whole range.
pub spec fn are_marked(intervals: [Interval], before: [Interval], missed: [Bool]) -> Bool {
  intervals.size == missed.size and before.size == missed.size and every at in 0..missed.size {
    intervals[at] == if missed[at] { whole_range } else { before[at] }
  }
}
