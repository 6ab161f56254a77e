// Says which of a part's points were missed, in a byte or two for each hole or end of a run.
//
// The list is a count and then that many steps, all as varints. Each step moves on to a missed
// point. It's twice the number of points that it passes over, and one more if those are missed too.
// A part with nothing missed has no bytes at all.

part holes_proofs

import cursor
import ./limits { Interval, whole_range }
import ./size_list

// A list that's being written. Its steps have reached `end`.
pub type Holes { steps: List<Size> = [], pub readonly end: Size = 0 }
  claim @end == end_of(@steps) <= Size.max_items()

pub fn Holes.new() -> Holes {
  claim result.end == 0 and every at: Int { not result.has(at) }

  Holes {}
}

// Adds the points from `start` to just before `end`. They have to come after all that it has.
pub inline fn Holes.add(edit self, start: Size, end: Size) {
  proved require @end <= start < end <= Size.max_items()

  claim @end == end
  claim every at: Int { @has(at) == (start <= at < end or (old self).has(at)) }

  if start > @end {
    @steps.push(2 * (start - @end))
    @end = start + 1
  }

  if end == @end { return }
  if edit @steps.last() is some(last) and last % 2 == 1 {
    last += 2 * (end - @end)
  } else {
    @steps.push(2 * (end - @end) - 1)
  }

  @end = end
}

pub fn Holes.bytes(self) -> List<u8> {
  claim every missed: List<Bool> {
    if @end <= missed.size and (every at in 0..missed.size { @has(at) == missed[at] }) {
      lists(result, missed)
    }
  }

  var out = List<u8>()
  if not @steps.is_empty() { size_list.put_sizes(edit out, @steps) }
  out
}

// Gives each missed point the whole range. Returns false unless the bytes are exactly one list,
// which stays among these points.
pub fn mark(bytes: [u8], edit intervals: [Interval]) -> Bool {
  claim never panics
  claim terminates
  claim every missed: List<Bool> {
    if lists(bytes, missed) and missed.size == intervals.size {
      result and are_marked(intervals, old intervals, missed)
    }
  }

  if bytes.is_empty() { return true }
  var input = cursor.new(bytes), start: Size = 0
  steps = size_list.read_sizes(edit input) catch _ { return false }
  for i, step in steps {
    invariant start == end_of(steps[..i]) <= intervals.size
    invariant every at in 0..intervals.size {
      intervals[at] == if covers(steps[..i], at) { whole_range } else { (old intervals)[at] }
    }

    last = start + step / 2
    if last >= intervals.size { return false }
    first = if step % 2 == 1 { start } else { last }
    intervals[first..last + 1].fill(whole_range)
    start = last + 1
  }

  input.is_at_end()
}
