// The parts of a batch that may have holes, and the sample that it would have if it were complete.
//
// Where a point's holes are scattered, similar parts fill the gaps in its sample, so its usual
// value stays about where it would be in the complete batch. That can save a bit a point in format
// 1, if parts come from cavities in turn.
//
// The batch hasn't been checked yet, so anything that would have it refused counts as a hole.

import masks
import ./block { BlockValues, LaneSet, lane_count, only_lane }
import ./census { prefetch }
import ./limits { Value }
import ./sampling { sample_size }

pub type Pool {
  pub readonly parts: [List<Int?>],

  // The positions of the parts that a sample starts from.
  pub readonly chosen: List<Size>,

  // Which part to try after each.
  next_alike: List<Size>,

  // Whether some part has no reading at all.
  pub readonly has_blank: Bool,
}
  claim @parts.size <= Size.max_items()
    and @chosen.size == min(@parts.size, sample_size)
    and @next_alike.size == @parts.size
  claim (every at in @chosen { at < @parts.size }) and every at in @next_alike { at < @parts.size }

pub fn Pool.new(parts: [List<Int?>]) -> Pool {
  claim result.parts == parts

  Pool {
    parts,
    chosen: sampling.balanced(parts.size, sample_size),
    next_alike: sampling.next_alike(parts.size),
    has_blank: parts.any(part => is_blank(part)),
  }
}

fn is_blank(part: [Int?]) -> Bool {
  // This gets past a long run of holes sooner.
  for at in 0..part.size by 8 * lane_count {
    if part[at] is not none { return false }
  }

  part.all(reading => reading is none)
}

// A block's sample, before it's been checked for skew.
pub data FirstSample {
  // A row of readings for each chosen part, and the lanes that the part itself missed.
  rows: List<BlockValues>,
  gaps: List<LaneSet>,

  // The lanes that have no gap left, since similar parts have filled any that they had.
  whole: LaneSet,
} where gaps.size == rows.size

// Similar parts would skew a point's sample if it's missed by this many chosen parts in a row, or
// if this many can't fill a gap. Either is rare if a quarter of the parts miss a point at random.
const long_run = 7
const most_tries = 16

// Samples block `index`, which has this many points.
pub fn Pool.first_sample(self, index: Size, point_count: Size) -> FirstSample {
  proved require index <= Size.max_items()

  claim result.rows.size == @chosen.size

  // `unseen` has the lanes of each part that haven't been looked at.
  lanes = block.used_lanes(0, point_count)
  var rows = List<BlockValues>.filled(@chosen.size, [0; lane_count])
  var unseen = List.filled(@parts.size, lanes), gaps = List.filled(@chosen.size, lanes)
  for row, part in @chosen {
    if @chosen.get(row + 3) is some(later) { prefetch(@parts[later], index) }
    gaps[row] &= ~copy_readings(@parts[part], index, lanes, edit rows[row])
    unseen[part] = 0
  }

  var whole = ~with_long_runs(gaps)
  for row, start in @chosen {
    var part = start, left = gaps[row] & whole
    for _ in 0..most_tries {
      if left == 0 { break }
      part = @next_alike[part]
      wanted = left & unseen[part]
      if wanted == 0 { continue }
      prefetch(@parts[@next_alike[@next_alike[part]]], index)
      unseen[part] &= ~wanted
      left &= ~copy_readings(@parts[part], index, wanted, edit rows[row])
    }

    whole &= ~left
  }

  FirstSample { rows, gaps, whole }
}

fn with_long_runs(gaps: [LaneSet]) -> LaneSet {
  var found: LaneSet = 0
  for end in long_run..=gaps.size {
    var in_all = u64.max_value()
    for lanes in gaps[end - long_run..end] { in_all &= lanes }
    found |= in_all
  }

  found
}

// Copies the real readings of the wanted lanes, and returns the lanes that had one.
inline fn copy_readings(
  part: [Int?],
  index: Size,
  wanted: LaneSet,
  edit row: BlockValues,
) -> LaneSet {
  var left = wanted, found = wanted

  // A whole block is quicker to go through in order.
  start = lane_count * index
  if wanted == u64.max_value() and part.slice(start, start + lane_count) is some(all) {
    for lane, reading in all {
      if as_value(reading) is some(value) { row[lane] = value } else { found &= ~only_lane(lane) }
    }

    return found
  }

  while left != 0 {
    lane = masks.first_set_bit(left)
    left = masks.clear_first_set_bit(left)
    if start + lane < part.size and as_value(part[start + lane]) is some(value) {
      row[lane] = value
    } else {
      found &= ~only_lane(lane)
    }
  }

  found
}

inline fn as_value(reading: Int?) -> Value? { Value.of(try reading) }

pub inline fn value_at(part: [Int?], at: Size) -> Value? {
  if at < part.size { as_value(part[at]) } else { none }
}
