// Samples each point's real readings, in a batch that may have holes. It starts from the parts that
// a complete batch would be sampled by, and fills their holes from other parts.

import masks
import ./block { Lane, lane_count }
import ./limits { Point, Value }
import ./readings { sample_size }

// The sample of a block of points. A lane has `counts[lane]` real readings, in its first rows. If
// the batch has too few to fill them all, the rest repeat those, or have a value that passes.
pub type Sampled {
  pub readonly rows: List<[Value; lane_count]>,
  pub readonly counts: [Size; lane_count],
}
  claim every count in @counts { count <= @rows.size }

// `points` are those of block `index`. `chosen` has the positions of the parts to start from, and
// `next_alike` says which part to try after each.
pub fn Sampled.new(
  points: [Point],
  index: Size,
  parts: [List<Int?>],
  chosen: [Size],
  next_alike: [Size],
) -> Sampled {
  proved require 0 < points.size <= lane_count, chosen.size <= sample_size
  proved require every at in chosen { at < parts.size }
  proved require next_alike.size == parts.size, every at in next_alike { at < parts.size }
  proved require index <= Size.max_items()

  claim result.rows.size == chosen.size

  // `unseen` has a bit for each lane of a part that hasn't been looked at, and `gaps` has one for
  // each lane of a row that's still empty.
  lanes = block.used_lanes(0, points.size)
  var rows = List<[Value; lane_count]>.filled(chosen.size, [0; lane_count])
  var unseen = List.filled(parts.size, lanes), gaps = List.filled(chosen.size, lanes)
  for row, part in chosen {
    if chosen.get(row + 3) is some(later) { prefetch(parts[later], index) }
    gaps[row] &= ~copy_readings(parts[part], index, lanes, edit rows[row])
    unseen[part] = 0
  }

  // A part can be chosen twice, but a point with few readings should have each just once.
  var with_gaps: u64 = 0, used_up: u64 = 0
  for gap in gaps { with_gaps |= gap }
  for row in 1..chosen.size {
    if chosen[row] == chosen[row - 1] { gaps[row] = with_gaps }
  }

  for row, start in chosen {
    var part = start
    for _ in 1..parts.size {
      if gaps[row] & ~used_up == 0 { break }
      part = next_alike[part]
      wanted = gaps[row] & unseen[part]
      if wanted == 0 { continue }
      prefetch(parts[next_alike[next_alike[part]]], index)
      unseen[part] &= ~wanted
      gaps[row] &= ~copy_readings(parts[part], index, wanted, edit rows[row])
    }

    used_up |= gaps[row]
  }

  var counts: [Size; lane_count] = [rows.size; lane_count]
  for lane, point in points {
    if (used_up >> lane) & 1 == 1 {
      counts[lane] = close_gaps(
        edit rows,
        gaps,
        lane,
        otherwise: point.design.clamp(point.limits.low, point.limits.high),
      )
    }
  }

  Sampled { rows, counts }
}

// Copies the real readings of the wanted lanes, and returns a bit for each. The batch hasn't been
// checked yet, so it passes over anything that would have it refused.
inline fn copy_readings(
  part: [Int?],
  index: Size,
  wanted: u64,
  edit row: [Value; lane_count],
) -> u64 {
  var left = wanted, found = wanted

  // A whole block is quicker to go through in order.
  start = lane_count * index
  if wanted == u64.max_value() and part.slice(start, start + lane_count) is some(all) {
    for lane, reading in all {
      if as_value(reading) is some(value) { row[lane] = value } else { found &= ~(u64(1) << lane) }
    }

    return found
  }

  while left != 0 {
    lane = masks.first_set_bit(left)
    left = masks.clear_first_set_bit(left)
    if start + lane < part.size and as_value(part[start + lane]) is some(value) {
      row[lane] = value
    } else {
      found &= ~(u64(1) << lane)
    }
  }

  found
}

inline fn as_value(reading: Int?) -> Value? { Value.of(try reading) }

// Moves a lane's readings to its first rows, fills the others, and returns how many there are.
fn close_gaps(edit rows: [[Value; lane_count]], gaps: [u64], lane: Lane, otherwise: Value) -> Size {
  require gaps.size == rows.size

  claim result <= rows.size

  var count: Size = 0
  for row, lanes in gaps {
    if (lanes >> lane) & 1 == 1 { continue }
    rows[count][lane] = rows[row][lane]
    count += 1
  }

  for row in count..rows.size {
    rows[row][lane] = if count == 0 { otherwise } else { rows[row - count][lane] }
  }

  count
}

// Starts loading a block's readings, which fill 9 cache lines.
pub inline fn prefetch(part: [Int?], index: Size) {
  for line in 0..9 { part.prefetch(lane_count * index + 7 * line) }
}
