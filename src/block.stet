// What a batch knows of 64 neighboring points, in numbers that are narrow enough for vectors. Each
// point has a lane, which is its position in the block.

import masks
import ./limits { Limits, Point, Value, max_value, min_value }

pub const lane_count = 64
pub type Lane = Int where 0 <= it < lane_count

// In micrometers, these are a kilometer and 7 millimeters. A point that needs more is set aside.
pub const max_design = 1_000_000_000
pub const max_deviation = 7000

pub type Design = i32 where -max_design <= it <= max_design
pub type Deviation = i16 where -max_deviation <= it <= max_deviation

// Which limits a point has. It's a number, since a loop over variants isn't vectorized.
pub type Kind = i16 where 0 <= it <= 3
pub const both_limits: Kind = 0
pub const only_low: Kind = 1
pub const only_high: Kind = 2
pub const set_aside: Kind = 3  // The point is described elsewhere, or the batch has run out.

// How many of a symbol's bits are stored as they are (rice.stet).
pub type LowBits = i16 where 0 <= it <= 7

pub data Block {
  kinds: [Kind; lane_count] = [set_aside; lane_count],
  designs: [Design; lane_count] = [0; lane_count],

  // The room from the design value to each limit. With only one limit, the two are the same.
  below: [Deviation; lane_count] = [0; lane_count],
  above: [Deviation; lane_count] = [0; lane_count],

  usual: [Deviation; lane_count] = [0; lane_count],
  low_bits: [LowBits; lane_count] = [0; lane_count],
}

// Returns a block that has learned nothing yet.
pub fn Block.of(points: [Point]) -> Block {
  require points.size <= lane_count

  var block = Block {}
  for lane, point in points {
    (has_low, has_high) = (point.limits.low > min_value, point.limits.high < max_value)
    (to_low, to_high) = (point.design - point.limits.low, point.limits.high - point.design)
    design = Design.of(point.design) else continue
    below = Deviation.of(if has_low { to_low } else { to_high }) else continue
    above = Deviation.of(if has_high { to_high } else { to_low }) else continue

    block.kinds[lane] = if not has_high {
      only_low
    } else if has_low {
      both_limits
    } else {
      only_high
    }

    (block.designs[lane], block.below[lane], block.above[lane]) = (design, below, above)
  }

  block
}

// The lane mustn't be set aside, or have limits that cross.
pub fn Block.point(self, lane: Lane) -> Point {
  design = Int(@designs[lane])
  low = if @kinds[lane] == only_high { min_value } else { design - @below[lane] }
  high = if @kinds[lane] == only_low { max_value } else { design + @above[lane] }
  Point(design, Limits.between(low, high)) catch _ { panic("a block's limits don't cross") }
}

pub fn Block.usual_value(self, lane: Lane) -> Value { Int(@designs[lane]) + @usual[lane] }

// Returns a bit for each lane of a block that holds one of a batch's points.
pub inline fn used_lanes(block_index: Size, point_count: Size) -> u64 {
  if block_index < point_count / lane_count {
    u64.max_value()
  } else {
    (u64(1) << (point_count % lane_count)) - 1
  }
}

// Adds the position in the batch of each lane whose bit is set.
pub fn add_positions(edit positions: List<Size>, block_index: Size, lanes: u64) {
  var left = lanes
  while left != 0 {
    positions.push(lane_count * block_index + masks.first_set_bit(left))
    left = masks.clear_first_set_bit(left)
  }
}
