// What a batch knows of 64 neighboring points, in numbers that are narrow enough for vectors. Each
// point has a lane, which is its position in the block.

import masks
import ./bits
import ./limits { Limits, Point, Value, max_value, min_value }

pub const lane_count = 64
pub type Lane = Int where 0 <= it < lane_count

// A value for each of a block's points.
pub type BlockValues = [Value; lane_count]

// Some of a block's lanes, as a bit for each.
pub type LaneSet = u64

pub inline fn has_lane(lanes: LaneSet, lane: Lane) -> Bool { (lanes >> lane) & 1 == 1 }
pub inline fn only_lane(lane: Lane) -> LaneSet { u64(1) << lane }

// In micrometers, these are a kilometer and 7 millimeters. A point that needs more is set aside.
pub const max_design = 1_000_000_000
pub const max_deviation = 7000

pub type Design = i32 where -max_design <= it <= max_design
pub type Origin = i32 where -max_design - 30_000 <= it <= max_design + 30_000
pub type Deviation = i16 where -max_deviation <= it <= max_deviation

// A value beyond this is so far from every origin that its exact size makes no difference.
const far_away = max_design + 100_000
type NearValue = i32 where -far_away <= it <= far_away

// Which limits a point has. It's a number, since a loop over variants isn't vectorized.
pub type Kind = i16 where 0 <= it <= 3
pub const both_limits: Kind = 0
pub const only_low: Kind = 1
pub const only_high: Kind = 2
pub const set_aside: Kind = 3  // The point is described elsewhere, or the batch has run out.

// How many of a symbol's bits are stored as they are (rice.stet).
pub type LowBits = i16 where 0 <= it <= 7

pub data Block {
  kinds: [Kind; lane_count] = [set_aside; lane_count],
  designs: [Design; lane_count] = [0; lane_count],

  // The room from the design value to each limit. With only one limit, the two are the same.
  below: [Deviation; lane_count] = [0; lane_count],
  above: [Deviation; lane_count] = [0; lane_count],

  usual: [Deviation; lane_count] = [0; lane_count],
  low_bits: [LowBits; lane_count] = [0; lane_count],
}

// The lane holds just this point.
pub spec fn Block.describes(self, lane: Lane, point: Point) -> Bool {
  (has_low, has_high) = (point.limits.low > min_value, point.limits.high < max_value)
  @designs[lane] == point.design
    and (has_low or has_high)
    and @kinds[lane]
      == (if not has_high { only_low } else if has_low { both_limits } else { only_high })
    and (not has_low or @below[lane] == point.design - point.limits.low)
    and (not has_high or @above[lane] == point.limits.high - point.design)
    and (has_low and has_high or @below[lane] == @above[lane])
}

// Each lane holds its own point, or is set aside.
pub spec fn Block.is_for(self, points: [Point]) -> Bool {
  every lane in 0..lane_count {
    @kinds[lane] == set_aside or lane < points.size and @describes(lane, points[lane])
  }
}

// It differs only in what's been learned, and by setting more lanes aside.
pub spec fn Block.has_points_of(self, earlier: Block) -> Bool {
  @designs == earlier.designs
    and @below == earlier.below
    and @above == earlier.above
    and every lane in 0..lane_count {
      @kinds[lane] == set_aside or @kinds[lane] == earlier.kinds[lane]
    }
}

pub spec fn Block.has_lane_of(self, other: Block, lane: Lane) -> Bool {
  @kinds[lane] == other.kinds[lane]
    and @designs[lane] == other.designs[lane]
    and @below[lane] == other.below[lane]
    and @above[lane] == other.above[lane]
    and @usual[lane] == other.usual[lane]
    and @low_bits[lane] == other.low_bits[lane]
}

// The lanes from this one on are set aside, and have no low bits.
pub spec fn Block.is_empty_from(self, first: Int) -> Bool {
  every lane in max(first, 0)..lane_count { @kinds[lane] == set_aside and @low_bits[lane] == 0 }
}

// Returns a block that has learned nothing yet.
pub fn Block.of(points: [Point]) -> Block {
  require points.size <= lane_count

  claim result.is_for(points) and result.is_empty_from(points.size)

  var block = Block {}
  for lane, point in points {
    (has_low, has_high) = (point.limits.low > min_value, point.limits.high < max_value)
    (to_low, to_high) = (point.design - point.limits.low, point.limits.high - point.design)
    design = Design.of(point.design) else continue
    below = Deviation.of(if has_low { to_low } else { to_high }) else continue
    above = Deviation.of(if has_high { to_high } else { to_low }) else continue

    block.kinds[lane] = if not has_high {
      only_low
    } else if has_low {
      both_limits
    } else {
      only_high
    }

    (block.designs[lane], block.below[lane], block.above[lane]) = (design, below, above)
  }

  block
}

// These three mean nothing for a lane that's set aside.
pub inline fn Block.limits(self, lane: Lane) -> Limits {
  low = if @kinds[lane] == only_high { min_value } else { Int(@designs[lane] - @below[lane]) }
  high = if @kinds[lane] == only_low { max_value } else { Int(@designs[lane] + @above[lane]) }
  limits.spanning(low, high)
}

pub fn Block.point(self, lane: Lane) -> Point {
  claim never panics
  claim result.limits == @limits(lane)
  claim every point: Point {
    if @describes(lane, point) { result == point }
  }

  Point(@designs[lane], @limits(lane)) catch _ { panic("a Design is a Value") }
}

pub fn Block.usual_value(self, lane: Lane) -> Value { Int(@designs[lane]) + @usual[lane] }

pub fn Block.set_aside(edit self, lane: Lane) { (@kinds[lane], @low_bits[lane]) = (set_aside, 0) }

// Returns each value less its lane's origin, or the nearest number to that in 16 bits. The lanes
// past the last value get numbers that mean nothing.
pub inline fn differences(values: [Int], origins: [Origin; lane_count]) -> [i16; lane_count] {
  require values.size <= lane_count

  claim every lane in 0..values.size {
    result[lane] == min(max(values[lane] - origins[lane], -32_768), 32_767)
  }

  var near: [NearValue; lane_count] = [0; lane_count]
  if values.size == lane_count {
    for lane in 0..lane_count { near[lane] = i32(values[lane].clamp(-far_away, far_away)) }
  } else {
    var padded = [0; lane_count]
    padded[..values.size].copy_from(values)
    for lane in 0..lane_count { near[lane] = i32(padded[lane].clamp(-far_away, far_away)) }
  }

  var narrow = [i16(0); lane_count]
  for lane in 0..lane_count {
    narrow[lane] = i16((near[lane] - origins[lane]).clamp(-32_768, 32_767))
  }

  narrow
}

// Copies a block's measurements, and returns the lanes that were missed.
pub inline fn unpack(given: [Int?], edit values: [Int; lane_count]) -> LaneSet {
  require given.size <= lane_count

  claim every lane in 0..lane_count {
    has_bit(result, lane) == (lane < given.size and given[lane] is none)
  }

  claim every lane in 0..given.size { given[lane] is none or given[lane] == values[lane] }

  var lanes: u64 = 0
  for lane, reading in given {
    if reading is some(measured) { values[lane] = measured } else { lanes |= u64(1) << lane }
  }

  lanes
}

// Starts loading a block's measurements, which fill 8 cache lines.
pub inline fn prefetch(part: [Int], block_index: Size) {
  for line in 0..8 { part.prefetch(lane_count * block_index + 8 * line) }
}

// Whether each point is set aside.
pub spec fn are_set_aside(blocks: [Block], point_count: Size) -> [Bool] {
  opaque

  claim result.size == point_count
  claim every at in 0..point_count {
    result[at]
      == (at < lane_count * blocks.size
        and blocks[at / lane_count].kinds[at % lane_count] == set_aside)
  }

  range_list(0, point_count).map(at => {
    0 <= at < lane_count * blocks.size
      and blocks[at / lane_count].kinds[at % lane_count] == set_aside
  })
}

pub simd fn positions_set_aside(blocks: [Block], point_count: Size) -> List<Size> {
  proved require blocks.size == (point_count + 63) / lane_count

  spec flags = are_set_aside(blocks, point_count)
  claim result == bits.places(flags, lane_count * blocks.size)

  var positions = List<Size>()
  for index, described in blocks {
    lanes = masks.bitmask_x64(lane => described.kinds[lane] == set_aside)
    proof bits.mask_has_next_places(
      flags,
      lanes & used_lanes(index, point_count),
      lane_count * index,
      lane_count,
    )
    add_positions(edit positions, index, lanes & used_lanes(index, point_count))
  }

  positions
}

// Returns a bit for each lane of a block that holds one of a batch's points.
pub inline fn used_lanes(block_index: Size, point_count: Size) -> u64 {
  claim if lane_count * block_index < point_count {
    every lane in 0..lane_count {
      has_bit(result, lane) == (lane_count * block_index + lane < point_count)
    }
  }

  if block_index < point_count / lane_count {
    u64.max_value()
  } else {
    (u64(1) << (point_count % lane_count)) - 1
  }
}

// Adds the position in the batch of each lane whose bit is set.
pub fn add_positions(edit positions: List<Size>, block_index: Size, lanes: u64) {
  proved require block_index <= Size.max_items()

  spec start = lane_count * block_index
  claim positions == old positions + bits.mask_places(lanes, start, lane_count)

  var left = lanes
  spec var done = 0
  while left != 0 {
    invariant 0 <= done <= lane_count
      and positions == old positions + bits.mask_places(lanes, start, done)
    invariant every k in 0..lane_count { has_bit(left, k) == (k >= done and has_bit(lanes, k)) }

    proof bits.clear_bits_have_no_places(lanes, start, done, masks.first_set_bit(left))
    spec done = masks.first_set_bit(left) + 1
    positions.push(lane_count * block_index + masks.first_set_bit(left))
    left = masks.clear_first_set_bit(left)
  }

  proof bits.clear_bits_have_no_places(lanes, start, done, lane_count)
}
