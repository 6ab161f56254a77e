// The header of a batch in format 2, and the tables that are worked out from it. Its counts are
// varints.
//
//   precision   as in format 1 (header.stet)
//   points      a count, and for each block of 64, these as planes (planes.stet):
//                 its kinds, its design values, and the room below them
//                 the room above them, less the room below
//                 its usual deviations, and its counts of low bits
//   set aside   the points that the blocks set aside, as format 1 has its points, all in group 0
//   parts       as in format 1

import cursor { Cursor }
import leb128
import masks
import ./bins { Precision }
import ./bits
import ./block { Block, lane_count, max_design, max_deviation, set_aside }
import ./frames { Frames }
import ./header { Malformed }
import ./limits { Limits, Point }
import ./model { Column, Predictor }
import ./planes { Numbers }
import ./rice { Codes }

pub type Layout {
  pub readonly precision: Precision,
  pub readonly point_count: Size,
  pub readonly blocks: List<Block>,
  pub readonly frames: List<Frames>,
  pub readonly codes: Codes,
  pub readonly aside: List<Column>,
  aside_positions: List<Size>,
}
  claim @blocks.size == (@point_count + 63) / lane_count and @frames.size == @blocks.size
  claim @codes.is_for(@point_count) and @codes.is_placed() and has_widths(@codes, @blocks)
  claim are_laid_out(@frames, @blocks, @precision)
  claim @aside_positions == aside_places(@blocks, @point_count)
    and @aside.size == @aside_positions.size

pub spec fn aside_places(blocks: [Block], point_count: Size) -> [Int] {
  bits.places(block.are_set_aside(blocks, point_count), lane_count * blocks.size)
}

// Each point is in its own lane, unless that's set aside.
pub spec fn are_for(blocks: [Block], points: [Point]) -> Bool {
  blocks.size == (points.size + 63) / lane_count and every at in 0..points.size {
    blocks[at / lane_count].kinds[at % lane_count] == set_aside
      or blocks[at / lane_count].describes(at % lane_count, points[at])
  }
}

pub spec fn Layout.points(self) -> [Point] {
  opaque

  claim result.size == @point_count
  claim every at in 0..@point_count { result[at] == @column(at).point }

  range_list(0, @point_count).map(at => @column(at).point)
}

// It's the layout of just these points.
pub spec fn Layout.is_for(self, points: [Point]) -> Bool {
  @points() == points and are_for(@blocks, points)
}

pub proof fn layout_has_points(made: Layout, points: [Point]) {
  spec places = aside_places(made.blocks, made.point_count)

  require made.point_count == points.size, are_for(made.blocks, points)
  require every i in 0..places.size { made.aside[i].point == points[places[i]] }

  claim made.is_for(points)

  prove every at in 0..points.size { made.column(at).point == points[at] }
}

spec fn has_widths(codes: Codes, blocks: [Block]) -> Bool {
  every at in 0..lane_count * blocks.size {
    codes.width(at) == blocks[at / lane_count].low_bits[at % lane_count]
  }
}

spec fn are_laid_out(all_frames: [Frames], blocks: [Block], precision: Precision) -> Bool {
  blocks.size <= all_frames.size
    and every index in 0..blocks.size { all_frames[index].serve(blocks[index], precision) }
}

// `aside` has the points that the blocks set aside, in order. Returns none if it has some other
// number of them, or if a block is impossible.
pub simd fn Layout.of(
  precision: Precision,
  point_count: Size,
  take blocks: List<Block>,
  take aside: List<Column>,
) -> Layout? {
  require blocks.size == point_count.ceil_div(lane_count)

  claim if result is some(made) {
    made.precision == precision
      and made.point_count == point_count
      and made.blocks == blocks
      and made.aside == aside
  }

  var all_frames = List.filled(blocks.size, Frames()), codes = Codes(blocks.size)
  for index, described in blocks {
    invariant codes.is_for(min(lane_count * index, point_count))
      and codes.is_placed()
      and has_widths(codes, blocks[..index])
    invariant all_frames.size == blocks.size
      and are_laid_out(all_frames, blocks[..index], precision)

    if all_frames[index].lay_out(described, precision) != 0 { return none }
    used = min(point_count - lane_count * index, lane_count)
    for lane in used..lane_count {
      if described.kinds[lane] != set_aside or described.low_bits[lane] != 0 { return none }
    }

    codes.add_block(described.low_bits, used)
  }

  aside_positions = block.positions_set_aside(blocks, point_count)
  if aside_positions.size != aside.size { return none }
  Layout { precision, point_count, blocks, frames: all_frames, codes, aside, aside_positions }
}

// Each measurement's symbol.
pub spec fn Layout.symbols(self, part: [Int]) -> [frames.Symbol] {
  opaque

  require part.size <= lane_count * @frames.size
  claim result.size == part.size
  claim every at in 0..part.size {
    result[at] == @frames[at / lane_count].frame(at % lane_count).symbol(part[at])
  }

  range_list(0, part.size)
    .map(at => @frames[at / lane_count].frame(at % lane_count).symbol(part[at]))
}

pub fn Layout.column(self, at: Size) -> Column {
  require at < @point_count

  claim never panics
  claim terminates
  claim every i in 0..@aside.size {
    if @aside_positions[i] == at { result == @aside[i] }
  }

  claim if not @aside_positions.has(at) {
    result.point == @blocks[at / lane_count].point(at % lane_count)
  }

  (described, lane) = (@blocks[at / lane_count], at % lane_count)
  if described.kinds[lane] == set_aside {
    return @aside[@aside_positions.partition_point(position => position < at)]
  }

  Column { point: described.point(lane), usual: described.usual_value(lane), group: 0 }
}

// Returns each column's limits. Callers often want these each time that they open a batch.
pub simd fn Layout.limits(self) -> List<Limits> {
  claim result.size == @point_count
  claim every at in 0..@point_count { result[at] == @column(at).point.limits }

  var all = List<Limits>()
  all.reserve_exact(lane_count * @blocks.size)
  for index, described in @blocks {
    invariant all.size == lane_count * index
    invariant every at in 0..all.size {
      all[at] == @blocks[at / lane_count].limits(at % lane_count)
    }

    for lane in 0..lane_count {
      invariant all.size == lane_count * index + lane
      invariant every at in 0..all.size {
        all[at] == @blocks[at / lane_count].limits(at % lane_count)
      }

      all.push(described.limits(lane))
    }
  }

  all.truncate(@point_count)
  for i, at in @aside_positions {
    invariant all.size == @point_count
    invariant every other in 0..all.size {
      @aside_positions[i..].has(other) or all[other] == @column(other).point.limits
    }

    all[at] = @aside[i].point.limits
  }

  all
}

pub fn Layout.predictor(self, at: Size) -> Predictor {
  require at < @point_count

  claim never panics
  claim terminates
  claim result == Predictor(@column(at).point, @precision, @column(at).usual)

  column = @column(at)
  Predictor(column.point, @precision, column.usual)
}

pub fn Layout.header_bytes(self, row_sizes: [Size]) -> List<u8> {
  var out = List<u8>()
  header.put_precision(edit out, @precision)
  leb128.put(edit out, u64(@point_count))
  for described in @blocks { put_block(edit out, described) }
  header.put_columns(edit out, @aside)
  header.put_row_sizes(edit out, row_sizes)
  out
}

simd fn put_block(edit out: List<u8>, described: Block) {
  put_field(edit out, lane => described.kinds[lane])
  put_field(edit out, lane => described.designs[lane])
  put_field(edit out, lane => described.below[lane])
  put_field(edit out, lane => i32(described.above[lane]) - described.below[lane])
  put_field(edit out, lane => described.usual[lane])
  put_field(edit out, lane => described.low_bits[lane])
}

inline fn put_field(edit out: List<u8>, number_at: fn(block.Lane) -> i32) {
  var numbers: Numbers = [0; lane_count]
  for lane in 0..lane_count { numbers[lane] = number_at(lane) }
  planes.put(edit out, numbers)
}

// Returns a layout and the size of each row, or none unless the bytes are exactly one header.
pub fn Layout.parse(bytes: [u8]) -> (Layout, List<Size>)? {
  claim never panics

  var input = cursor.new(bytes)
  parsed = (read_layout(edit input), header.read_row_sizes(edit input)) catch _ { return none }
  if input.is_at_end() { parsed } else { none }
}

const smallest_block = 30

fn read_layout(edit input: Cursor) -> Layout {
  precision = header.read_precision(edit input)
  point_count = input.varint_size()
  block_count = point_count.ceil_div(lane_count)
  if block_count > input.remaining() / smallest_block { fail Malformed {} }

  var blocks = List.filled(block_count, Block {})
  for edit described in blocks { read_block(edit input, edit described) }
  aside = header.read_columns(edit input, group_count: 1)
  Layout.of(precision, point_count, blocks, aside) else fail Malformed {}
}

simd fn read_block(edit input: Cursor, edit described: Block) {
  kinds = within(planes.read_narrow(edit input), 0, set_aside)
  for lane in 0..lane_count { described.kinds[lane] = kinds[lane] }

  designs = planes.read(edit input)
  if masks.bitmask_x64(lane => (designs[lane] < -max_design) | (designs[lane] > max_design)) != 0 {
    fail Malformed {}
  }

  for lane in 0..lane_count { described.designs[lane] = designs[lane] }

  below = within(planes.read_narrow(edit input), -max_deviation, max_deviation)
  for lane in 0..lane_count { described.below[lane] = below[lane] }

  var sums = planes.read_narrow(edit input)
  for lane in 0..lane_count { sums[lane] = sums[lane].saturating_add(below[lane]) }
  above = within(sums, -max_deviation, max_deviation)
  for lane in 0..lane_count { described.above[lane] = above[lane] }

  usual = within(planes.read_narrow(edit input), -max_deviation, max_deviation)
  for lane in 0..lane_count { described.usual[lane] = usual[lane] }

  low_bits = within(planes.read_narrow(edit input), 0, 7)
  for lane in 0..lane_count { described.low_bits[lane] = low_bits[lane] }
}

// Returns the numbers, if they're all from `low` to `high`.
inline fn within(numbers: [i16; lane_count], low: i16, high: i16) -> [i16; lane_count] {
  if masks.bitmask_x64(lane => (numbers[lane] < low) | (numbers[lane] > high)) != 0 {
    fail Malformed {}
  }

  numbers
}
