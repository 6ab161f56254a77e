// The header of a batch in format 2, and the tables that are worked out from it. Its counts are
// varints.
//
//   precision   as header.stet has it
//   points      a count, and for each block of 64, these as planes (planes.stet):
//                 its kinds, its design values, and the room below them
//                 the room above them, less the room below
//                 its usual deviations, and its counts of low bits
//   set aside   the points that the blocks set aside, as header.stet has points, all in group 0
//   parts       the size in bytes of each part's row (size_list.stet)

part layout_proofs

import cursor { Cursor }
import leb128
import masks
import ./bins { Precision }
import ./bits
import ./block { Block, lane_count, max_design, max_deviation, set_aside }
import ./frames { Frames }
import ./header { Malformed }
import ./limits { Limits, Point }
import ./model { Column, Predictor }
import ./planes { Numbers }
import ./rice { Codes }
import ./size_list

pub type Layout {
  pub readonly precision: Precision,
  pub readonly point_count: Size,
  pub readonly blocks: List<Block>,
  pub readonly frames: List<Frames>,
  pub readonly codes: Codes,
  pub readonly aside: List<Column>,
  pub readonly aside_positions: List<Size>,
}
  claim @blocks.size == (@point_count + 63) / lane_count
    and @frames.size == @blocks.size <= rice.max_blocks
  claim @codes.is_for(@point_count) and @codes.is_placed() and has_widths(@codes, @blocks)
  claim are_laid_out(@frames, @blocks, @precision)
  claim @aside_positions == aside_places(@blocks, @point_count)
    and @aside.size == @aside_positions.size

// `aside` has the points that the blocks set aside, in order. Returns none if it has some other
// number of them, or if a block is impossible.
pub simd fn Layout.of(
  precision: Precision,
  point_count: Size,
  take blocks: List<Block>,
  take aside: List<Column>,
) -> Layout? {
  require blocks.size == point_count.ceil_div(lane_count), blocks.size <= rice.max_blocks

  claim if result is some(made) {
    made.precision == precision
      and made.point_count == point_count
      and made.blocks == blocks
      and made.aside == aside
  }

  claim if aside.size == aside_places(blocks, point_count).size and every index in 0..blocks.size {
    is_possible(blocks[index], point_count - lane_count * index, precision)
  } {
    result is not none
  }

  var all_frames = List.filled(blocks.size, Frames()), codes = Codes(blocks.size)
  for index, described in blocks {
    invariant codes.is_for(min(lane_count * index, point_count))
      and codes.is_placed()
      and has_widths(codes, blocks[..index])

    misfits = all_frames[index].lay_out(described, precision)
    if misfits != 0 { return none }
    used = min(point_count - lane_count * index, lane_count)
    for lane in used..lane_count {
      if described.kinds[lane] != set_aside or described.low_bits[lane] != 0 { return none }
    }

    codes.add_block(described.low_bits, used)
  }

  aside_positions = block.positions_set_aside(blocks, point_count)
  if aside_positions.size != aside.size { return none }
  Layout { precision, point_count, blocks, frames: all_frames, codes, aside, aside_positions }
}

pub inline fn Layout.is_set_aside(self, at: Size) -> Bool {
  require at < @point_count

  @blocks[at / lane_count].kinds[at % lane_count] == set_aside
}

pub fn Layout.column(self, at: Size) -> Column {
  require at < @point_count

  claim never panics
  claim terminates
  claim every i in 0..@aside.size {
    if @aside_positions[i] == at { result == @aside[i] }
  }

  claim if not @aside_positions.has(at) {
    result.point == @blocks[at / lane_count].point(at % lane_count)
  }

  if @is_set_aside(at) {
    return @aside[@aside_positions.partition_point(position => position < at)]
  }

  (described, lane) = (@blocks[at / lane_count], at % lane_count)
  Column { point: described.point(lane), usual: described.usual_value(lane), group: 0 }
}

// Returns each column's limits. Callers often want these each time that they open a batch.
pub simd fn Layout.limits(self) -> List<Limits> {
  claim result.size == @point_count
  claim every at in 0..@point_count { result[at] == @column(at).point.limits }

  var all = List<Limits>()
  all.reserve_exact(lane_count * @blocks.size)
  for index, described in @blocks {
    invariant all.size == lane_count * index
    invariant every at in 0..all.size {
      all[at] == @blocks[at / lane_count].limits(at % lane_count)
    }

    for lane in 0..lane_count { all.push(described.limits(lane)) }
  }

  all.truncate(@point_count)
  for i, at in @aside_positions {
    invariant every other in 0..all.size {
      @aside_positions[i..].has(other) or all[other] == @column(other).point.limits
    }

    all[at] = @aside[i].point.limits
  }

  all
}

pub fn Layout.predictor(self, at: Size) -> Predictor {
  require at < @point_count

  claim never panics
  claim terminates
  claim result == Predictor(@column(at).point, @precision, @column(at).usual)

  column = @column(at)
  Predictor(column.point, @precision, column.usual)
}

pub fn Layout.header_bytes(self, row_sizes: [Size]) -> List<u8> {
  claim result == @spelling(row_sizes)

  var out = List<u8>()
  header.put_precision(edit out, @precision)
  leb128.put(edit out, u64(@point_count))
  spec front = out
  for index, described in @blocks {
    invariant out == front + @blocks[..index].flat_map(block_bytes)

    put_block(edit out, described)
  }

  header.put_columns(edit out, @aside)
  size_list.put_sizes(edit out, row_sizes)
  out
}

simd fn put_block(edit out: List<u8>, described: Block) {
  claim out == old out + block_bytes(described)

  for position in 0..6 {
    var numbers: Numbers = [0; lane_count]
    match position {
      0 => fill(edit numbers, lane => described.kinds[lane])
      1 => fill(edit numbers, lane => described.designs[lane])
      2 => fill(edit numbers, lane => described.below[lane])
      3 => fill(edit numbers, lane => i32(described.above[lane]) - described.below[lane])
      4 => fill(edit numbers, lane => described.usual[lane])
      else => fill(edit numbers, lane => described.low_bits[lane])
    }

    planes.put(edit out, numbers)
  }
}

inline fn fill(edit numbers: Numbers, number_at: fn(block.Lane) -> i32) {
  for lane in 0..lane_count { numbers[lane] = number_at(lane) }
}

// Returns a layout and the size of each row, or none unless the bytes are exactly one header.
pub fn Layout.parse(bytes: [u8]) -> (Layout, List<Size>)? {
  claim never panics
  claim every written: Layout {
    every row_sizes: List<Size> {
      if written.is_rebuildable() and bytes == written.spelling(row_sizes) {
        result is some((parsed, sizes)) and parsed == written and sizes == row_sizes
      }
    }
  }

  var input = cursor.new(bytes)
  parsed = (read_layout(edit input), size_list.read_sizes(edit input)) catch _ { return none }
  if input.is_at_end() { parsed } else { none }
}

const smallest_block = 30

fn read_layout(edit input: Cursor) -> Layout {
  claim every written: Layout {
    if written.is_rebuildable() and (old input.rest).starts_with(layout_bytes(written)) {
      succeeds and result == written and old input.rest == layout_bytes(written) + input.rest
    }
  }

  precision = header.read_precision(edit input)
  point_count = input.varint_size()
  blocks = read_blocks(edit input, point_count.ceil_div(lane_count))
  aside = header.read_columns(edit input, group_count: 1)
  Layout.of(precision, point_count, blocks, aside) else fail Malformed {}
}

fn read_blocks(edit input: Cursor, count: Size) -> List<Block> {
  spec before = old input.rest
  claim if succeeds { result.size == count <= before.size / smallest_block }
  claim every written: List<Block> {
    if written.size == count and before.starts_with(written.flat_map(block_bytes)) {
      succeeds and result == written and before == written.flat_map(block_bytes) + input.rest
    }
  }

  prove every written: List<Block> {
    written.flat_map(block_bytes).size >= smallest_block * written.size
  } by {
    blocks_take_room(written)
  }

  if count > input.remaining() / smallest_block { fail Malformed {} }

  var blocks = List.filled(count, Block {})
  for index in 0..count {
    invariant blocks.size == count
    invariant every written: List<Block> {
      if written.size == count and before.starts_with(written.flat_map(block_bytes)) {
        blocks[..index] == written[..index]
          and before == written[..index].flat_map(block_bytes) + input.rest
      }
    }

    read_block(edit input, edit blocks[index])
  }

  blocks
}

simd fn read_block(edit input: Cursor, edit described: Block) {
  spec before = old input.rest
  claim every written: Block {
    if before.starts_with(block_bytes(written)) {
      succeeds and described == written and before == block_bytes(written) + input.rest
    }
  }

  proof fields_are_next(before, 0, input.rest)
  kinds = within(planes.read_narrow(edit input), 0, set_aside)
  for lane in 0..lane_count { described.kinds[lane] = kinds[lane] }

  proof fields_are_next(before, 1, input.rest)
  designs = planes.read(edit input)
  if masks.bitmask_x64(lane => (designs[lane] < -max_design) | (designs[lane] > max_design)) != 0 {
    fail Malformed {}
  }

  for lane in 0..lane_count { described.designs[lane] = designs[lane] }

  proof fields_are_next(before, 2, input.rest)
  below = within(planes.read_narrow(edit input), -max_deviation, max_deviation)
  for lane in 0..lane_count { described.below[lane] = below[lane] }

  proof fields_are_next(before, 3, input.rest)
  var sums = planes.read_narrow(edit input)
  for lane in 0..lane_count { sums[lane] = sums[lane].saturating_add(below[lane]) }
  above = within(sums, -max_deviation, max_deviation)
  for lane in 0..lane_count { described.above[lane] = above[lane] }

  proof fields_are_next(before, 4, input.rest)
  usual = within(planes.read_narrow(edit input), -max_deviation, max_deviation)
  for lane in 0..lane_count { described.usual[lane] = usual[lane] }

  proof fields_are_next(before, 5, input.rest)
  low_bits = within(planes.read_narrow(edit input), 0, 7)
  for lane in 0..lane_count { described.low_bits[lane] = low_bits[lane] }
}

// Returns the numbers, if they're all from `low` to `high`.
inline fn within(numbers: [i16; lane_count], low: i16, high: i16) -> [i16; lane_count] {
  claim succeeds == every lane in 0..lane_count { low <= numbers[lane] <= high }
  claim if succeeds { result == numbers }

  if masks.bitmask_x64(lane => (numbers[lane] < low) | (numbers[lane] > high)) != 0 {
    fail Malformed {}
  }

  numbers
}
