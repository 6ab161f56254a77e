// The header of a batch in format 2, and the tables that are worked out from it. Its counts are
// varints.
//
//   precision   as in format 1 (header.stet)
//   points      a count, and for each block of 64, these as planes (planes.stet):
//                 its kinds, its design values, and the room below them
//                 the room above them, less the room below
//                 its usual deviations, and its counts of low bits
//   set aside   the points that the blocks set aside, as format 1 has its points, all in group 0
//   parts       as in format 1

import cursor { Cursor }
import leb128
import ./bins { Precision }
import ./block { Block, lane_count, max_design, max_deviation, set_aside }
import ./frames { Frames }
import ./header { Malformed }
import ./model { Column, Predictor }
import ./planes { Numbers }
import ./rice { Codes }

pub type Layout {
  pub readonly precision: Precision,
  pub readonly point_count: Size,
  pub readonly blocks: List<Block>,
  pub readonly frames: List<Frames>,
  pub readonly codes: Codes,
  aside: List<Column>,
  aside_positions: List<Size>,
}

// `aside` has the points that the blocks set aside, in order. Returns none if it has some other
// number of them, or if a block is impossible.
pub simd fn Layout.of(
  precision: Precision,
  point_count: Size,
  take blocks: List<Block>,
  take aside: List<Column>,
) -> Layout? {
  require blocks.size == point_count.ceil_div(lane_count)

  var all_frames = List.filled(blocks.size, Frames()), codes = Codes(blocks.size)
  for index, described in blocks {
    if all_frames[index].lay_out(described, precision) != 0 { return none }
    used = min(point_count - lane_count * index, lane_count)
    for lane in used..lane_count {
      if described.kinds[lane] != set_aside or described.low_bits[lane] != 0 { return none }
    }

    codes.add_block(described.low_bits, used)
  }

  aside_positions = block.positions_set_aside(blocks, point_count)
  if aside_positions.size != aside.size { return none }
  Layout { precision, point_count, blocks, frames: all_frames, codes, aside, aside_positions }
}

pub fn Layout.column(self, at: Size) -> Column {
  (described, lane) = (@blocks[at / lane_count], at % lane_count)
  if described.kinds[lane] == set_aside {
    return @aside[@aside_positions.partition_point(position => position < at)]
  }

  Column { point: described.point(lane), usual: described.usual_value(lane), group: 0 }
}

pub fn Layout.predictor(self, at: Size) -> Predictor {
  column = @column(at)
  Predictor(column.point, @precision, column.usual)
}

pub fn Layout.header_bytes(self, row_sizes: [Size]) -> List<u8> {
  var out = List<u8>()
  header.put_precision(edit out, @precision)
  leb128.put(edit out, u64(@point_count))
  for described in @blocks { put_block(edit out, described) }
  header.put_columns(edit out, @aside)
  header.put_row_sizes(edit out, row_sizes)
  out
}

simd fn put_block(edit out: List<u8>, described: Block) {
  put_field(edit out, lane => described.kinds[lane])
  put_field(edit out, lane => described.designs[lane])
  put_field(edit out, lane => described.below[lane])
  put_field(edit out, lane => i32(described.above[lane]) - described.below[lane])
  put_field(edit out, lane => described.usual[lane])
  put_field(edit out, lane => described.low_bits[lane])
}

inline fn put_field(edit out: List<u8>, number_at: fn(block.Lane) -> i32) {
  var numbers: Numbers = [0; lane_count]
  for lane in 0..lane_count { numbers[lane] = number_at(lane) }
  planes.put(edit out, numbers)
}

// Returns a layout and the size of each row, or none unless the bytes are exactly one header.
pub fn Layout.parse(bytes: [u8]) -> (Layout, List<Size>)? {
  tested claim never panics

  var input = cursor.new(bytes)
  parsed = (read_layout(edit input), header.read_row_sizes(edit input)) catch _ { return none }
  if input.is_at_end() { parsed } else { none }
}

const smallest_block = 30

fn read_layout(edit input: Cursor) -> Layout {
  precision = header.read_precision(edit input)
  point_count = input.varint_size()
  block_count = point_count.ceil_div(lane_count)
  if block_count > input.remaining() / smallest_block { fail Malformed {} }

  var blocks = List.filled(block_count, Block {})
  for edit described in blocks { read_block(edit input, edit described) }
  aside = header.read_columns(edit input, group_count: 1)
  Layout.of(precision, point_count, blocks, aside) else fail Malformed {}
}

simd fn read_block(edit input: Cursor, edit described: Block) {
  kinds = planes.read(edit input)
  check_range(kinds, 0, set_aside)
  for lane in 0..lane_count { described.kinds[lane] = i16(kinds[lane]) }

  designs = planes.read(edit input)
  check_range(designs, -max_design, max_design)
  for lane in 0..lane_count { described.designs[lane] = designs[lane] }

  below = planes.read(edit input)
  check_range(below, -max_deviation, max_deviation)
  for lane in 0..lane_count { described.below[lane] = i16(below[lane]) }

  var above = planes.read(edit input)
  for lane in 0..lane_count { above[lane] +%= below[lane] }
  check_range(above, -max_deviation, max_deviation)
  for lane in 0..lane_count { described.above[lane] = i16(above[lane]) }

  usual = planes.read(edit input)
  check_range(usual, -max_deviation, max_deviation)
  for lane in 0..lane_count { described.usual[lane] = i16(usual[lane]) }

  low_bits = planes.read(edit input)
  check_range(low_bits, 0, 7)
  for lane in 0..lane_count { described.low_bits[lane] = i16(low_bits[lane]) }
}

inline fn check_range(numbers: Numbers, low: i32, high: i32) {
  if not numbers.all(number => (low <= number) & (number <= high)) { fail Malformed {} }
}
