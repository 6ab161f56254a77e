// What a layout says of its points, and the bytes of its header.

part of layout

import ./size_list

pub spec fn aside_places(blocks: [Block], point_count: Size) -> [Int] {
  bits.places(block.are_set_aside(blocks, point_count), lane_count * blocks.size)
}

// A layout can have this block, with this many of its lanes used.
pub spec fn is_possible(described: Block, used: Int, precision: Precision) -> Bool {
  described.is_empty_from(used)
    and every lane in 0..lane_count { frames.fits(described, lane, precision) }
}

// Each point is in its own lane, unless that's set aside.
pub spec fn are_for(blocks: [Block], points: [Point]) -> Bool {
  blocks.size == (points.size + 63) / lane_count and every at in 0..points.size {
    blocks[at / lane_count].kinds[at % lane_count] == set_aside
      or blocks[at / lane_count].describes(at % lane_count, points[at])
  }
}

pub spec fn Layout.points(self) -> [Point] {
  opaque

  claim result.size == @point_count
  claim every at in 0..@point_count { result[at] == @column(at).point }

  range_list(0, @point_count).map(at => @column(at).point)
}

// It's the layout of just these points.
pub spec fn Layout.is_for(self, points: [Point]) -> Bool {
  @points() == points and are_for(@blocks, points)
}

pub proof fn layout_has_points(made: Layout, points: [Point]) {
  spec places = aside_places(made.blocks, made.point_count)

  require made.point_count == points.size, are_for(made.blocks, points)
  require every i in 0..places.size { made.aside[i].point == points[places[i]] }

  claim made.is_for(points)
}

spec fn has_widths(codes: Codes, blocks: [Block]) -> Bool {
  every at in 0..lane_count * blocks.size {
    codes.width(at) == blocks[at / lane_count].low_bits[at % lane_count]
  }
}

spec fn are_laid_out(all_frames: [Frames], blocks: [Block], precision: Precision) -> Bool {
  blocks.size <= all_frames.size
    and every index in 0..blocks.size { all_frames[index].serve(blocks[index], precision) }
}

// Each measurement's symbol.
pub spec fn Layout.symbols(self, part: [Int]) -> [frames.Symbol] {
  opaque

  require part.size <= lane_count * @frames.size
  claim result.size == part.size
  claim every at in 0..part.size {
    result[at] == @frames[at / lane_count].frame(at % lane_count).symbol(part[at])
  }

  range_list(0, part.size)
    .map(at => @frames[at / lane_count].frame(at % lane_count).symbol(part[at]))
}

// It's what `Layout.of` makes of the fields that a header holds.
pub spec fn Layout.is_rebuildable(self) -> Bool {
  model.are_grouped(@aside, 1)
    and Layout.of(@precision, @point_count, @blocks, @aside) returns _
    and Layout.of(@precision, @point_count, @blocks, @aside) == self
}

pub spec fn Layout.spelling(self, row_sizes: [Size]) -> [u8] {
  opaque

  layout_bytes(self) + size_list.sizes_bytes(row_sizes)
}

spec fn layout_bytes(written: Layout) -> [u8] {
  header.precision_bytes(written.precision)
    + leb128.encoding(written.point_count)
    + written.blocks.flat_map(block_bytes)
    + header.columns_bytes(written.aside)
}

// The numbers in one of a block's six fields.
spec fn field(described: Block, position: Int) -> [i32] {
  opaque

  claim result.size == lane_count
  claim every lane in 0..lane_count { result[lane] == number_in(described, position, lane) }

  range_list(0, lane_count).map(lane => number_in(described, position, lane))
}

spec fn number_in(described: Block, position: Int, lane: block.Lane) -> i32 {
  match position {
    0 => described.kinds[lane]
    1 => described.designs[lane]
    2 => described.below[lane]
    3 => i32(described.above[lane]) - described.below[lane]
    4 => described.usual[lane]
    else => described.low_bits[lane]
  }
}

spec fn first_fields(described: Block, count: Int) -> [u8] {
  decreases count
  claim result.size >= 5 * count

  if count <= 0 {
    []
  } else {
    first_fields(described, count - 1) + planes.spelling(field(described, count - 1))
  }
}

spec fn block_bytes(described: Block) -> [u8] { first_fields(described, 6) }

proof fn block_starts_with_fields(described: Block, count: Int) {
  require 0 <= count <= 6
  decreases 6 - count
  claim block_bytes(described).starts_with(first_fields(described, count))

  if count < 6 { block_starts_with_fields(described, count + 1) }
}

// After the block's first fields comes one that the planes can hold.
spec fn has_next_field(described: Block, position: Int, rest: [u8]) -> Bool {
  numbers = field(described, position)
  rest.starts_with(planes.spelling(numbers))
    and if position == 1 { planes.fit(numbers, 31) } else { planes.are_narrow(numbers) }
}

proof fn fields_are_next(before: [u8], position: Int, rest: [u8]) {
  require 0 <= position < 6
  claim every written: Block {
    if before.starts_with(block_bytes(written))
        and before == first_fields(written, position) + rest {
      has_next_field(written, position, rest)
    }
  } by {
    field_is_next(written, before, position, rest)
  }
}

proof fn field_is_next(described: Block, before: [u8], position: Int, rest: [u8]) {
  require 0 <= position < 6,
    before.starts_with(block_bytes(described)),
    before == first_fields(described, position) + rest
  claim has_next_field(described, position, rest)

  block_starts_with_fields(described, position + 1)
  field_fits(described, position)
}

proof fn field_fits(described: Block, position: Int) {
  claim planes.fit(field(described, position), if position == 1 { 31 } else { 15 })
}

proof fn blocks_take_room(blocks: [Block]) {
  decreases blocks.size
  claim blocks.flat_map(block_bytes).size >= smallest_block * blocks.size

  if blocks.size > 0 { blocks_take_room(blocks[..blocks.size - 1]) }
}
