// Why a row in format 2 reads back as the part that it was written from.

part of format_2_rows

// The bytes are this part's row.
pub spec fn spells(layout: Layout, row: [u8], part: [Int]) -> Bool {
  opaque

  if part.size != layout.point_count { return false }
  front = leb128.encoding(all_residuals(layout, part).size) + all_residuals(layout, part)
  (every at in escapes_of(layout, part) { at < part.size and is_value(part[at]) })
    and row.starts_with(front)
    and layout.codes.spells(row[front.size..], layout.symbols(part))
}

spec fn escapes_of(layout: Layout, part: [Int]) -> [Int] {
  if part.size != layout.point_count { return [] }
  bits.places(layout.codes.escapes(layout.symbols(part)), lane_count * layout.blocks.size)
}

spec fn residual_at(layout: Layout, part: [Int], at: Int) -> u64 {
  if not (0 <= at < min(part.size, layout.point_count) and is_value(part[at])) { return 0 }
  layout.predictor(at).residual_of(part[at])
}

// The residuals of some escapes, from one of them to just before another.
spec fn residuals_of(layout: Layout, part: [Int], escaped: [Int], from: Int, to: Int) -> [u8] {
  decreases to - from

  if not (0 <= from < to <= escaped.size) { return [] }
  residuals_of(layout, part, escaped, from, to - 1)
    + leb128.encoding(residual_at(layout, part, escaped[to - 1]))
}

spec fn all_residuals(layout: Layout, part: [Int]) -> [u8] {
  residuals_of(layout, part, escapes_of(layout, part), 0, escapes_of(layout, part).size)
}

proof fn residuals_grow(layout: Layout, part: [Int], escaped: [Int], first: Int, second: Int) {
  require 0 <= first <= second <= escaped.size
  decreases second
  claim residuals_of(layout, part, escaped, 0, second)
    .starts_with(residuals_of(layout, part, escaped, 0, first))

  if first < second { residuals_grow(layout, part, escaped, first, second - 1) }
}

spec fn is_part_of(layout: Layout, part: [Int]) -> Bool {
  part.size == layout.point_count and layout.is_for(layout.points())
}

// The interval is what this measurement should read back as.
spec fn is_right(layout: Layout, part: [Int], at: Int, interval: Interval) -> Bool {
  0 <= at < min(part.size, layout.point_count)
    and is_value(part[at])
    and bins.rounded(layout.points()[at], layout.precision, part[at]) == interval
}

spec fn escapes_at(layout: Layout, part: [Int], at: Int) -> Bool {
  part.size == layout.point_count
    and 0 <= at < part.size
    and layout.codes.escapes(layout.symbols(part))[at]
}

// The intervals before `end` are right, apart from those that escaped.
spec fn have_symbols(layout: Layout, part: [Int], intervals: [Interval], end: Int) -> Bool {
  min(end, part.size) <= intervals.size and every at in 0..min(end, part.size) {
    escapes_at(layout, part, at) or is_right(layout, part, at, intervals[at])
  }
}

proof fn symbol_is_right(layout: Layout, part: [Int], at: Int) {
  spec index = at / lane_count
  spec lane = at % lane_count

  require is_part_of(layout, part), 0 <= at < part.size, not escapes_at(layout, part, at)

  claim is_value(part[at])
  claim bins.rounded(layout.points()[at], layout.precision, part[at]) is some(bin)
    and layout.frames[index].interval(lane, layout.symbols(part)[at]) is some((low, high))
    and low == bin.low
    and high == bin.high

  frames.symbol_leads_back(
    layout.frames[index],
    lane,
    layout.blocks[index],
    layout.points()[at],
    layout.precision,
    part[at],
  )
}

// No frame holds a measurement that's out of range.
pub proof fn row_has_values(layout: Layout, row: [u8], part: [Int]) {
  require layout.is_for(layout.points()), spells(layout, row, part)
  claim part.size == layout.point_count and every at in 0..part.size { is_value(part[at]) }
}

// What's been read from the blocks before `index`.
spec fn has_read(
  layout: Layout,
  part: [Int],
  index: Size,
  intervals: [Interval],
  escaped: [Int],
) -> Bool {
  part.size == layout.point_count
    and have_symbols(layout, part, intervals, lane_count * index)
    and escaped == bits.places(layout.codes.escapes(layout.symbols(part)), lane_count * index)
}

// What `add_intervals` did with a block's symbols.
spec fn has_added(laid_out: Frames, found: ReadBlock, added: [Interval], missing: u64) -> Bool {
  added.size == lane_count and every lane in 0..lane_count {
    if laid_out.interval(lane, found.symbols[lane]) is some((low, high)) {
      not has_bit(missing, lane) and added[lane].low == low and added[lane].high == high
    }
  }
}

proof fn block_is_right(
  layout: Layout,
  part: [Int],
  index: Size,
  found: ReadBlock,
  added: [Interval],
  missing: u64,
) {
  spec start = lane_count * index

  require is_part_of(layout, part), index < layout.frames.size
  require found.is_from(layout.codes, layout.symbols(part), index)
  require has_added(layout.frames[index], found, added, missing)

  claim every lane in 0..lane_count {
    found.escaped(lane) == escapes_at(layout, part, start + lane)
  }

  claim found.can_do_without(missing & block.used_lanes(index, layout.point_count))
  claim every at in start..min(start + lane_count, part.size) {
    escapes_at(layout, part, at) or is_right(layout, part, at, added[at - start])
  }

  prove every lane in 0..min(lane_count, part.size - start) {
    escapes_at(layout, part, start + lane)
      or not has_bit(missing, lane) and is_right(layout, part, start + lane, added[lane])
  } by {
    symbol_is_right(layout, part, start + lane)
  }
}

// All that's left is to put back the part's escapes.
spec fn awaits(
  layout: Layout,
  part: [Int],
  residuals: [u8],
  escaped: [Int],
  intervals: [Interval],
) -> Bool {
  is_part_of(layout, part)
    and (every at in 0..part.size { is_value(part[at]) })
    and escaped == escapes_of(layout, part)
    and residuals == all_residuals(layout, part)
    and have_symbols(layout, part, intervals, part.size)
}

// After `i` of the residuals comes one that leads back to its measurement's bin.
spec fn has_next_residual(layout: Layout, part: [Int], i: Int) -> Bool {
  escaped = escapes_of(layout, part)
  if not (0 <= i < escaped.size) { return false }
  (start, end) = (
    residuals_of(layout, part, escaped, 0, i).size,
    residuals_of(layout, part, escaped, 0, i + 1).size,
  )
  if not (start < end <= all_residuals(layout, part).size) { return false }
  rest = all_residuals(layout, part)[start..]
  leb128.end(rest, 0) == end - start
    and layout.predictor(escaped[i]).interval(leb128.first(rest)) is some(bin)
    and is_right(layout, part, escaped[i], bin)
}

proof fn residual_is_next(layout: Layout, part: [Int], i: Int) {
  spec escaped = escapes_of(layout, part)

  require is_part_of(layout, part), 0 <= i < escaped.size, is_value(part[escaped[i]])

  claim has_next_residual(layout, part, i)

  residuals_grow(layout, part, escaped, i + 1, escaped.size)
  rest = all_residuals(layout, part)[residuals_of(layout, part, escaped, 0, i).size..]
  leb128.reads_back(rest, residual_at(layout, part, escaped[i]))
  column = layout.column(escaped[i])
  model.usual_value_moves_no_bin(column.point, layout.precision, column.usual, part[escaped[i]])
  bins.rounding_keeps_verdicts(column.point, layout.precision, part[escaped[i]])
}
