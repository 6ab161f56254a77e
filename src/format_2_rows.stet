// The rows of a batch in format 2. Each is:
//
//   escapes   a varint for their size in bytes, and then one for the residual (model.stet) of each
//             measurement that escaped. Those are the ones that fail or are far from usual, and
//             all those of a point that's set aside.
//   symbols   each point's symbol (frames.stet), in a Rice code (rice.stet)

part format_2_rows_proofs

import cursor
import leb128
import ./bins
import ./bits
import ./block { lane_count }
import ./frames { Frames }
import ./holes
import ./layout { Layout }
import ./limits { Interval, Value, is_value }
import ./model
import ./readings { Readings, Row }
import ./rice { ReadBlock, Writer }

// How many parts a core takes at a time.
const parts_per_job = 4

// Returns the rows of `count` parts, from `first` on, or none if a measurement is out of range.
pub fn encode(layout: Layout, given: Readings, first: Size, count: Size) -> List<Row>? {
  proved require given.has_full_parts(), given.points.size == layout.point_count
  proved require first + count <= given.part_count()

  claim if result is some(rows) {
    rows.size == count and every i in 0..count { is_row_of(layout, rows[i], given, first + i) }
  }

  // No row is empty, so that can stand for a part that's out of range.
  var rows = List.filled(count, Row {})
  rows.parallel_chunks(parts_per_job, (start, edit job) => {
    invariant every done in 0..min(start, count) {
      rows[done].coded.is_empty() or is_row_of(layout, rows[done], given, first + done)
    }

    var writer = Writer(layout.blocks.size), symbols = List<u8>()
    for i, edit row in job {
      invariant every done in 0..i {
        job[done].coded.is_empty() or is_row_of(layout, job[done], given, first + start + done)
      }

      part = given.part(first + start + i)
      coded = encode_part(layout, part.values(), edit writer, edit symbols) else []
      row = Row { holes: copy part.holes(), coded }
    }
  })

  if rows.any(row => row.coded.is_empty()) { none } else { rows }
}

pub spec fn is_row_of(layout: Layout, row: Row, given: Readings, index: Int) -> Bool {
  spells(layout, row.coded, given.filled(index)) and holes.lists(row.holes, given.missed(index))
}

simd fn encode_part(
  layout: Layout,
  part: [Int],
  edit writer: Writer,
  edit symbols: List<u8>,
) -> List<u8>? {
  require part.size == layout.point_count
  proved require writer.has_room_for(layout.blocks.size)

  claim writer.has_room_for(layout.blocks.size)
  claim if result is some(row) { spells(layout, row, part) }

  var escaped = List<Size>()
  symbols.clear()
  writer.write(
    layout.codes,
    edit symbols,
    edit escaped,
    proof_only(layout.symbols(part)),
    index => {
      block.prefetch(part, index + 4)
      layout.frames[index].symbols_of(part.chunk_up_to(index, lane_count))
    },
  )

  // No frame holds a measurement that's out of range, so only these can be.
  var residuals = List<u8>()
  for i, at in escaped {
    invariant residuals == residuals_of(layout, part, escaped, 0, i)
    invariant every done in 0..i { is_value(part[escaped[done]]) }

    measurement = try Value.of(part[at])
    leb128.put(edit residuals, layout.predictor(at).residual_of(measurement))
  }

  var row = List<u8>()
  row.reserve_exact(leb128.max_size + residuals.size + symbols.size)
  cursor.put_length_prefixed(edit row, residuals)
  row.extend(symbols)
  row
}

// Returns none if the bytes aren't exactly one part's row.
pub simd fn decode(layout: Layout, row: [u8]) -> List<Interval>? {
  claim never panics
  claim if result is some(intervals) { intervals.size == layout.point_count }
  claim every part: List<Int> {
    if is_part_of(layout, part) and spells(layout, row, part) {
      result is some(intervals)
        and bins.are_rounded(intervals, layout.points(), layout.precision, part)
    }
  }

  prove every part: List<Int> {
    if is_part_of(layout, part) and spells(layout, row, part) {
      every at in 0..part.size { is_value(part[at]) }
    }
  }

  var input = cursor.new(row)
  residuals = input.length_prefixed() catch _ { return none }
  var intervals = List<Interval>()
  escaped = try add_symbols(layout, input.rest, edit intervals)
  intervals.truncate(layout.point_count)
  if put_back(layout, residuals, escaped, edit intervals) { intervals } else { none }
}

// Adds an interval for each lane, and returns the positions of those that escaped.
inline fn add_symbols(layout: Layout, coded: [u8], edit intervals: List<Interval>) -> List<Size>? {
  proved require intervals.is_empty()

  claim if result is some(escaped) {
    intervals.size == lane_count * layout.frames.size
      and every at in escaped { at < layout.point_count }
  }

  claim every part: List<Int> {
    if is_part_of(layout, part) and layout.codes.spells(coded, layout.symbols(part)) {
      result is some(escaped) and has_read(layout, part, layout.frames.size, intervals, escaped)
    }
  }

  streams = try layout.codes.split(coded)
  var escaped = List<Size>()
  intervals.reserve_exact(lane_count * layout.frames.size)
  for index, laid_out in layout.frames {
    invariant intervals.size == lane_count * index
      and every at in escaped { at < layout.point_count }
    invariant every part: List<Int> {
      if is_part_of(layout, part) and streams.hold(layout.codes, layout.symbols(part)) {
        has_read(layout, part, index, intervals, escaped)
      }
    }

    found = layout.codes.read(streams, index)
    missing = laid_out.add_intervals(found.symbols, edit intervals)
    spec added = intervals[lane_count * index..]
    prove every part: List<Int> {
      if is_part_of(layout, part) and streams.hold(layout.codes, layout.symbols(part)) {
        found.can_do_without(missing & block.used_lanes(index, layout.point_count))
          and have_symbols(layout, part, intervals, lane_count * index + lane_count)
      }
    } by {
      block_is_right(layout, part, index, found, added, missing)
    }

    escapes = try found.escapes(missing & block.used_lanes(index, layout.point_count))
    proof if escapes == 0 {
      bits.clear_bits_have_no_places(escapes, lane_count * index, 0, lane_count)
    }

    if escapes != 0 { block.add_positions(edit escaped, index, escapes) }
    prove every part: List<Int> {
      if is_part_of(layout, part) and streams.hold(layout.codes, layout.symbols(part)) {
        has_read(layout, part, index + 1, intervals, escaped)
      }
    } by {
      bits.mask_has_next_places(
        layout.codes.escapes(layout.symbols(part)),
        escapes,
        lane_count * index,
        lane_count,
      )
    }
  }

  escaped
}

// Puts back the measurements that escaped. Returns false unless there's one residual for each.
inline fn put_back(
  layout: Layout,
  residuals: [u8],
  escaped: [Size],
  edit intervals: List<Interval>,
) -> Bool {
  proved require intervals.size == layout.point_count,
    every at in escaped { at < layout.point_count }

  claim intervals.size == layout.point_count
  claim every part: List<Int> {
    if awaits(layout, part, residuals, escaped, old intervals) {
      result and every at in 0..part.size { is_right(layout, part, at, intervals[at]) }
    }
  }

  var position = 0
  for i, at in escaped {
    invariant intervals.size == layout.point_count
    invariant every part: List<Int> {
      if awaits(layout, part, residuals, escaped, old intervals) {
        position == residuals_of(layout, part, escaped, 0, i).size
          and have_symbols(layout, part, intervals, part.size)
          and every done in 0..i {
            is_right(layout, part, escaped[done], intervals[escaped[done]])
          }
      }
    }

    prove every part: List<Int> {
      if awaits(layout, part, residuals, escaped, old intervals) {
        has_next_residual(layout, part, i)
      }
    } by {
      residual_is_next(layout, part, i)
    }

    residual = leb128.read(residuals, edit position) else return false
    intervals[at] = layout.predictor(at).interval(residual) else return false
  }

  position == residuals.size
}
