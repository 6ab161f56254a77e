// The rows of a batch in format 2. Each is:
//
//   escapes   a varint for their size in bytes, and then one for the residual (model.stet) of each
//             measurement that escaped. Those are the ones that fail or are far from usual, and
//             all those of a point that's set aside.
//   symbols   each point's symbol (frames.stet), in a Rice code (rice.stet)

import cursor
import leb128
import ./block { lane_count }
import ./layout { Layout }
import ./limits { Interval, Value }
import ./rice { Writer }

// How many parts a core takes at a time.
const parts_per_job = 4

type OutOfRange {}

// Each part must have a measurement for each point. Returns none if one is out of range.
pub fn encode(layout: Layout, parts: [List<Int>]) -> List<List<u8>>? {
  var rows = List.filled(parts.size, List<u8>())
  rows.parallel_chunks(parts_per_job, (start, edit job) => {
    var writer = Writer(layout.blocks.size), symbols = List<u8>()
    for i, edit row in job {
      row = encode_part(layout, parts[start + i], edit writer, edit symbols)
    }
  }) catch _ {
    return none
  }

  rows
}

simd fn encode_part(
  layout: Layout,
  part: [Int],
  edit writer: Writer,
  edit symbols: List<u8>,
) -> List<u8> {
  require part.size == layout.point_count

  var escaped = List<Size>()
  symbols.clear()
  writer.write(
    layout.codes,
    edit symbols,
    edit escaped,
    proof_only(layout.symbols(part)),
    index => {
      block.prefetch(part, index + 4)
      layout.frames[index].symbols_of(part.chunk_up_to(index, lane_count))
    },
  )

  // No frame holds a measurement that's out of range, so only these can be.
  var residuals = List<u8>()
  for at in escaped {
    measurement = Value.of(part[at]) else fail OutOfRange {}
    leb128.put(edit residuals, layout.predictor(at).residual_of(measurement))
  }

  var row = List<u8>()
  row.reserve_exact(leb128.max_size + residuals.size + symbols.size)
  cursor.put_length_prefixed(edit row, residuals)
  row.extend(symbols)
  row
}

// Returns none if the bytes aren't exactly one part's row.
pub simd fn decode(layout: Layout, row: [u8]) -> List<Interval>? {
  var input = cursor.new(row)
  residuals = input.length_prefixed() catch _ { return none }

  streams = try layout.codes.split(input.rest)

  var intervals = List<Interval>(), escaped = List<Size>()
  intervals.reserve_exact(lane_count * layout.frames.size)
  for index, laid_out in layout.frames {
    found = layout.codes.read(streams, index)
    missing = laid_out.add_intervals(found.symbols, edit intervals)
    escapes = try found.escapes(missing & block.used_lanes(index, layout.point_count))
    if escapes != 0 { block.add_positions(edit escaped, index, escapes) }
  }

  intervals.truncate(layout.point_count)
  var position = 0
  for at in escaped {
    intervals[at] = try layout.predictor(at).interval(try leb128.read(residuals, edit position))
  }

  if position == residuals.size { intervals } else { none }
}
