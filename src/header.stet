// The header of a batch in format 1, which holds all that its parts share. Its numbers are LEB128
// varints, and those marked ± are in zigzag form.
//
//   precision   middle, and then edge
//   groups      a count, and for each group a count of tokens and each token's share
//   points      a count, and for each point:
//                 a byte with its group in the low five bits, and the flags below
//                 ± its design value, less the previous point's, or less 0 for the first
//                 ± its lower limit, less its design value, if flagged
//                 ± its upper limit, less its design value, if flagged
//                 ± its usual value, less its design value
//   parts       a count, and the size in bytes of each part's row

part header_proofs

import cursor { Cursor }
import leb128
import ./bins { Divisions, Precision }
import ./entropy { Weights, max_groups }
import ./limits { Limits, Point, Value, max_value, min_value }
import ./model { Column, Model, are_grouped }

const group_mask: u8 = 0x1f
const has_low: u8 = 0x20
const has_high: u8 = 0x40

// The limits lie around the design value as the previous point's did. It excludes the other flags.
const same_margins: u8 = 0x80

pub data Header { model: Model, row_sizes: List<Size> }

// One value less another.
type Deviation = Int where 2 * min_value <= it <= 2 * max_value

// Each limit's deviation from the design value, or none on a side with no limit.
data Margins { low: Deviation? = none, high: Deviation? = none }

fn Margins.of(point: Point) -> Margins {
  (low, high) = (point.limits.low, point.limits.high)
  Margins {
    low: if low > min_value { low - point.design } else { none },
    high: if high < max_value { high - point.design } else { none },
  }
}

// What a column is stored relative to.
data Previous { design: Value = 0, margins: Margins = Margins {} }

fn Previous.of(point: Point) -> Previous {
  Previous { design: point.design, margins: Margins.of(point) }
}

pub fn Header.bytes(self) -> List<u8> {
  claim result == @spelling()

  var out = List<u8>()
  put_precision(edit out, @model.precision)
  put_groups(edit out, @model.weights)
  put_columns(edit out, @model.columns)
  put_sizes(edit out, @row_sizes)
  out
}

pub fn put_precision(edit out: List<u8>, precision: Precision) {
  claim out == old out + precision_bytes(precision)

  leb128.put(edit out, u64(precision.middle))
  leb128.put(edit out, u64(precision.edge))
}

fn put_groups(edit out: List<u8>, groups: [Weights]) {
  claim out == old out + groups_bytes(groups)

  leb128.put(edit out, u64(groups.size))
  for i, weights in groups {
    invariant out == old out + leb128.encoding(groups.size) + groups[..i].flat_map(weights_bytes)

    put_weights(edit out, weights)
  }
}

fn put_weights(edit out: List<u8>, weights: Weights) {
  claim out == old out + weights_bytes(weights)

  leb128.put(edit out, u64(weights.shares.size))
  for i, share in weights.shares {
    invariant out
      == old out + leb128.encoding(weights.shares.size) + weights.shares[..i].flat_map(share_bytes)

    leb128.put(edit out, share)
  }
}

pub fn put_sizes(edit out: List<u8>, row_sizes: [Size]) {
  claim out == old out + sizes_bytes(row_sizes)

  leb128.put(edit out, u64(row_sizes.size))
  for i, size in row_sizes {
    invariant out == old out + leb128.encoding(row_sizes.size) + row_sizes[..i].flat_map(size_bytes)

    leb128.put(edit out, u64(size))
  }
}

pub fn put_columns(edit out: List<u8>, columns: [Column]) {
  claim out == old out + columns_bytes(columns)

  leb128.put(edit out, u64(columns.size))
  var previous = Previous {}
  for at, column in columns {
    invariant out == old out + first_columns_bytes(columns, at)
      and previous == previous_of(columns, at)

    put_column(edit out, column, previous)
    previous = Previous.of(column.point)
  }
}

// How many bytes a column takes, after the point before it.
pub fn column_size(column: Column, before: Point?) -> Size {
  var out = List<u8>()
  put_column(edit out, column, if before is some(point) { Previous.of(point) } else { Previous {} })
  out.size
}

inline fn put_column(edit out: List<u8>, column: Column, previous: Previous) {
  claim out == old out + column_bytes(column, previous)

  (design, margins) = (column.point.design, Margins.of(column.point))
  is_repeat = margins == previous.margins
  written = if is_repeat { Margins {} } else { margins }
  var flags: u8 = column.group
  if is_repeat { flags |= same_margins }
  if written.low is not none { flags |= has_low }
  if written.high is not none { flags |= has_high }

  out.push(flags)
  leb128.put(edit out, leb128.zigzag(design - previous.design))
  if written.low is some(margin) { leb128.put(edit out, leb128.zigzag(margin)) }
  if written.high is some(margin) { leb128.put(edit out, leb128.zigzag(margin)) }
  leb128.put(edit out, leb128.zigzag(column.usual - design))
}

pub data Malformed {}

// Returns none unless the bytes are exactly one header. Lists grow only as their items are read,
// so a false count can't fill the memory.
pub fn Header.parse(bytes: [u8]) -> Header? {
  claim never panics
  claim if result is some(header) { header.model.is_sound() }
  claim every header: Header {
    if header.model.is_sound() and bytes == header.spelling() { result == header }
  }

  var input = cursor.new(bytes)
  header = read_header(edit input) catch _ { return none }
  if input.is_at_end() { header } else { none }
}

fn read_header(edit input: Cursor) -> Header {
  claim if succeeds { result.model.is_sound() }
  claim every header: Header {
    if header.model.is_sound() and old input.rest == header.spelling() {
      succeeds and result == header and input.rest.is_empty()
    }
  }

  precision = read_precision(edit input)
  weights = read_groups(edit input)
  columns = read_columns(edit input, weights.size)
  Header { model: Model { precision, columns, weights }, row_sizes: read_sizes(edit input) }
}

pub fn read_precision(edit input: Cursor) -> Precision {
  claim every precision: Precision {
    if (old input.rest).starts_with(precision_bytes(precision)) {
      succeeds and result == precision and old input.rest == precision_bytes(precision) + input.rest
    }
  }

  middle = Divisions.of(input.varint()) else fail Malformed {}
  edge = Divisions.of(input.varint()) else fail Malformed {}
  Precision { middle, edge }
}

pub fn read_sizes(edit input: Cursor) -> List<Size> {
  claim every sizes: List<Size> {
    if (old input.rest).starts_with(sizes_bytes(sizes)) {
      succeeds and result == sizes and old input.rest == sizes_bytes(sizes) + input.rest
    }
  }

  count = input.varint_size()
  var row_sizes = List<Size>()
  for i in 0..count {
    invariant every sizes: List<Size> {
      if (old input.rest).starts_with(sizes_bytes(sizes)) {
        count == sizes.size
          and row_sizes == sizes[..i]
          and old input.rest
            == leb128.encoding(count) + sizes[..i].flat_map(size_bytes) + input.rest
      }
    }

    row_sizes.push(input.varint_size())
  }

  row_sizes
}

fn read_groups(edit input: Cursor) -> List<Weights> {
  claim if succeeds { result.size <= max_groups }
  claim every groups: List<Weights> {
    if groups.size <= max_groups and (old input.rest).starts_with(groups_bytes(groups)) {
      succeeds and result == groups and old input.rest == groups_bytes(groups) + input.rest
    }
  }

  count = input.varint_size()
  if count > max_groups { fail Malformed {} }
  var found = List<Weights>()
  for i in 0..count {
    invariant every groups: List<Weights> {
      if (old input.rest).starts_with(groups_bytes(groups)) {
        count == groups.size
          and found == groups[..i]
          and old input.rest
            == leb128.encoding(count) + groups[..i].flat_map(weights_bytes) + input.rest
      }
    }

    found.push(read_weights(edit input))
  }

  found
}

fn read_weights(edit input: Cursor) -> Weights {
  claim every weights: Weights {
    if (old input.rest).starts_with(weights_bytes(weights)) {
      succeeds and result == weights and old input.rest == weights_bytes(weights) + input.rest
    }
  }

  count = input.varint_size()
  var shares = List<u16>()
  for i in 0..count {
    invariant every weights: Weights {
      if (old input.rest).starts_with(weights_bytes(weights)) {
        count == weights.shares.size
          and shares == weights.shares[..i]
          and old input.rest
            == leb128.encoding(count) + weights.shares[..i].flat_map(share_bytes) + input.rest
      }
    }

    shares.push(u16.of(input.varint()) else fail Malformed {})
  }

  Weights.of(shares) else fail Malformed {}
}

pub fn read_columns(edit input: Cursor, group_count: Size) -> List<Column> {
  claim if succeeds { are_grouped(result, group_count) }
  claim every columns: List<Column> {
    if are_grouped(columns, group_count) and (old input.rest).starts_with(columns_bytes(columns)) {
      succeeds and result == columns and old input.rest == columns_bytes(columns) + input.rest
    }
  }

  prove every columns: List<Column> {
    columns_bytes(columns).starts_with(leb128.encoding(columns.size))
  } by {
    columns_start_with_first(columns, 0)
  }

  count = input.varint_size()
  var found = List<Column>(), previous = Previous {}
  for at in 0..count {
    invariant every columns: List<Column> {
      if are_grouped(columns, group_count)
          and (old input.rest).starts_with(columns_bytes(columns)) {
        count == columns.size
          and found == columns[..at]
          and previous == previous_of(columns, at)
          and old input.rest == first_columns_bytes(columns, at) + input.rest
      }
    }

    prove every columns: List<Column> {
      if are_grouped(columns, group_count)
          and (old input.rest).starts_with(columns_bytes(columns)) {
        input.rest.starts_with(column_bytes(columns[at], previous))
      }
    } by {
      columns_start_with_first(columns, at + 1)
    }

    found.push(read_column(edit input, edit previous, group_count))
  }

  found
}

inline fn read_column(edit input: Cursor, edit previous: Previous, group_count: Size) -> Column {
  claim if succeeds { result.group < group_count }
  claim every column: Column {
    if column.group < group_count
        and (old input.rest).starts_with(column_bytes(column, old previous)) {
      succeeds
        and result == column
        and previous == Previous.of(column.point)
        and old input.rest == column_bytes(column, old previous) + input.rest
    }
  }

  byte = input.u8()
  (group, flags) = (byte & group_mask, byte & ~group_mask)
  if group >= group_count or flags > same_margins { fail Malformed {} }

  design = moved(previous.design, read_deviation(edit input))
  margins = if flags == same_margins { previous.margins } else { read_margins(edit input, flags) }
  previous = Previous { design, margins }

  low = if margins.low is some(margin) { moved(design, margin) } else { min_value }
  high = if margins.high is some(margin) { moved(design, margin) } else { max_value }
  point = Point(design, Limits.between(low, high))
  Column { point, usual: moved(design, read_deviation(edit input)), group }
}

inline fn read_margins(edit input: Cursor, flags: u8) -> Margins {
  claim every margins: Margins {
    if flags == flags_of(margins) and (old input.rest).starts_with(margins_bytes(margins)) {
      succeeds and result == margins and old input.rest == margins_bytes(margins) + input.rest
    }
  }

  low: Deviation? = if flags & has_low != 0 { read_deviation(edit input) } else { none }
  high: Deviation? = if flags & has_high != 0 { read_deviation(edit input) } else { none }
  Margins { low, high }
}

inline fn read_deviation(edit input: Cursor) -> Deviation {
  claim every number: Deviation {
    if (old input.rest).starts_with(signed_bytes(number)) {
      succeeds and result == number and old input.rest == signed_bytes(number) + input.rest
    }
  }

  Deviation.of(leb128.from_zigzag(input.varint())) else fail Malformed {}
}

fn moved(value: Value, deviation: Deviation) -> Value fails Malformed {
  Value.of(value + deviation) else fail Malformed {}
}
