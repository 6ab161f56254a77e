// The header of a batch in format 1, which holds all that its parts share. Its numbers are LEB128
// varints, and those marked ± are in zigzag form.
//
//   precision   middle, and then edge
//   groups      a count, and for each group a count of tokens and each token's share
//   points      a count, and for each point:
//                 a byte with its group in the low five bits, and the flags below
//                 ± its design value, less the previous point's, or less 0 for the first
//                 ± its lower limit, less its design value, if flagged
//                 ± its upper limit, less its design value, if flagged
//                 ± its usual value, less its design value
//   parts       a count, and the size in bytes of each part's row

import cursor { Cursor }
import leb128
import ./bins { Divisions, Precision }
import ./entropy { Weights, max_groups }
import ./limits { Limits, Point, Value, max_value, min_value }
import ./model { Column, Model }

const group_mask: u8 = 0x1f
const has_low: u8 = 0x20
const has_high: u8 = 0x40

// The limits lie around the design value as the previous point's did. It excludes the other flags.
const same_margins: u8 = 0x80

pub data Header { model: Model, row_sizes: List<Size> }

// Each limit's deviation from the design value, or none on a side with no limit.
data Margins { low: Int? = none, high: Int? = none }

fn Margins.of(point: Point) -> Margins {
  (low, high) = (point.limits.low, point.limits.high)
  Margins {
    low: if low > min_value { low - point.design } else { none },
    high: if high < max_value { high - point.design } else { none },
  }
}

pub fn Header.bytes(self) -> List<u8> {
  var out = List<u8>()
  put_precision(edit out, @model.precision)

  leb128.put(edit out, u64(@model.weights.size))
  for weights in @model.weights {
    leb128.put(edit out, u64(weights.shares.size))
    for share in weights.shares { leb128.put(edit out, share) }
  }

  put_columns(edit out, @model.columns)
  put_row_sizes(edit out, @row_sizes)
  out
}

pub fn put_precision(edit out: List<u8>, precision: Precision) {
  leb128.put(edit out, u64(precision.middle))
  leb128.put(edit out, u64(precision.edge))
}

pub fn put_row_sizes(edit out: List<u8>, row_sizes: [Size]) {
  leb128.put(edit out, u64(row_sizes.size))
  for size in row_sizes { leb128.put(edit out, u64(size)) }
}

pub fn put_columns(edit out: List<u8>, columns: [Column]) {
  leb128.put(edit out, u64(columns.size))
  var previous_design: Value = 0, previous_margins = Margins {}
  for column in columns {
    (design, margins) = (column.point.design, Margins.of(column.point))
    is_repeat = margins == previous_margins
    written = if is_repeat { Margins {} } else { margins }
    var flags: u8 = column.group
    if is_repeat { flags |= same_margins }
    if written.low is not none { flags |= has_low }
    if written.high is not none { flags |= has_high }

    out.push(flags)
    leb128.put_zigzag(edit out, design - previous_design)
    if written.low is some(margin) { leb128.put_zigzag(edit out, margin) }
    if written.high is some(margin) { leb128.put_zigzag(edit out, margin) }
    leb128.put_zigzag(edit out, column.usual - design)
    (previous_design, previous_margins) = (design, margins)
  }
}

pub data Malformed {}

// Returns none unless the bytes are exactly one header. Lists grow only as their items are read,
// so a false count can't fill the memory.
pub fn Header.parse(bytes: [u8]) -> Header? {
  claim never panics

  var input = cursor.new(bytes)
  header = read_header(edit input) catch _ { return none }
  if input.is_at_end() { header } else { none }
}

fn read_header(edit input: Cursor) -> Header {
  precision = read_precision(edit input)

  group_count = input.varint_size()
  if group_count > max_groups { fail Malformed {} }
  var weights = List<Weights>()
  for _ in 0..group_count { weights.push(read_weights(edit input)) }

  columns = read_columns(edit input, weights.size)
  Header { model: Model { precision, columns, weights }, row_sizes: read_row_sizes(edit input) }
}

pub fn read_precision(edit input: Cursor) -> Precision {
  middle = Divisions.of(input.varint()) else fail Malformed {}
  edge = Divisions.of(input.varint()) else fail Malformed {}
  Precision { middle, edge }
}

pub fn read_row_sizes(edit input: Cursor) -> List<Size> {
  var row_sizes = List<Size>()
  for _ in 0..input.varint_size() { row_sizes.push(input.varint_size()) }
  row_sizes
}

fn read_weights(edit input: Cursor) -> Weights {
  var shares = List<u16>()
  for _ in 0..input.varint_size() { shares.push(u16.of(input.varint()) else fail Malformed {}) }
  Weights.of(shares) else fail Malformed {}
}

pub fn read_columns(edit input: Cursor, group_count: Size) -> List<Column> {
  var columns = List<Column>(), design: Value = 0, margins = Margins {}
  for _ in 0..input.varint_size() {
    byte = input.u8()
    (group, flags) = (byte & group_mask, byte & ~group_mask)
    if group >= group_count or flags > same_margins { fail Malformed {} }

    design = moved(design, input.zigzag_varint())
    if flags != same_margins {
      margins.low = if flags & has_low != 0 { input.zigzag_varint() } else { none }
      margins.high = if flags & has_high != 0 { input.zigzag_varint() } else { none }
    }

    low = if margins.low is some(margin) { moved(design, margin) } else { min_value }
    high = if margins.high is some(margin) { moved(design, margin) } else { max_value }
    point = Point(design, Limits.between(low, high))
    columns.push(Column { point, usual: moved(design, input.zigzag_varint()), group })
  }

  columns
}

fn moved(value: Value, deviation: Int) -> Value fails Malformed {
  Value.of(i128(value) + deviation) else fail Malformed {}
}
