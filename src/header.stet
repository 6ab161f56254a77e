// The pieces that the headers of both formats have (format_1_header.stet, layout.stet). Their
// numbers are LEB128 varints, and those marked ± are in zigzag form.
//
//   precision   middle, and then edge
//   points      a count, and for each point:
//                 a byte with its group in the low five bits, and the flags below
//                 ± its design value, less the previous point's, or less 0 for the first
//                 ± its lower limit, less its design value, if flagged
//                 ± its upper limit, less its design value, if flagged
//                 ± its usual value, less its design value

part header_proofs

import cursor { Cursor }
import leb128
import ./bins { Divisions, Precision }
import ./limits { Limits, Point, Value, max_value, min_value }
import ./model { Column, are_grouped }

const group_mask: u8 = 0x1f
const has_low: u8 = 0x20
const has_high: u8 = 0x40

// The limits lie around the design value as the previous point's did. It excludes the other flags.
const same_margins: u8 = 0x80

// One value less another.
type Deviation = Int where 2 * min_value <= it <= 2 * max_value

// Each limit's deviation from the design value, or none on a side with no limit.
data Margins { low: Deviation? = none, high: Deviation? = none }

fn Margins.of(point: Point) -> Margins {
  (low, high) = (point.limits.low, point.limits.high)
  Margins {
    low: if low > min_value { low - point.design } else { none },
    high: if high < max_value { high - point.design } else { none },
  }
}

// What a column is stored relative to.
data Previous { design: Value = 0, margins: Margins = Margins {} }

fn Previous.of(point: Point) -> Previous {
  Previous { design: point.design, margins: Margins.of(point) }
}

pub fn put_precision(edit out: List<u8>, precision: Precision) {
  claim out == old out + precision_bytes(precision)

  leb128.put(edit out, u64(precision.middle))
  leb128.put(edit out, u64(precision.edge))
}

pub fn put_columns(edit out: List<u8>, columns: [Column]) {
  claim out == old out + columns_bytes(columns)

  leb128.put(edit out, u64(columns.size))
  var previous = Previous {}
  for at, column in columns {
    invariant out == old out + first_columns_bytes(columns, at)
      and previous == previous_of(columns, at)

    put_column(edit out, column, previous)
    previous = Previous.of(column.point)
  }
}

// How many bytes a column takes, after the point before it.
pub fn column_size(column: Column, before: Point?) -> Size {
  var out = List<u8>()
  put_column(edit out, column, if before is some(point) { Previous.of(point) } else { Previous {} })
  out.size
}

inline fn put_column(edit out: List<u8>, column: Column, previous: Previous) {
  claim out == old out + column_bytes(column, previous)

  (design, margins) = (column.point.design, Margins.of(column.point))
  is_repeat = margins == previous.margins
  written = if is_repeat { Margins {} } else { margins }
  var flags: u8 = column.group
  if is_repeat { flags |= same_margins }
  if written.low is not none { flags |= has_low }
  if written.high is not none { flags |= has_high }

  out.push(flags)
  leb128.put(edit out, leb128.zigzag(design - previous.design))
  if written.low is some(margin) { leb128.put(edit out, leb128.zigzag(margin)) }
  if written.high is some(margin) { leb128.put(edit out, leb128.zigzag(margin)) }
  leb128.put(edit out, leb128.zigzag(column.usual - design))
}

pub data Malformed {}

pub fn read_precision(edit input: Cursor) -> Precision {
  claim every precision: Precision {
    if (old input.rest).starts_with(precision_bytes(precision)) {
      succeeds and result == precision and old input.rest == precision_bytes(precision) + input.rest
    }
  }

  middle = Divisions.of(input.varint()) else fail Malformed {}
  edge = Divisions.of(input.varint()) else fail Malformed {}
  Precision { middle, edge }
}

pub fn read_columns(edit input: Cursor, group_count: Size) -> List<Column> {
  claim if succeeds { are_grouped(result, group_count) }
  claim every columns: List<Column> {
    if are_grouped(columns, group_count) and (old input.rest).starts_with(columns_bytes(columns)) {
      succeeds and result == columns and old input.rest == columns_bytes(columns) + input.rest
    }
  }

  prove every columns: List<Column> {
    columns_bytes(columns).starts_with(leb128.encoding(columns.size))
  } by {
    columns_start_with_first(columns, 0)
  }

  count = input.varint_size()
  var found = List<Column>(), previous = Previous {}
  for at in 0..count {
    invariant every columns: List<Column> {
      if are_grouped(columns, group_count)
          and (old input.rest).starts_with(columns_bytes(columns)) {
        count == columns.size
          and found == columns[..at]
          and previous == previous_of(columns, at)
          and old input.rest == first_columns_bytes(columns, at) + input.rest
      }
    }

    prove every columns: List<Column> {
      if are_grouped(columns, group_count)
          and (old input.rest).starts_with(columns_bytes(columns)) {
        input.rest.starts_with(column_bytes(columns[at], previous))
      }
    } by {
      columns_start_with_first(columns, at + 1)
    }

    found.push(read_column(edit input, edit previous, group_count))
  }

  found
}

inline fn read_column(edit input: Cursor, edit previous: Previous, group_count: Size) -> Column {
  claim if succeeds { result.group < group_count }
  claim every column: Column {
    if column.group < group_count
        and (old input.rest).starts_with(column_bytes(column, old previous)) {
      succeeds
        and result == column
        and previous == Previous.of(column.point)
        and old input.rest == column_bytes(column, old previous) + input.rest
    }
  }

  byte = input.u8()
  (group, flags) = (byte & group_mask, byte & ~group_mask)
  if group >= group_count or flags > same_margins { fail Malformed {} }

  design = moved(previous.design, read_deviation(edit input))
  margins = if flags == same_margins { previous.margins } else { read_margins(edit input, flags) }
  previous = Previous { design, margins }

  low = if margins.low is some(margin) { moved(design, margin) } else { min_value }
  high = if margins.high is some(margin) { moved(design, margin) } else { max_value }
  point = Point(design, Limits.between(low, high))
  Column { point, usual: moved(design, read_deviation(edit input)), group }
}

inline fn read_margins(edit input: Cursor, flags: u8) -> Margins {
  claim every margins: Margins {
    if flags == flags_of(margins) and (old input.rest).starts_with(margins_bytes(margins)) {
      succeeds and result == margins and old input.rest == margins_bytes(margins) + input.rest
    }
  }

  low: Deviation? = if flags & has_low != 0 { read_deviation(edit input) } else { none }
  high: Deviation? = if flags & has_high != 0 { read_deviation(edit input) } else { none }
  Margins { low, high }
}

inline fn read_deviation(edit input: Cursor) -> Deviation {
  claim every number: Deviation {
    if (old input.rest).starts_with(signed_bytes(number)) {
      succeeds and result == number and old input.rest == signed_bytes(number) + input.rest
    }
  }

  Deviation.of(leb128.from_zigzag(input.varint())) else fail Malformed {}
}

fn moved(value: Value, deviation: Deviation) -> Value fails Malformed {
  Value.of(value + deviation) else fail Malformed {}
}
