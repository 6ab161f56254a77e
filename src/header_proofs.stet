// The bytes of each piece of a header. Its writer claims to add them, and its reader claims that
// if they come next, it returns the same value and moves past them.

part of header

pub spec fn precision_bytes(precision: Precision) -> [u8] {
  leb128.encoding(precision.middle) + leb128.encoding(precision.edge)
}

spec fn signed_bytes(number: Deviation) -> [u8] { leb128.encoding(leb128.zigzag(number)) }

spec fn margin_bytes(margin: Deviation?) -> [u8] {
  if margin is some(number) { signed_bytes(number) } else { [] }
}

spec fn margins_bytes(margins: Margins) -> [u8] {
  margin_bytes(margins.low) + margin_bytes(margins.high)
}

spec fn flags_of(margins: Margins) -> u8 {
  (if margins.low is none { 0 } else { has_low })
    | (if margins.high is none { 0 } else { has_high })
}

spec fn column_bytes(column: Column, previous: Previous) -> [u8] {
  (design, margins) = (column.point.design, Margins.of(column.point))
  is_repeat = margins == previous.margins
  [column.group | if is_repeat { same_margins } else { flags_of(margins) }]
    + signed_bytes(design - previous.design)
    + (if is_repeat { [] } else { margins_bytes(margins) })
    + signed_bytes(column.usual - design)
}

spec fn previous_of(columns: [Column], at: Int) -> Previous {
  if 0 < at <= columns.size { Previous.of(columns[at - 1].point) } else { Previous {} }
}

spec fn first_columns_bytes(columns: [Column], count: Int) -> [u8] {
  decreases count

  if not (0 < count <= columns.size) { return leb128.encoding(columns.size) }
  first_columns_bytes(columns, count - 1)
    + column_bytes(columns[count - 1], previous_of(columns, count - 1))
}

pub spec fn columns_bytes(columns: [Column]) -> [u8] { first_columns_bytes(columns, columns.size) }

proof fn columns_start_with_first(columns: [Column], count: Int) {
  require 0 <= count <= columns.size
  decreases columns.size - count
  claim columns_bytes(columns).starts_with(first_columns_bytes(columns, count))

  if count < columns.size { columns_start_with_first(columns, count + 1) }
}
