import ./bins { Precision }
import ./limits { Limits, Point }
import ./model { Column }

fn header_of(columns: [Column], precision: Precision, row_sizes: [Size]) -> Header {
  weights = Weights.of([1024]) else panic("those are all of the states")
  group_count = columns.map(column => Int(column.group) + 1).max() else 0
  Header {
    model: Model { precision, columns, weights: List.filled(group_count, weights) },
    row_sizes,
  }
}

const worked: List<u8> = concat([
  [16, 100],             // The precision.
  [1, 1, 0x80, 8],       // One group, whose one token has a share of 1024.
  [3],                   // Three points.
  [0x60, 20, 9, 10, 2],  // 10 ± 5, and usually 11.
  [0x80, 40, 3],         // 30 ± the same, and usually 28.
  [0x40, 59, 14, 0],     // 0, at most 7, and usually 0.
  [2, 9, 12],            // Two parts.
])

test "the format, worked by hand" {
  columns = [
    Column { point: Point(10, Limits.between(5, 15)), usual: 11, group: 0 },
    Column { point: Point(30, Limits.between(25, 35)), usual: 28, group: 0 },
    Column { point: Point(0, Limits.at_most(7)), usual: 0, group: 0 },
  ]
  header = header_of(columns, Precision { edge: 100 }, [9, 12])
  expect header.bytes() == worked
  expect Header.parse(worked) == header
}

test "a header reads back" (columns: List<Column>, precision: Precision, row_sizes: List<Size>) {
  header = header_of(columns, precision, row_sizes)
  expect Header.parse(header.bytes()) == header
}

test "a header that's cut short or has more after it is refused" {
  for size in 0..worked.size { expect Header.parse(worked[..size]) is none }
  expect Header.parse(worked + [0]) is none
}

test "an impossible field is refused" {
  (at, number) = each(
    (0, u64(0)),                // No divisions.
    (2, 33),                    // Too many groups.
    (5, 7),                     // Too few states.
    (6, 1 << 55),               // More points than there are bytes.
    (7, 0x61),                  // A group that isn't there.
    (8, u64.max_value()),       // A design value that's out of range.
    (9, 12),                    // Crossed limits.
    (10, u64.max_value() - 1),  // A limit that overflows.
    (11, 1 << 62),              // A usual value that's out of range.
  )
  var bytes = copy worked[..at]
  leb128.put(edit bytes, number)
  expect Header.parse(bytes + worked[at + 1..]) is none
}

test "limits can't be both repeated and given" {
  expect Header.parse(worked[..7] + [0xe0] + worked[8..]) is none
}
