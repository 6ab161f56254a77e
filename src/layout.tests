import ./limits { Point }

// The third is too wide for a block.
fn sample_columns() -> List<Column> {
  [
    Column { point: Point(10, Limits.between(5, 17)), usual: 11, group: 0 },
    Column { point: Point(-3000, Limits.at_most(-2800)), usual: -3050, group: 0 },
    Column { point: Point(0, Limits.between(-90_000, 90_000)), usual: 40_000, group: 0 },
    Column { point: Point(700, Limits.at_least(600)), usual: 700, group: 0 },
  ]
}

fn sample_layout() -> Layout {
  columns = sample_columns()
  var described = Block.of(columns.map(column => column.point))
  (described.usual[0], described.usual[1], described.low_bits[1]) = (1, -50, 2)
  Layout.of(Precision { edge: 100 }, 4, [described], [columns[2]]) else panic("it's a sound layout")
}

test "a header reads back" {
  (parsed, row_sizes) =
    Layout.parse(sample_layout().header_bytes([9, 300])) else panic("it was refused")
  expect parsed == sample_layout() and row_sizes == [9, 300]
  expect List.filled_by(4, at => parsed.column(at)) == sample_columns()
}

test "a header that's cut short or has more after it is refused" {
  bytes = sample_layout().header_bytes([9, 300])
  for size in 0..bytes.size { expect Layout.parse(bytes[..size]) is none }
  expect Layout.parse(bytes + [0]) is none
}

test "an impossible layout is refused" {
  var layout = sample_layout()
  match each(0..8) {
    0 => layout.blocks[0].above[0] = -6                 // Crossed limits.
    1 => layout.blocks[0].usual[0] = 8                  // A usual value outside its frame.
    2 => layout.blocks[0].low_bits[1] = 7               // Symbols that reach a false limit.
    3 => layout.blocks[0].kinds[4] = block.both_limits  // A point past the last.
    4 => layout.blocks[0].low_bits[63] = 1              // Bits past the last point's.
    5 => layout.aside.clear()                           // A point that's described nowhere.
    6 => layout.aside.push(sample_columns()[0])         // One that's described twice.
    else => layout.point_count = 1 << 55                // More points than there are bytes.
  }

  expect Layout.parse(layout.header_bytes([])) is none
}

test "a field is refused just past either end of its range" {
  (position, low, high) = each(
    (0, 0, 3),
    (1, -1_000_000_000, 1_000_000_000),
    (2, -7000, 7000),
    (3, -7000, 7000),
    (4, -7000, 7000),
    (5, 0, 7),
  )
  number = each(low - 65_536, low - 1, low, high, high + 1, high + 65_536)
  var bytes = List<u8>(), described = Block {}
  for at in 0..6 {
    var numbers: Numbers = [0; lane_count]
    if at == position { numbers[40] = i32(number) }
    planes.put(edit bytes, numbers)
  }

  var input = cursor.new(bytes)
  is_read = {
    read_block(edit input, edit described)
    true
  } catch _ {
    false
  }

  expect is_read == (low <= number <= high)
}

test "a forged header is refused, or describes all of its points" (edits: List<(u16, u8)>) {
  var bytes = sample_layout().header_bytes([9])
  for (at, byte) in edits.first_items(3) { bytes[at % bytes.size] = byte }
  (parsed, _) = Layout.parse(bytes) else return
  for at in 0..parsed.point_count {
    usual = parsed.column(at).usual
    expect parsed.predictor(at).interval(0) is some(bin) and bin.contains(usual)
  }
}
