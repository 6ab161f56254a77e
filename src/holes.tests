const measured = Interval { low: 1, high: 2 }

fn list_of(are_missed: [Bool]) -> List<u8> {
  var holes = Holes()
  for at, is_missed in are_missed {
    if is_missed { holes.add(at, at + 1) }
  }

  holes.bytes()
}

test "the format, worked by hand" {
  (part, bytes) = each(
    ("....", List<u8>()),
    ("..-.", concat([[1, 4]])),
    ("-..-", concat([[2, 1, 4]])),
    (".----.-", concat([[3, 2, 5, 2]])),
    ("-".repeat(100), concat([[1, 0xc7, 1]])),
  )
  expect list_of(part.bytes.map(mark => mark == '-')) == bytes
}

test "just the missed points are marked" (runs: List<(Bool, u8)>) {
  are_missed = runs.flat_map(((is_missed, length)) => List.filled(1 + length / 2, is_missed))
  var intervals = List.filled(are_missed.size, measured)
  expect mark(list_of(are_missed), edit intervals)
  expect intervals == are_missed.map(is_missed => if is_missed { whole_range } else { measured })
}

test "a run can be added all at once" (runs: List<(u8, u8)>) {
  var holes = Holes(), are_missed = List<Bool>()
  for (gap, length) in runs {
    are_missed.grow_by(gap % 3, false)
    holes.add(are_missed.size, are_missed.size + length + 1)
    are_missed.grow_by(Int(length) + 1, true)
  }

  expect holes.bytes() == list_of(are_missed)
}

test "a list that no part has is refused" {
  bytes = each(
    concat([[1, 6]]),     // A step past the last point.
    concat([[2, 5, 1]]),  // Another.
    concat([[2, 0]]),     // Too few steps.
    concat([[1, 0, 0]]),  // Too many.
    concat([[1], [u8(0xff); 9], [1]]),
  )
  var intervals = List.filled(3, measured)
  expect not mark(bytes, edit intervals)
}
