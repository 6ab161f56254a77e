import random

test "the format, worked by hand" {
  var numbers: Numbers = [-2; lane_count], out = List<u8>()
  numbers[9] = 0x205
  put(edit out, numbers)

  var low_bytes = [u8(0); lane_count]
  low_bytes[9] = 7
  expect out
    == concat([[0xfe, 0xff, 0xff, 0xff, 10], low_bytes, u64(0).le_bytes(), u64(1 << 9).le_bytes()])
}

test "numbers of every width read back, and take just that many bits" (seed: u32) {
  var rng = random.new(seed)
  for width in 0..=31 {
    var numbers: Numbers = [0; lane_count], out = List<u8>()
    least = rng.between(-1 << 31, (1 << 31) - (1 << width))
    for edit number in numbers { number = i32(least + rng.below(1 << width)) }
    (numbers[5], numbers[60]) = (i32(least), i32(least + (1 << width) - 1))
    put(edit out, numbers)
    expect out.size == 5 + 8 * width

    var input = cursor.new(out)
    expect read(edit input) == numbers
    expect input.is_at_end()
  }
}

test "narrow numbers of every width read back" (seed: u32) {
  var rng = random.new(seed)
  for width in 0..=15 {
    var numbers: Numbers = [0; lane_count], out = List<u8>()
    least = rng.between(-1 << 15, (1 << 15) - (1 << width))
    for edit number in numbers { number = i32(least + rng.below(1 << width)) }
    put(edit out, numbers)

    var input = cursor.new(out)
    expect read_narrow(edit input).map(number => i32(number)) == numbers
    expect input.is_at_end()
  }
}

test "a width that no numbers have is refused" {
  bytes = concat([[0, 0, 0, 0, 32], [u8(0); 256]])
  var input = cursor.new(bytes)
  expect read(edit input) fails TooWide {}
}
