// The bytes that `put` writes, and why they lead back to the numbers.

part of planes

spec fn least_of(numbers: [i32]) -> i32 {
  opaque

  decreases numbers.size
  claim every number in numbers { result <= number }
  claim numbers.is_empty() or numbers.has(result)

  last = numbers.last() else return 0
  if numbers.size == 1 { last } else { min(least_of(numbers[..numbers.size - 1]), last) }
}

spec fn greatest_of(numbers: [i32]) -> i32 {
  opaque

  decreases numbers.size
  claim every number in numbers { result >= number }
  claim numbers.is_empty() or numbers.has(result)

  last = numbers.last() else return 0
  if numbers.size == 1 { last } else { max(greatest_of(numbers[..numbers.size - 1]), last) }
}

spec fn width_of(numbers: [i32]) -> Int {
  u32.wrap(greatest_of(numbers) - least_of(numbers)).bit_width()
}

// There's one for each lane, and they're less than 2^width apart.
pub spec fn fit(numbers: [i32], width: Int) -> Bool {
  numbers.size == lane_count and width_of(numbers) <= width
}

pub spec fn are_narrow(numbers: [i32]) -> Bool {
  fit(numbers, 15) and every number in numbers { -32_768 <= number <= 32_767 }
}

// How far a number is above the least.
spec fn excess(numbers: [i32], lane: Int) -> u32 {
  if 0 <= lane < numbers.size { u32.wrap(numbers[lane] - least_of(numbers)) } else { 0 }
}

spec fn plane_of(numbers: [i32], byte: Int) -> [u8] {
  opaque

  require 0 <= byte < 4
  claim result.size == lane_count
  claim every lane in 0..lane_count { result[lane] == u8.wrap(excess(numbers, lane) >> (8 * byte)) }

  range_list(0, lane_count).map(lane => u8.wrap(excess(numbers, lane) >> (8 * byte)))
}

// One bit of each of the first bytes.
spec fn bit_plane(plane: [u8], bit: Int, count: Int) -> u64 {
  decreases count
  claim every lane in 0..lane_count {
    has_bit(result, lane) == (lane < min(count, plane.size) and has_bit(plane[lane], bit))
  }

  if count <= 0 { return 0 }
  is_set = count <= min(lane_count, plane.size) and has_bit(plane[count - 1], bit)
  bit_plane(plane, bit, count - 1) | if is_set { u64(1) <<% (count - 1) } else { 0 }
}

spec fn bit_planes(plane: [u8], count: Int) -> [u8] {
  decreases count
  claim result.size == 8 * max(count, 0)

  if count <= 0 {
    []
  } else {
    bit_planes(plane, count - 1) + bit_plane(plane, count - 1, lane_count).le_bytes()
  }
}

// How a plane is stored when the numbers have `width` bits left.
spec fn plane_bytes(plane: [u8], width: Int) -> [u8] {
  if width >= 8 { plane } else { bit_planes(plane, width) }
}

spec fn plane_fits(plane: [u8], width: Int) -> Bool {
  plane.size == lane_count and (width >= 8 or every byte in plane { byte >> max(width, 0) == 0 })
}

// The bytes up to the end of some planes.
spec fn first_bytes(numbers: [i32], count: Int) -> [u8] {
  decreases count
  claim result.size >= 5

  if not (0 < count <= 4) {
    return u32.wrap(least_of(numbers)).le_bytes() + [u8(width_of(numbers))]
  }

  first_bytes(numbers, count - 1)
    + plane_bytes(plane_of(numbers, count - 1), width_of(numbers) - 8 * (count - 1))
}

pub spec fn spelling(numbers: [i32]) -> [u8] {
  opaque

  claim result.size >= 5

  first_bytes(numbers, 4)
}

proof fn spelling_starts_with_first(numbers: [i32], count: Int) {
  require 0 <= count <= 4
  decreases 4 - count
  claim spelling(numbers).starts_with(first_bytes(numbers, count))
  claim if width_of(numbers) <= 8 * count { spelling(numbers) == first_bytes(numbers, count) }

  if count < 4 { spelling_starts_with_first(numbers, count + 1) }
}

proof fn bit_plane_is_next(plane: [u8], bit: Int, count: Int) {
  require 0 <= bit < count
  decreases count
  claim bit_planes(plane, count).starts_with(bit_planes(plane, bit + 1))

  if bit + 1 < count { bit_plane_is_next(plane, bit, count - 1) }
}

proof fn mask_is_bit_plane(plane: [u8], bit: Int, mask: u64) {
  require plane.size == lane_count,
    every lane in 0..lane_count { has_bit(mask, lane) == has_bit(plane[lane], bit) }
  claim mask == bit_plane(plane, bit, lane_count)

  bits.empty_mask_has_no_bits(mask ^ bit_plane(plane, bit, lane_count))
}

proof fn plane_is_next(numbers: [i32], before: [u8], byte: Int, rest: [u8]) {
  require numbers.size == lane_count, 0 <= byte < 4
  require before.starts_with(spelling(numbers)), before == first_bytes(numbers, byte) + rest
  claim is_next(plane_of(numbers, byte), width_of(numbers) - 8 * byte, rest)

  spelling_starts_with_first(numbers, byte + 1)
}

spec fn is_next(plane: [u8], width: Int, rest: [u8]) -> Bool {
  plane_fits(plane, width) and rest.starts_with(plane_bytes(plane, width))
}

// The least, plus the first bytes of a number's excess.
spec fn partial(numbers: [i32], lane: Int, count: Int) -> Int {
  require 0 <= count <= 4

  least_of(numbers) + excess(numbers, lane) % (1 << (8 * count))
}

proof fn all_planes_are_read(numbers: [i32], count: Int) {
  require numbers.size == lane_count, 0 <= count <= 4, width_of(numbers) <= 8 * count
  claim every lane in 0..lane_count { partial(numbers, lane, count) == numbers[lane] }
  claim spelling(numbers) == first_bytes(numbers, count)
}

proof fn plane_adds_byte(numbers: [i32], byte: Int, before: Numbers, plane: [u8], after: Numbers) {
  require numbers.size == lane_count, 0 <= byte < 4, plane == plane_of(numbers, byte)
  require every lane in 0..lane_count {
    before[lane] == partial(numbers, lane, byte)
      and after[lane] == before[lane] +% (i32(plane[lane]) <<% (8 * byte))
  }

  claim every lane in 0..lane_count { after[lane] == partial(numbers, lane, byte + 1) }
}

proof fn two_planes_are_all(numbers: [i32], low: [u8], high: [u8], found: [i16; lane_count]) {
  require are_narrow(numbers), low == plane_of(numbers, 0), high == plane_of(numbers, 1)
  require every lane in 0..lane_count {
    found[lane] == i16(least_of(numbers)) +% (i16(low[lane]) | (i16(high[lane]) <<% 8))
  }

  claim every lane in 0..lane_count { found[lane] == numbers[lane] }
  claim spelling(numbers) == first_bytes(numbers, 2)
}

spec fn have_low_bits(bytes: [u8; lane_count], plane: [u8], count: Int) -> Bool {
  plane.size == lane_count
    and 0 <= count < 8
    and every lane in 0..lane_count { bytes[lane] == plane[lane] & u8((1 << count) - 1) }
}

proof fn bit_plane_adds_bit(
  plane: [u8],
  bit: Int,
  before: [u8; lane_count],
  after: [u8; lane_count],
) {
  require 0 <= bit < 7, have_low_bits(before, plane, bit)
  require every lane in 0..lane_count {
    after[lane]
      == before[lane]
        | if has_bit(bit_plane(plane, bit, lane_count), lane) { u8(1) << bit } else { 0 }
  }

  claim have_low_bits(after, plane, bit + 1)
}
