// Stores a number for each lane of a block, in a form that vectors can read.
//
//   4 bytes        the least of the numbers, which is taken from them all
//   1 byte         how many bits the greatest then has
//   byte planes    for each whole byte of that width, lowest first, that byte of every number
//   bit planes     for each bit that's left, lowest first, that bit of every number
//
// The least is added back modulo the size of the numbers' type, so any planes give some numbers.

import cursor { Cursor }
import masks
import ./block { lane_count }

pub type Numbers = [i32; lane_count]

// The numbers must be less than 2^31 apart.
pub simd fn put(edit out: List<u8>, numbers: Numbers) {
  var least = numbers[0], greatest = numbers[0]
  for number in numbers {
    (least, greatest) = (min(least, number), max(greatest, number))
  }

  width = u32(greatest - least).bit_width()
  out.put_le32(u32.wrap(least))
  out.push(u8(width))

  for first_bit in 0..width by 8 {
    var plane = [u8(0); lane_count]
    for lane in 0..lane_count { plane[lane] = u8.wrap((numbers[lane] - least) >> first_bit) }
    if first_bit + 8 <= width {
      out.extend(plane)
    } else {
      for bit in 0..width - first_bit {
        out.put_le64(masks.bitmask_x64(lane => plane[lane] & (u8(1) << bit) != 0))
      }
    }
  }
}

pub data TooWide {}

pub inline fn read(edit input: Cursor) -> Numbers {
  (least, width) = (i32.wrap(input.le32()), Int(input.u8()))
  if width > 31 { fail TooWide {} }

  var numbers = [least; lane_count]
  for byte in 0..4 {
    if width <= 8 * byte { break }
    plane = read_bytes(edit input, width - 8 * byte)
    for lane in 0..lane_count { numbers[lane] +%= i32(plane[lane]) <<% (8 * byte) }
  }

  numbers
}

// Reads numbers that fit in 16 bits, in half the time.
pub inline fn read_narrow(edit input: Cursor) -> [i16; lane_count] {
  least = i16.of(i32.wrap(input.le32())) else fail TooWide {}
  width = Int(input.u8())
  if width > 15 { fail TooWide {} }

  (low, high) = (read_bytes(edit input, width), read_bytes(edit input, width - 8))
  var numbers = [i16(0); lane_count]
  for lane in 0..lane_count {
    numbers[lane] = least +% (i16(low[lane]) | (i16(high[lane]) <<% 8))
  }

  numbers
}

// Reads the next byte of every number, when they have `width` bits left.
inline fn read_bytes(edit input: Cursor, width: Int) -> [u8; lane_count] {
  var bytes = [u8(0); lane_count]
  if width >= 8 {
    plane = input.bytes(lane_count)
    for lane in 0..lane_count { bytes[lane] = plane[lane] }
  } else {
    for bit in 0..width {
      (plane, weight) = (input.le64(), u8(1) << bit)
      for lane in 0..lane_count {
        bytes[lane] |= if (plane >> lane) & 1 != 0 { weight } else { 0 }
      }
    }
  }

  bytes
}
