// Stores a number for each lane of a block, in a form that vectors can read.
//
//   4 bytes        the least of the numbers, which is taken from them all, modulo 2^32
//   1 byte         how many bits the greatest then has
//   byte planes    for each whole byte of that width, lowest first, that byte of every number
//   bit planes     for each bit that's left, lowest first, that bit of every number

import cursor { Cursor }
import masks
import ./block { lane_count }

pub type Numbers = [i32; lane_count]

// The numbers must be less than 2^31 apart.
pub simd fn put(edit out: List<u8>, numbers: Numbers) {
  var least = numbers[0], greatest = numbers[0]
  for number in numbers {
    (least, greatest) = (min(least, number), max(greatest, number))
  }

  width = u32(greatest - least).bit_width()
  out.put_le32(u32.wrap(least))
  out.push(u8(width))

  for first_bit in 0..width by 8 {
    var plane = [u8(0); lane_count]
    for lane in 0..lane_count { plane[lane] = u8.wrap((numbers[lane] - least) >> first_bit) }
    if first_bit + 8 <= width {
      out.extend(plane)
    } else {
      for bit in 0..width - first_bit {
        out.put_le64(masks.bitmask_x64(lane => plane[lane] & (u8(1) << bit) != 0))
      }
    }
  }
}

pub data TooWide {}

pub inline fn read(edit input: Cursor) -> Numbers {
  least = i32.wrap(input.le32())
  width = input.u8()
  if width > 31 { fail TooWide {} }
  whole = input.bytes(lane_count * Int(width / 8))
  left_over = input.bytes(8 * Int(width % 8))

  var top = [u8(0); lane_count]
  for bit in 0..Int(width % 8) {
    (plane, weight) = (left_over.load_le64(8 * bit), u8(1) << bit)
    for lane in 0..lane_count {
      top[lane] |= if (plane >> lane) & 1 != 0 { weight } else { 0 }
    }
  }

  var excess = [u32(0); lane_count]
  for lane in 0..lane_count { excess[lane] = top[lane] }
  for byte in reverse 0..Int(width / 8) {
    plane = whole.chunk(byte, lane_count)
    for lane in 0..lane_count { excess[lane] = (excess[lane] <<% 8) | plane[lane] }
  }

  var numbers: Numbers = [0; lane_count]
  for lane in 0..lane_count { numbers[lane] = least +% i32.wrap(excess[lane]) }
  numbers
}
