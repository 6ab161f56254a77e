// Stores a number for each lane of a block, in a form that vectors can read.
//
//   4 bytes        the least of the numbers, which is taken from them all
//   1 byte         how many bits the greatest then has
//   byte planes    for each whole byte of that width, lowest first, that byte of every number
//   bit planes     for each bit that's left, lowest first, that bit of every number
//
// The least is added back modulo the size of the numbers' type, so any planes give some numbers.

part planes_proofs

import cursor { Cursor }
import masks
import ./bits
import ./block { lane_count }

pub type Numbers = [i32; lane_count]

// The numbers must be less than 2^31 apart.
pub simd fn put(edit out: List<u8>, numbers: Numbers) {
  proved require fit(numbers, 31)

  claim out == old out + spelling(numbers)

  var least = numbers[0], greatest = numbers[0]
  for i, number in numbers {
    invariant every done in 0..i { least <= numbers[done] <= greatest }

    (least, greatest) = (min(least, number), max(greatest, number))
  }

  prove least == least_of(numbers) and greatest == greatest_of(numbers)
  width = u32(greatest - least).bit_width()
  out.put_le32(u32.wrap(least))
  out.push(u8(width))

  for byte in 0..width.ceil_div(8) {
    invariant out == old out + first_bytes(numbers, byte)

    var plane = [u8(0); lane_count]
    for lane in 0..lane_count { plane[lane] = u8.wrap((numbers[lane] - least) >> (8 * byte)) }
    prove plane == plane_of(numbers, byte)
    put_bytes(edit out, plane, width - 8 * byte)
  }

  proof spelling_starts_with_first(numbers, width.ceil_div(8))
}

// Writes the next byte of every number, when they have `width` bits left.
inline fn put_bytes(edit out: List<u8>, plane: [u8; lane_count], width: Int) {
  claim out == old out + plane_bytes(plane, width)

  if width >= 8 {
    out.extend(plane)
  } else {
    for bit in 0..width {
      mask = masks.bitmask_x64(lane => plane[lane] & (u8(1) << bit) != 0)
      proof mask_is_bit_plane(plane, bit, mask)
      out.put_le64(mask)
    }
  }
}

pub data TooWide {}

pub inline fn read(edit input: Cursor) -> Numbers {
  spec before = old input.rest
  claim every written: List<i32> {
    if fit(written, 31) and before.starts_with(spelling(written)) {
      succeeds and result == written and before == spelling(written) + input.rest
    }
  }

  (least, width) = read_start(edit input)
  if width > 31 { fail TooWide {} }

  var numbers = [least; lane_count]
  for byte in 0..width.ceil_div(8) {
    invariant every written: List<i32> {
      if fit(written, 31) and before.starts_with(spelling(written)) {
        before == first_bytes(written, byte) + input.rest
          and every lane in 0..lane_count { numbers[lane] == partial(written, lane, byte) }
      }
    }

    prove every written: List<i32> {
      if fit(written, 31) and before.starts_with(spelling(written)) {
        is_next(plane_of(written, byte), width - 8 * byte, input.rest)
      }
    } by {
      plane_is_next(written, before, byte, input.rest)
    }

    plane = read_bytes(edit input, width - 8 * byte)
    spec earlier = numbers
    for lane in 0..lane_count { numbers[lane] +%= i32(plane[lane]) <<% (8 * byte) }
    prove every written: List<i32> {
      if fit(written, 31) and before.starts_with(spelling(written)) {
        every lane in 0..lane_count { numbers[lane] == partial(written, lane, byte + 1) }
      }
    } by {
      plane_adds_byte(written, byte, earlier, plane, numbers)
    }
  }

  prove every written: List<i32> {
    if fit(written, 31) and before.starts_with(spelling(written)) {
      numbers == written and before == spelling(written) + input.rest
    }
  } by {
    all_planes_are_read(written, width.ceil_div(8))
  }

  numbers
}

// Reads numbers that fit in 16 bits, in half the time.
pub inline fn read_narrow(edit input: Cursor) -> [i16; lane_count] {
  spec before = old input.rest
  claim every written: List<i32> {
    if are_narrow(written) and before.starts_with(spelling(written)) {
      succeeds
        and before == spelling(written) + input.rest
        and every lane in 0..lane_count { result[lane] == written[lane] }
    }
  }

  (wide_least, width) = read_start(edit input)
  least = i16.of(wide_least) else fail TooWide {}
  if width > 15 { fail TooWide {} }

  prove every written: List<i32> {
    if are_narrow(written) and before.starts_with(spelling(written)) {
      is_next(plane_of(written, 0), width, input.rest)
    }
  } by {
    plane_is_next(written, before, 0, input.rest)
  }

  low = read_bytes(edit input, width)
  prove every written: List<i32> {
    if are_narrow(written) and before.starts_with(spelling(written)) {
      is_next(plane_of(written, 1), width - 8, input.rest)
    }
  } by {
    plane_is_next(written, before, 1, input.rest)
  }

  high = read_bytes(edit input, width - 8)
  var numbers = [i16(0); lane_count]
  for lane in 0..lane_count {
    numbers[lane] = least +% (i16(low[lane]) | (i16(high[lane]) <<% 8))
  }

  prove every written: List<i32> {
    if are_narrow(written) and before.starts_with(spelling(written)) {
      before == spelling(written) + input.rest
        and every lane in 0..lane_count { numbers[lane] == written[lane] }
    }
  } by {
    two_planes_are_all(written, low, high, numbers)
  }

  numbers
}

// Reads the least of the numbers, and their width.
inline fn read_start(edit input: Cursor) -> (i32, Size) {
  claim every written: List<i32> {
    if (old input.rest).starts_with(spelling(written)) {
      succeeds
        and result.0 == least_of(written)
        and result.1 == width_of(written)
        and old input.rest == first_bytes(written, 0) + input.rest
    }
  }

  (i32.wrap(input.le32()), Size(input.u8()))
}

// Reads the next byte of every number, when they have `width` bits left.
inline fn read_bytes(edit input: Cursor, width: Int) -> [u8; lane_count] {
  spec before = old input.rest
  claim every written: List<u8> {
    if is_next(written, width, before) {
      succeeds and result == written and before == plane_bytes(written, width) + input.rest
    }
  }

  var bytes = [u8(0); lane_count]
  if width >= 8 {
    plane = input.bytes(lane_count)
    for lane in 0..lane_count { bytes[lane] = plane[lane] }
  } else {
    for bit in 0..width {
      invariant every written: List<u8> {
        if is_next(written, width, before) {
          before == bit_planes(written, bit) + input.rest and have_low_bits(bytes, written, bit)
        }
      }

      prove every written: List<u8> {
        if is_next(written, width, before) {
          input.rest.le64(0) == bit_plane(written, bit, lane_count)
            and before == bit_planes(written, bit + 1) + input.rest[8..]
        }
      } by {
        bit_plane_is_next(written, bit, width)
      }

      (plane, weight) = (input.le64(), u8(1) << bit)
      spec earlier = bytes
      for lane in 0..lane_count {
        bytes[lane] |= if (plane >> lane) & 1 != 0 { weight } else { 0 }
      }

      prove every written: List<u8> {
        if is_next(written, width, before) { have_low_bits(bytes, written, bit + 1) }
      } by {
        bit_plane_adds_bit(written, bit, earlier, bytes)
      }
    }
  }

  bytes
}
