// Why a row has another checksum under another header. Each step of a CRC can be undone, so two
// that start apart stay apart over the same bytes.

part of container

// CRC-32C's, with its bits reversed.
const polynomial: u32 = 0x82f6_3b78

proof fn shifts_stay_apart(one: u32, other: u32, count: Int) {
  require one != other
  decreases count
  claim crc.Crc.shift_bits(one, polynomial, count) != crc.Crc.shift_bits(other, polynomial, count)

  if count > 0 {
    shifts_stay_apart(one, other, count - 1)
    shift_stays_apart(
      crc.Crc.shift_bits(one, polynomial, count - 1),
      crc.Crc.shift_bits(other, polynomial, count - 1),
    )
  }
}

proof fn shift_stays_apart(one: u32, other: u32) {
  require one != other
  claim crc.Crc.shift_one_bit(one, polynomial) != crc.Crc.shift_one_bit(other, polynomial) by bits
}

proof fn registers_stay_apart(one: u32, other: u32, bytes: [u8], count: Int) {
  require one != other, count <= bytes.size
  decreases count
  claim crc.Crc.register_after(one, polynomial, bytes, count)
    != crc.Crc.register_after(other, polynomial, bytes, count)

  if count > 0 {
    registers_stay_apart(one, other, bytes, count - 1)
    last = u32(bytes[count - 1])
    shifts_stay_apart(
      crc.Crc.register_after(one, polynomial, bytes, count - 1) ^ last,
      crc.Crc.register_after(other, polynomial, bytes, count - 1) ^ last,
      8,
    )
  }
}

proof fn crcs_stay_apart(one: u32, other: u32, bytes: [u8]) {
  require one != other
  claim crc.crc32c_of(one, bytes) != crc.crc32c_of(other, bytes)

  registers_stay_apart(~one, ~other, bytes, bytes.size)
}

pub proof fn row_checksums_differ(one: u32, other: u32, index: Size, row: [u8]) {
  require row.size <= Size.max_items()
  claim one == other or row_checksum(one, index, row) != row_checksum(other, index, row)

  if one != other {
    position = u64(index).le_bytes()
    crcs_stay_apart(one, other, position)
    crcs_stay_apart(crc.crc32c_of(one, position), crc.crc32c_of(other, position), row)
  }
}
