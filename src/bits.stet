// The words in which the coders' claims describe bytes as a stream of bits, lowest first. Nothing
// here is compiled.

// False past the end.
pub spec fn is_set(bytes: [u8], at: Int) -> Bool {
  0 <= at < 8 * bytes.size and has_bit(bytes[at / 8], at % 8)
}

pub spec fn between(bytes: [u8], from: Int, to: Int) -> [Bool] {
  opaque

  claim result.size == max(to - from, 0)
  claim every k in 0..result.size { result[k] == is_set(bytes, from + k) }

  range_list(from, to).map(at => is_set(bytes, at))
}

pub spec fn after(bytes: [u8], from: Int) -> [Bool] { between(bytes, from, 8 * bytes.size) }

// The lowest bits of a word.
pub spec fn of(word: u64, count: Int) -> [Bool] {
  opaque

  claim result.size == max(count, 0)
  claim every k in 0..result.size { result[k] == has_bit(word, k) }

  range_list(0, count).map(k => has_bit(word, k))
}

// The word has no bits above these.
pub spec fn fits(word: u64, count: Int) -> Bool { 0 <= count < 64 and word >> count == 0 }

// The bytes are these bits, filled out to a whole byte with zeros.
pub spec fn packs(bytes: [u8], stream: [Bool]) -> Bool {
  bytes.size == (stream.size + 7) / 8
    and every at in 0..8 * bytes.size { is_set(bytes, at) == (at < stream.size and stream[at]) }
}

// The fields in a range, end to end.
pub spec fn joined(fields: [[Bool]], from: Int, to: Int) -> [Bool] {
  decreases to - from

  if 0 <= from < to <= fields.size { joined(fields, from, to - 1) + fields[to - 1] } else { [] }
}

pub proof fn joined_splits(fields: [[Bool]], from: Int, middle: Int, to: Int) {
  require 0 <= from <= middle <= to <= fields.size
  decreases to - middle
  claim joined(fields, from, to) == joined(fields, from, middle) + joined(fields, middle, to)

  if middle < to { joined_splits(fields, from, middle, to - 1) }
}

pub proof fn shifted_word_follows(low: u64, low_count: Int, high: u64, high_count: Int) {
  spec word = low | (high <<% low_count)

  require fits(low, low_count), fits(high, high_count), low_count + high_count < 64

  claim fits(word, low_count + high_count)
  claim of(word, low_count + high_count) == of(low, low_count) + of(high, high_count)

  prove every k in 0..64 {
    has_bit(word, k) == if k < low_count { has_bit(low, k) } else { has_bit(high, k - low_count) }
  }
}

pub proof fn word_is_in_bytes(bytes: [u8], at: Int, word: u64) {
  require has_le64(bytes, at, word)
  claim every k in 8 * at..8 * at + 64 { is_set(bytes, k) == has_bit(word, k - 8 * at) }
}

// The places before `end` whose flag is set, in order.
pub spec fn places(flags: [Bool], end: Int) -> [Int] {
  decreases end
  claim every at in result { 0 <= at < end and at < flags.size and flags[at] }
  claim every at in 0..min(end, flags.size) { not flags[at] or result.has(at) }
  claim every j in 0..result.size {
    every i in 0..j { result[i] < result[j] }
  }

  if end <= 0 { return [] }
  places(flags, end - 1) + if end <= flags.size and flags[end - 1] { [end - 1] } else { [] }
}

// The same of a mask's bits, counting from `start`.
pub spec fn mask_places(mask: u64, start: Int, end: Int) -> [Int] {
  decreases end
  claim every at in result { start <= at < start + end and has_bit(mask, at - start) }

  if end <= 0 { return [] }
  mask_places(mask, start, end - 1) + if has_bit(mask, end - 1) { [start + end - 1] } else { [] }
}

pub proof fn mask_has_next_places(flags: [Bool], mask: u64, start: Int, end: Int) {
  require start >= 0, end >= 0
  require every k in 0..end {
    has_bit(mask, k) == (start + k < flags.size and flags[start + k])
  }

  decreases end
  claim places(flags, start + end) == places(flags, start) + mask_places(mask, start, end)

  if end > 0 { mask_has_next_places(flags, mask, start, end - 1) }
}

pub proof fn clear_bits_have_no_places(mask: u64, start: Int, from: Int, to: Int) {
  require 0 <= from <= to, every k in from..to { not has_bit(mask, k) }
  decreases to
  claim mask_places(mask, start, to) == mask_places(mask, start, from)

  if from < to { clear_bits_have_no_places(mask, start, from, to - 1) }
}

pub proof fn empty_mask_has_no_bits(mask: u64) {
  claim mask == 0 or mask.trailing_zeros() < 64 and has_bit(mask, mask.trailing_zeros())
}

pub proof fn same_bits_are_equal(first: u64, second: u64, count: Int) {
  require 0 <= count < 64, of(first, count) == of(second, count), first >> count == second >> count
  claim first == second

  prove every k in 0..count {
    has_bit(first, k) == of(first, count)[k] and has_bit(second, k) == of(second, count)[k]
  }

  prove every k in count..64 { has_bit(first, k) == has_bit(second, k) }
}

// A field is where the fields before it end.
pub proof fn field_is_in_place(bytes: [u8], fields: [[Bool]], at: Int) {
  spec start = joined(fields, 0, at).size

  require 0 <= at < fields.size, packs(bytes, joined(fields, 0, fields.size))

  claim between(bytes, start, start + fields[at].size) == fields[at]
  claim joined(fields, 0, at + 1).size == start + fields[at].size <= 8 * bytes.size

  joined_splits(fields, 0, at + 1, fields.size)
}
