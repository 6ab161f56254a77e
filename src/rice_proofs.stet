// What a row holds, and why the writer and the reader agree on it.

part of rice

pub spec fn Codes.width(self, at: Int) -> LowBits {
  if 0 <= at < lane_count * @blocks.size {
    @blocks[at / lane_count].low_bits[at % lane_count]
  } else {
    0
  }
}

// There's a lane for each of this many points, and those past the last have no low bits.
pub spec fn Codes.is_for(self, point_count: Int) -> Bool {
  @point_count == point_count
    and @blocks.size == (point_count + 63) / lane_count
    and every at in point_count..lane_count * @blocks.size { @width(at) == 0 }
}

spec fn Codes.quotient(self, symbols: [Symbol], at: Int) -> Int {
  if 0 <= at < symbols.size { min(symbols[at] >> @width(at), escape) } else { 0 }
}

// Each lane's part of the two streams. Those past the last point have none.
spec fn Codes.low_fields(self, symbols: [Symbol]) -> [[Bool]] {
  opaque

  claim result.size == lane_count * @blocks.size
  claim every at in 0..result.size {
    result[at] == if at < symbols.size { bits.of(u64(symbols[at]), @width(at)) } else { [] }
  }

  range_list(0, lane_count * @blocks.size).map(at => {
    if 0 <= at < symbols.size { bits.of(u64(symbols[at]), @width(at)) } else { [] }
  })
}

spec fn Codes.unary_fields(self, symbols: [Symbol]) -> [[Bool]] {
  opaque

  claim result.size == lane_count * @blocks.size
  claim every at in 0..result.size {
    result[at] == if at < symbols.size { unary_code(@quotient(symbols, at)) } else { [] }
  }

  range_list(0, lane_count * @blocks.size).map(at => {
    if at < symbols.size { unary_code(@quotient(symbols, at)) } else { [] }
  })
}

spec fn unary_code(zeros: Int) -> [Bool] {
  opaque

  claim result.size == max(zeros + 1, 0)
  claim every k in 0..result.size { result[k] == (k == zeros) }

  range_list(0, zeros + 1).map(k => k == zeros)
}

// Whether each symbol escapes.
pub spec fn Codes.escapes(self, symbols: [Symbol]) -> [Bool] {
  opaque

  claim result.size == symbols.size
  claim every at in 0..symbols.size { result[at] == (symbols[at] >> @width(at) >= escape) }

  range_list(0, symbols.size)
    .map(at => 0 <= at < symbols.size and symbols[at] >> @width(at) >= escape)
}

// The bytes are the row of these symbols.
pub spec fn Codes.spells(self, row: [u8], symbols: [Symbol]) -> Bool {
  opaque

  low = bits.joined(@low_fields(symbols), 0, lane_count * @blocks.size)
  quotients = bits.joined(@unary_fields(symbols), 0, lane_count * @blocks.size)
  low_size = (low.size + 7) / 8
  low_size <= row.size
    and bits.packs(row[..low_size], low)
    and bits.packs(row[low_size..], quotients)
}

// ## Writing

spec fn BitCursor.written(self, buffer: [u8]) -> [Bool] {
  bits.between(buffer, 0, 8 * @at + @count)
}

spec fn BitCursor.is_in_step(self, buffer: [u8]) -> Bool {
  8 * @at + @count <= 8 * buffer.size
    and bits.fits(@pending, @count)
    and (@count == 0 or buffer[@at] == @pending)
}

proof fn store_adds_word(
  before: [u8],
  after: [u8],
  at: Size,
  pending: u64,
  count: BitPlace,
  more: u64,
  size: Int,
) {
  spec word = pending | (more <<% count)
  spec filled = count + size

  require 0 <= size <= widest_write, bits.fits(more, size), bits.fits(pending, count)
  require before.size == after.size, has_le64(after, at, word), after[..at] == before[..at]
  require count == 0 or before[at] == pending

  claim bits.between(after, 0, 8 * at + filled)
    == bits.between(before, 0, 8 * at + count) + bits.of(more, size)
  claim bits.fits(word >> (filled & 56), filled & 7)
  claim after[at + filled / 8] == word >> (filled & 56)

  bits.shifted_word_follows(pending, count, more, size)
  bits.word_is_in_bytes(after, at, word)
  prove bits.between(after, 0, 8 * at) == bits.between(before, 0, 8 * at)
  prove bits.between(before, 8 * at, 8 * at + count) == bits.of(pending, count)
  prove bits.between(after, 8 * at, 8 * at + filled) == bits.of(word, filled)
  prove bits.between(after, 0, 8 * at + filled)
    == bits.between(after, 0, 8 * at) + bits.of(word, filled)
  prove bits.between(before, 0, 8 * at + count)
    == bits.between(before, 0, 8 * at) + bits.of(pending, count)
  prove after[at + filled / 8] == byte_of(word, filled / 8) by { cases filled / 8 }
  prove byte_of(word, filled / 8) == word >> (filled & 56)
}

proof fn written_bytes_pack(cursor: BitCursor, buffer: [u8]) {
  require cursor.is_in_step(buffer)
  claim bits.packs(buffer[..cursor.at + Int(cursor.count > 0)], cursor.written(buffer))

  prove every k in cursor.count..8 { not has_bit(cursor.pending, k) }
}

// The word is these fields joined, unless they're too long for one write.
spec fn is_run(word: u64, size: Int, fields: [[Bool]], from: Int, to: Int) -> Bool {
  opaque

  size == bits.joined(fields, from, to).size
    and 0 <= size <= 16 * (to - from)
    and (size > widest_write
      or bits.fits(word, size) and bits.of(word, size) == bits.joined(fields, from, to))
}

// Each of the first `count` words is a run of `span` fields.
spec fn are_runs(
  words: [u64],
  sizes: [u64],
  count: Int,
  fields: [[Bool]],
  start: Int,
  span: Int,
) -> Bool {
  count <= words.size and count <= sizes.size and every k in 0..count {
    is_run(words[k], sizes[k], fields, start + span * k, start + span * k + span)
  }
}

proof fn pair_is_run(words: [u64], sizes: [u64], k: Int, fields: [[Bool]], start: Int, span: Int) {
  spec from = start + 2 * span * k

  require span is 1 | 2 | 4 | 8,
    0 <= k,
    2 * k + 2 <= words.size,
    0 <= start,
    from + 2 * span <= fields.size
  require are_runs(words, sizes, words.size, fields, start, span)

  claim sizes[2 * k] +% sizes[2 * k + 1] == sizes[2 * k] + sizes[2 * k + 1]
  claim is_run(
    words[2 * k] | (words[2 * k + 1] <<% (sizes[2 * k] & 63)),
    sizes[2 * k] + sizes[2 * k + 1],
    fields,
    from,
    from + 2 * span,
  )

  runs_join(
    words[2 * k],
    sizes[2 * k],
    words[2 * k + 1],
    sizes[2 * k + 1],
    fields,
    from,
    from + span,
    from + 2 * span,
  )
}

proof fn runs_join(
  low: u64,
  low_size: u64,
  high: u64,
  high_size: u64,
  fields: [[Bool]],
  from: Int,
  middle: Int,
  to: Int,
) {
  require 0 <= from <= middle <= to <= fields.size, to - from <= lane_count
  require is_run(low, low_size, fields, from, middle), is_run(high, high_size, fields, middle, to)
  claim is_run(low | (high <<% (low_size & 63)), low_size +% high_size, fields, from, to)
  claim low_size +% high_size == low_size + high_size

  unfold is_run(low, low_size, fields, from, middle)
  unfold is_run(high, high_size, fields, middle, to)
  unfold is_run(low | (high <<% (low_size & 63)), low_size +% high_size, fields, from, to)
  bits.joined_splits(fields, from, middle, to)
  if low_size + high_size <= widest_write {
    bits.shifted_word_follows(low, Int(low_size), high, Int(high_size))
  }
}

proof fn short_run_follows(
  word: u64,
  size: Int,
  fields: [[Bool]],
  start: Int,
  done: Int,
  count: Int,
) {
  spec from = start + done
  spec to = from + count

  require 0 <= start <= from <= to <= fields.size, is_run(word, size, fields, from, to)
  require size <= widest_write or to - from <= 2

  claim bits.fits(word, size)
  claim bits.joined(fields, start, to) == bits.joined(fields, start, from) + bits.of(word, size)

  unfold is_run(word, size, fields, from, to)
  bits.joined_splits(fields, start, from, to)
}

proof fn field_is_run(word: u64, size: CodeLength, fields: [[Bool]], at: Int) {
  require 0 <= at < fields.size, bits.fits(word, size), fields[at] == bits.of(word, size)
  claim is_run(word, size, fields, at, at + 1)

  unfold is_run(word, size, fields, at, at + 1)
}

proof fn low_bits_are_field(symbol: Symbol, count: LowBits) {
  spec kept = u16(symbol) & ((u16(1) << count) - 1)
  claim bits.fits(kept, count) and bits.of(kept, count) == bits.of(u64(symbol), count)

  prove every k in 0..8 { k >= count or has_bit(kept, k) == has_bit(u64(symbol), k) }
}

proof fn one_bit_is_unary(zeros: Int) {
  require 0 <= zeros <= escape
  claim bits.fits(u64(1 << zeros), zeros + 1)
    and bits.of(u64(1 << zeros), zeros + 1) == unary_code(zeros)

  prove every k in 0..16 { has_bit(u64(1 << zeros), k) == (k == zeros) }
}
