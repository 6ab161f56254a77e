// What a row holds, and why the writer and the reader agree on it.

part of rice

pub spec fn Codes.width(self, at: Int) -> LowBits {
  if 0 <= at < lane_count * @blocks.size {
    @blocks[at / lane_count].low_bits[at % lane_count]
  } else {
    0
  }
}

// There's a lane for each of this many points, and those past the last have no low bits.
pub spec fn Codes.is_for(self, point_count: Int) -> Bool {
  @point_count == point_count
    and @blocks.size == (point_count + 63) / lane_count
    and every at in point_count..lane_count * @blocks.size { @width(at) == 0 }
}

spec fn Codes.quotient(self, symbols: [Symbol], at: Int) -> Int {
  if 0 <= at < symbols.size { min(symbols[at] >> @width(at), escape) } else { 0 }
}

// Each lane's part of the two streams. Those past the last point have none.
spec fn Codes.low_fields(self, symbols: [Symbol]) -> [[Bool]] {
  opaque

  claim result.size == lane_count * @blocks.size
  claim every at in 0..result.size {
    result[at] == if at < symbols.size { bits.of(u64(symbols[at]), @width(at)) } else { [] }
  }

  range_list(0, lane_count * @blocks.size).map(at => {
    if 0 <= at < symbols.size { bits.of(u64(symbols[at]), @width(at)) } else { [] }
  })
}

spec fn Codes.unary_fields(self, symbols: [Symbol]) -> [[Bool]] {
  opaque

  claim result.size == lane_count * @blocks.size
  claim every at in 0..result.size {
    result[at] == if at < symbols.size { unary_code(@quotient(symbols, at)) } else { [] }
  }

  range_list(0, lane_count * @blocks.size).map(at => {
    if at < symbols.size { unary_code(@quotient(symbols, at)) } else { [] }
  })
}

spec fn unary_code(zeros: Int) -> [Bool] {
  opaque

  claim result.size == max(zeros + 1, 0)
  claim every k in 0..result.size { result[k] == (k == zeros) }

  range_list(0, zeros + 1).map(k => k == zeros)
}

// Whether each symbol escapes.
pub spec fn Codes.escapes(self, symbols: [Symbol]) -> [Bool] {
  opaque

  claim result.size == symbols.size
  claim every at in 0..symbols.size { result[at] == (symbols[at] >> @width(at) >= escape) }

  range_list(0, symbols.size)
    .map(at => 0 <= at < symbols.size and symbols[at] >> @width(at) >= escape)
}

// The bytes are the row of these symbols.
pub spec fn Codes.spells(self, row: [u8], symbols: [Symbol]) -> Bool {
  opaque

  low = bits.joined(@low_fields(symbols), 0, lane_count * @blocks.size)
  quotients = bits.joined(@unary_fields(symbols), 0, lane_count * @blocks.size)
  low_size = (low.size + 7) / 8
  low_size <= row.size
    and bits.packs(row[..low_size], low)
    and bits.packs(row[low_size..], quotients)
}

// ## Writing

pub spec fn Writer.has_room_for(self, block_count: Int) -> Bool {
  min(@low.size, @quotients.size) >= 2 * lane_count * block_count + 8
}

spec fn BitCursor.written(self, buffer: [u8]) -> [Bool] {
  bits.between(buffer, 0, 8 * @at + @count)
}

spec fn BitCursor.is_in_step(self, buffer: [u8]) -> Bool {
  8 * @at + @count <= 8 * buffer.size
    and bits.fits(@pending, @count)
    and (@count == 0 or buffer[@at] == @pending)
}

proof fn store_adds_word(
  before: [u8],
  after: [u8],
  at: Size,
  pending: u64,
  count: BitPlace,
  more: u64,
  size: Int,
) {
  spec word = pending | (more <<% count)
  spec filled = count + size

  require 0 <= size <= widest_write, bits.fits(more, size), bits.fits(pending, count)
  require before.size == after.size, has_le64(after, at, word), after[..at] == before[..at]
  require count == 0 or before[at] == pending

  claim bits.between(after, 0, 8 * at + filled)
    == bits.between(before, 0, 8 * at + count) + bits.of(more, size)
  claim bits.fits(word >> (filled & 56), filled & 7)
  claim after[at + filled / 8] == word >> (filled & 56)

  bits.shifted_word_follows(pending, count, more, size)
  prove after[at + filled / 8] == byte_of(word, filled / 8)
  prove byte_of(word, filled / 8) == word >> (filled & 56)
}

proof fn written_bytes_pack(cursor: BitCursor, buffer: [u8]) {
  require cursor.is_in_step(buffer)
  claim bits.packs(buffer[..cursor.at + Int(cursor.count > 0)], cursor.written(buffer))
}

// The word is these fields joined, unless they're too long for one write.
spec fn is_run(word: u64, size: Int, fields: [[Bool]], from: Int, to: Int) -> Bool {
  opaque

  size == bits.joined(fields, from, to).size
    and 0 <= size <= 16 * (to - from)
    and (size > widest_write
      or bits.fits(word, size) and bits.of(word, size) == bits.joined(fields, from, to))
}

// Each of the first `count` words is a run of `span` fields.
spec fn are_runs(
  words: [u64],
  sizes: [u64],
  count: Int,
  fields: [[Bool]],
  start: Int,
  span: Int,
) -> Bool {
  count <= words.size and count <= sizes.size and every k in 0..count {
    is_run(words[k], sizes[k], fields, start + span * k, start + span * k + span)
  }
}

proof fn pair_is_run(words: [u64], sizes: [u64], k: Int, fields: [[Bool]], start: Int, span: Int) {
  spec from = start + 2 * span * k

  require span is 1 | 2 | 4 | 8,
    0 <= k,
    2 * k + 2 <= words.size,
    0 <= start,
    from + 2 * span <= fields.size
  require are_runs(words, sizes, words.size, fields, start, span)

  claim sizes[2 * k] +% sizes[2 * k + 1] == sizes[2 * k] + sizes[2 * k + 1]
  claim is_run(
    words[2 * k] | (words[2 * k + 1] <<% (sizes[2 * k] & 63)),
    sizes[2 * k] + sizes[2 * k + 1],
    fields,
    from,
    from + 2 * span,
  )

  runs_join(
    words[2 * k],
    sizes[2 * k],
    words[2 * k + 1],
    sizes[2 * k + 1],
    fields,
    from,
    from + span,
    from + 2 * span,
  )
}

proof fn runs_join(
  low: u64,
  low_size: u64,
  high: u64,
  high_size: u64,
  fields: [[Bool]],
  from: Int,
  middle: Int,
  to: Int,
) {
  require 0 <= from <= middle <= to <= fields.size, to - from <= lane_count
  require is_run(low, low_size, fields, from, middle), is_run(high, high_size, fields, middle, to)
  claim is_run(low | (high <<% (low_size & 63)), low_size +% high_size, fields, from, to)
  claim low_size +% high_size == low_size + high_size

  bits.joined_splits(fields, from, middle, to)
  if low_size + high_size <= widest_write {
    bits.shifted_word_follows(low, Int(low_size), high, Int(high_size))
  }
}

proof fn short_run_follows(
  word: u64,
  size: Int,
  fields: [[Bool]],
  start: Int,
  done: Int,
  count: Int,
) {
  spec from = start + done
  spec to = from + count

  require 0 <= start <= from <= to <= fields.size, is_run(word, size, fields, from, to)
  require size <= widest_write or to - from <= 2

  claim bits.fits(word, size) and size <= 16 * count
  claim bits.joined(fields, start, to) == bits.joined(fields, start, from) + bits.of(word, size)

  bits.joined_splits(fields, start, from, to)
}

proof fn field_is_run(word: u64, size: CodeLength, fields: [[Bool]], at: Int) {
  require 0 <= at < fields.size, bits.fits(word, size), fields[at] == bits.of(word, size)
  claim is_run(word, size, fields, at, at + 1)
}

proof fn low_bits_are_field(symbol: Symbol, count: LowBits) {
  spec kept = u16(symbol) & ((u16(1) << count) - 1)
  claim bits.fits(kept, count) and bits.of(kept, count) == bits.of(u64(symbol), count)
}

proof fn one_bit_is_unary(zeros: Int) {
  require 0 <= zeros <= escape
  claim bits.fits(u64(1 << zeros), zeros + 1)
    and bits.of(u64(1 << zeros), zeros + 1) == unary_code(zeros)
}

// ## Reading the low bits

spec fn bit_in_window(place: Place) -> Int {
  16 * (place & 15) + 8 * ((place >> 4) & 1) + (place >> 5)
}

// Where the reader looks for a lane's low bits.
spec fn Codes.start(self, at: Int) -> Int {
  if not (0 <= at < lane_count * min(@blocks.size, @windows.size)) { return @low_size }
  (index, lane) = (at / lane_count, at % lane_count)
  8 * @windows[index][lane / 32] + bit_in_window(@blocks[index].places[lane])
}

// It looks for each lane's just after those of the lane before.
pub spec fn Codes.is_placed(self) -> Bool {
  @windows.size == @blocks.size
    and @start(0) == 0
    and @low_size <= 8 * lane_count * @blocks.size
    and (every at in 0..lane_count * @blocks.size { @start(at + 1) == @start(at) + @width(at) })
    and every pair in @windows { 8 * pair[0] <= @low_size and 8 * pair[1] <= @low_size }
}

proof fn multiplying_adds_up(word: u64, first: u64) {
  spec totals = (word +% first) *% 0x0101_0101_0101_0101

  require first <= 175, every k in 0..8 { byte_of(word, k) <= 7 }

  claim word + first <= u64.max_value() and byte_of(totals, 0) == first + byte_of(word, 0)
  claim every k in 1..8 {
    byte_of(totals, k) == byte_of(totals, k - 1) + byte_of(word, k)
  }

  claim totals >> 56 == byte_of(totals, 7) and first <= totals >> 56 <= first + 56
}

proof fn word_has_low_bits(
  low: [u8],
  byte: Int,
  shift: u16,
  count: LowBits,
  quotient: Quotient,
  symbol: Symbol,
) {
  spec word = low.load_le16(byte)
  spec kept = (word >> shift) & ~(u16.max_value() <<% count)

  require 0 <= byte, byte + 2 <= low.size, shift < 8
  require symbol == (i16(quotient) << count) | i16(kept & 127)

  claim symbol >> count == quotient
  claim bits.of(u64(symbol), count) == bits.between(low, 8 * byte + shift, 8 * byte + shift + count)

  prove low[byte] == u8.wrap(word) and low[byte + 1] == u8.wrap(word >> 8)
}

proof fn starts_match(codes: Codes, symbols: [Symbol], at: Int) {
  require codes.is_for(symbols.size), codes.is_placed(), 0 <= at <= lane_count * codes.blocks.size
  decreases at
  claim codes.start(at) == bits.joined(codes.low_fields(symbols), 0, at).size

  if at > 0 { starts_match(codes, symbols, at - 1) }
}

// ## Reading the quotients

// How many ones there are before a bit.
spec fn rank(stream: [u8], end: Int) -> Int {
  decreases end
  claim result >= 0

  if end <= 0 { 0 } else { rank(stream, end - 1) + Int(bits.is_set(stream, end - 1)) }
}

proof fn ranks_are_in_order(stream: [u8], first: Int, second: Int) {
  require 0 <= first <= second
  decreases second
  claim rank(stream, first) + Int(first < second and bits.is_set(stream, first))
    <= rank(stream, second)

  if first < second { ranks_are_in_order(stream, first, second - 1) }
}

proof fn rank_in_byte(stream: [u8], at: Int, count: Int) {
  require 0 <= at < stream.size, 0 <= count <= 8
  decreases count
  claim rank(stream, 8 * at + count) == rank(stream, 8 * at) + ones_below(stream[at], count)

  if count > 0 { rank_in_byte(stream, at, count - 1) }
}

spec fn ones_below(byte: u8, count: Int) -> Int {
  require 0 <= count <= 8
  claim 0 <= result <= count

  (byte & u8.wrap((1 << count) - 1)).count_ones()
}

proof fn table_lists_byte(byte: u8, bit: Int, quarter: Int) {
  require 0 <= bit < 8, has_bit(byte, bit), 0 <= quarter < 4
  claim byte_of(ones_in[byte] | u64(quarter * 0x0808_0808_0808_0808), ones_below(byte, bit))
    == 8 * quarter + bit
}

// What `find_ones` accepts.
spec fn has_ones(stream: [u8], count: Int) -> Bool {
  rank(stream, 8 * stream.size) == count
    and (stream.size == 0 or stream[stream.size - 1] != 0)
    and every at in 1..stream.size { stream[at - 1] | stream[at] != 0 }
}

// After the 31, `places` has the ones in the stream's first bytes.
spec fn lists_ones(places: [u8], stream: [u8], byte_count: Int) -> Bool {
  rank(stream, 8 * byte_count) < places.size and places[0] == 31 and every at in 0..8 * byte_count {
    not bits.is_set(stream, at) or lists_one(places, stream, at)
  }
}

spec fn lists_one(places: [u8], stream: [u8], at: Int) -> Bool {
  1 + rank(stream, at) < places.size and places[1 + rank(stream, at)] == at % 32
}

spec fn gap(places: [u8], at: Int) -> u8 {
  if 0 <= at < places.size - 1 { (places[at + 1] -% places[at] -% 1) & 31 } else { 0 }
}

proof fn same_start_lists_ones(before: [u8], after: [u8], stream: [u8], byte_count: Int) {
  spec found = 1 + rank(stream, 8 * byte_count)

  require lists_ones(before, stream, byte_count),
    found <= after.size,
    after[..found] == before[..found]

  claim lists_ones(after, stream, byte_count)
}

proof fn store_lists_byte(before: [u8], after: [u8], stream: [u8], at: Int) {
  spec found = 1 + rank(stream, 8 * at)
  spec word = ones_in[stream[at]] | u64(at % 4 * 0x0808_0808_0808_0808)

  require 0 <= at < stream.size, lists_ones(before, stream, at)
  require has_le64(after, found, word), after[..found] == before[..found]

  claim lists_ones(after, stream, at + 1)
  claim rank(stream, 8 * at + 8) == rank(stream, 8 * at) + stream[at].count_ones()
  claim stream[at].count_ones() <= 8

  same_start_lists_ones(before, after, stream, at)
  rank_in_byte(stream, at, 8)
  prove every k in 0..8 { after[found + k] == byte_of(word, k) }
  prove every bit in 8 * at..8 * at + 8 {
    not bits.is_set(stream, bit) or lists_one(after, stream, bit)
  } by {
    table_lists_byte(stream[at], bit - 8 * at, at % 4)
  }
}

// Where a lane's quotient starts.
spec fn Codes.unary_start(self, symbols: [Symbol], at: Int) -> Int {
  bits.joined(@unary_fields(symbols), 0, at).size
}

spec fn Codes.has_quotients(self, stream: [u8], symbols: [Symbol]) -> Bool {
  @is_for(symbols.size)
    and bits.packs(stream, bits.joined(@unary_fields(symbols), 0, lane_count * @blocks.size))
}

proof fn quotient_is_in_place(codes: Codes, stream: [u8], symbols: [Symbol], at: Int) {
  spec start = codes.unary_start(symbols, at)
  spec one = start + codes.quotient(symbols, at)

  require codes.has_quotients(stream, symbols), 0 <= at < symbols.size

  claim codes.unary_start(symbols, at + 1) == one + 1 and start <= one <= start + escape
  claim bits.is_set(stream, one) and rank(stream, one) == rank(stream, start)

  bits.field_is_in_place(stream, codes.unary_fields(symbols), at)

  zeros_keep_rank(stream, start, one)
}

proof fn zeros_keep_rank(stream: [u8], from: Int, to: Int) {
  require 0 <= from <= to, every at in from..to { not bits.is_set(stream, at) }
  decreases to
  claim rank(stream, to) == rank(stream, from)

  if from < to { zeros_keep_rank(stream, from, to - 1) }
}

// Each quotient has one one, so no two bytes in a row are empty.
proof fn quotients_have_ones(codes: Codes, stream: [u8], symbols: [Symbol], count: Int) {
  spec end = codes.unary_start(symbols, count)

  require codes.has_quotients(stream, symbols), 0 <= count <= lane_count * codes.blocks.size
  decreases count

  claim rank(stream, end) == min(count, symbols.size)
  claim end == 0 or bits.is_set(stream, end - 1)
  claim every at in 1..stream.size { 8 * at - 8 >= end or stream[at - 1] | stream[at] != 0 }

  if count > 0 {
    quotients_have_ones(codes, stream, symbols, count - 1)
    if count <= symbols.size { quotient_is_in_place(codes, stream, symbols, count - 1) }
  }
}

// ## Reading a row

pub spec fn Streams.have_room_for(self, codes: Codes) -> Bool {
  @ones.size > lane_count * codes.blocks.size
    and @low.size >= codes.low_size / 8 + 33
    and every at in codes.point_count..lane_count * codes.blocks.size { gap(@ones, at) == 0 }
}

// They came from the row of these symbols.
pub spec fn Streams.hold(self, codes: Codes, symbols: [Symbol]) -> Bool {
  opaque

  (every at in 0..lane_count * codes.blocks.size { gap(@ones, at) == codes.quotient(symbols, at) })
    and every at in 0..symbols.size { @have_low_bits(codes, at, symbols[at]) }
}

spec fn Streams.have_low_bits(self, codes: Codes, at: Int, symbol: Symbol) -> Bool {
  bits.of(u64(symbol), codes.width(at))
    == bits.between(@low, codes.start(at), codes.start(at) + codes.width(at))
}

spec fn Streams.give(self, codes: Codes, at: Int, symbol: Symbol) -> Bool {
  opaque

  @have_low_bits(codes, at, symbol) and symbol >> codes.width(at) == gap(@ones, at)
}

pub spec fn ReadBlock.escaped(self, lane: block.Lane) -> Bool { @quotients[lane] >= escape }

pub spec fn ReadBlock.can_do_without(self, unusable: u64) -> Bool {
  every lane in 0..lane_count {
    @quotients[lane] <= escape and (@escaped(lane) or not has_bit(unusable, lane))
  }
}

// It has this block of the symbols, except for those that escaped.
pub spec fn ReadBlock.is_from(self, codes: Codes, symbols: [Symbol], index: Size) -> Bool {
  every lane in 0..lane_count { @has_lane(codes, symbols, lane, lane_count * index + lane) }
}

spec fn ReadBlock.has_lane(
  self,
  codes: Codes,
  symbols: [Symbol],
  lane: block.Lane,
  at: Int,
) -> Bool {
  is_used = 0 <= at < symbols.size
  @quotients[lane] <= escape
    and @escaped(lane) == (is_used and codes.escapes(symbols)[at])
    and (not is_used or @escaped(lane) or @symbols[lane] == symbols[at])
}

proof fn row_has_ones(codes: Codes, row: [u8], symbols: [Symbol]) {
  spec low_size = (codes.low_size + 7) / 8
  spec lanes = lane_count * codes.blocks.size

  require codes.is_for(symbols.size), codes.is_placed(), codes.spells(row, symbols)

  claim low_size <= row.size and has_ones(row[low_size..], symbols.size)
  claim codes.has_quotients(row[low_size..], symbols)
  claim bits.packs(row[..low_size], bits.joined(codes.low_fields(symbols), 0, lanes))

  starts_match(codes, symbols, lanes)
  stream_has_ones(codes, row[low_size..], symbols)
}

proof fn stream_has_ones(codes: Codes, stream: [u8], symbols: [Symbol]) {
  spec lanes = lane_count * codes.blocks.size

  require codes.has_quotients(stream, symbols)

  claim has_ones(stream, symbols.size)

  quotients_have_ones(codes, stream, symbols, lanes)
}

proof fn gap_is_quotient(codes: Codes, stream: [u8], symbols: [Symbol], ones: [u8], at: Int) {
  require codes.has_quotients(stream, symbols),
    lists_ones(ones, stream, stream.size),
    0 <= at < symbols.size

  claim gap(ones, at) == codes.quotient(symbols, at)

  quotients_have_ones(codes, stream, symbols, at)
  quotient_is_in_place(codes, stream, symbols, at)
}

proof fn low_bits_are_in_place(
  codes: Codes,
  bytes: [u8],
  symbols: [Symbol],
  streams: Streams,
  at: Int,
) {
  require codes.is_for(symbols.size), codes.is_placed(), 0 <= at < symbols.size
  require bits.packs(
    bytes,
    bits.joined(codes.low_fields(symbols), 0, lane_count * codes.blocks.size),
  )
  require streams.low.starts_with(bytes)
  claim streams.have_low_bits(codes, at, symbols[at])

  starts_match(codes, symbols, at)
  bits.field_is_in_place(bytes, codes.low_fields(symbols), at)
}

proof fn streams_hold_row(codes: Codes, row: [u8], symbols: [Symbol], streams: Streams) {
  spec low_size = (codes.low_size + 7) / 8

  require codes.is_for(symbols.size),
    codes.is_placed(),
    codes.spells(row, symbols),
    low_size <= row.size
  require streams.low.starts_with(row[..low_size]),
    lists_ones(streams.ones, row[low_size..], row.size - low_size)
  require every at in symbols.size..symbols.size + lane_count { gap(streams.ones, at) == 0 }

  claim streams.hold(codes, symbols)

  row_has_ones(codes, row, symbols)
  prove every at in 0..symbols.size { gap(streams.ones, at) == codes.quotient(symbols, at) } by {
    gap_is_quotient(codes, row[low_size..], symbols, streams.ones, at)
  }

  prove every at in 0..symbols.size { streams.have_low_bits(codes, at, symbols[at]) } by {
    low_bits_are_in_place(codes, row[..low_size], symbols, streams, at)
  }
}

proof fn block_is_from_row(
  codes: Codes,
  streams: Streams,
  index: Size,
  found: ReadBlock,
  symbols: [Symbol],
) {
  spec start = lane_count * index

  require index < codes.blocks.size, streams.hold(codes, symbols)
  require every lane in 0..lane_count {
    found.quotients[lane] == gap(streams.ones, start + lane)
      and streams.give(codes, start + lane, found.symbols[lane])
  }

  claim found.is_from(codes, symbols, index)

  prove every lane in 0..lane_count { found.has_lane(codes, symbols, lane, start + lane) } by {
    unfold streams.give(codes, start + lane, found.symbols[lane])
    if start + lane < symbols.size and not found.escaped(lane) {
      bits.same_bits_are_equal(
        u64(found.symbols[lane]),
        u64(symbols[start + lane]),
        codes.width(start + lane),
      )
    }
  }
}
