// Codes a row of symbols by Rice codes, arranged so that a block of them can be coded at once.
//
// Each point has a count of low bits, and the rest of its symbol is the quotient. The two go in
// separate streams, each written lowest bit first and filled out to a whole byte with zeros:
//
//   low bits    each symbol's, as they are, so their places are the same in every row
//   quotients   for each symbol, that many zeros and then a one
//
// The largest quotient is an escape, which says that the symbol is stored some other way.

part rice_proofs

import masks
import ./bits
import ./block { LowBits, add_positions, lane_count }
import ./frames { ReadSymbol, Symbol }

const escape = 15

// No list of points or of bytes is long enough to describe more.
pub const max_blocks = 1 << 44

// As it's read from a row, where it could be past the escape.
type Quotient = u8 where it < 32

// The most bits that can be written in one step.
const widest_write = 56

type BitPlace = Int where 0 <= it < 8

// Writes to a buffer that has 8 bytes to spare. The low `count` bits of `pending` start at `at`.
data BitCursor { at: Size = 0, pending: u64 = 0, count: BitPlace = 0 }

inline fn BitCursor.put(edit self, edit buffer: [u8], more: u64, count: Int) {
  require 0 <= count <= widest_write
  proved require @is_in_step(buffer), bits.fits(more, count), @at + 8 <= buffer.size

  claim @is_in_step(buffer)
    and @written(buffer) == (old self).written(old buffer) + bits.of(more, count)

  word = @pending | (more <<% @count)
  filled = @count + count
  buffer.store_le64(@at, word)
  proof store_adds_word(old buffer, buffer, @at, @pending, @count, more, count)
  @at += filled >> 3
  @pending = word >> (filled & 56)
  @count = filled & 7
}

type CodeLength = u16 where it <= 16

// Writes a block's codes. Neighbors are joined in pairs four times, which leaves only four writes.
inline fn BitCursor.put_block(
  edit self,
  edit buffer: [u8],
  codes: [u16; lane_count],
  lengths: [CodeLength; lane_count],
  fields: ProofOnly<List<List<Bool>>>,
  start: Size,
) {
  proved require @is_in_step(buffer), start + lane_count <= fields.size
  proved require 8 * @at + @count + 16 * lane_count + 64 <= 8 * buffer.size
  proved require are_runs(codes, lengths, lane_count, fields, start, 1)

  spec before = (old self).written(old buffer)
  claim @is_in_step(buffer)
    and @written(buffer) == before + bits.joined(fields, start, start + lane_count)
  claim @written(buffer).size <= before.size + 16 * lane_count

  var twos = [u32(0); 32], two_lengths = [u32(0); 32]
  for k in 0..32 {
    proof pair_is_run(codes, lengths, k, fields, start, 1)
    twos[k] = u32(codes[2 * k]) | (u32(codes[2 * k + 1]) << lengths[2 * k])
    two_lengths[k] = u32(lengths[2 * k]) + u32(lengths[2 * k + 1])
  }

  var fours = [u64(0); 16], four_lengths = [u64(0); 16]
  for k in 0..16 {
    proof pair_is_run(twos, two_lengths, k, fields, start, 2)
    fours[k] = u64(twos[2 * k]) | (u64(twos[2 * k + 1]) <<% (u64(two_lengths[2 * k]) & 63))
    four_lengths[k] = u64(two_lengths[2 * k]) + u64(two_lengths[2 * k + 1])
  }

  var eights = [u64(0); 8], eight_lengths = [u64(0); 8]
  for k in 0..8 {
    invariant are_runs(eights, eight_lengths, k, fields, start, 8)

    proof pair_is_run(fours, four_lengths, k, fields, start, 4)
    eights[k] = fours[2 * k] | (fours[2 * k + 1] <<% (four_lengths[2 * k] & 63))
    eight_lengths[k] = four_lengths[2 * k] +% four_lengths[2 * k + 1]
  }

  var runs = [u64(0); 4], run_lengths = [u64(0); 4]
  for k in 0..4 {
    invariant are_runs(runs, run_lengths, k, fields, start, 16)

    proof pair_is_run(eights, eight_lengths, k, fields, start, 8)
    runs[k] = eights[2 * k] | (eights[2 * k + 1] <<% (eight_lengths[2 * k] & 63))
    run_lengths[k] = eight_lengths[2 * k] +% eight_lengths[2 * k + 1]
  }

  for k in 0..4 {
    invariant @is_in_step(buffer)
      and @written(buffer) == before + bits.joined(fields, start, start + 16 * k)
    invariant @written(buffer).size <= before.size + 256 * k

    if run_lengths[k] <= widest_write {
      proof short_run_follows(runs[k], run_lengths[k], fields, start, 16 * k, 16)
      @put(edit buffer, runs[k], Int(run_lengths[k]))
    } else {
      for pair in 8 * k..8 * k + 8 {
        invariant @is_in_step(buffer)
          and @written(buffer) == before + bits.joined(fields, start, start + 2 * pair)
        invariant @written(buffer).size <= before.size + 32 * pair

        proof short_run_follows(twos[pair], two_lengths[pair], fields, start, 2 * pair, 2)
        @put(edit buffer, twos[pair], two_lengths[pair])
      }
    }
  }
}

// Buffers for the two streams, which can be used for one row after another.
pub type Writer { low: List<u8>, quotients: List<u8> }

pub fn Writer.new(block_count: Size) -> Writer {
  proved require block_count <= Size.max_items()

  claim result.has_room_for(block_count)

  // No code is longer than two bytes.
  size = 2 * lane_count * block_count + 8
  Writer { low: List.filled(size, u8(0)), quotients: List.filled(size, u8(0)) }
}

// How a block's symbols are coded. The low bits of each half of it fit in 32 bytes, which are read
// as a window of 16-bit words: the 16 that start at even bytes, and then the 16 at odd ones. So
// each lane's bits are all in one word.
pub type Code { low_bits: [LowBits; lane_count], places: [Place; lane_count] }

// A word of the window, plus 32 times the bit in it where a lane's bits start.
type Place = u16 where it < 256

// Only the last block may be short of points.
pub type Codes {
  blocks: List<Code> = [],
  windows: List<[Size; 2]> = [],  // The byte where each half of each block starts.
  point_count: Size = 0,
  low_size: Size = 0,  // In bits.
}

pub fn Codes.new(block_count: Size) -> Codes {
  claim result.is_for(0) and result.is_placed()

  var codes = Codes {}
  codes.blocks.reserve_exact(block_count)
  codes.windows.reserve_exact(block_count)
  codes
}

// The lanes past `point_count` must have no low bits.
pub simd fn Codes.add_block(edit self, low_bits: [LowBits; lane_count], point_count: Size) {
  proved require @is_for(lane_count * @blocks.size), @is_placed(), 0 < point_count <= lane_count
  proved require @blocks.size <= max_blocks
  proved require every lane in point_count..lane_count { low_bits[lane] == 0 }

  spec start = lane_count * old @blocks.size
  claim @is_for(start + point_count) and @is_placed()
  claim every at in 0..start + lane_count {
    @width(at) == if at < start { (old self).width(at) } else { low_bits[at - start] }
  }

  var counts = [u8(0); lane_count], ends = [u8(0); lane_count], windows: [Size; 2] = [0; 2]
  for lane in 0..lane_count { counts[lane] = u8(low_bits[lane]) }
  windows[0] = @low_size / 8
  @low_size += add_up(counts[..32], @low_size % 8, edit ends[..32]) - @low_size % 8
  windows[1] = @low_size / 8
  @low_size += add_up(counts[32..], @low_size % 8, edit ends[32..]) - @low_size % 8

  var code = Code { low_bits, places: [0; lane_count] }
  for lane in 0..lane_count {
    invariant every done in 0..lane {
      bit_in_window(code.places[done]) == ends[done] - low_bits[done]
    }

    first = i16(ends[lane]) - low_bits[lane]
    code.places[lane] = u16(((first & 0xf0) >> 4) + ((first & 8) << 1) + ((first & 7) << 5))
  }

  @blocks.push(code)
  @windows.push(windows)
  @point_count += point_count
  prove every at in 0..start + 1 { @start(at) == (old self).start(at) }
  prove every at in start..start + lane_count {
    @start(at + 1) == @start(at) + low_bits[at - start]
  }
}

// Writes the running totals of half a block's counts, and returns the last.
inline fn add_up(counts: [u8], first: BitPlace, edit ends: [u8]) -> Int {
  require counts.size == 32, ends.size == 32
  proved require every count in counts { count <= 7 }

  claim result == ends[31] and first <= result < 256
  claim ends[0] == first + counts[0] and every k in 1..32 { ends[k] == ends[k - 1] + counts[k] }

  var end = u64(first)
  for word in 0..4 {
    invariant first <= end <= 7 + 56 * word
      and end == if word == 0 { u8(first) } else { ends[8 * word - 1] }
    invariant every k in 0..8 * word {
      ends[k] == counts[k] + if k == 0 { u8(first) } else { ends[k - 1] }
    }

    // This multiplication gives the running totals of a word's bytes, which are all under 256.
    totals = (counts.load_le64(8 * word) + end) *% 0x0101_0101_0101_0101
    proof loaded_word_has_bytes(counts, 8 * word)
    proof multiplying_adds_up(counts.load_le64(8 * word), end)
    ends.store_le64(8 * word, totals)
    prove every k in 0..8 { ends[8 * word + k] == byte_of(totals, k) }
    end = totals >> 56
  }

  Int(end)
}

// Adds a row to `out`, and the positions of the symbols that escaped to `escaped`. `symbols_of`
// returns each block of `all`.
pub inline fn Writer.write(
  edit self,
  codes: Codes,
  edit out: List<u8>,
  edit escaped: List<Size>,
  all: ProofOnly<List<Symbol>>,
  symbols_of: fn(Size) -> [Symbol; lane_count],
) {
  proved require out.is_empty(),
    escaped.is_empty(),
    codes.is_for(all.size),
    @has_room_for(codes.blocks.size)
  proved require every index in 0..codes.blocks.size {
    every lane in 0..min(lane_count, all.size - lane_count * index) {
      symbols_of(index)[lane] == all[lane_count * index + lane]
    }
  }

  claim codes.spells(out, all) and @has_room_for(codes.blocks.size)
  claim escaped == bits.places(codes.escapes(all), lane_count * codes.blocks.size)

  var low = BitCursor {}, unary = BitCursor {}
  for index, code in codes.blocks {
    spec start = lane_count * index

    invariant low.is_in_step(@low)
      and low.written(@low) == bits.joined(codes.low_fields(all), 0, start)
    invariant unary.is_in_step(@quotients)
      and unary.written(@quotients) == bits.joined(codes.unary_fields(all), 0, start)
    invariant escaped == bits.places(codes.escapes(all), start) and @has_room_for(codes.blocks.size)
    invariant low.written(@low).size <= 16 * start and unary.written(@quotients).size <= 16 * start

    symbols = symbols_of(index)
    var words = [u16(0); lane_count], lengths: [CodeLength; lane_count] = [0; lane_count]
    for lane in 0..lane_count {
      invariant are_runs(words, lengths, lane, codes.low_fields(all), start, 1)

      lengths[lane] = u16(code.low_bits[lane])
      words[lane] = u16(symbols[lane]) & ((u16(1) << code.low_bits[lane]) - 1)
      prove codes.width(start + lane) == code.low_bits[lane]
      proof low_bits_are_field(symbols[lane], code.low_bits[lane])
      proof field_is_run(words[lane], lengths[lane], codes.low_fields(all), start + lane)
    }

    low.put_block(edit @low, words, lengths, proof_only(codes.low_fields(all)), lane_count * index)
    proof bits.joined_splits(codes.low_fields(all), 0, start, start + lane_count)

    used = i16((codes.point_count - lane_count * index).clamp(0, lane_count))
    for lane in 0..lane_count {
      invariant are_runs(words, lengths, lane, codes.unary_fields(all), start, 1)

      invariant every j in 0..lane {
        (lengths[j] > escape) == (start + j < all.size and codes.escapes(all)[start + j])
      }

      quotient = min(symbols[lane] >> code.low_bits[lane], escape)
      lengths[lane] = if i16(lane) < used { u16(quotient + 1) } else { 0 }
      words[lane] = if i16(lane) < used { u16(1) << quotient } else { 0 }
      prove codes.width(start + lane) == code.low_bits[lane]
      proof one_bit_is_unary(quotient)
      proof field_is_run(words[lane], lengths[lane], codes.unary_fields(all), start + lane)
    }

    escapes = masks.bitmask_x64(lane => lengths[lane] > escape)
    unary.put_block(
      edit @quotients,
      words,
      lengths,
      proof_only(codes.unary_fields(all)),
      lane_count * index,
    )
    proof bits.joined_splits(codes.unary_fields(all), 0, start, start + lane_count)
    proof bits.mask_has_next_places(codes.escapes(all), escapes, start, lane_count)
    proof if escapes == 0 {
      bits.clear_bits_have_no_places(escapes, start, 0, lane_count)
    }

    if escapes != 0 { add_positions(edit escaped, index, escapes) }
  }

  proof written_bytes_pack(low, @low)
  proof written_bytes_pack(unary, @quotients)
  spec low_bytes = @low[..low.at + Int(low.count > 0)]
  spec unary_bytes = @quotients[..unary.at + Int(unary.count > 0)]
  out.extend(@low[..low.at + Int(low.count > 0)])
  out.extend(@quotients[..unary.at + Int(unary.count > 0)])
  prove out[..low_bytes.size] == low_bytes and out[low_bytes.size..] == unary_bytes
  proof unfold codes.spells(out, all)
}

// For each byte, the places of its one bits, a byte apiece.
const ones_in: [u64; 256] = find_ones_in_bytes()

fn find_ones_in_bytes() -> [u64; 256] {
  var places = [u64(0); 256]
  for byte in 0..256 {
    var found = 0
    for bit in 0..8 {
      if (byte >> bit) & 1 == 0 { continue }
      places[byte] |= u64(bit) << (8 * found)
      found += 1
    }
  }

  places
}

// Returns 31 and then the place of each one bit, modulo 32, so that a quotient is the gap between
// two neighbors. Returns none unless the stream is exactly `count` gaps that this can measure.
simd fn find_ones(stream: [u8], count: Size) -> List<u8>? {
  claim if has_ones(stream, count) { result is not none }
  claim if result is some(places) {
    places.size == count + 129
      and lists_ones(places, stream, stream.size)
      and every at in count..count + lane_count { gap(places, at) == 0 }
  }

  var emptiest: u8 = stream.last() else 1
  for at in 1..stream.size { emptiest = min(emptiest, stream[at - 1] | stream[at]) }

  if emptiest == 0 { return none }

  var places = List.filled(1 + count + 128, u8(0)), found: Size = 1, at: Size = 0
  places[0] = 31
  while at + 16 <= stream.size {
    invariant at % 16 == 0 and at <= stream.size and found == 1 + rank(stream, 8 * at)

    if found + 128 > places.size { return none }
    for k in 0..16 {
      invariant found == 1 + rank(stream, 8 * (at + k)) and found + 8 * (16 - k) <= places.size
      invariant places.size == count + 129 and lists_ones(places, stream, at + k)

      byte = stream[at + k]
      spec before = places
      places.store_le64(found, ones_in[byte] | (u64(k % 4) * 0x0808_0808_0808_0808))
      proof store_lists_byte(before, places, stream, at + k)
      found += byte.count_ones()
    }

    at += 16
  }

  for k, byte in stream[at..] {
    invariant found == 1 + rank(stream, 8 * (at + k))
    invariant places.size == count + 129 and lists_ones(places, stream, at + k)

    proof ranks_are_in_order(stream, 8 * (at + k), 8 * stream.size)
    if found + 8 > places.size { return none }
    spec before = places
    places.store_le64(found, ones_in[byte] | (u64(k % 4) * 0x0808_0808_0808_0808))
    proof store_lists_byte(before, places, stream, at + k)
    found += byte.count_ones()
  }

  if found != 1 + count { return none }

  // The lanes past the last point get quotients of 0.
  last = places[count]
  for lane in 0..lane_count { places[found + lane] = last +% u8(lane + 1) }

  places
}

// A row's two streams, in the form that its blocks are read from.
pub type Streams { low: List<u8>, ones: List<u8> }

// Returns none unless the bytes are exactly one row.
pub inline fn Codes.split(self, row: [u8]) -> Streams? {
  proved require @is_for(@point_count), @is_placed()

  claim if result is some(streams) { streams.have_room_for(self) }
  claim every symbols: List<Symbol> {
    if @is_for(symbols.size) and @spells(row, symbols) {
      result is some(streams) and streams.hold(self, symbols)
    }
  }

  low_size = @low_size.ceil_div(8)
  prove every symbols: List<Symbol> {
    if @is_for(symbols.size) and @spells(row, symbols) {
      low_size <= row.size and has_ones(row[low_size..], @point_count)
    }
  } by {
    row_has_ones(self, row, symbols)
  }

  if row.size < low_size { return none }
  ones = try find_ones(row[low_size..], @point_count)
  streams = Streams { low: concat([row[..low_size], [u8(0); 33]]), ones }
  prove every symbols: List<Symbol> {
    if @is_for(symbols.size) and @spells(row, symbols) { streams.hold(self, symbols) }
  } by {
    streams_hold_row(self, row, symbols, streams)
  }

  streams
}

// A block of a row. A lane's symbol means nothing if its quotient is an escape.
pub type ReadBlock {
  pub readonly symbols: [ReadSymbol; lane_count],
  quotients: [Quotient; lane_count],
}

pub inline fn Codes.read(self, streams: Streams, index: Size) -> ReadBlock {
  proved require index < @blocks.size, @is_placed(), streams.have_room_for(self)

  claim every lane in 0..lane_count {
    not result.escaped(lane) or lane_count * index + lane < @point_count
  }

  claim every symbols: List<Symbol> {
    if streams.hold(self, symbols) { result.is_from(self, symbols, index) }
  }

  spec start = lane_count * index
  code = @blocks[index]
  ends = streams.ones[lane_count * index..][..lane_count + 1]
  var quotients: [Quotient; lane_count] = [0; lane_count]
  var symbols: [ReadSymbol; lane_count] = [0; lane_count]
  for lane in 0..lane_count { quotients[lane] = (ends[lane + 1] -% ends[lane] -% 1) & 31 }

  for half in 0..2 {
    invariant every done in 0..32 * half { streams.give(self, start + done, symbols[done]) }

    bytes = streams.low[@windows[index][half]..][..33]
    var window = [u16(0); 32]
    for k in 0..16 { window[k] = bytes.load_le16(2 * k) }
    for k in 0..16 { window[16 + k] = bytes.load_le16(2 * k + 1) }
    for k in 0..32 {
      invariant every done in 0..32 * half + k { streams.give(self, start + done, symbols[done]) }

      lane = 32 * half + k
      (place, count) = (code.places[lane], code.low_bits[lane])
      kept = (window[place & 31] >> (place >> 5)) & ~(u16.max_value() <<% count)
      symbols[lane] = (i16(quotients[lane]) << count) | i16(kept & 127)

      spec byte = @windows[index][half] + bit_in_window(place) / 8
      prove @start(start + lane) == 8 * byte + (place >> 5) and @width(start + lane) == count
      prove window[place & 31] == streams.low.load_le16(byte)
      proof word_has_low_bits(streams.low, byte, place >> 5, count, quotients[lane], symbols[lane])
    }
  }

  found = ReadBlock { symbols, quotients }
  prove every all: List<Symbol> {
    if streams.hold(self, all) { found.is_from(self, all, index) }
  } by {
    block_is_from_row(self, streams, index, found, all)
  }

  found
}

// Returns a bit for each lane that escaped. Returns none if a quotient is past the escape, or if a
// lane in `unusable` didn't escape.
pub inline fn ReadBlock.escapes(self, unusable: u64) -> u64? {
  claim if @can_do_without(unusable) { result is not none }
  claim if result is some(lanes) {
    every lane in 0..lane_count { has_bit(lanes, lane) == @escaped(lane) }
  }

  escapes = masks.bitmask_x64(lane => @quotients[lane] >= escape)
  if escapes | unusable != 0 {
    too_long = masks.bitmask_x64(lane => @quotients[lane] > escape)
    if unusable & ~escapes != 0 or too_long != 0 { return none }
  }

  escapes
}
