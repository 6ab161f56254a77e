import random

fn codes_for(low_bits: [LowBits]) -> Codes {
  var codes = Codes(0)
  for run in low_bits.chunks(lane_count) {
    var lanes: [LowBits; lane_count] = [0; lane_count]
    lanes[..run.size].copy_from(run)
    codes.add_block(lanes, run.size)
  }

  codes
}

// Returns the row, and the positions of the symbols that escaped.
fn written(symbols: [Symbol], low_bits: [LowBits]) -> (List<u8>, List<Size>) {
  codes = codes_for(low_bits)
  var writer = Writer(codes.blocks.size), row = List<u8>(), escaped = List<Size>()
  writer.write(codes, edit row, edit escaped, proof_only(symbols), index => {
    var lanes: [Symbol; lane_count] = [frames.no_symbol; lane_count]
    for lane, symbol in symbols.chunk_up_to(index, lane_count) { lanes[lane] = symbol }
    lanes
  })

  (row, escaped)
}

fn read_back(row: [u8], low_bits: [LowBits]) -> (List<Symbol>, List<Size>)? {
  codes = codes_for(low_bits)
  streams = try codes.split(row)
  var symbols = List<Symbol>(), escaped = List<Size>()
  for index in 0..codes.blocks.size {
    found = codes.read(streams, index)
    for symbol in found.symbols { symbols.push(symbol) }
    add_positions(edit escaped, index, try found.escapes(0))
  }

  symbols.truncate(low_bits.size)
  (symbols, escaped)
}

// Writes a row from its definition, one bit at a time.
fn plainly_written(symbols: [Symbol], low_bits: [LowBits]) -> List<u8> {
  var low = List<u8>(), quotients = List<u8>()
  for at, symbol in symbols {
    for bit in 0..Int(low_bits[at]) { low.push(u8((symbol >> bit) & 1)) }
    quotients.grow_by(min(symbol >> low_bits[at], 15), 0)
    quotients.push(1)
  }

  bytes_of(low) + bytes_of(quotients)
}

fn bytes_of(bits: [u8]) -> List<u8> {
  var bytes = List.filled(bits.size.ceil_div(8), u8(0))
  for at, bit in bits { bytes[at / 8] |= bit << (at % 8) }
  bytes
}

test "a row matches the plain version, and reads back" (seed: u32, size: u8) {
  var rng = random.new(seed)
  (most_bits, spread) = (rng.below(8), rng.between(1, 20))
  low_bits = List<LowBits>.filled_by(size, _ => i16(rng.between(0, most_bits)))
  symbols: List<Symbol> = low_bits.map(count => i16(rng.below(spread << Int(count))))
  (row, escaped) = written(symbols, low_bits)
  expect row == plainly_written(symbols, low_bits)

  (decoded, found) = read_back(row, low_bits) else panic("a sound row was refused")
  expect found == escaped
  for at, symbol in symbols {
    expect escaped.has(at) == (symbol >> low_bits[at] >= 15)
    expect escaped.has(at) or decoded[at] == symbol
  }
}

test "the longest and shortest rows fit their buffers" {
  (symbol, count) = each((frames.no_symbol, LowBits(7)), (0, 0))
  size = each(1, 63, 64, 128, 300)
  (symbols, low_bits) = (List<Symbol>.filled(size, symbol), List<LowBits>.filled(size, count))
  (row, escaped) = written(symbols, low_bits)
  expect row == plainly_written(symbols, low_bits)
  expect read_back(row, low_bits) is some((_, found)) and found == escaped
}

test "a row that's cut short or has more after it is refused" {
  low_bits = List<LowBits>.filled(70, 2)
  (row, _) = written(List<Symbol>.filled_by(70, i => i16(i)), low_bits)
  for size in 0..row.size { expect read_back(row[..size], low_bits) is none }
  more = List.filled(each(1, 100), u8(each(0, 1, 255)))
  expect read_back(row + more, low_bits) is none
}

test "a quotient past the escape is refused" {
  zeros = each(0..80)
  row = bytes_of(List.filled(zeros, u8(0)) + [1])
  expect (read_back(row, [0]) is none) == (zeros > 15)
}

test "a symbol that can't be used spoils its row, unless it escaped" {
  (row, _) = written([3, 15], [0, 0])
  codes = codes_for([0, 0])
  found = codes.read(codes.split(row) else panic("a sound row was refused"), 0)
  expect found.escapes(0b01) is none
  expect found.escapes(0b10) == 0b10
}
