// The bits of a row in format 1, and why the decoder gets its numbers back from them.

part of entropy

// Each number's token has a share in its column's group.
pub spec fn can_code(weights: [Weights], groups: [Group], numbers: [u64]) -> Bool {
  numbers.size == groups.size and every column in 0..groups.size {
    groups[column] < weights.size and weights[groups[column]].share(token_of(numbers[column])) > 0
  }
}

pub spec fn Encoder.is_for(self, weights: [Weights], groups: [Group]) -> Bool {
  @weights == weights and @groups == groups
}

pub spec fn Decoder.is_for(self, weights: [Weights], groups: [Group]) -> Bool {
  @groups == groups
    and @tables.size == weights.size
    and every group in 0..weights.size { are_steps_for(@tables[group], weights[group]) }
}

pub spec fn Decoder.column_count(self) -> Int { @groups.size }

// The numbers of a row, and what coded them.
pub spec data Coding { encoder: Encoder, numbers: [u64] }

pub spec fn Coding.suits(self, decoder: Decoder) -> Bool {
  can_code(@encoder.weights, @encoder.groups, @numbers)
    and decoder.is_for(@encoder.weights, @encoder.groups)
}

spec fn Encoder.has_column(self, numbers: [u64], column: Int) -> Bool {
  0 <= column < min(numbers.size, @groups.size) and @groups[column] < @tables.size
}

// The state once the numbers from this column on have been coded.
spec fn Encoder.state_at(self, numbers: [u64], column: Int) -> FullState {
  decreases numbers.size - column

  if not @has_column(numbers, column) { return state_count }
  @tables[@groups[column]].next(@state_at(numbers, column + 1), token_of(numbers[column]))
}

// The bits of those numbers.
spec fn Encoder.stream(self, numbers: [u64], column: Int) -> [Bool] {
  decreases numbers.size - column
  claim result.size <= 71 * max(numbers.size - column, 0)

  if not @has_column(numbers, column) { return [] }
  (number, state) = (numbers[column], @state_at(numbers, column + 1))
  bits.of(u64(state), @tables[@groups[column]].shed(state, token_of(number)))
    + bits.of(number, extra_bits_of(number))
    + @stream(numbers, column + 1)
}

// The bytes are the row of these numbers.
pub spec fn Encoder.spells(self, row: [u8], numbers: [u64]) -> Bool {
  opaque

  rest = bits.of(u64(@state_at(numbers, 0)), state_bits) + @stream(numbers, 0)
  padding = 8 * row.size - rest.size - 1
  0 <= padding < 8 and bits.after(row, 0) == bits.of(u64(1) << padding, padding + 1) + rest
}

// ## Writing

spec fn BackwardWriter.written(self, buffer: [u8]) -> [Bool] {
  bits.of(@pending, @count) + bits.after(buffer, 8 * @start)
}

proof fn store_prepends_bits(
  before: [u8],
  after: [u8],
  writer: BackwardWriter,
  more: u64,
  count: Int,
) {
  spec pending = (writer.pending <<% count) | more
  spec filled = writer.count + count
  spec start = writer.start - filled / 8
  spec word = (pending <<% 1) <<% (63 - filled)

  require 0 <= count <= 56, bits.fits(more, count), after.size == before.size
  require has_le64(after, writer.start - 8, word), after[writer.start..] == before[writer.start..]

  claim bits.of(pending, filled % 8) + bits.after(after, 8 * start)
    == bits.of(more, count) + writer.written(before)

  bits.word_is_in_bytes(after, writer.start - 8, word)

  prove bits.of(pending, filled % 8) + bits.after(after, 8 * start)
    == bits.of(pending, filled) + bits.after(after, 8 * writer.start)
}

proof fn lowest_keeps_bits(word: u64, count: Int) {
  require 0 <= count < 64
  claim bits.fits(lowest(word, count), count)
    and bits.of(lowest(word, count), count) == bits.of(word, count)
}

proof fn long_number_splits(number: u64, count: Int) {
  spec high = lowest(number, count) >> 32

  require 32 < count < 64

  claim bits.fits(high, count - 32)
    and bits.of(number, count) == bits.of(number, 32) + bits.of(high, count - 32)
}

proof fn state_has_low_bits(state: FullState) {
  claim bits.of(u64(state - state_count), state_bits) == bits.of(u64(state), state_bits)
}

// ## Reading

// The word is just the bits at a position.
spec fn is_at(row: [u8], position: Int, word: u64, count: Int) -> Bool {
  bits.fits(word, count) and bits.of(word, count) == bits.between(row, position, position + count)
}

proof fn word_has_field(row: [u8], position: Int, word: u64, offset: Int, count: Int) {
  require 0 <= offset, 0 <= count, offset + count <= 57
  require every k in 0..57 { has_bit(word, k) == bits.is_set(row, position + k) }
  claim is_at(row, position + offset, lowest(word >> offset, count), count)
}

proof fn field_is_lowest(
  row: [u8],
  position: Int,
  found: u64,
  word: u64,
  count: Int,
  rest: [Bool],
) {
  require is_at(row, position, found, count),
    bits.after(row, position) == bits.of(word, count) + rest
  require position <= 8 * row.size
  claim found == lowest(word, count)
  claim position + count <= 8 * row.size and bits.after(row, position + count) == rest

  lowest_keeps_bits(word, count)
  bits.same_bits_are_equal(found, lowest(word, count), count)
}

// The decoder has got this far, and is in step with the encoder.
spec fn Coding.is_read_to(self, row: [u8], column: Int, state: Int, position: Int) -> Bool {
  state == @encoder.state_at(@numbers, column) - state_count
    and position <= 8 * row.size
    and bits.after(row, position) == @encoder.stream(@numbers, column)
}

proof fn row_starts_with_one(coding: Coding, row: [u8]) {
  spec rest = bits.of(u64(coding.encoder.state_at(coding.numbers, 0)), state_bits)
    + coding.encoder.stream(coding.numbers, 0)

  require coding.encoder.spells(row, coding.numbers)

  claim row.size > 0 and row[0] != 0
  claim bits.after(row, row[0].trailing_zeros() + 1) == rest

  unfold coding.encoder.spells(row, coding.numbers)
  padding = 8 * row.size - rest.size - 1
  prove every k in 0..padding + 1 {
    bits.after(row, 0)[k] == bits.of(u64(1) << padding, padding + 1)[k]
  }

  prove every k in 0..8 { k > padding or has_bit(row[0], k) == (k == padding) }
  prove row[0] != 0 and row[0].trailing_zeros() == padding
}

proof fn first_state_is_read(coding: Coding, row: [u8], state: u64) {
  spec first = coding.encoder.state_at(coding.numbers, 0)

  require coding.encoder.spells(row, coding.numbers), row.size > 0
  require is_at(row, row[0].trailing_zeros() + 1, state, state_bits)

  claim coding.is_read_to(row, 0, state, row[0].trailing_zeros() + 1 + state_bits)

  row_starts_with_one(coding, row)
  field_is_lowest(
    row,
    row[0].trailing_zeros() + 1,
    state,
    u64(first),
    state_bits,
    coding.encoder.stream(coding.numbers, 0),
  )
}

proof fn token_leads_back(number: u64) {
  spec token = token_of(number)
  spec extra_bits = extra_bits_of(number)
  claim extra_bits_in(token) == extra_bits
    and number_of(token, lowest(number, extra_bits)) == number
}

// What the decoder makes of a step, and of the two fields that follow it.
spec fn Coding.has_next(
  self,
  row: [u8],
  column: Int,
  step: Step,
  position: Int,
  fields: (u64, u64),
) -> Bool {
  0 <= column < @numbers.size
    and bits.fits(fields.1, extra_bits_in(step.token))
    and number_of(step.token, fields.1) == @numbers[column]
    and @is_read_to(
      row,
      column + 1,
      step.base + fields.0,
      position + step.bits + extra_bits_in(step.token),
    )
}

proof fn number_is_read(
  coding: Coding,
  decoder: Decoder,
  row: [u8],
  column: Int,
  state: State,
  position: Int,
  fields: (u64, u64),
) {
  spec group = decoder.groups[column]
  spec step = decoder.tables[group][state]

  require coding.suits(decoder),
    0 <= column < decoder.groups.size,
    coding.is_read_to(row, column, state, position)
  require is_at(row, position, fields.0, step.bits),
    is_at(row, position + step.bits, fields.1, extra_bits_in(step.token))

  claim coding.has_next(row, column, step, position, fields)

  (number, later) = (coding.numbers[column], coding.encoder.state_at(coding.numbers, column + 1))
  rest = coding.encoder.stream(coding.numbers, column + 1)
  step_undoes_token(
    coding.encoder.tables[group],
    decoder.tables[group],
    coding.encoder.weights[group],
    later,
    token_of(number),
  )
  token_leads_back(number)
  field_is_lowest(
    row,
    position,
    fields.0,
    u64(later),
    step.bits,
    bits.of(number, extra_bits_of(number)) + rest,
  )
  field_is_lowest(row, position + step.bits, fields.1, number, extra_bits_of(number), rest)
}
