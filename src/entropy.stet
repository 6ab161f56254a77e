// Codes a row of numbers in close to the fewest bits, by tabled asymmetric numeral systems (tANS).
//
// A number is split into a token, which stands for its size and its top three bits, and the extra
// bits below those. Each column of the row belongs to a group, whose weights say how common each
// token is there. A common token costs a fraction of a bit, and a group's only token costs none.
//
// A row is read lowest bit first:
//
//   1 to 8 bits   zeros and then a one, to fill the first byte
//   10 bits       the first state
//   each number   the bits that lead to the next state, and then the number's extra bits
//
// A state and a group give the token, and how many bits of each kind follow. The last state is 0.

part entropy_proofs, table_proofs

import cursor/low_bits
import ./bits

const state_bits = 10
const state_count = 1 << state_bits

pub const token_count = 252
pub const max_groups = 32

pub type Token = u8 where it < token_count
pub type Group = u8 where it < max_groups

type ExtraBits = Int where 0 <= it <= 61

inline fn extra_bits_of(number: u64) -> ExtraBits { (number | 4).bit_width() - 3 }

pub inline fn token_of(number: u64) -> Token {
  extra_bits = extra_bits_of(number)
  u8(4 * extra_bits + Int(number >> extra_bits))
}

pub inline fn extra_bits_in(token: Token) -> ExtraBits { max(Int(token >> 2) - 1, 0) }

inline fn number_of(token: Token, extra: u64) -> u64 {
  (u64(token - 4 * extra_bits_in(token)) << extra_bits_in(token)) | extra
}

inline fn lowest(word: u64, count: Int) -> u64 {
  require 0 <= count < 64

  word & ((u64(1) << count) - 1)
}

// How many of the states each token has. A token with none can't be coded.
pub type Weights { pub readonly shares: List<u16> } where shares.size <= token_count
  claim @shares.sum() == state_count

pub fn Weights.of(take shares: List<u16>) -> Weights? {
  if shares.size > token_count or shares.sum() != state_count { return none }
  Weights { shares }
}

// Shares out the states in proportion to how often each token was seen.
pub fn Weights.learn(counts: [Size; token_count]) -> Weights {
  claim every token in 0..token_count { counts[token] == 0 or result.share(token) > 0 }

  last_seen = counts.find_last_where(count => count > 0)
    else return Weights { shares: [state_count] }

  // Each token that was seen gets one state first, however rare it is.
  spare = state_count - counts.count(count => count > 0)
  total = counts.sum(count => i128(count))
  var shares = List<u16>()
  for token, count in counts[..last_seen + 1] {
    spec given = shares.sum() - counts[..token].count(earlier => earlier > 0)

    invariant shares.size == token
      and every done in 0..token { counts[done] == 0 or shares[done] > 0 }
    invariant given * total <= counts[..token].sum(earlier => i128(earlier)) * spare

    shares.push(u16(Int(count > 0) + i128(count) * spare / total))
  }

  prove counts[..last_seen + 1].sum(count => i128(count)) * spare <= total * spare
  prove shares.sum() - counts[..last_seen + 1].count(count => count > 0) <= spare
  commonest = shares.find_max_by(share => share) else panic("a token was seen")
  shares[commonest] += u16(state_count - shares.sum())
  Weights { shares }
}

// The stride is odd, so it reaches every state, and it scatters each token's states, which the
// coder needs in order to come close to the entropy.
const stride = state_count / 2 + state_count / 8 + 3

// Returns each state's token.
fn Weights.spread(self) -> [Token; state_count] {
  claim never panics
  claim terminates
  claim is_spread(self, result)

  var tokens: [Token; state_count] = [0; state_count], state = 0
  proof tally_of_zeros(tokens, state_count)
  for token, share in @shares {
    invariant 0 <= state < state_count and turn_of(state) == @slot(token) % state_count

    proof slots_fit(self, token)
    for count in 0..Int(share) {
      invariant 0 <= state < state_count and turn_of(state) == (@slot(token) + count) % state_count
      invariant is_spread_to(self, tokens, token, count)

      spec before = tokens
      tokens[state] = u8(token)
      proof tally_follows_write(before, tokens, state, state_count)
      state = (state + stride) % state_count
    }
  }

  tokens
}

// Writes bits from the end of a buffer toward its start, since tANS codes a row backward. The low
// `count` bits of `pending` go just before `buffer[start]`.
type BackwardWriter { start: Int, pending: u64 = 0, count: BitPlace = 0 }

type BitPlace = Int where 0 <= it < 8

inline fn BackwardWriter.prepend(edit self, edit buffer: [u8], more: u64, count: Int) {
  require 0 <= count <= 56
  proved require bits.fits(more, count), 8 <= @start <= buffer.size

  claim @written(buffer) == bits.of(more, count) + (old self).written(old buffer)
  claim @count == (old @count + count) % 8 and @start == old @start - (old @count + count) / 8

  @pending = (@pending <<% count) | more
  filled = @count + count

  // The shift is in two steps, since it's by 64 when nothing is pending.
  buffer.store_le64(@start - 8, (@pending <<% 1) <<% (63 - filled))
  proof store_prepends_bits(old buffer, buffer, old self, more, count)
  @start -= filled >> 3
  @count = filled & 7
}

// Before it codes a token, the encoder sheds low bits of its state until what's left is at least
// the token's share, and under twice that. That takes `(state + bits_bias) >> 16` bits.
data TokenRule { bits_bias: i32 = 0, first_state: i32 = 0 }

// The encoder's states are offset by `state_count`, so that they all have the same top bit.
data EncodingTable { rules: [TokenRule; token_count], states: [u16; state_count] }

fn EncodingTable.new(weights: Weights) -> EncodingTable {
  claim result.is_for(weights)

  var rules = [TokenRule {}; token_count], next_slot = [0; token_count], slot = 0
  for token, weight in weights.shares {
    invariant slot == weights.slot(token)
    invariant every done in 0..token {
      is_rule(rules[done], weights, done) and next_slot[done] == weights.slot(done)
    }

    share = Int(weight)
    most_bits = state_bits + 1 - u64(share).bit_width()
    bits_bias = i32((most_bits << 16) - (share << most_bits))
    rules[token] = TokenRule { bits_bias, first_state: i32(slot - share) }
    next_slot[token] = slot
    slot += share
  }

  tokens = weights.spread()
  var states = [u16(0); state_count]
  for state, token in tokens {
    invariant every other in 0..weights.shares.size {
      next_slot[other] == weights.slot(other) + tally(tokens, other, state)
    }

    proof state_is_in_share(weights, tokens, state)
    spec before = states
    states[next_slot[token]] = u16(state_count + state)
    proof write_lists_state(before, states, weights, tokens, state)
    next_slot[token] += 1
  }

  EncodingTable { rules, states }
}

pub type Encoder {
  tables: List<EncodingTable>,
  groups: List<Group>,
  weights: ProofOnly<List<Weights>>,
}
  claim @tables.size == @weights.size
    and every group in 0..@tables.size { @tables[group].is_for(@weights[group]) }

// `groups` has each column's position in `weights`.
pub fn Encoder.new(weights: [Weights], take groups: List<Group>) -> Encoder {
  claim never panics
  claim terminates
  claim result.is_for(weights, groups)

  Encoder { tables: weights.map(each => EncodingTable(each)), groups, weights: proof_only(weights) }
}

// Returns a row. Each number's token must have a share in its column's group.
pub fn Encoder.encode(self, numbers: [u64]) -> List<u8> {
  require numbers.size == @groups.size

  proved require can_code(@weights, @groups, numbers)

  claim @spells(result, numbers)

  // A number takes at most 71 bits. The rest is for the row's start, and the writer's wide store.
  var buffer = List.filled(9 * @groups.size + 16, u8(0))
  var writer = BackwardWriter { start: buffer.size }, state = state_count
  for column, group in reverse @groups {
    invariant state == @state_at(numbers, column)
      and writer.written(buffer) == @stream(numbers, column)

    number = numbers[column]
    proof table_codes_token(@tables[group], @weights[group], state, token_of(number))
    var extra_bits = extra_bits_of(number)
    if extra_bits > 32 {
      proof long_number_splits(number, extra_bits)
      writer.prepend(edit buffer, lowest(number, extra_bits) >> 32, extra_bits - 32)
      extra_bits = 32
    }

    rule = @tables[group].rules[token_of(number)]
    shed = (state + rule.bits_bias) >> 16
    proof {
      lowest_keeps_bits(number, extra_bits)
      lowest_keeps_bits(u64(state), shed)
      bits.shifted_word_follows(
        lowest(u64(state), shed),
        shed,
        lowest(number, extra_bits),
        extra_bits,
      )
    }

    more = (lowest(number, extra_bits) << shed) | lowest(u64(state), shed)
    writer.prepend(edit buffer, more, shed + extra_bits)
    state = @tables[group].states[rule.first_state + (state >> shed)]
  }

  proof state_has_low_bits(state)
  writer.prepend(edit buffer, u64(state - state_count), state_bits)
  padding = 7 - writer.count
  writer.prepend(edit buffer, u64(1) << padding, padding + 1)
  prove bits.after(buffer[writer.start..], 0) == bits.after(buffer, 8 * writer.start)
  copy buffer[writer.start..]
}

// What a state stands for. The next state is `base` plus the next `bits` bits of the row.
data Step { base: State = 0, bits: StepBits = 0, token: Token = 0 }
  where base + (1 << bits) <= state_count

type State = u16 where it < state_count
type StepBits = u8 where it <= state_bits

fn decoding_table(weights: Weights) -> [Step; state_count] {
  claim never panics
  claim are_steps_for(result, weights)

  tokens = weights.spread()
  var steps = [Step {}; state_count], next_rank = weights.shares.map(share => Int(share))
  for state, token in tokens {
    invariant every other in 0..next_rank.size {
      next_rank[other] == weights.share(other) + tally(tokens, other, state)
    }

    proof state_is_in_share(weights, tokens, state)
    rank = next_rank[token]
    next_rank[token] += 1
    count = state_bits + 1 - u64(rank).bit_width()
    prove state_count <= rank << count <= 2 * state_count - (1 << count)
    steps[state] = Step { base: u16((rank << count) - state_count), bits: u8(count), token }
  }

  steps
}

pub type Decoder { tables: List<[Step; state_count]>, groups: List<Group> }
  claim every group in @groups { group < @tables.size }

// `groups` has each column's position in `weights`.
pub fn Decoder.new(weights: [Weights], take groups: List<Group>) -> Decoder {
  proved require every group in groups { group < weights.size }

  claim result.is_for(weights, groups)

  Decoder { tables: weights.map(each => decoding_table(each)), groups }
}

// Returns a number for each column, or none if the bytes aren't exactly one row.
pub fn Decoder.decode(self, row: [u8]) -> List<u64>? {
  claim never panics
  claim if result is some(numbers) { numbers.size == @column_count() }
  claim every coding: Coding {
    if coding.suits(self) and coding.encoder.spells(row, coding.numbers) {
      result == coding.numbers
    }
  }

  prove every coding: Coding {
    if coding.encoder.spells(row, coding.numbers) { row.size > 0 and row[0] != 0 }
  } by {
    row_starts_with_one(coding, row)
  }

  first_byte = row.first() else return none
  if first_byte == 0 { return none }
  var position = first_byte.trailing_zeros() + 1
  first_state = lowest(peek(row, position), state_bits)
  proof word_has_field(row, position, peek(row, position), 0, state_bits)
  position += state_bits
  prove every coding: Coding {
    if coding.encoder.spells(row, coding.numbers) {
      coding.is_read_to(row, 0, first_state, position)
    }
  } by {
    first_state_is_read(coding, row, first_state)
  }

  var numbers = List.filled(@groups.size, u64(0)), state = Int(first_state)
  for column, group in @groups {
    invariant every coding: Coding {
      if coding.suits(self) and coding.encoder.spells(row, coding.numbers) {
        coding.is_read_to(row, column, state, position)
          and numbers[..column] == coding.numbers[..column]
      }
    }

    step = @tables[group][state]
    fields = read_fields(row, position, step)
    prove every coding: Coding {
      if coding.suits(self) and coding.encoder.spells(row, coding.numbers) {
        coding.has_next(row, column, step, position, fields)
      }
    } by {
      number_is_read(coding, self, row, column, u16(state), position, fields)
    }

    state = step.base + Int(fields.0)
    position += step.bits + extra_bits_in(step.token)
    numbers[column] = number_of(step.token, fields.1)
  }

  if state == 0 and position == 8 * row.size { numbers } else { none }
}

// Returns the bits that lead from a step to the next state, and then its number's extra bits.
inline fn read_fields(row: [u8], position: Int, step: Step) -> (u64, u64) {
  proved require position >= 0

  claim is_at(row, position, result.0, step.bits)
  claim is_at(row, position + step.bits, result.1, extra_bits_in(step.token))

  (word, extra_bits) = (peek(row, position), extra_bits_in(step.token))
  proof word_has_field(row, position, word, 0, step.bits)
  var extra = word >> step.bits
  if extra_bits > 32 {
    high = peek(row, position + step.bits + 32)
    extra = lowest(extra, 32) | (high <<% 32)
  }

  (lowest(word, step.bits), lowest(extra, extra_bits))
}

inline fn peek(row: [u8], position: Int) -> u64 {
  require position >= 0

  claim every k in 0..57 { has_bit(result, k) == bits.is_set(row, position + k) }

  word = low_bits.peek_at(row, position)
  word
}
