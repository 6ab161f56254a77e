// Why a step of the decoding table undoes a step of the encoding table.

part of entropy

pub spec fn Weights.share(self, token: Int) -> Int {
  if 0 <= token < @shares.size { Int(@shares[token]) } else { 0 }
}

// Where a token's states start in the encoder's list.
spec fn Weights.slot(self, token: Int) -> Int {
  decreases token
  claim result >= 0

  if token <= 0 { 0 } else { @slot(token - 1) + @share(token - 1) }
}

proof fn slots_are_in_order(weights: Weights, first: Int, second: Int) {
  require 0 <= first <= second
  decreases second
  claim weights.slot(first) + (if first < second { weights.share(first) } else { 0 })
    <= weights.slot(second)

  if first < second { slots_are_in_order(weights, first, second - 1) }
}

proof fn slots_fit(weights: Weights, token: Int) {
  require 0 <= token <= weights.shares.size
  claim weights.slot(token) + weights.share(token) <= state_count
  claim weights.slot(weights.shares.size) == state_count
}

// How many of the states before `end` have a token.
spec fn tally(tokens: [Token], token: Int, end: Int) -> Int {
  decreases end
  claim 0 <= result <= max(end, 0)

  if end <= 0 {
    0
  } else {
    tally(tokens, token, end - 1) + Int(end <= tokens.size and tokens[end - 1] == token)
  }
}

proof fn tally_grows(tokens: [Token], state: Int, end: Int) {
  require 0 <= state < end <= tokens.size
  decreases end
  claim tally(tokens, tokens[state], state) < tally(tokens, tokens[state], end)

  if state + 1 < end { tally_grows(tokens, state, end - 1) }
}

proof fn tally_of_zeros(tokens: [Token], end: Int) {
  require 0 <= end <= tokens.size, every token in tokens { token == 0 }
  decreases end
  claim every token in 0..token_count {
    tally(tokens, token, end) == if token == 0 { end } else { 0 }
  }

  if end > 0 { tally_of_zeros(tokens, end - 1) }
}

proof fn tally_follows_write(before: [Token], after: [Token], state: Int, end: Int) {
  require 0 <= state < before.size, after.size == before.size, 0 <= end <= before.size
  require every other in 0..before.size { other == state or after[other] == before[other] }
  decreases end
  claim every token in 0..token_count {
    tally(after, token, end)
      == tally(before, token, end)
        + if state < end { Int(after[state] == token) - Int(before[state] == token) } else { 0 }
  }

  if end > 0 { tally_follows_write(before, after, state, end - 1) }
}

// How many strides it takes to reach a state. 43 is the stride's inverse.
spec fn turn_of(state: Int) -> Int { 43 * state % state_count }

// The tokens before this one have all of their states, and it has `count`. The rest still hold 0.
spec fn is_spread_to(
  weights: Weights,
  tokens: [Token; state_count],
  token: Int,
  count: Int,
) -> Bool {
  done = weights.slot(token) + count
  (every state in 0..state_count { turn_of(state) < done or tokens[state] == 0 })
    and every other in 0..token_count {
      tally(tokens, other, state_count)
        == (if other < token { weights.share(other) } else if other == token { count } else { 0 })
          + if other == 0 { state_count - done } else { 0 }
    }
}

// Each token has just its share of the states.
spec fn is_spread(weights: Weights, tokens: [Token; state_count]) -> Bool {
  every token in 0..token_count { tally(tokens, token, state_count) == weights.share(token) }
}

proof fn state_is_in_share(weights: Weights, tokens: [Token; state_count], state: Int) {
  require is_spread(weights, tokens), 0 <= state < state_count
  claim tokens[state] < weights.shares.size
    and tally(tokens, tokens[state], state) < weights.share(tokens[state])
  claim weights.slot(tokens[state]) + weights.share(tokens[state]) <= state_count

  tally_grows(tokens, state, state_count)
  slots_fit(weights, tokens[state])
}

spec fn is_rule(rule: TokenRule, weights: Weights, token: Int) -> Bool {
  share = weights.share(token)
  if not (0 < share <= state_count) { return true }
  most_bits = state_bits + 1 - u64(share).bit_width()
  rule.bits_bias == (most_bits << 16) - (share << most_bits)
    and rule.first_state == weights.slot(token) - share
}

// The list has this token's state of this rank.
spec fn lists_state(
  states: [u16; state_count],
  weights: Weights,
  tokens: [Token; state_count],
  token: Int,
  rank: Int,
) -> Bool {
  slot = weights.slot(token) + rank
  if not (0 <= slot < state_count) { return false }
  state = states[slot] - state_count
  0 <= state < state_count and tokens[state] == token and tally(tokens, token, state) == rank
}

spec fn lists_states(
  states: [u16; state_count],
  weights: Weights,
  tokens: [Token; state_count],
  end: Int,
) -> Bool {
  every token in 0..token_count {
    every rank in 0..tally(tokens, token, end) { lists_state(states, weights, tokens, token, rank) }
  }
}

proof fn write_lists_state(
  before: [u16; state_count],
  after: [u16; state_count],
  weights: Weights,
  tokens: [Token; state_count],
  state: Int,
) {
  spec own = Int(tokens[state])
  spec slot = weights.slot(own) + tally(tokens, own, state)

  require 0 <= state < state_count,
    is_spread(weights, tokens),
    lists_states(before, weights, tokens, state)
  require every other in 0..state_count {
    after[other] == if other == slot { u16(state_count + state) } else { before[other] }
  }

  claim lists_states(after, weights, tokens, state + 1)

  state_is_in_share(weights, tokens, state)
  prove every token in 0..token_count {
    token == own
      or weights.slot(token) + tally(tokens, token, state) <= slot
      or slot < weights.slot(token)
  } by {
    tally_is_in_order(tokens, token, state, state_count)
    slots_are_in_order(weights, min(token, own), max(token, own))
  }
}

proof fn tally_is_in_order(tokens: [Token], token: Int, first: Int, second: Int) {
  require 0 <= first <= second
  decreases second
  claim tally(tokens, token, first) <= tally(tokens, token, second)

  if first < second { tally_is_in_order(tokens, token, first, second - 1) }
}

spec fn EncodingTable.is_for(self, weights: Weights) -> Bool {
  opaque

  (every token in 0..token_count { is_rule(@rules[token], weights, token) })
    and lists_states(@states, weights, weights.spread(), state_count)
}

spec fn is_step(step: Step, weights: Weights, tokens: [Token; state_count], state: Int) -> Bool {
  require 0 <= state < state_count

  rank = weights.share(tokens[state]) + tally(tokens, tokens[state], state)
  0 < rank < 2 * state_count
    and step.token == tokens[state]
    and step.bits == state_bits + 1 - u64(rank).bit_width()
    and step.base == (rank << step.bits) - state_count
}

spec fn are_steps_for(steps: [Step; state_count], weights: Weights) -> Bool {
  opaque

  every state in 0..state_count { is_step(steps[state], weights, weights.spread(), state) }
}

// An encoder's state, which has its top bit set.
type FullState = Int where state_count <= it < 2 * state_count

// How many bits the encoder sheds before a token, and the state that it then goes to. The limits
// here only matter for a token that has no share.
spec fn EncodingTable.shed(self, state: FullState, token: Token) -> Int {
  claim 0 <= result <= state_bits

  ((state + @rules[token].bits_bias) >> 16).clamp(0, state_bits)
}

spec fn EncodingTable.next(self, state: FullState, token: Token) -> FullState {
  slot = (@rules[token].first_state + (state >> @shed(state, token))).clamp(0, state_count - 1)
  Int(@states[slot]).clamp(state_count, 2 * state_count - 1)
}

proof fn shedding_leaves_rank(share: Int, state: FullState) {
  spec most_bits = state_bits + 1 - u64(share).bit_width()
  spec shed = (state + (most_bits << 16) - (share << most_bits)) >> 16

  require 0 < share <= state_count

  claim 0 <= shed <= state_bits and share <= state >> shed < 2 * share
  claim shed == state_bits + 1 - u64(state >> shed).bit_width()

  cases most_bits
}

proof fn table_codes_token(table: EncodingTable, weights: Weights, state: FullState, token: Token) {
  spec shed = table.shed(state, token)
  spec slot = table.rules[token].first_state + (state >> shed)
  spec next = table.next(state, token) - state_count

  require table.is_for(weights), weights.share(token) > 0

  claim shed == (state + table.rules[token].bits_bias) >> 16
  claim 0 <= slot < state_count and table.states[slot] == next + state_count
  claim weights.spread()[next] == token
    and weights.share(token) + tally(weights.spread(), token, next) == state >> shed
  claim shed == state_bits + 1 - u64(state >> shed).bit_width()

  shedding_leaves_rank(weights.share(token), state)
  prove is_rule(table.rules[token], weights, token)
}

proof fn step_undoes_token(
  table: EncodingTable,
  steps: [Step; state_count],
  weights: Weights,
  state: FullState,
  token: Token,
) {
  spec shed = table.shed(state, token)
  spec step = steps[table.next(state, token) - state_count]

  require table.is_for(weights), are_steps_for(steps, weights), weights.share(token) > 0

  claim step.token == token and step.bits == shed
  claim step.base + Int(lowest(u64(state), shed)) == state - state_count

  table_codes_token(table, weights, state, token)
  prove is_step(step, weights, weights.spread(), table.next(state, token) - state_count)
}
