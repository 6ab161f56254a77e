import random

fn weights_for(numbers: [u64]) -> Weights {
  var counts: [Size; token_count] = [0; token_count]
  for number in numbers { counts[token_of(number)] += 1 }
  Weights.learn(counts)
}

fn encoded(numbers: [u64], weights: [Weights], groups: [Group]) -> List<u8> {
  Encoder(weights, groups).encode(numbers)
}

fn decoded(row: [u8], weights: [Weights], groups: [Group]) -> List<u64>? {
  Decoder(weights, groups).decode(row)
}

// Encodes from the definition of tANS, one bit at a time and with no tables of rules.
fn plainly_encoded(numbers: [u64], weights: [Weights], groups: [Group]) -> List<u8> {
  var backward = List<u64>(), state = 1024
  for column, number in reverse numbers {
    var extra_bits = 0
    while number >> extra_bits >= 8 { extra_bits += 1 }
    for bit in reverse 0..extra_bits { backward.push((number >> bit) & 1) }

    token = 4 * extra_bits + Int(number >> extra_bits)
    shares = weights[groups[column]].shares.map(share => Int(share))
    var shed = 0
    while state >> shed >= 2 * shares[token] { shed += 1 }
    for bit in reverse 0..shed { backward.push(u64(state >> bit) & 1) }

    earlier = shares[..token].sum()
    own_states = List.filled_by(shares[token], i => (earlier + i) * 643 % 1024).sorted()
    state = 1024 + own_states[(state >> shed) - shares[token]]
  }

  for bit in reverse 0..10 { backward.push(u64(state >> bit) & 1) }
  backward.push(1)
  while backward.size % 8 != 0 { backward.push(0) }

  var row = List.filled(backward.size / 8, u8(0))
  for at, bit in backward.reversed() { row[at / 8] |= u8(bit) << (at % 8) }
  row
}

test "a row matches the plain version, and reads back" (cells: List<(u64, Bool)>) {
  numbers = cells.map(cell => cell.0)
  groups = cells.map(cell => Group(u8(Int(cell.1))))
  weights = [false, true].map(side => weights_for(cells.filter(c => c.1 == side).map(c => c.0)))
  row = encoded(numbers, weights, groups)
  expect row == plainly_encoded(numbers, weights, groups)
  expect decoded(row, weights, groups) == numbers
}

test "the least and greatest number of every token read back" {
  var numbers: List<u64> = [0, 1, 2, 3]
  for shift in 0..=61 {
    for top in 4..8 {
      least = u64(top) << shift
      numbers.extend([least, least + ((u64(1) << shift) - 1)])
    }
  }

  groups = List<Group>.filled(numbers.size, 0)
  weights = [weights_for(numbers)]
  expect weights[0].shares.size == token_count
  row = encoded(numbers, weights, groups)
  expect row == plainly_encoded(numbers, weights, groups)
  expect decoded(row, weights, groups) == numbers
}

test "a row of only the costliest number fits the encoder's buffer" {
  weights = [weights_for(List.filled(5000, u64(0)) + [u64.max_value()])]
  numbers = List.filled(each(0..20), u64.max_value())
  groups = List<Group>.filled(numbers.size, 0)
  expect decoded(encoded(numbers, weights, groups), weights, groups) == numbers
}

test "a row comes within 2% of its entropy, even under one bit a number" {
  chance = each(0.0, 0.05, 0.5)
  var rng = random.new(1)
  numbers = List.filled_by(20_000, _ => u64(Int(rng.chance(chance))))
  ones = F64(numbers.count(number => number == 1))
  entropy = [ones, 20_000.0 - ones].filter(n => n > 0.0).sum(n => -n * (n / 20_000.0).log2())
  row = encoded(numbers, [weights_for(numbers)], List<Group>.filled(numbers.size, 0))
  expect F64(8 * row.size) <= 1.02 * entropy + 16.0
}

test "a row that's cut short or has more after it is refused" {
  numbers = List.filled_by(50, i => u64(i * i))
  (weights, groups) = ([weights_for(numbers)], List<Group>.filled(50, 0))
  row = encoded(numbers, weights, groups)
  for size in 0..row.size { expect decoded(row[..size], weights, groups) is none }
  expect decoded(row + [0], weights, groups) is none
}

test "weights have to share out exactly all of the states" {
  expect Weights.of([1000, 0, 24]) is not none
  expect Weights.of([]) is none and Weights.of([1000, 25]) is none
  expect Weights.of([65_535, 1025]) is none
  expect Weights.of(List.filled(256, u16(4))) is none
}

test "under any weights, noise is refused or is just the row of what it decodes to" (seed: u32) {
  var rng = random.new(seed), shares = List.filled(token_count, u16(0)), left = state_count
  while left > 0 {
    share = min(1 + rng.below(1 << rng.below(11)), left)
    shares[rng.below(1 + rng.below(token_count))] += u16(share)
    left -= share
  }

  (weights, groups) = ([Weights { shares }], List<Group>.filled(1 + rng.below(3), 0))
  (encoder, decoder) = (Encoder(weights, groups), Decoder(weights, groups))
  for _ in 0..2000 {
    row = rng.bytes(rng.below(10))
    if decoder.decode(row) is some(numbers) { expect encoder.encode(numbers) == row }
  }
}
