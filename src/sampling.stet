// Chooses a few positions to stand for a whole list. They're the same on every run.

import random { Rng }

// Usual values and spreads come from at most this many parts. Using all of them made the
// benchmark's batch under 1% smaller, and took four times as long.
pub const sample_size = 64

pub const largest_sample = 512
pub type SampleSize = Int where 0 < it <= largest_sample

// Returns a position at random from each of `most` equal stretches, or all, if there are no more.
// Even steps could fall in with a cycle, such as parts that come from two cavities in turn.
pub fn scattered(size: Size, most: SampleSize) -> List<Size> {
  proved require size <= Size.max_items()

  claim result.size == min(size, most) and every at in result { at < size }

  count = min(size, most)
  var rng = random.new(0)
  List.filled_by(count, stretch => draw(stretch, count, size, edit rng))
}

// Like `scattered`, but its stretches are of whole positions, so none is drawn twice.
pub fn distinct(size: Size, most: SampleSize) -> List<Size> {
  proved require size <= Size.max_items()

  claim result.size == min(size, most) and every at in result { at < size }

  count = min(size, most)
  var rng = random.new(0)
  List.filled_by(count, stretch => {
    min(draw(stretch, count, size, edit rng), (stretch + 1) * size / count - 1)
  })
}

const longest_cycle = 8
const draws_per_stretch = 8

// Like `scattered`, but it also evens out the turns of each short cycle, where chance matters most.
pub fn balanced(size: Size, most: SampleSize) -> List<Size> {
  proved require size <= Size.max_items()

  claim result.size == min(size, most) and every at in result { at < size }

  count = min(size, most)
  var rng = random.new(0), chosen = List<Size>(), turns = Turns {}
  for stretch in 0..count {
    var best = draw(stretch, count, size, edit rng)
    for _ in 1..draws_per_stretch {
      other = draw(stretch, count, size, edit rng)
      if turns.crowding(other) < turns.crowding(best) { best = other }
    }

    for cycle in 2..=longest_cycle { turns.taken[cycle][best % cycle] += 1 }
    chosen.push(best)
  }

  chosen
}

// For each length of cycle, how many of a sample's positions are at each turn of it.
data Turns {
  taken: [[u16; longest_cycle]; longest_cycle + 1] = [[0; longest_cycle]; longest_cycle + 1],
}

inline fn Turns.crowding(self, at: Size) -> Int {
  var total = 0
  for cycle in 2..=longest_cycle { total += @taken[cycle][at % cycle] }
  total
}

// Links all the positions in a ring, and returns the one after each. That's usually at the same
// turn of the shortest cycles, so it can take the other's place in a balanced sample.
pub fn next_alike(size: Size) -> List<Size> {
  proved require size <= Size.max_items()

  claim result.size == size and every at in result { at < size }

  var ring = List<Size>.filled_by(size, at => at), next = List<Size>.filled(size, 0)
  ring.sort_by_int(at => turns_of(at))
  for i, at in ring { next[at] = ring[(i + 1) % size] }
  next
}

// A position's turns in cycles of 2, 3, 4, 5 and 8, as the digits of one number. So sorting by it
// puts together those that agree on the shortest cycles, which are the likeliest. A cycle of 6
// follows from the first two. One of 7 is left out, and the rest repeat every 120 positions.
inline fn turns_of(at: Size) -> Int {
  (((at % 2 * 3 + at % 3) * 4 + at % 4) * 5 + at % 5) * 8 + at % 8
}

// Ranks the positions by cost, and returns the cheapest of each of `most` equal stretches. So a few
// costly ones never get more than their share.
pub fn by_cost(costs: [Size], most: SampleSize) -> List<Size> {
  claim result.size == min(costs.size, most) and every at in result { at < costs.size }

  var ranked = List<(Size, Size)>.filled_by(costs.size, at => (costs[at], at))
  ranked.sort_by_int(pair => pair.0)
  count = min(costs.size, most)
  List.filled_by(count, stretch => ranked[stretch * costs.size / count].1)
}

// A position that's split between two stretches can come from either, so all are equally likely.
inline fn draw(stretch: Size, count: SampleSize, size: Size, edit rng: Rng) -> Size {
  proved require stretch < count <= size <= Size.max_items()

  claim result < size

  (stretch * size + rng.below(size)) / count
}
