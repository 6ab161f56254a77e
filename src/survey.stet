// Learns a batch's layout from a sample of its parts, a block at a time. It finds the same usual
// values as model.stet does.

import parallel
import ./bins { Precision }
import ./block { Block, Deviation, LowBits, lane_count, set_aside }
import ./frames { Frames, no_symbol }
import ./layout { Layout }
import ./limits { Point, Value }
import ./model { Column }
import ./readings { Readings, Shares }
import ./sampling { sample_size }
import ./trimming

// What a sample says of each block.
pub type Survey {
  pub readonly precision: Precision,
  blocks: List<Block>,
  pub readonly costs: List<Cost>,
}

// An estimate of the bits that a sample's rows take in format 2, and how many format 1 would save.
pub data Cost { bits: Int = 0, wasted: Int = 0 }

// A block's sample, counted. It has `size` rows, which use the first `used` lanes.
pub data Tally {
  size: Size,
  used: Size,

  // The sum of each lane's symbols, how many of those are 0, and how many readings have no symbol.
  sums: [i32; lane_count],
  zeros: [i16; lane_count],
  outside: [i16; lane_count],
} where size <= sample_size and used <= lane_count

pub spec fn Survey.is_for(self, points: [Point]) -> Bool {
  @blocks.size == (points.size + 63) / lane_count and every index in 0..@blocks.size {
    @blocks[index].is_for(points.chunk_up_to(index, lane_count))
      and layout.is_possible(@blocks[index], points.size - lane_count * index, @precision)
  }
}

// `weigh` is given each block, its tally and its constant holes, while those are still in a core's
// cache.
pub fn Survey.of(
  given: Readings,
  precision: Precision,
  weigh: pure fn(Block, Tally, Shares?) -> Cost,
) -> Survey {
  proved require given.has_full_parts()

  claim result.is_for(given.points) and result.precision == precision

  points = given.points
  network = sorting_network(given.sampled_count())
  var blocks = List.filled(points.size.ceil_div(lane_count), Block {})
  var costs = List.filled(blocks.size, Cost {})
  parallel.each_index(blocks.size, index => {
    invariant blocks.size == (points.size + 63) / lane_count
    invariant every done in 0..index { blocks[done].is_for(points.chunk_up_to(done, lane_count)) }

    invariant every done in 0..index {
      layout.is_possible(blocks[done], points.size - lane_count * done, precision)
    }

    edit described = blocks[index]
    described = Block.of(points.chunk_up_to(index, lane_count))
    sampled = given.sample_of_block(index)
    sample = sampled.rows()
    learn_usual(edit described, sample, network)
    relearn_holed_lanes(edit described, given, index)
    tally = learn_low_bits(edit described, sample, precision)
    costs[index] = weigh(described, tally, given.constant_shares(index))
  })

  Survey { precision, blocks, costs }
}

// Returns none if it comes across a measurement that's out of range.
pub fn Survey.into_layout(take self, given: Readings) -> Layout? {
  proved require given.has_full_parts(), @is_for(given.points)

  claim if result is some(learned) {
    learned.is_for(given.points)
      and learned.precision == (old self).precision
      and learned.is_rebuildable()
  }

  (points, precision) = (given.points, @precision)
  blocks = take @blocks
  var aside = List<Column>()
  prove every at in 0..points.size {
    points[at] == points.chunk_up_to(at / lane_count, lane_count)[at % lane_count]
  }

  prove layout.are_for(blocks, points)
  positions = block.positions_set_aside(blocks, points.size)
  for i, at in positions {
    invariant aside.size == i
      and model.are_grouped(aside, 1)
      and every done in 0..i { aside[done].point == points[positions[done]] }

    aside.push(Column { point: points[at], usual: try usual_value(given, at), group: 0 })
  }

  learned = Layout.of(precision, points.size, blocks, aside) else never
  proof layout.layout_has_points(learned, points)
  learned
}

// Returns none if a sampled measurement is out of range.
fn usual_value(given: Readings, at: Size) -> Value? {
  proved require given.has_full_parts(), at < given.points.size

  var values = given.sample_of_point(at)
  if values.any(value => Value.of(value) is none) { return none }
  given.usual_among_holes(at) else trimming.trimmed_mean(edit values) else given.points[at].design
}

type Rank = u8 where it < sample_size

// Putting each of these pairs in order sorts any `size` items.
fn sorting_network(size: Size) -> List<(Rank, Rank)> { full_network.filter(pair => pair.1 < size) }

const full_network: List<(Rank, Rank)> = odd_even_merge_sort()

fn odd_even_merge_sort() -> List<(Rank, Rank)> {
  var pairs = List<(Rank, Rank)>()
  for level in 0..u64(sample_size - 1).bit_width() {
    for step in reverse 0..=level {
      (run, gap) = (1 << level, 1 << step)
      for start in gap % run..sample_size - gap by 2 * gap {
        if start / (2 * run) != (start + gap) / (2 * run) { continue }
        for first in start..start + gap { pairs.push((u8(first), u8(first + gap))) }
      }
    }
  }

  pairs
}

// It's no more than a sample of one block.
spec fn is_for_block(sample: [[Int]]) -> Bool {
  sample.size <= sample_size and every values in sample { values.size <= lane_count }
}

// Gives each lane the mean of its sample's middle half, or sets it aside if that's too far off.
simd fn learn_usual(edit described: Block, sample: [[Int]], network: [(Rank, Rank)]) {
  proved require is_for_block(sample)

  claim described.has_points_of(old described)
  claim every lane in 0..lane_count {
    described.low_bits[lane] == 0 or described.low_bits[lane] == (old described).low_bits[lane]
  }

  if sample.is_empty() { return }

  var designs: [block.Origin; lane_count] = [0; lane_count]
  for lane in 0..lane_count { designs[lane] = described.designs[lane] }
  var ranked = [[i16(0); lane_count]; sample_size]
  for rank, values in sample {
    if sample.get(rank + 3) is some(later) { block.prefetch(later, 0) }
    ranked[rank] = block.differences(values, designs)
  }

  for (first, second) in network {
    for half in 0..2 {
      var firsts = [i16(0); 32], seconds = [i16(0); 32]
      for k in 0..32 { firsts[k] = ranked[first][32 * half + k] }
      for k in 0..32 { seconds[k] = ranked[second][32 * half + k] }
      for k in 0..32 { ranked[first][32 * half + k] = min(firsts[k], seconds[k]) }
      for k in 0..32 { ranked[second][32 * half + k] = max(firsts[k], seconds[k]) }
    }
  }

  middle = ranked[sample.size / 4..sample.size - sample.size / 4]
  var sums = [i32(0); lane_count]
  for row in middle {
    for lane in 0..lane_count { sums[lane] += row[lane] }
  }

  for lane in 0..lane_count {
    design = Int(described.designs[lane])
    usual = Deviation.of((design * middle.size + sums[lane]) / middle.size - design)
    is_exact = middle[0][lane] > i16.min_value() and middle[middle.size - 1][lane] < i16.max_value()
    if described.kinds[lane] != set_aside and is_exact and usual is some(deviation) {
      described.usual[lane] = deviation
    } else {
      described.set_aside(lane)
    }
  }
}

// A point with holes doesn't get its usual value from its sample alone.
fn relearn_holed_lanes(edit described: Block, given: Readings, index: Size) {
  proved require given.has_full_parts(), lane_count * index < given.points.size

  claim described.has_points_of(old described)
  claim every lane in 0..lane_count {
    described.low_bits[lane] == 0 or described.low_bits[lane] == (old described).low_bits[lane]
  }

  for lane, point in given.points.chunk_up_to(index, lane_count) {
    usual = given.usual_among_holes(lane_count * index + lane) else continue
    if Deviation.of(usual - point.design) is some(deviation) {
      described.usual[lane] = deviation
    } else {
      described.set_aside(lane)
    }
  }
}

// Chooses each lane's count of low bits, and sets aside those that don't fit a frame.
simd fn learn_low_bits(edit described: Block, sample: [[Int]], precision: Precision) -> Tally {
  proved require is_for_block(sample)

  claim described.has_points_of(old described)
  claim every lane in 0..lane_count { frames.fits(described, lane, precision) }
  claim every lane in 0..lane_count {
    if every values in sample { values.size <= lane } {
      described.low_bits[lane] == 0 or described.low_bits[lane] == (old described).low_bits[lane]
    }
  }

  var laid_out = Frames()
  _ = laid_out.lay_out(described, precision)

  // A sample is too small for these to wrap, and their guards would double the loop's time.
  var sums = [i32(0); lane_count], zeros = [i16(0); lane_count], outside = [i16(0); lane_count]
  var used = 0
  for i, values in sample {
    invariant used <= lane_count * i and every sum in sums { 0 <= sum <= 32_767 * i }

    invariant i == 0 or used <= sample[i - 1].size

    used = values.size
    symbols = laid_out.symbols_of(values)
    for lane in 0..lane_count {
      sums[lane] +%= if symbols[lane] == no_symbol { 0 } else { symbols[lane] }
      zeros[lane] +%= if symbols[lane] == 0 { 1 } else { 0 }
      outside[lane] +%= if symbols[lane] == no_symbol { 1 } else { 0 }
    }
  }

  for lane in 0..used {
    if low_bits_for(sums[lane], sample.size) is some(count) {
      described.low_bits[lane] = count
    } else {
      described.set_aside(lane)
    }
  }

  misfits = laid_out.lay_out(described, precision)
  spec tried = described
  for lane in 0..lane_count {
    if (misfits >> lane) & 1 == 1 { described.set_aside(lane) }
  }

  prove every lane in 0..lane_count { frames.fits(described, lane, precision) } by {
    if not has_bit(misfits, lane) { frames.same_lane_fits(tried, described, lane, precision) }
  }

  Tally { size: sample.size, used, sums, zeros, outside }
}

// With normal noise, one low bit pays once the symbols' mean plus a half is 25/12, and another each
// time that doubles.
fn low_bits_for(sum: i32, count: Size) -> LowBits? {
  proved require sum >= 0, count > 0

  LowBits.of(u64(6 * (2 * Int(sum) + count) / (25 * count)).bit_width())
}
