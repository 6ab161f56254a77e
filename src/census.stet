// Finds the middle half of each of a block's points, however many readings each has. It searches in
// 16-bit lanes, since sorting them would take longer than the rest of writing a batch.

import cpu/simd512
import ./block { BlockValues, Lane, LaneSet, has_lane, lane_count }
import ./limits { Point, Value }
import ./trimming { Middle }

// Each lane's reading less its design value, as far as `reach` to either side. A hole is above them
// all, so it doesn't change their ranks.
type Offsets = [i16; lane_count]
const reach = 32_766
const hole: i16 = 32_767

// This many rows can be counted in 16 bits, and added up in 32.
const rows_per_sum = 32_767

pub type Census {
  designs: BlockValues,
  rows: List<Offsets>,

  // The lanes that each part missed.
  pub readonly missed: List<LaneSet>,
}

// Takes the census of block `index`, which has these points. The batch hasn't been checked yet, so
// an entry that isn't there counts as a hole.
pub simd fn Census.of_parts(points: [Point], index: Size, parts: [List<Int?>]) -> Census {
  proved require points.size <= lane_count, index <= Size.max_items()

  claim result.missed.size == parts.size

  simd512.enable()
  (designs, start) = (designs_of(points), lane_count * index)
  unused = ~block.used_lanes(0, points.size)
  var rows = List<Offsets>(), missed = List<LaneSet>()
  rows.reserve_exact(parts.size)
  missed.reserve_exact(parts.size)
  for at, part in parts {
    if parts.get(at + 8) is some(later) { prefetch(later, index) }
    var values = [0; lane_count], gaps = u64.max_value()
    if part.slice(start, start + points.size) is some(given) {
      gaps = block.unpack(given, edit values)
    }

    rows.push(offsets_of(lane => values[lane], designs, gaps | unused))
    missed.push(gaps)
  }

  Census { designs, rows, missed }
}

// The same of a sample, less each row's `gaps`.
pub simd fn Census.of_sample(points: [Point], sample: [BlockValues], gaps: [LaneSet]) -> Census {
  proved require points.size <= lane_count, gaps.size == sample.size

  designs = designs_of(points)
  var rows = List<Offsets>()
  rows.reserve_exact(sample.size)
  for row, values in sample {
    rows.push(offsets_of(lane => values[lane], designs, gaps[row]))
  }

  Census { designs, rows, missed: copy gaps }
}

fn designs_of(points: [Point]) -> BlockValues {
  proved require points.size <= lane_count

  var designs: BlockValues = [0; lane_count]
  for lane, point in points { designs[lane] = point.design }
  designs
}

// Only a measurement that's out of range can wrap, and its batch is then refused.
inline fn offsets_of(measured: fn(Lane) -> Int, designs: BlockValues, gaps: LaneSet) -> Offsets {
  var offsets = [hole; lane_count]
  for lane in 0..lane_count {
    offset = i16((measured(lane) -% designs[lane]).clamp(-reach, reach))
    offsets[lane] = if has_lane(gaps, lane) { hole } else { offset }
  }

  offsets
}

// Starts loading a block's readings. A cache line holds seven, and the last step is to its last.
pub inline fn prefetch(part: [Int?], index: Size) {
  for step in 0..10 { part.prefetch(lane_count * index + 7 * step) }
}

// How many readings each lane has.
pub simd fn Census.counts(self) -> [Size; lane_count] {
  count_below(@rows, [hole; lane_count], [hole; lane_count]).0
}

// Returns what `Middle.of` would for each lane's readings, or none if its middle half is out of
// reach.
pub simd fn Census.middles(self) -> [Middle?; lane_count] {
  counts = @counts()
  (lows, highs) = quartiles(@rows, counts)
  sums = clamped_sums(@rows, lows, highs)
  var middles: [Middle?; lane_count] = [none; lane_count]
  for lane, count in counts {
    (design, low, high) = (i128(@designs[lane]), i128(lows[lane]), i128(highs[lane]))
    if count == 0 or not (-reach < low <= high < reach) { continue }

    // The lowest quarter were added as `low`, and the highest quarter and the holes as `high`.
    size = count - 2 * (count / 4)
    sum = i128(sums[lane]) - low * (count / 4) - high * (@rows.size - size - count / 4)
    middles[lane] = Middle {
      low: Value.of(design + low) else continue,
      mean: Value.of((design * size + sum) / size) else continue,
      high: Value.of(design + high) else continue,
    }
  }

  middles
}

// Returns the ends of each lane's middle half, by two binary searches.
inline fn quartiles(rows: [Offsets], counts: [Size; lane_count]) -> (Offsets, Offsets) {
  var least = [hole; lane_count], past_greatest = [-hole; lane_count]
  for row in rows {
    for lane in 0..lane_count {
      least[lane] = min(least[lane], row[lane])

      // A hole wraps out of the way.
      past_greatest[lane] = max(past_greatest[lane], row[lane] +% 1)
    }
  }

  var widest = 0, first_ranks = [0; lane_count], last_ranks = [0; lane_count]
  for lane in 0..lane_count {
    widest = max(widest, Int(past_greatest[lane]) - least[lane] - 1)
    first_ranks[lane] = counts[lane] / 4
    last_ranks[lane] = counts[lane] - counts[lane] / 4 - 1
  }

  var lows = copy least, highs = copy least
  for bit in reverse 0..u64(widest).bit_width() {
    var next_lows = [hole; lane_count], next_highs = [hole; lane_count]
    for lane in 0..lane_count {
      next_lows[lane] = i16(min(i32(lows[lane]) + (i32(1) << bit), i32(hole)))
      next_highs[lane] = i16(min(i32(highs[lane]) + (i32(1) << bit), i32(hole)))
    }

    (below_lows, below_highs) = count_below(rows, next_lows, next_highs)
    for lane in 0..lane_count {
      lows[lane] = if below_lows[lane] <= first_ranks[lane] { next_lows[lane] } else { lows[lane] }
      highs[lane] = if below_highs[lane] <= last_ranks[lane] {
        next_highs[lane]
      } else {
        highs[lane]
      }
    }
  }

  (lows, highs)
}

type Counts = [Size; lane_count]

// It takes two bounds for each lane, since most of its time goes to loading the rows.
inline fn count_below(rows: [Offsets], first: Offsets, second: Offsets) -> (Counts, Counts) {
  var first_totals: Counts = [0; lane_count], second_totals: Counts = [0; lane_count]
  for piece in 0..rows.size.ceil_div(rows_per_sum) {
    var firsts = [u16(0); lane_count], seconds = [u16(0); lane_count]
    for row in rows.chunk_up_to(piece, rows_per_sum) {
      for lane in 0..lane_count {
        firsts[lane] +%= if row[lane] < first[lane] { 1 } else { 0 }
        seconds[lane] +%= if row[lane] < second[lane] { 1 } else { 0 }
      }
    }

    for lane in 0..lane_count { first_totals[lane] += firsts[lane] }
    for lane in 0..lane_count { second_totals[lane] += seconds[lane] }
  }

  (first_totals, second_totals)
}

inline fn clamped_sums(rows: [Offsets], lows: Offsets, highs: Offsets) -> [i128; lane_count] {
  claim every total in result { -(1 << 80) <= total <= 1 << 80 }

  var totals = [i128(0); lane_count]
  for piece in 0..rows.size.ceil_div(rows_per_sum) {
    invariant every total in totals { -(1 << 31) * piece <= total <= (1 << 31) * piece }

    var sums = [i32(0); lane_count]
    for row in rows.chunk_up_to(piece, rows_per_sum) {
      for lane in 0..lane_count {
        sums[lane] +%= i32(min(max(row[lane], lows[lane]), highs[lane]))
      }
    }

    for lane in 0..lane_count { totals[lane] += sums[lane] }
  }

  totals
}
