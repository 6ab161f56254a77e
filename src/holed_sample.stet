// Samples each point's real readings, in a batch that may have holes, and learns what's usual for
// the points that have them.
//
// It starts from the parts that a complete batch would be sampled by. Where a point's holes are
// scattered, similar parts fill the gaps, so its usual value stays about where it would be in that
// batch. That can save a bit a point in format 1, if parts come from cavities in turn. But holes
// can skew such a sample, so wherever it's in doubt, all of the point's readings are consulted.
// Doing that for every point would take as long again as writing the complete batch.

import masks
import ./block { BlockValues, Lane, LaneSet, lane_count, only_lane }
import ./census { Census, prefetch }
import ./limits { Point, Value }
import ./sampling { sample_size }
import ./trimming { Middle }

// The sample of a block of points.
pub type Sampled {
  pub readonly part_count: Size,
  pub readonly rows: List<BlockValues>,

  // The share of the parts that measured each point. It's an estimate if most of them did.
  pub readonly shares: [F64; lane_count] = [1.0; lane_count],

  // A point with no sign of a hole has none here, and is learned from its sample as in any batch.
  pub readonly usual: [Value?; lane_count] = [none; lane_count],

  // These have no readings, so `nearest_passing` is their usual value and all of their sample.
  pub readonly never_measured: LaneSet = 0,
}

// `points` are those of block `index`. `chosen` has the positions of the parts to start from, and
// `next_alike` says which part to try after each. `has_blank` says that some part has no reading.
pub fn Sampled.new(
  points: [Point],
  index: Size,
  parts: [List<Int?>],
  chosen: [Size],
  next_alike: [Size],
  has_blank: Bool,
) -> Sampled {
  proved require 0 < points.size <= lane_count, chosen.size <= sample_size
  proved require are_parts(chosen, next_alike, parts.size), index <= Size.max_items()

  claim result.rows.size == chosen.size

  (rows, gaps, scattered) = as_if_complete(points.size, index, parts, chosen, next_alike)
  var sampled = Sampled { part_count: parts.size, rows }

  // Looking at every reading costs little if the sample has most of them, or if the batch has under
  // a block of points, and so is in format 1.
  is_small = 2 * parts.size < 3 * sample_size or index == 0 and points.size < lane_count
  looks_at_all = is_small and parts.any(part => {
    part.slice(lane_count * index, lane_count * index + points.size) is some(given)
      and given.has(none)
  })

  var holed = if looks_at_all or has_blank { u64.max_value() } else { 0 }
  for lanes in gaps { holed |= lanes }
  if holed == 0 or chosen.is_empty() { return sampled }

  unfilled = Census.of_sample(points, sampled.rows, gaps)
  (counts, of_real) = (unfilled.counts(), unfilled.middles())
  of_filled =
    Census.of_sample(points, sampled.rows, gaps.map(lanes => lanes & ~scattered)).middles()
  var doubtful: u64 = 0
  for lane, point in points {
    if (holed >> lane) & 1 == 0 { continue }
    sampled.shares[lane] = F64(counts[lane]) / F64(chosen.size)
    sampled.usual[lane] = of_filled[lane]?.mean

    // A point that may have no more readings than a sample holds is learned from them all.
    may_be_short = sampled.shares[lane] * F64(parts.size) < 1.5 * F64(sample_size)
    if looks_at_all
        or may_be_short
        or not is_trusted(of_filled[lane], of_real[lane], counts[lane], point) {
      doubtful |= u64(1) << lane
    } else if (scattered >> lane) & 1 == 0 {
      repeat_into_gaps(edit sampled.rows, gaps, lane)
    }
  }

  if doubtful != 0 {
    sampled.consult_all(points, index, parts, doubtful, scattered)
  }

  sampled
}

spec fn are_parts(chosen: [Size], next_alike: [Size], part_count: Int) -> Bool {
  (every at in chosen { at < part_count })
    and next_alike.size == part_count
    and every at in next_alike { at < part_count }
}

// A point that a quarter of the parts miss at random nearly always has this many in its sample.
const enough_readings = 38

// `real` is the middle half of the `count` readings that the chosen parts have. Holes can thin
// those out but can't skew them, and that does little harm if there are enough and they're close
// together. `filled` has the readings of similar parts too, so it has to agree.
fn is_trusted(filled: Middle?, real: Middle?, count: Size, point: Point) -> Bool {
  count >= enough_readings
    and filled is some(proposed)
    and real is some(fair)
    and fair.high - fair.low <= point.tolerance() / 4
    and (proposed.mean - fair.mean).abs() <= point.tolerance() / 40
}

// Learns the doubtful lanes from all their readings, and samples them afresh if they were skewed.
fn Sampled.consult_all(
  edit self,
  points: [Point],
  index: Size,
  parts: [List<Int?>],
  doubtful: u64,
  scattered: u64,
) {
  proved require points.size <= lane_count, index <= Size.max_items()

  claim @rows.size == old @rows.size

  whole = Census.of_parts(points, index, parts)
  (counts, middles) = (whole.counts(), whole.middles())

  // Neighbors are often missed by the same parts, and can then be sampled by the same ones.
  var differing: u64 = 0, measuring = List<Size>()
  for lanes in whole.missed { differing |= lanes ^ (lanes <<% 1) }
  for lane, point in points {
    if (differing >> lane) & 1 == 1 { measuring.clear() }
    if (doubtful >> lane) & 1 == 0 { continue }
    @shares[lane] = F64(counts[lane]) / F64(parts.size)
    if counts[lane] == parts.size {
      @usual[lane] = none
      continue
    }

    // Its usual value is then only a stand-in, and one that failed would be costly.
    if counts[lane] == 0 {
      passing = nearest_passing(point)
      for edit row in @rows { row[lane] = passing }
      @usual[lane] = passing
      @never_measured |= only_lane(lane)
      continue
    }

    at = lane_count * index + lane
    all = middles[lane] else Middle.of(parts.filter_map(part => value_at(part, at))) else continue
    is_sampled = (scattered >> lane) & 1 == 1 and counts[lane] > sample_size
    proposed = if is_sampled { @sample_mean(lane) } else { none }
    usual = held_near(proposed else all.mean, all, point)
    @usual[lane] = usual
    if usual == proposed { continue }
    if measuring.is_empty() {
      measuring = sample_of_measuring(whole.missed, lane, @rows.size)
    }

    for row, part in measuring { @rows[row][lane] = value_at(parts[part], at) else continue }
  }
}

// A press fit's own design value fails.
pub fn nearest_passing(point: Point) -> Value {
  point.design.clamp(point.limits.low, point.limits.high)
}

// It's already known, unless the sample was out of a census's reach.
fn Sampled.sample_mean(self, lane: Lane) -> Value? {
  @usual[lane] else Middle.of(@rows.map(row => row[lane]))?.mean
}

// A sample of two cavities can be a sixteenth of their distance off, even if nothing is missed.
fn held_near(proposed: Value, all: Middle, point: Point) -> Value {
  leeway = min((all.high - all.low) / 16, point.tolerance() / 32)
  proposed.clamp(all.mean - leeway, all.mean + leeway)
}

// Holes aren't scattered if they're in this many chosen parts in a row, or if this many similar
// parts can't fill a gap. Either is rare if a quarter of the parts miss a point at random.
const long_run = 7
const most_tries = 16

// Returns the chosen parts' readings, and for each part a bit for each lane that it missed. Last
// comes a bit for each lane whose holes are scattered, and have been filled from similar parts.
fn as_if_complete(
  point_count: Size,
  index: Size,
  parts: [List<Int?>],
  chosen: [Size],
  next_alike: [Size],
) -> (List<BlockValues>, List<u64>, u64) {
  proved require are_parts(chosen, next_alike, parts.size), index <= Size.max_items()

  claim result.0.size == chosen.size and result.1.size == chosen.size

  // `unseen` has a bit for each lane of a part that hasn't been looked at.
  lanes = block.used_lanes(0, point_count)
  var rows = List<BlockValues>.filled(chosen.size, [0; lane_count])
  var unseen = List.filled(parts.size, lanes), gaps = List.filled(chosen.size, lanes)
  for row, part in chosen {
    if chosen.get(row + 3) is some(later) { prefetch(parts[later], index) }
    gaps[row] &= ~copy_readings(parts[part], index, lanes, edit rows[row])
    unseen[part] = 0
  }

  var scattered = ~with_long_runs(gaps)
  for row, start in chosen {
    var part = start, left = gaps[row] & scattered
    for _ in 0..most_tries {
      if left == 0 { break }
      part = next_alike[part]
      wanted = left & unseen[part]
      if wanted == 0 { continue }
      prefetch(parts[next_alike[next_alike[part]]], index)
      unseen[part] &= ~wanted
      left &= ~copy_readings(parts[part], index, wanted, edit rows[row])
    }

    scattered &= ~left
  }

  (rows, gaps, scattered)
}

fn with_long_runs(gaps: [u64]) -> u64 {
  var found: u64 = 0
  for end in long_run..=gaps.size {
    var in_all = u64.max_value()
    for lanes in gaps[end - long_run..end] { in_all &= lanes }
    found |= in_all
  }

  found
}

// Fills a lane's gaps with readings from all through the rest of its sample.
fn repeat_into_gaps(edit rows: [BlockValues], gaps: [u64], lane: Lane) {
  proved require gaps.size == rows.size

  // The step is a prime that's over `sample_size`, so it reaches every row before it repeats one.
  var source = 0
  for row, lanes in gaps {
    if (lanes >> lane) & 1 == 0 { continue }
    for _ in gaps {
      source = (source + 89) % gaps.size
      if (gaps[source] >> lane) & 1 == 0 { break }
    }

    rows[row][lane] = rows[source][lane]
  }
}

// Returns `count` of the parts that measured a lane's point, if any did. It only repeats them if
// there are too few.
fn sample_of_measuring(missed: [u64], lane: Lane, count: Size) -> List<Size> {
  claim result.size <= count and every part in result { part < missed.size }

  var measuring = List<Size>()
  for part, lanes in missed {
    if (lanes >> lane) & 1 == 0 { measuring.push(part) }
  }

  ranks = sampling.distinct(measuring.size, sample_size)
  if ranks.is_empty() { return [] }
  List.filled_by(count, row => measuring[ranks[row % ranks.size]])
}

// Copies the real readings of the wanted lanes, and returns a bit for each. The batch hasn't been
// checked yet, so it passes over anything that would have it refused.
inline fn copy_readings(
  part: [Int?],
  index: Size,
  wanted: u64,
  edit row: [Value; lane_count],
) -> u64 {
  var left = wanted, found = wanted

  // A whole block is quicker to go through in order.
  start = lane_count * index
  if wanted == u64.max_value() and part.slice(start, start + lane_count) is some(all) {
    for lane, reading in all {
      if as_value(reading) is some(value) { row[lane] = value } else { found &= ~(u64(1) << lane) }
    }

    return found
  }

  while left != 0 {
    lane = masks.first_set_bit(left)
    left = masks.clear_first_set_bit(left)
    if start + lane < part.size and as_value(part[start + lane]) is some(value) {
      row[lane] = value
    } else {
      found &= ~(u64(1) << lane)
    }
  }

  found
}

inline fn as_value(reading: Int?) -> Value? { Value.of(try reading) }

inline fn value_at(part: [Int?], at: Size) -> Value? {
  if at < part.size { as_value(part[at]) } else { none }
}
