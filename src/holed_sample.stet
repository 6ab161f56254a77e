// Samples each point's real readings, in a batch that may have holes, and learns what's usual for
// the points that have them.
//
// It starts from the sample that a complete batch would have (pool.stet). But holes can skew that,
// so wherever it's in doubt, all of the point's readings are consulted. Doing that for every point
// would take as long again as writing the complete batch.

import ./block { BlockValues, Lane, LaneSet, has_lane, lane_count, only_lane }
import ./census { Census }
import ./limits { Point, Value }
import ./pool { FirstSample, Pool, value_at }
import ./sampling { sample_size }
import ./trimming { Middle }

// The sample of a block of points.
pub type Sampled {
  pub readonly part_count: Size,
  pub readonly rows: List<BlockValues>,

  // The share of the parts that measured each point. It's an estimate if most of them did.
  pub readonly shares: [F64; lane_count] = [1.0; lane_count],

  // A point with no sign of a hole has none here, and is learned from its sample as in any batch.
  pub readonly usual: [Value?; lane_count] = [none; lane_count],

  // These have no readings, so `nearest_passing` is their usual value and all of their sample.
  pub readonly never_measured: LaneSet = 0,
}

// `points` are those of block `index`.
pub fn Sampled.new(points: [Point], index: Size, source: Pool) -> Sampled {
  proved require 0 < points.size <= lane_count, index <= Size.max_items()

  claim result.rows.size == source.chosen.size

  first = source.first_sample(index, points.size)
  FirstSample { rows, gaps, whole } = take first
  var sampled = Sampled { part_count: source.parts.size, rows }

  // A sample is only trusted to save time.
  trusts_none =
    is_cheap_to_consult(source, index, points.size) and has_hole(source, index, points.size)

  // The suspects are the points that may have holes. A blank part is a hole at every point.
  suspects = if trusts_none or source.has_blank { u64.max_value() } else { in_any(gaps) }
  if suspects == 0 or source.chosen.is_empty() { return sampled }

  trusted = sampled.learn_from_sample(points, suspects, gaps, whole)
  in_doubt = if trusts_none { suspects } else { suspects & ~trusted }
  kept_with_gaps = suspects & ~in_doubt & ~whole
  sampled.repeat_into_gaps(gaps, kept_with_gaps)
  if in_doubt & block.used_lanes(0, points.size) == 0 { return sampled }

  everything = Census.of_parts(points, index, source.parts)
  skewed = sampled.learn_from_all(points, index, source, everything, in_doubt, whole)
  sampled.sample_afresh(index, source, everything.missed, skewed)
  sampled
}

fn in_any(sets: [LaneSet]) -> LaneSet {
  var found: LaneSet = 0
  for lanes in sets { found |= lanes }
  found
}

// Looking at every reading costs little if the sample has over two thirds of them, or if the batch
// has under a block of points, and so is in format 1.
fn is_cheap_to_consult(source: Pool, index: Size, point_count: Size) -> Bool {
  2 * source.parts.size < 3 * sample_size or index == 0 and point_count < lane_count
}

fn has_hole(source: Pool, index: Size, point_count: Size) -> Bool {
  proved require index <= Size.max_items(), point_count <= lane_count

  start = lane_count * index
  source.parts.any(
    part => part.slice(start, start + point_count) is some(given) and given.has(none)
  )
}

// ## From the sample

// Gives each suspect the share and usual value that its sample suggests, and returns the lanes
// where those can be trusted.
fn Sampled.learn_from_sample(
  edit self,
  points: [Point],
  suspects: LaneSet,
  gaps: [LaneSet],
  whole: LaneSet,
) -> LaneSet {
  proved require points.size <= lane_count, gaps.size == @rows.size

  claim @rows.size == old @rows.size

  of_chosen = Census.of_sample(points, @rows, gaps)
  (counts, unfilled) = (of_chosen.counts(), of_chosen.middles())
  filled = Census.of_sample(points, @rows, gaps.map(lanes => lanes & ~whole)).middles()
  var trusted: LaneSet = 0
  for lane, point in points {
    if not has_lane(suspects, lane) { continue }
    @shares[lane] = F64(counts[lane]) / F64(@rows.size)
    @usual[lane] = filled[lane]?.mean
    if not may_be_short(@shares[lane], @part_count)
        and is_trusted(filled[lane], unfilled[lane], counts[lane], point) {
      trusted |= only_lane(lane)
    }
  }

  trusted
}

// A point with no more readings than a sample holds has to be learned from them all. Its share is
// only an estimate, so this allows for one that's half as large again as the true share.
fn may_be_short(share: F64, part_count: Size) -> Bool {
  share * F64(part_count) < 1.5 * F64(sample_size)
}

// A point that a quarter of the parts miss at random nearly always has this many in its sample.
const enough_readings = 38

// `unfilled` is the middle half of the `count` readings that the chosen parts have. Holes can thin
// those out but can't skew them, and that does little harm if there are enough and they're close
// together. `filled` has the readings of similar parts too, so it has to agree. It gets 1/40 of the
// tolerance, and not the 1/32 of `held_near`, since what it's held to is only an estimate too.
fn is_trusted(filled: Middle?, unfilled: Middle?, count: Size, point: Point) -> Bool {
  count >= enough_readings
    and filled is some(proposed)
    and unfilled is some(fair)
    and fair.high - fair.low <= point.tolerance() / 4
    and (proposed.mean - fair.mean).abs() <= point.tolerance() / 40
}

// Fills these lanes' gaps with readings from all through the rest of their samples.
fn Sampled.repeat_into_gaps(edit self, gaps: [LaneSet], lanes: LaneSet) {
  proved require gaps.size == @rows.size

  claim @rows.size == old @rows.size

  for lane in 0..lane_count {
    if not has_lane(lanes, lane) { continue }

    // The step is a prime that's over `sample_size`, so it reaches every row before it repeats one.
    var source = 0
    for row, missed in gaps {
      if not has_lane(missed, lane) { continue }
      for _ in gaps {
        source = (source + 89) % gaps.size
        if not has_lane(gaps[source], lane) { break }
      }

      @rows[row][lane] = @rows[source][lane]
    }
  }
}

// ## From all the readings

// Learns the lanes that are in doubt again, and returns those whose samples turn out to be skewed.
fn Sampled.learn_from_all(
  edit self,
  points: [Point],
  index: Size,
  source: Pool,
  everything: Census,
  in_doubt: LaneSet,
  whole: LaneSet,
) -> LaneSet {
  proved require points.size <= lane_count, index <= Size.max_items()

  claim @rows.size == old @rows.size

  (counts, middles) = (everything.counts(), everything.middles())
  var skewed: LaneSet = 0
  for lane, point in points {
    if not has_lane(in_doubt, lane) { continue }
    @shares[lane] = F64(counts[lane]) / F64(@part_count)
    if counts[lane] == @part_count {
      @usual[lane] = none
    } else if counts[lane] == 0 {
      @mark_never_measured(lane, point)
    } else {
      all = middles[lane] else middle_by_sorting(source, lane_count * index + lane) else continue
      may_keep_sample = has_lane(whole, lane) and counts[lane] > sample_size
      proposed = if may_keep_sample { @sample_mean(lane) } else { none }
      usual = held_near(proposed else all.mean, all, point)
      @usual[lane] = usual
      if usual != proposed { skewed |= only_lane(lane) }
    }
  }

  skewed
}

// Its usual value is only a stand-in, and one that failed would be costly.
fn Sampled.mark_never_measured(edit self, lane: Lane, point: Point) {
  claim @rows.size == old @rows.size

  passing = nearest_passing(point)
  for edit row in @rows { row[lane] = passing }
  @usual[lane] = passing
  @never_measured |= only_lane(lane)
}

// A press fit's own design value fails.
pub fn nearest_passing(point: Point) -> Value {
  point.design.clamp(point.limits.low, point.limits.high)
}

// This is for a point whose readings are out of a census's reach.
fn middle_by_sorting(source: Pool, at: Size) -> Middle? {
  Middle.of(source.parts.filter_map(part => value_at(part, at)))
}

// It's already known, unless the sample was out of a census's reach.
fn Sampled.sample_mean(self, lane: Lane) -> Value? {
  @usual[lane] else Middle.of(@rows.map(row => row[lane]))?.mean
}

// A sample of two cavities can be a sixteenth of their distance off, even if nothing is missed.
fn held_near(proposed: Value, all: Middle, point: Point) -> Value {
  leeway = min((all.high - all.low) / 16, point.tolerance() / 32)
  proposed.clamp(all.mean - leeway, all.mean + leeway)
}

// Samples these lanes again, each from just the parts that measured it. `missed` has each part's
// holes.
fn Sampled.sample_afresh(edit self, index: Size, source: Pool, missed: [LaneSet], lanes: LaneSet) {
  proved require missed.size == source.parts.size, index <= Size.max_items()

  claim @rows.size == old @rows.size

  // Neighbors are often missed by the same parts, and can then be sampled by the same ones.
  var unlike_previous: LaneSet = 0, measuring = List<Size>()
  for holes in missed { unlike_previous |= holes ^ (holes <<% 1) }
  for lane in 0..lane_count {
    if has_lane(unlike_previous, lane) { measuring.clear() }
    if not has_lane(lanes, lane) { continue }
    if measuring.is_empty() { measuring = sample_of_measuring(missed, lane, @rows.size) }
    for row, part in measuring {
      @rows[row][lane] = value_at(source.parts[part], lane_count * index + lane) else continue
    }
  }
}

// Returns `count` of the parts that measured a lane's point, if any did. It only repeats them if
// there are too few.
fn sample_of_measuring(missed: [LaneSet], lane: Lane, count: Size) -> List<Size> {
  claim result.size <= count and every part in result { part < missed.size }

  var measuring = List<Size>()
  for part, lanes in missed {
    if not has_lane(lanes, lane) { measuring.push(part) }
  }

  ranks = sampling.distinct(measuring.size, sample_size)
  if ranks.is_empty() { return [] }
  List.filled_by(count, row => measuring[ranks[row % ranks.size]])
}
