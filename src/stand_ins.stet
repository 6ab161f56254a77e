// Chooses what fills a block's holes. That's the sample, row by row, so that holes cost about what
// readings would. But a missed reading never counts as a failing one, so each point also has a
// spare, which stands in for any reading that's unfit.
//
// A point is constant if its spare fills every one of its holes. That's so if it has too few
// readings to go by, or if its usual value fails. Its spare is then stored as its usual value.

import masks
import ./block { Block, BlockValues, Lane, LaneSet, has_lane, lane_count, only_lane }
import ./catalog { Reason }
import ./folding { Folded }
import ./holed_sample { Sampled }
import ./limits { Point, Value }
import ./sampling { sample_size }

pub type StandIns {
  pub readonly sampled: Frozen<Sampled>,
  spares: BlockValues = [0; lane_count],
  pub readonly constant: LaneSet = 0,

  // The readings in each row of the sample that mustn't fill a hole.
  unfit: [LaneSet; sample_size] = [0; sample_size],

  // Those of them that give way to the spare in the sample that the coders learn from, so that it
  // has about as many spares as the batch will.
  displaced: [LaneSet; sample_size] = [0; sample_size],

  // How often the catalog mentions each point whose spare is folded. It's 0 for any other.
  fold_mentions: [Size; lane_count] = [0; lane_count],
}
  claim @sampled.rows.size <= sample_size

pub simd fn StandIns.new(take sampled: Sampled, points: [Point]) -> StandIns {
  proved require points.size <= lane_count, sampled.rows.size <= sample_size

  claim result.sampled.rows.size == (old sampled).rows.size

  var chosen = StandIns {
    unfit: failing_readings(sampled.rows, points),
    sampled: Frozen.of(sampled),
  }

  var failing: LaneSet = 0
  for lanes in chosen.unfit { failing |= lanes }

  for lane, point in points {
    if chosen.sampled.usual[lane] is some(usual)
        and (is_rarely_measured(chosen.sampled, lane) or not point.limits.allows(usual)) {
      chosen.constant |= only_lane(lane)
      for edit lanes in chosen.unfit { lanes |= only_lane(lane) }
      chosen.use_spare(lane, usual)
    } else if has_lane(failing, lane) {
      chosen.use_spare(lane, passing_spare(chosen.sampled, lane, point))
    }
  }

  chosen
}

inline fn failing_readings(rows: [BlockValues], points: [Point]) -> [LaneSet; sample_size] {
  proved require points.size <= lane_count, rows.size <= sample_size

  var lows: BlockValues = [0; lane_count], highs: BlockValues = [0; lane_count]
  for lane, point in points {
    (lows[lane], highs[lane]) = (point.limits.low, point.limits.high)
  }

  var failing: [LaneSet; sample_size] = [0; sample_size]
  for row, values in rows {
    failing[row] =
      masks.bitmask_x64(lane => (values[lane] < lows[lane]) | (values[lane] > highs[lane]))
  }

  failing
}

// Its readings are too few to say what so many holes would have been.
fn is_rarely_measured(sampled: Sampled, lane: Lane) -> Bool {
  share = sampled.shares[lane]
  share < 0.25 and share * F64(sampled.part_count) < F64(sample_size)
}

// Returns the sample's passing reading that's nearest to what's usual.
fn passing_spare(sampled: Sampled, lane: Lane, point: Point) -> Value {
  usual = sampled.usual[lane] else holed_sample.nearest_passing(point)
  passing = sampled.rows.map(values => values[lane]).filter(value => point.limits.allows(value))
  passing.min_by(value => (value - usual).abs()) else usual
}

// Gives a lane its spare, which displaces the holes' share of its unfit readings.
fn StandIns.use_spare(edit self, lane: Lane, spare: Value) {
  claim @sampled.rows.size == (old self).sampled.rows.size

  @spares[lane] = spare

  // The sample of a point with no readings has nothing else already.
  if has_lane(@sampled.never_measured, lane) { return }
  var owed = 0.5
  for row in 0..@sampled.rows.size {
    if not has_lane(@unfit[row], lane) { continue }
    owed += @sampled.shares[lane]
    if owed >= 1.0 { owed -= 1.0 } else { @displaced[row] |= only_lane(lane) }
  }
}

// What fills a hole at this lane, in the parts that this row of the sample serves.
pub inline fn StandIns.value(self, row: Size, lane: Lane) -> Value {
  proved require row < @sampled.rows.size

  if has_lane(@unfit[row], lane) { @spares[lane] } else { @sampled.rows[row][lane] }
}

// The usual value to store for a point that has holes.
pub inline fn StandIns.usual_to_store(self, lane: Lane) -> Value? {
  if has_lane(@constant, lane) { @spares[lane] } else { @sampled.usual[lane] }
}

// Why that isn't the point's own, if it isn't.
pub inline fn StandIns.replacement(self, lane: Lane) -> Reason? {
  if has_lane(@sampled.never_measured, lane) { return :never_measured }
  if @fold_mentions[lane] > 0 { :folded(@fold_mentions[lane]) } else { none }
}

// The share of the parts in which a constant point is a hole. It's 0 for any other point.
pub inline fn StandIns.constant_share(self, lane: Lane) -> F64 {
  if has_lane(@constant, lane) { 1.0 - @sampled.shares[lane] } else { 0.0 }
}

// Returns the sample that the coders learn from, or none if that's just the sampled readings.
pub simd fn StandIns.sample_with_spares(self) -> List<BlockValues>? {
  claim if result is some(rows) { rows.size == @sampled.rows.size }

  if @displaced.all(lanes => lanes == 0) { return none }
  var rows = List<BlockValues>()
  rows.reserve_exact(@sampled.rows.size)
  for row, readings in @sampled.rows {
    var values: BlockValues = [0; lane_count]
    for lane in 0..lane_count {
      values[lane] = if has_lane(@displaced[row], lane) { @spares[lane] } else { readings[lane] }
    }

    rows.push(values)
  }

  rows
}

// Returns one point's share of that sample.
pub fn StandIns.sample_of_lane(self, lane: Lane, point: Point) -> List<Int> {
  claim result.size == @sampled.rows.size and every value in result { limits.is_value(value) }

  // A reading that equals the folded value gives way too. That gains nothing, but a few batches
  // would otherwise get other bytes in format 1 than the last release gave them.
  folded = @fold_of(lane, point)?.stored
  List.filled_by(@sampled.rows.size, row => {
    reading = @sampled.rows[row][lane]
    Int(if has_lane(@displaced[row], lane) or reading == folded { @spares[lane] } else { reading })
  })
}

// Returns these stand-ins with each failing usual value folded, if that saves space in format 2.
pub fn StandIns.folded(self, points: [Point]) -> StandIns {
  proved require points.size <= lane_count

  claim never panics
  claim terminates
  claim result.sampled.rows.size == @sampled.rows.size

  var changed = self
  if @constant == 0 { return changed }
  for lane, point in points {
    folded = @fold_of(lane, point) else continue
    (changed.spares[lane], changed.fold_mentions[lane]) = (folded.stored, folded.mentions)
  }

  changed
}

// A fold saves nearly three bytes for each hole, and costs one or two for each reading and each
// mention. It saves nothing at a point that format 2 sets aside anyway.
fn StandIns.fold_of(self, lane: Lane, point: Point) -> Folded? {
  part_count = @sampled.part_count
  holes = (@constant_share(lane) * F64(part_count)).to_int_clamped(0, part_count)
  if 3 * holes <= part_count { return none }
  folded = try folding.fold(point, try @sampled.usual[lane], most_mentions: holes)
  if Block.of([point]).kinds[0] == block.set_aside { none } else { folded }
}
