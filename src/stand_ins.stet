// Chooses what fills a block's holes. That's the sample, row by row, so that holes cost about what
// readings would. But a missed reading never counts as a failing one.

part of holed_sample

// What fills a hole at this lane, in the parts that this row of the sample serves.
pub inline fn Sampled.stand_in(self, row: Size, lane: Lane) -> Value {
  proved require row < min(@rows.size, sample_size)

  if (@unfit[row] >> lane) & 1 == 1 { @spares[lane] } else { @rows[row][lane] }
}

simd fn Sampled.choose_stand_ins(edit self, points: [Point], part_count: Size) {
  proved require points.size <= lane_count, @rows.size <= sample_size

  claim @rows.size == old @rows.size

  var lows: BlockValues = [0; lane_count], highs: BlockValues = [0; lane_count], failing: u64 = 0
  for lane, point in points {
    (lows[lane], highs[lane]) = (point.limits.low, point.limits.high)
  }

  for row, values in @rows {
    @unfit[row] =
      masks.bitmask_x64(lane => (values[lane] < lows[lane]) | (values[lane] > highs[lane]))
    failing |= @unfit[row]
  }

  for lane, point in points {
    if @usual[lane] is some(usual)
        and (is_rarely_measured(@shares[lane], part_count) or not point.limits.allows(usual)) {
      @flat |= u64(1) << lane
      for edit lanes in @unfit { lanes |= u64(1) << lane }
      @use_spare(lane, @fold(lane, point, usual, part_count))
    } else if (failing >> lane) & 1 == 1 {
      usual = @usual[lane] else nearest_passing(point)
      passing = @rows.map(values => values[lane]).filter(value => point.limits.allows(value))
      @use_spare(lane, passing.min_by(value => (value - usual).abs()) else usual)
    }
  }
}

// Folds a failing usual value if that saves space, and returns the one to store. It saves nearly
// three bytes for each hole, and costs one or two for each reading and each mention.
fn Sampled.fold(edit self, lane: Lane, point: Point, usual: Value, part_count: Size) -> Value {
  claim @rows == old @rows

  holes = ((1.0 - @shares[lane]) * F64(part_count)).to_int_clamped(0, part_count)
  folded = folding.fold(point, usual, most_mentions: holes) else return usual
  if 3 * holes <= part_count or Block.of([point]).kinds[0] == block.set_aside { return usual }
  @folded_from[lane] = usual
  @usual[lane] = folded.stored
  @replaced[lane] = :folded(folded.mentions)
  folded.stored
}

pub fn Sampled.unfolded(self) -> Sampled {
  claim never panics
  claim terminates
  claim result.rows.size == @rows.size

  var plain = self
  for lane in 0..lane_count {
    usual = @folded_from[lane] else continue
    for edit values in plain.rows {
      if values[lane] == @spares[lane] { values[lane] = usual }
    }

    (plain.usual[lane], plain.spares[lane]) = (usual, usual)
    (plain.folded_from[lane], plain.replaced[lane]) = (none, none)
  }

  plain
}

// A press fit's own design value fails.
fn nearest_passing(point: Point) -> Value {
  point.design.clamp(point.limits.low, point.limits.high)
}

// Its readings are too few to say what so many holes would have been.
fn is_rarely_measured(share: F64, part_count: Size) -> Bool {
  share < 0.25 and share * F64(part_count) < F64(sample_size)
}

// Has `spare` stand in for a lane's unfit readings. It also takes the holes' share of them in the
// sample, which the coders learn from.
fn Sampled.use_spare(edit self, lane: Lane, spare: Value) {
  proved require @rows.size <= sample_size

  claim @rows.size == old @rows.size

  @spares[lane] = spare
  var owed = 0.5
  for row, edit values in @rows {
    if (@unfit[row] >> lane) & 1 == 0 { continue }
    owed += @shares[lane]
    if owed >= 1.0 { owed -= 1.0 } else { values[lane] = spare }
  }
}
