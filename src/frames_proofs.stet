// Why a frame rounds each measurement just as bins.stet does.

part of frames

// A symbol that its low bits can code stands for a passing measurement, and leads back to just the
// bin that bins.stet gives it. That holds for a point with one limit too.
pub proof fn symbol_leads_back(
  laid_out: Frames,
  lane: Lane,
  described: Block,
  point: Point,
  precision: Precision,
  measured: Int,
) {
  spec frame = laid_out.frame(lane)
  spec symbol = frame.symbol(measured)

  require laid_out.serve(described, precision)
  require described.kinds[lane] == set_aside or described.describes(lane, point)
  require symbol < 15 << described.low_bits[lane]

  claim point.limits.low <= measured <= point.limits.high
  claim bins.rounded(point, precision, measured) is some(bin)
    and laid_out.interval(lane, symbol) is some((low, high))
    and low == bin.low
    and high == bin.high

  prove laid_out.serves(lane, described, precision)
  prove frame.holds(measured) and described.kinds[lane] != set_aside
  prove point.tolerance() == max(described.below[lane] + described.above[lane], 0)
  frame_leads_back(frame, measured)
  bins.rounds_to_bin_around(point, precision, measured)
  if described.kinds[lane] == only_low {
    // The room that `misfits` demands keeps every symbol short of the false limit's ladder.
    prove frame.bin(measured) < frame.split_bin
    false_high_is_unseen(frame, measured)
  } else if described.kinds[lane] == only_high {
    // Here it keeps them among the widest bins.
    prove frame.bin(measured) >= 4 * (frame.ladder.coarsest - frame.ladder.finest + 1)
    false_low_is_unseen(frame, measured)
  }
}

// One lane of a Frames.
pub spec data Frame {
  origin: Origin,
  span: LastOffset,
  pivot: Pivot,
  split: Offset,
  split_bin: LastBin,
  top_bin: LastBin,
  ladder: Ladder,
}

pub spec fn Frames.frame(self, lane: Lane) -> Frame {
  Frame {
    origin: @origins[lane],
    span: @spans[lane],
    pivot: @pivots[lane],
    split: @splits[lane],
    split_bin: @split_bins[lane],
    top_bin: @top_bins[lane],
    ladder: Ladder { finest: min(@finest[lane], @coarsest[lane]), coarsest: @coarsest[lane] },
  }
}

// The frames have been laid out for this block and precision, and every lane fits.
pub spec fn Frames.serve(self, described: Block, precision: Precision) -> Bool {
  opaque

  claim if result { @have_ladders() }

  every lane in 0..lane_count { @serves(lane, described, precision) }
}

pub spec fn Frames.have_ladders(self) -> Bool {
  every lane in 0..lane_count { @finest[lane] <= @coarsest[lane] }
}

spec fn Frames.serves(self, lane: Lane, described: Block, precision: Precision) -> Bool {
  frame = @frame(lane)
  @has_widths(lane, described, precision)
    and if described.kinds[lane] == set_aside {
      frame.span == -1
    } else {
      frame.is_placed(described, lane) and frame.is_joined() and frame.has_room(described, lane)
    }
}

spec fn Frames.has_widths(self, lane: Lane, described: Block, precision: Precision) -> Bool {
  @finest[lane] <= @coarsest[lane]
    and @frame(lane).ladder
      == Ladder(max(described.below[lane] + described.above[lane], 0), precision)
}

// Its ends are on the real limits. A false lower limit is on the edge of a widest bin.
spec fn Frame.is_placed(self, described: Block, lane: Lane) -> Bool {
  (design, width) = (described.designs[lane], 1 << @ladder.coarsest)
  (low, high) = (design - described.below[lane], design + described.above[lane])
  if described.kinds[lane] == only_low {
    @origin == low and @span == max_span
  } else if described.kinds[lane] == only_high {
    @origin + @span == high and @span > max_span - width and Int(@origin).floor_mod(width) == 0
  } else {
    @origin == low and @span == max(high - low, 0)
  }
}

spec fn Frame.is_joined(self) -> Bool {
  span = max(@span, 0)
  upper_rungs = if @split < span { @ladder.rung_at(span - @split - 1) + 1 } else { 0 }
  @split == max(span / 2, span - (4 << @ladder.coarsest))
    and @split_bin == @ladder.rung_at(@split)
    and @top_bin == @split_bin + upper_rungs
}

spec fn Frame.has_room(self, described: Block, lane: Lane) -> Bool {
  reach = 8 << described.low_bits[lane]
  if described.kinds[lane] == only_low {
    @pivot / 2 + reach <= @split_bin
  } else if described.kinds[lane] == only_high {
    @pivot / 2 - reach >= 4 * (@ladder.coarsest - @ladder.finest + 1) and @ladder.coarsest <= 10
  } else {
    described.below[lane] + described.above[lane] >= 0
  }
}

spec fn Frame.usual_offset(self, described: Block, lane: Lane) -> Int {
  min(max(described.designs[lane] + described.usual[lane] - @origin, -1), max_span + 1)
}

spec fn Frame.is_centered_on(self, offset: Int) -> Bool {
  not @holds(@origin + offset) or @pivot / 2 == @bin(@origin + offset)
}

spec fn Frame.is_misfit(self, described: Block, lane: Lane, usual: Int) -> Bool {
  described.kinds[lane] != set_aside
    and not (@holds(@origin + usual) and @has_room(described, lane))
}

spec fn Frame.is_for(self, described: Block, lane: Lane, precision: Precision) -> Bool {
  @ladder == Ladder(max(described.below[lane] + described.above[lane], 0), precision)
    and @is_placed(described, lane)
    and @is_joined()
    and @is_centered_on(@usual_offset(described, lane))
}

// The lane fits its frame, or is set aside. That depends on nothing in the other lanes.
pub spec fn fits(described: Block, lane: Lane, precision: Precision) -> Bool {
  opaque

  claim if described.kinds[lane] == set_aside { result }

  described.kinds[lane] == set_aside or any frame: Frame { frame.suits(described, lane, precision) }
}

spec fn Frame.suits(self, described: Block, lane: Lane, precision: Precision) -> Bool {
  @is_for(described, lane, precision)
    and not @is_misfit(described, lane, @usual_offset(described, lane))
}

proof fn own_frame_decides(own: Frame, described: Block, lane: Lane, precision: Precision) {
  require own.is_for(described, lane, precision)
  claim fits(described, lane, precision) == own.suits(described, lane, precision)

  prove every other: Frame {
    if other.suits(described, lane, precision) { own.suits(described, lane, precision) }
  } by {
    prove other.origin == own.origin and other.span == own.span
  }
}

pub proof fn same_lane_fits(before: Block, after: Block, lane: Lane, precision: Precision) {
  require fits(before, lane, precision), after.has_lane_of(before, lane)
  claim fits(after, lane, precision)
}

spec fn Frame.holds(self, value: Int) -> Bool { @origin <= value <= @origin + @span }

spec fn Frame.bin(self, value: Int) -> Int {
  require @holds(value)

  offset = value - @origin
  if offset <= @split {
    @ladder.rung_at(offset)
  } else {
    max(@top_bin - @ladder.rung_at(@span - offset), 0)
  }
}

// What `symbols_of` gives.
pub spec fn Frame.symbol(self, value: Int) -> Symbol {
  if not @holds(value) { return no_symbol }
  steps = 2 * @bin(value) - @pivot
  i16(max(steps, -1 - steps))
}

spec fn Frame.bin_of(self, symbol: Int) -> Int {
  (if (symbol + @pivot) % 2 == 0 { @pivot + symbol } else { @pivot - symbol }).floor_div(2)
}

// The first and last values of a bin, or none if the frame has no such bin.
spec fn Frame.values_in(self, bin: Int) -> (Int, Int)? {
  is_lower = bin <= @split_bin
  rung = if is_lower { bin } else { @top_bin - bin }
  if not (0 <= rung <= max_bin) { return none }
  near = @ladder.start_of(rung)
  reach = if is_lower { Int(@split) } else { @span - @split - 1 }
  if not (0 <= near <= reach) { return none }
  far = min(near + (1 << @ladder.shift_of(rung)) - 1, reach)
  if is_lower {
    (@origin + near, @origin + far)
  } else {
    (@origin + @span - far, @origin + @span - near)
  }
}

// What `add_intervals` gives.
pub spec fn Frames.interval(self, lane: Lane, symbol: Int) -> (Int, Int)? {
  opaque

  if @finest[lane] > @coarsest[lane] { return none }
  @frame(lane).values_in(@frame(lane).bin_of(symbol))
}

proof fn frame_leads_back(frame: Frame, value: Int) {
  require frame.is_joined(), frame.holds(value)
  claim frame.bin_of(frame.symbol(value)) == frame.bin(value)
  claim frame.values_in(frame.bin(value))
    == frame.ladder.bin_around(frame.origin, frame.origin + frame.span, value)

  offset = value - frame.origin
  if offset <= frame.split {
    bins.rung_leads_back(frame.ladder, offset)
    bins.rungs_are_in_order(frame.ladder, offset, frame.split)
  } else {
    bins.rung_leads_back(frame.ladder, frame.span - offset)
    bins.rungs_are_in_order(frame.ladder, frame.span - offset, frame.span - frame.split - 1)
  }
}

// Below the bin where the ladders meet, the bins are those of a point with no upper limit.
proof fn false_high_is_unseen(frame: Frame, value: Int) {
  spec low = Int(frame.origin)

  require frame.is_joined(), frame.holds(value), frame.bin(value) < frame.split_bin
  require frame.ladder.coarsest <= 13

  claim frame.ladder.bin_around(low, low + frame.span, value)
    == frame.ladder.bin_around(low, max_value, value)

  if value - low <= frame.split {
    bins.rungs_are_in_order(frame.ladder, value - low, frame.split)
  } else {
    bins.rungs_are_in_order(frame.ladder, low + frame.span - value, frame.span - frame.split - 1)
  }
}

// Past the false limit's narrow bins, they're those of a point with no lower limit.
proof fn false_low_is_unseen(frame: Frame, value: Int) {
  spec ladder = frame.ladder
  spec high = frame.origin + frame.span

  require frame.is_joined(), frame.holds(value)
  require ladder.coarsest <= 10, frame.span > max_span - (1 << ladder.coarsest)
  require Int(frame.origin).floor_mod(1 << ladder.coarsest) == 0
  require frame.bin(value) >= 4 * (ladder.coarsest - ladder.finest + 1)

  claim ladder.bin_around(frame.origin, high, value) == ladder.bin_around(min_value, high, value)

  if value - frame.origin <= frame.split {
    prove ladder.shift_at(value - frame.origin) == ladder.coarsest
    prove ladder.shift_at(value - min_value) == ladder.coarsest
    prove frame.origin + ladder.floor(value - frame.origin)
      == min_value + ladder.floor(value - min_value)
  }
}

proof fn trim_aligns(design: block.Design, above: block.Deviation, shift: Shift) {
  spec trim = (max_span - (design & 0x1fff) - above) & ((1 << shift) - 1)
  claim 0 <= trim < 1 << shift
  claim (Int(design) + above + trim - max_span).floor_mod(1 << shift) == 0
}

proof fn halvings_give_ladder(
  tolerance: Offset,
  precision: Precision,
  finest: Shift,
  coarsest: Shift,
) {
  spec middle = min(precision.middle, max_span + 1)
  spec edge = min(max(precision.edge, precision.middle), max_span + 1)

  require coarsest == 0 or tolerance >> coarsest >= middle, tolerance >> (coarsest + 1) < middle
  require finest == 0 or tolerance >> finest >= edge, tolerance >> (finest + 1) < edge

  claim finest <= coarsest
  claim Ladder(tolerance, precision).coarsest == coarsest
  claim Ladder(tolerance, precision).finest == finest

  halving_is_dividing(tolerance, precision.middle, coarsest)
  halving_is_dividing(tolerance, precision.edge, finest)
  halving_is_dividing(tolerance, precision.middle, coarsest + 1)
  halving_is_dividing(tolerance, precision.edge, finest + 1)
}

proof fn halving_is_dividing(number: Offset, divisor: Int, times: Int) {
  require divisor >= 1, 0 <= times <= 14
  claim (number >> times >= divisor) == (number / divisor >= 1 << times)
}
