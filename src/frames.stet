// The bins of bins.stet in 16-bit numbers, so that a vector can round 32 points at once.
//
// A point's frame is the run of values from its lower limit to its upper one, and a value's offset
// is its position there. A point with only one limit is given a false one, far enough away that no
// symbol reaches the bins that it disturbs.
//
// A symbol says how far a bin is from the point's usual one. That bin is 0, and then they alternate
// sides, starting with the one that the usual value is nearer to.

part frames_proofs

import masks
import ./bins { Ladder, Precision }
import ./block {
  Block, Lane, Origin, both_limits, lane_count, max_deviation, only_high, only_low, set_aside,
}
import ./limits { Interval, Point, max_value, min_value }

const max_span = 2 * max_deviation

// A frame has no more bins than values, but the compiler only finds this looser bound unaided.
const max_bin = max_span + 200

type Offset = i16 where 0 <= it <= max_span

// An offset that may be just outside the widest frame, where it stands for all those beyond.
type NearOffset = i16 where -1 <= it <= max_span + 1

// The last of a frame's offsets or bins. A lane that's set aside has none, so there it's -1.
type LastOffset = i16 where -1 <= it <= max_span
type LastBin = i16 where -1 <= it <= max_bin

type Shift = i16 where 0 <= it <= 13

// Twice the usual value's bin, and one more if the value is in that bin's upper half.
type Pivot = i16 where 0 <= it <= 2 * max_bin + 1

pub type Symbol = i16 where it >= 0
pub type ReadSymbol = i16 where 0 <= it < 4096

// What a value outside its frame gets.
pub const no_symbol: Symbol = 32_767

// The fields from `splits` on are those of a Bins.
pub type Frames {
  origins: [Origin; lane_count] = [0; lane_count],
  spans: [LastOffset; lane_count] = [0; lane_count],
  pivots: [Pivot; lane_count] = [0; lane_count],
  splits: [Offset; lane_count] = [0; lane_count],
  split_bins: [LastBin; lane_count] = [0; lane_count],
  top_bins: [LastBin; lane_count] = [0; lane_count],
  finest: [Shift; lane_count] = [0; lane_count],
  coarsest: [Shift; lane_count] = [0; lane_count],
}

pub inline fn Frames.new() -> Frames { Frames {} }

// Returns how many times `number` can be halved and still be at least `least`.
inline fn halvings(number: Offset, least: i16) -> Shift {
  claim if least >= 1 {
    (result == 0 or number >> result >= least) and number >> (result + 1) < least
  }

  var rest: i16 = number, count: i16 = 0
  (rest, count) = if rest >> 7 >= least { (rest >> 7, count + 7) } else { (rest, count) }
  (rest, count) = if rest >> 3 >= least { (rest >> 3, count + 3) } else { (rest, count) }
  (rest, count) = if rest >> 2 >= least { (rest >> 2, count + 2) } else { (rest, count) }
  if rest >> 1 >= least { count + 1 } else { count }
}

// How many times the bins have doubled in width, this far from a limit.
inline fn Frames.doublings_at(self, lane: Lane, distance: Offset) -> Shift {
  max(min(halvings(distance, 4), @coarsest[lane]) - @finest[lane], 0)
}

inline fn Frames.rung_at(self, lane: Lane, distance: Offset) -> i16 {
  claim if @finest[lane] <= @coarsest[lane] { result == @frame(lane).ladder.rung_at(distance) }

  doublings = @doublings_at(lane, distance)
  (doublings << 2) + (distance >> @finest[lane] >> doublings)
}

// How far an offset is from the limit whose ladder it's on. Outside the frame, it's 0.
inline fn Frames.distance_at(self, lane: Lane, offset: NearOffset) -> Offset {
  max(if offset <= @splits[lane] { offset } else { @spans[lane] - offset }, 0)
}

inline fn Frames.bin_at(self, lane: Lane, offset: NearOffset) -> i16 {
  rung = @rung_at(lane, @distance_at(lane, offset))
  if offset <= @splits[lane] { rung } else { max(@top_bins[lane] - rung, 0) }
}

// Lays out a block's frames. Returns a bit for each lane that doesn't fit in one, and so has to be
// set aside.
pub simd fn Frames.lay_out(edit self, described: Block, precision: Precision) -> u64 {
  claim if result == 0 { @serve(described, precision) }
  claim every lane in 0..lane_count {
    has_bit(result, lane) == not fits(described, lane, precision)
  }

  @choose_widths(described, precision)
  usual = @place(described)
  @join_ladders()
  @center_on(usual)
  misfits = @misfits(described, usual)
  prove every lane in 0..lane_count {
    has_bit(misfits, lane) == not fits(described, lane, precision)
  } by {
    own_frame_decides(@frame(lane), described, lane, precision)
  }

  for lane in 0..lane_count {
    is_empty = described.kinds[lane] == set_aside
    @spans[lane] = if is_empty { -1 } else { @spans[lane] }
    @split_bins[lane] = if is_empty { -1 } else { @split_bins[lane] }
    @top_bins[lane] = if is_empty { -1 } else { @top_bins[lane] }
  }

  prove every lane in 0..lane_count {
    has_bit(misfits, lane) or @serves(lane, described, precision)
  }

  misfits
}

inline fn Frames.choose_widths(edit self, described: Block, precision: Precision) {
  claim every lane in 0..lane_count { @has_widths(lane, described, precision) }

  // Any more divisions than a frame has values give the same bins, of one value each.
  middle = i16(min(precision.middle, max_span + 1))
  edge = i16(min(max(precision.edge, precision.middle), max_span + 1))
  for lane in 0..lane_count {
    tolerance = max(described.below[lane] + described.above[lane], 0)
    @coarsest[lane] = halvings(tolerance, middle)
    @finest[lane] = halvings(tolerance, edge)
    proof halvings_give_ladder(tolerance, precision, @finest[lane], @coarsest[lane])
  }
}

// Sets each frame's ends, and returns the offsets of the usual values.
inline fn Frames.place(edit self, described: Block) -> [NearOffset; lane_count] {
  claim every lane in 0..lane_count {
    @frame(lane).is_placed(described, lane)
      and result[lane] == @frame(lane).usual_offset(described, lane)
  }

  var usual: [NearOffset; lane_count] = [0; lane_count]
  for lane in 0..lane_count {
    (kind, above, below) = (described.kinds[lane], described.above[lane], described.below[lane])

    // With no lower limit, the bins start from -10^18, so their edges are multiples of their
    // width. The false limit has to be one too.
    past_edge = i16(described.designs[lane] & 0x1fff) + above
    trim = (max_span - past_edge) & ((i16(1) << @coarsest[lane]) - 1)
    to_origin = if kind == only_high { max_span - trim - above } else { below }
    proof trim_aligns(described.designs[lane], above, @coarsest[lane])

    @origins[lane] = described.designs[lane] - to_origin
    @spans[lane] = if kind == only_low { max_span } else { max(to_origin + above, 0) }
    usual[lane] = (to_origin + described.usual[lane]).clamp(-1, max_span + 1)
  }

  usual
}

inline fn Frames.join_ladders(edit self) {
  proved require @have_ladders()

  claim every lane in 0..lane_count { @frame(lane).is_joined() }

  for lane in 0..lane_count {
    span = max(@spans[lane], 0)
    split = max(span >> 1, span - (i16(4) << min(@coarsest[lane], 12)))
    split_bin = @rung_at(lane, split)
    upper_rungs = @rung_at(lane, max(span - split - 1, 0)) + if split < span { 1 } else { 0 }
    @splits[lane] = split
    @split_bins[lane] = split_bin
    @top_bins[lane] = split_bin + upper_rungs
  }
}

inline fn Frames.center_on(edit self, usual: [NearOffset; lane_count]) {
  proved require @have_ladders()

  claim every lane in 0..lane_count { @frame(lane).is_centered_on(usual[lane]) }

  for lane in 0..lane_count {
    distance = @distance_at(lane, usual[lane])
    far_half = ((2 * distance) >> @finest[lane] >> @doublings_at(lane, distance)) & 1
    upper_half = if usual[lane] <= @splits[lane] { far_half } else { 1 - far_half }
    @pivots[lane] = 2 * @bin_at(lane, usual[lane]) + upper_half
  }
}

// A lane fits if its limits don't cross, its usual value is in its frame, and the symbols that its
// low bits allow stay clear of a false limit's ladder.
inline fn Frames.misfits(self, described: Block, usual: [NearOffset; lane_count]) -> u64 {
  proved require @have_ladders()

  claim every lane in 0..lane_count {
    has_bit(result, lane) == @frame(lane).is_misfit(described, lane, usual[lane])
  }

  var is_misfit = [u8(0); lane_count]
  for lane in 0..lane_count {
    kind = described.kinds[lane]
    (usual_bin, reach) = (@pivots[lane] >> 1, i16(8) << described.low_bits[lane])
    false_rungs = 4 * (@coarsest[lane] - @finest[lane] + 1)
    room = if kind == only_low {
      @split_bins[lane] - usual_bin - reach
    } else if kind == only_high {
      // With wider bins, the ladders would meet before the upper one reached its full width.
      min(usual_bin - reach - false_rungs, 10 - @coarsest[lane])
    } else {
      described.below[lane] + described.above[lane]
    }

    least_room = min(room, min(usual[lane], @spans[lane] - usual[lane]))
    is_misfit[lane] = if (kind != set_aside) & (least_room < 0) { 1 } else { 0 }
  }

  masks.bitmask_x64(lane => is_misfit[lane] != 0)
}

// Returns the symbol of each lane's value. Those of lanes that have no value mean nothing.
pub inline fn Frames.symbols_of(self, values: [Int]) -> [Symbol; lane_count] {
  require values.size <= lane_count

  claim if @have_ladders() {
    every lane in 0..values.size { result[lane] == @frame(lane).symbol(values[lane]) }
  }

  offsets = block.differences(values, @origins)
  var symbols: [Symbol; lane_count] = [0; lane_count]
  for lane in 0..lane_count {
    offset = offsets[lane].clamp(-1, max_span + 1)
    steps = 2 * @bin_at(lane, offset) - @pivots[lane]
    is_inside = (offset >= 0) & (offset <= @spans[lane])
    symbols[lane] = if is_inside { max(steps, -1 - steps) } else { no_symbol }
  }

  symbols
}

// Adds each symbol's bin to `intervals`, and returns a bit for each lane that has no such bin.
pub inline fn Frames.add_intervals(
  self,
  symbols: [ReadSymbol; lane_count],
  edit intervals: List<Interval>,
) -> u64 {
  spec start = old intervals.size
  claim intervals.size == start + lane_count and intervals[..start] == old intervals
  claim every lane in 0..lane_count {
    if @interval(lane, symbols[lane]) is some((low, high)) {
      not has_bit(result, lane)
        and intervals[start + lane].low == low
        and intervals[start + lane].high == high
    }
  }

  var lows = [i16(0); lane_count], extents = [u16(0); lane_count], rungs = [i16(0); lane_count]
  for lane in 0..lane_count {
    invariant every done in 0..lane {
      if @interval(done, symbols[done]) is some((low, high)) {
        rungs[done] >= 0 and @origins[done] + lows[done] == low and low + extents[done] == high
      }
    }

    (symbol, pivot) = (symbols[lane], @pivots[lane])
    bin = (if (symbol ^ pivot) & 1 == 0 { pivot + symbol } else { pivot - symbol }) >> 1
    is_lower = bin <= @split_bins[lane]
    rungs[lane] = if is_lower { bin } else { @top_bins[lane] - bin }

    rung = max(rungs[lane], 0)
    shift = min(@finest[lane] + max((rung >> 2) - 1, 0), @coarsest[lane])

    // Nothing wraps here, since a rung of a frame starts inside it. The types can't say that, and
    // a guard would keep the loop from being vectorized.
    near = (rung - ((shift - @finest[lane]) << 2)) <<% shift
    reach = if is_lower { @splits[lane] } else { @spans[lane] - @splits[lane] - 1 }
    extent = min((i16(1) << shift) - 1, max(reach -% near, 0))
    lows[lane] = if is_lower { near } else { @spans[lane] -% near -% extent }
    extents[lane] = u16(extent)
    prove bin == @frame(lane).bin_of(symbol)
  }

  for lane in 0..lane_count {
    invariant intervals.size == start + lane and intervals[..start] == old intervals
    invariant every done in 0..lane {
      intervals[start + done].low == @origins[done] + lows[done]
        and intervals[start + done].high == @origins[done] + lows[done] + extents[done]
    }

    low = Int(@origins[lane] + lows[lane])
    intervals.push(Interval { low, high: low + extents[lane] })
  }

  masks.bitmask_x64(lane => rungs[lane] < 0)
}
