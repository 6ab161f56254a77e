import random { Rng }
import ./bins { Bins }
import ./limits { Limits, Point }

fn any_size(edit rng: Rng, most: Int) -> Int {
  if rng.chance(0.05) { most } else { rng.below((most >> rng.below(u64(most).bit_width())) + 1) }
}

// It always fits in a block, though its design value may be outside its limits.
fn any_point(edit rng: Rng) -> Point {
  design = any_size(edit rng, block.max_design) * if rng.chance(0.5) { 1 } else { -1 }
  [low, high] = [-1, 1]
      .map(side => {
        design + any_size(edit rng, max_deviation) * if rng.chance(0.9) { side } else { -side }
      })
      .sorted()
    else panic("there are two sides")

  Point(design, match rng.below(4) {
    0 => Limits.at_least(low)
    1 => Limits.at_most(high)
    else => Limits.between(low, high)
  })
}

fn Frames.symbol_of(self, lane: Lane, value: Int) -> Symbol {
  @symbols_of(List.filled(lane + 1, value))[lane]
}

test "a frame's symbols stand for the bins around the usual one, and lead back to them" (
  seed: u32,
) {
  var rng = random.new(seed)
  precision = if rng.chance(0.3) {
    Precision {}
  } else {
    Precision { middle: 1 + any_size(edit rng, 20_000), edge: 1 + any_size(edit rng, 20_000) }
  }

  points = List.filled_by(lane_count, _ => any_point(edit rng))
  var described = Block.of(points), frames = Frames()
  for lane in 0..lane_count {
    expect described.point(lane) == points[lane]
    ends = [-Int(described.below[lane]), Int(described.above[lane])].sorted()
    described.usual[lane] = i16(rng.between(ends[0], ends[1]))
    described.low_bits[lane] = i16(rng.below(8))
  }

  misfits = frames.lay_out(described, precision)
  expect misfits.count_ones() < 48
  for round in 0..60 {
    var symbols: [ReadSymbol; lane_count] = [0; lane_count], intervals = List<Interval>()
    for lane in 0..lane_count {
      count = 15 << Int(described.low_bits[lane])
      symbols[lane] = i16(if round < 2 { count - 1 - round } else { rng.below(count) })
    }

    missing = frames.add_intervals(symbols, edit intervals)
    for lane, point in points {
      if (misfits >> lane) & 1 == 1 { continue }
      (plain, symbol) = (Bins(point, precision), Int(symbols[lane]))
      side = if symbol % 2 == frames.pivots[lane] % 2 { 1 } else { -1 }
      number = plain.number_of(described.usual_value(lane)) + side * ((symbol + 1) / 2)
      bin = plain.interval(number) else panic("it's far from the ends of the range")
      expect point.limits.allows(bin.low) == ((missing >> lane) & 1 == 0)
      if point.limits.allows(bin.low) {
        expect intervals[lane] == bin
        expect frames.symbol_of(lane, bin.low) == symbol
          and frames.symbol_of(lane, bin.high) == symbol
      } else {
        expect frames.symbol_of(lane, bin.low) == no_symbol
      }
    }
  }
}

test "the second symbol is on the side that the usual value is nearer to" {
  // The middle bin of ±500 is from -20 to 11.
  (usual, second) = each((i16(-5), -21), (-4, 12))
  var described = Block.of([Point(0, Limits.between(-500, 500))]), frames = Frames()
  described.usual[0] = usual
  expect frames.lay_out(described, Precision {}) == 0
  expect frames.symbol_of(0, second) == 1
}

test "a far value isn't mistaken for one with the same low bits" {
  var frames = Frames()
  expect frames.lay_out(Block.of([Point(0, Limits.between(-500, 500))]), Precision {}) == 0
  far = each(1 << 16, -1 << 16, 1 << 32, -1 << 32, Int.max_value(), Int.min_value())
  expect frames.symbol_of(0, far) == no_symbol
}

test "a point that's set aside has no symbols and no bins" {
  point = each(
    Point(0, Limits.between(-7001, 5)),
    Point(block.max_design + 1, Limits.at_most(block.max_design + 5)),
    Point(0, Limits.between(limits.min_value, limits.max_value)),
  )
  var frames = Frames(), intervals = List<Interval>()
  expect frames.lay_out(Block.of([point]), Precision {}) == 0
  expect frames.symbol_of(0, point.design) == no_symbol
  expect frames.add_intervals([i16(each(0..4)); lane_count], edit intervals) == u64.max_value()
}
