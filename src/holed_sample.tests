import random
import ./limits { Limits }

fn points_at_7(count: Size) -> List<Point> {
  List.filled(count, Point(7, Limits.between(-500, 500)))
}

// The sample of a batch of those points.
fn sample_of(parts: [List<Int?>], point_count: Size) -> Sampled {
  Sampled(points_at_7(point_count), 0, Pool(parts))
}

fn Sampled.column(self, lane: Lane) -> List<Int> { @rows.map(row => Int(row[lane])) }

test "with nothing missed, it's the sample of a complete batch" (part_count: u8) {
  parts = List<List<Int?>>.filled_by(part_count, index => [index])
  expect sample_of(parts, 1).column(0) == sampling.balanced(part_count, sample_size)
}

test "a point with a hole in the sample gets as many different real readings as it can" (
  seed: u32,
  part_count: u8,
) {
  var rng = random.new(seed)
  point_count = each(rng.between(1, lane_count), lane_count)
  chances = List.filled_by(point_count, _ => 1.2 * rng.float() - 0.1)
  parts = List.filled_by(part_count, index => {
    List<Int?>.filled_by(chances.size, at => if rng.float() < chances[at] { index } else { none })
  })

  sampled = sample_of(parts, chances.size)
  for at in 0..chances.size {
    real = parts.filter_map(part => part[at])
    if sampling.balanced(part_count, sample_size).all(index => real.has(index)) {
      expect sampled.column(at) == sampling.balanced(part_count, sample_size)
      continue
    }

    expect sampled.column(at).all(value => real.has(value) or real.is_empty() and value == 7)

    // In a whole block, the chosen parts may be all that's looked at, if enough measured the point.
    chosen = sampling.balanced(part_count, sample_size).filter(index => real.has(index))
    if chances.size == lane_count
        and chosen.size >= enough_readings
        and sampled.shares[at] == F64(chosen.size) / F64(sample_size) {
      expect Set.of(sampled.column(at)).size >= Set.of(chosen).size
      continue
    }

    expect sampled.shares[at] == F64(real.size) / F64(part_count)

    // A part that's between two stretches can be chosen for both.
    different = Set.of(sampling.balanced(part_count, sample_size)).size
    expect Set.of(sampled.column(at)).size >= min(real.size, different)
  }
}

test "holes leave the sample about even between cavities" {
  var rng = random.new(1)
  cavities = each(2, 3)
  parts = List.filled_by(each(200, 301, 1000), index => {
    List<Int?>.filled_by(lane_count, _ => if rng.chance(0.2) { none } else { index % cavities })
  })

  // Filling them from parts at random would be 2 off on average.
  sampled = sample_of(parts, lane_count)
  even = sampling.balanced(parts.size, sample_size).count(index => index % cavities == 0)
  errors =
    List.filled_by(lane_count, at => (sampled.column(at).count(turn => turn == 0) - even).abs())
  expect errors.sum() < lane_count
}
