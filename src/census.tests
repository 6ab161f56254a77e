import random
import ./limits { Limits }

test "a census finds each middle half that's in reach, as sorting would" (
  seed: u32,
  part_count: u8,
) {
  var rng = random.new(seed)
  points = List.filled_by(rng.between(1, lane_count), _ => {
    Point(rng.between(-1000, 1000) << rng.below(49), Limits.between(-500, 500))
  })

  habits = points.map(_ => {
    (1.2 * rng.float() - 0.1, reach * rng.between(-2, 2) / 2, rng.below(1 << rng.below(18)))
  })

  parts = List.filled_by(part_count, _ => {
    List<Int?>.filled_by(points.size, at => {
      (chance, offset, noise) = habits[at]
      if rng.float() < chance {
        none
      } else {
        points[at].design + offset + rng.between(-noise, noise)
      }
    })
  })

  found = Census.of_parts(points, 0, parts)
  (counts, middles) = (found.counts(), found.middles())
  for at, point in points {
    real = parts.filter_map(part => Value.of(try part[at]))
    expect counts[at] == real.size
    expect found.missed.map(lanes => (lanes >> at) & 1 == 1) == parts.map(part => part[at] is none)
    if Middle.of(real) is some(middle)
        and point.design - reach < middle.low
        and middle.high < point.design + reach {
      expect middles[at] == middle
    } else {
      expect middles[at] is none
    }
  }
}

test "a census of more parts than 16 bits can count is exact" {
  parts = List<List<Int?>>.filled_by(100_000, index => [32_000 + index % 4 * 100])
  found = Census.of_parts([Point(0, Limits.between(-500, 500))], 0, parts)
  expect found.counts()[0] == 100_000
  expect found.middles()[0] == Middle { low: 32_100, mean: 32_150, high: 32_200 }
}
