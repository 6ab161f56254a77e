// Made-up points and parts, for the tests and for the scripts in test/.

import partscan { Limits, Point }
import random { Rng }
import /demo/supplier { Scans }

// The largest value.
pub const most = 1_000_000_000_000_000_000

// Points with design value 0 and limits of ±500.
pub fn points_of_500(count: Size) -> List<Point> {
  List.filled(count, Point(0, Limits.between(-500, 500)))
}

// Normal noise with this standard deviation, rounded to a whole number.
pub fn noise(deviation: Int, edit rng: Rng) -> Int {
  (F64(deviation) * rng.normal()).round().to_int() else panic("a normal draw is finite")
}

pub fn no_limits() -> Limits { Limits.between(-most, most) }

pub fn bracket() -> List<Point> {
  [
    Point(12_000, Limits.between(11_500, 12_500)),
    Point(0, Limits.at_most(300)),
    Point(2000, Limits.at_least(1800)),
  ]
}

pub const brackets: List<List<Int>> = [[12_040, 110, 2010], [12_500, 301, 1800], [11_499, 90, 1990]]

// Most of its points are ordinary, so that format 2 takes it, and the rest try each way out of it.
pub fn mixed_scans(point_count: Size, part_count: Size, edit rng: Rng) -> Scans {
  var points = List<Point>(), parts = List.filled(part_count, List<Int>())
  for at in 0..point_count {
    oddity = if at % 50 == 7 { rng.below(6) } else { -1 }
    design = rng.between(-1000, 1000) << rng.below(if oddity == 0 { 49 } else { 20 })
    margin = if oddity == 1 { rng.below(1 << rng.below(30)) } else { rng.between(20, 400) }
    (low, high) = (design - margin, design + margin + rng.below(10))
    allowed = if oddity == 2 {
      Limits.between(-most, most)
    } else {
      [Limits.between(low, high), Limits.at_least(low), Limits.at_most(high)][rng.below(3)]
    }

    points.push(Point(design, allowed))
    mean = design + if oddity == 3 { rng.between(-20, 20) * margin } else { 0 }
    for edit part in parts {
      part.push(match oddity {
        4 => [low, high][rng.below(2)] + rng.between(-1, 1)
        5 if rng.chance(0.2) => [-most, most, low - 65_536][rng.below(3)]
        else => mean + rng.between(-margin, margin)
      })
    }
  }

  Scans { points, parts }
}

// Each point is plain, coarsely read, split between cavities, drifting, steady, often dented or
// very wide. A batch mixes up to two of those.
pub fn awkward_scans(edit rng: Rng) -> Scans {
  (part_count, cavities, step) =
    (1 + rng.below(1 << rng.between(1, 8)), rng.between(2, 4), rng.between(20, 200))
  (habits, second_share) = ([rng.below(7), rng.below(7)], rng.float())
  var points = List<Point>(), parts = List.filled(part_count, List<Int>())
  for at in 0..rng.between(64, 300) {
    habit = habits[Int(rng.chance(second_share))]
    (design, margin) = (700 * at, if habit == 6 { 50_000 } else { 500 })
    points.push(Point(design, Limits.between(design - margin, design + margin)))
    offsets = List.filled_by(cavities, _ => noise(100, edit rng))
    for index, edit part in parts {
      part.push(
        design + match habit {
          1 => noise(80, edit rng).floor_div(step) * step
          2 => offsets[index % cavities] + noise(20, edit rng)
          3 => 2 * offsets[0] * index / part_count + noise(20, edit rng)
          4 => offsets[0]
          5 if rng.chance(0.03) => 900
          else => noise(margin / 6, edit rng)
        }
      )
    }
  }

  Scans { points, parts }
}

// Misses a few readings, a run of each part, some whole parts or some whole points.
pub fn with_random_holes(scans: Scans, edit rng: Rng) -> List<List<Int?>> {
  [glare, whole_part, whole_point] =
    List.filled_by(3, _ => [0.0, 0.02, 0.3][rng.below(3)]) else panic("there are three chances")
  are_hidden = scans.points.map(_ => rng.chance(whole_point))
  scans.parts.map(part => {
    (is_lost, start, run) = (rng.chance(whole_part), rng.below(part.size + 1), rng.below(300) - 150)
    List<Int?>.filled_by(part.size, at => {
      is_missed = is_lost or are_hidden[at] or start <= at < start + run or rng.chance(glare)
      if is_missed { none } else { part[at] }
    })
  })
}

// Only the parts that `is_measured` picks have the first `slow_points` points.
pub fn with_slow_points(
  parts: [List<Int>],
  slow_points: Size,
  is_measured: fn(Size) -> Bool,
) -> List<List<Int?>> {
  List.filled_by(parts.size, index => {
    missed = if is_measured(index) { 0 } else { slow_points }
    List<Int?>.filled_by(parts[index].size, at => if at < missed { none } else { parts[index][at] })
  })
}
