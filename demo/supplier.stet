// Makes up a supplier's scans of a door panel, in micrometers. They're the same on every run.

import partscan { Limits, Point }
import random

pub data Scans { points: List<Point>, parts: List<List<Int>> }

// Where the press really puts a point, and its standard deviation from part to part.
data Process { mean: F64, noise: F64 }

// Neighboring points share a tolerance: holes are tight, flanges less so, and open surfaces loose.
const margins = [200, 500, 500, 1000]
const points_per_feature = 50

pub fn scans(point_count: Size, part_count: Size) -> Scans {
  var rng = random.new(2027), points = List<Point>(), processes = List<Process>()
  for at in 0..point_count {
    design = rounded(800_000.0 + 90_000.0 * (F64(at) / 300.0).sin())
    margin = margins[at / points_per_feature % margins.size]
    points.push(Point(design, Limits.between(design - margin, design + margin)))

    springback = 0.3 * F64(margin) * (F64(at) / 70.0).sin()
    noise = F64(margin) * (0.03 + 0.19 * rng.float())
    processes.push(Process { mean: F64(design) + springback, noise })
  }

  parts = List.filled_by(part_count, _ => {
    processes.map(process => rounded(process.mean + process.noise * rng.normal()))
  })

  Scans { points, parts }
}

fn rounded(length: F64) -> Int {
  length.round().to_int() else panic("a panel is about a meter wide")
}

// Glare misses 1% of the readings, here and there. A clamp hides a run of a fifth of the points,
// which starts anywhere if it's loose, and is the same in every part if it's fixed.
pub type Misses = nothing | glare | loose_clamp | fixed_clamp

pub fn with_misses(parts: [List<Int>], misses: Misses) -> List<List<Int?>> {
  var rng = random.new(1)
  parts.map(part => {
    run = part.size / 5
    start = if misses == :loose_clamp { rng.below(part.size - run + 1) } else { run }
    List<Int?>.filled_by(part.size, at => {
      is_missed = match misses {
        :nothing => false
        :glare => rng.chance(0.01)
        :loose_clamp | :fixed_clamp => start <= at < start + run
      }

      if is_missed { none } else { part[at] }
    })
  })
}
