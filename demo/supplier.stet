// Makes up a supplier's scans of a door panel, in micrometers. They're the same on every run.

import partscan { Limits, Point }
import random

pub data Scans { points: List<Point>, parts: List<List<Int>> }

// Where the press really puts a point, and its standard deviation from part to part.
data Process { mean: F64, noise: F64 }

// Neighboring points share a tolerance: holes are tight, flanges less so, and open surfaces loose.
const margins = [200, 500, 500, 1000]
const points_per_feature = 50

pub fn scans(point_count: Size, part_count: Size) -> Scans {
  var rng = random.new(2027), points = List<Point>(), processes = List<Process>()
  for at in 0..point_count {
    design = rounded(800_000.0 + 90_000.0 * (F64(at) / 300.0).sin())
    margin = margins[at / points_per_feature % margins.size]
    points.push(Point(design, Limits.between(design - margin, design + margin)))

    springback = 0.3 * F64(margin) * (F64(at) / 70.0).sin()
    noise = F64(margin) * (0.03 + 0.19 * rng.float())
    processes.push(Process { mean: F64(design) + springback, noise })
  }

  parts = List.filled_by(part_count, _ => {
    processes.map(process => rounded(process.mean + process.noise * rng.normal()))
  })

  Scans { points, parts }
}

fn rounded(length: F64) -> Int {
  length.round().to_int() else panic("a panel is about a meter wide")
}
