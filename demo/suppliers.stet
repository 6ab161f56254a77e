// Makes up many suppliers' batches, in micrometers. Unlike a panel's, their points have nothing in
// common with their neighbors. About one measurement in 10,000 fails.

import partscan { Limits, Point }
import random { Rng }

// `revised` is a tenth tighter than the points' own limits.
pub data Delivery { points: List<Point>, parts: List<List<Int>>, revised: List<Limits> }

// Drawing each measurement's noise would take far longer than storing it, so each part takes a run
// of `normals`, which are in 1,024ths of a standard deviation.
pub type Suppliers { rng: Rng, normals: List<i16> }

// Where a point really is, and its standard deviation from part to part.
data Process { mean: i32, noise: i32 }

const normal_count = 1 << 18
const measurements_per_dent = 20_000

pub fn Suppliers.new(seed: Int) -> Suppliers {
  var rng = random.new(seed)
  normals = List.filled_by(normal_count, _ => {
    i16((1024.0 * rng.normal()).round().to_int() else panic("a normal draw is finite"))
  })

  Suppliers { rng, normals }
}

// Returns 30 to 1,000 parts, and 300 on average, of 2,000 to 10,000 points.
pub fn Suppliers.deliver(edit self) -> Delivery {
  part_count = 30 + (971.0 * @rng.float().pow(2.59)).to_int_clamped(0, 970)
  var points = List<Point>(), revised = List<Limits>(), processes = List<Process>()
  for _ in 0..@rng.between(2000, 10_000) {
    (design, margin) = (@rng.between(-2_000_000, 2_000_000), @rng.between(100, 1000))
    sides = @rng.below(20)
    points.push(Point(design, limits_around(design, margin, sides)))
    revised.push(limits_around(design, margin - margin / 10, sides))

    offset = margin * @rng.between(-300, 300) / 1000
    noise = margin * @rng.between(30, 240) / 1000
    processes.push(Process { mean: i32(design + offset), noise: i32(noise) })
  }

  Delivery { points, revised, parts: List.filled_by(part_count, _ => @scan(processes)) }
}

fn limits_around(design: Int, margin: Int, sides: Int) -> Limits {
  match sides {
    0 => Limits.at_least(design - margin)
    1 => Limits.at_most(design + margin)
    else => Limits.between(design - margin, design + margin)
  }
}

fn Suppliers.scan(edit self, processes: [Process]) -> List<Int> {
  first = @rng.below(normal_count - processes.size)
  var part = List.filled_by(processes.size, at => {
    Int(processes[at].mean) + ((Int(processes[at].noise) * @normals[first + at] + 512) >> 10)
  })

  if edit part.get(@rng.below(measurements_per_dent)) is some(dented) {
    dented += @rng.between(1500, 5000) * if @rng.chance(0.5) { 1 } else { -1 }
  }

  part
}
