// Stores batches of 5,000 points in which only some parts measure the first points, and compares
// each with the complete batch.

import partscan
import random
import /tests/support/comparison { Comparison }
import /tests/support/made_up { points_of_500, with_slow_points }

const point_count = 5000

// Parts that aren't among those `measuring` miss the first `slow_points` points. The `faulty` ones
// read `fault` higher at the first `faulty_points`.
data Case {
  part_count: Size,
  noise: Int,
  measuring: List<Int>,
  slow_points: Size,
  faulty: List<Int>,
  faulty_points: Size,
  fault: Int,
}

fn from_cavities(noise: Int) -> Case {
  Case {
    part_count: 900,
    noise,
    measuring: List.filled_by(300, i => 3 * i),
    slow_points: 1500,
    faulty: List.filled_by(180, i => 5 * i),
    faulty_points: 1500,
    fault: 300,
  }
}

fn with_failing_part(complete_parts: Size, faulty_points: Size) -> Case {
  Case {
    part_count: 300,
    noise: 80,
    measuring: List.filled_by(complete_parts, i => i),
    slow_points: 1000,
    faulty: [0],
    faulty_points,
    fault: 700,
  }
}

fn main() -> u8 {
  cases = [
    from_cavities(30),
    from_cavities(20),
    with_failing_part(5, 1000),
    with_failing_part(1, 200),
  ]
  if cases.count(case => not case.keeps_promises()) == 0 { 0 } else { 1 }
}

fn Case.keeps_promises(self) -> Bool {
  var rng = random.new(8)
  points = points_of_500(point_count)
  parts = List.filled_by(@part_count, index => {
    faulty_points = if @faulty.has(index) { @faulty_points } else { 0 }
    List.filled_by(point_count, at => {
      made_up.noise(@noise, edit rng) + if at < faulty_points { @fault } else { 0 }
    })
  })

  holed_parts = with_slow_points(parts, @slow_points, index => @measuring.has(index))
  found = Comparison.of(points, holed_parts, partscan.encode(points, parts))
  Console.print("{found}")
  found.holed[3] == 6 and found.keeps_promises()
}
