// Stores batches of 5,000 points in which only some parts measure the first points, and compares
// each with the complete batch.

import partscan { Limits, Point }
import random

const point_count = 5000

// Parts that aren't among those `measuring` miss the first `slow_points` points. The `faulty` ones
// read `fault` higher at the first `faulty_points`.
data Case {
  part_count: Size,
  noise: F64,
  measuring: List<Int>,
  slow_points: Size,
  faulty: List<Int>,
  faulty_points: Size,
  fault: Int,
}

fn from_cavities(noise: F64) -> Case {
  Case {
    part_count: 900,
    noise,
    measuring: List.filled_by(300, i => 3 * i),
    slow_points: 1500,
    faulty: List.filled_by(180, i => 5 * i),
    faulty_points: 1500,
    fault: 300,
  }
}

fn with_failing_part(complete_parts: Size, faulty_points: Size) -> Case {
  Case {
    part_count: 300,
    noise: 80.0,
    measuring: List.filled_by(complete_parts, i => i),
    slow_points: 1000,
    faulty: [0],
    faulty_points,
    fault: 700,
  }
}

fn main() -> u8 {
  cases = [
    from_cavities(30.0),
    from_cavities(20.0),
    with_failing_part(5, 1000),
    with_failing_part(1, 200),
  ]
  if cases.count(case => not case.keeps_promises()) == 0 { 0 } else { 1 }
}

fn Case.keeps_promises(self) -> Bool {
  var rng = random.new(8)
  points = List.filled(point_count, Point(0, Limits.between(-500, 500)))
  parts = List.filled_by(@part_count, index => {
    faulty_points = if @faulty.has(index) { @faulty_points } else { 0 }
    List.filled_by(point_count, at => {
      noise = (@noise * rng.normal()).round().to_int() else panic("a normal draw is finite")
      noise + if at < faulty_points { @fault } else { 0 }
    })
  })

  missed =
    List.filled_by(@part_count, index => if @measuring.has(index) { 0 } else { @slow_points })
  complete = partscan.encode(points, parts)
  holed = partscan.encode_with_holes(points, List.filled_by(@part_count, index => {
    List<Int?>.filled_by(point_count, at => if at < missed[index] {
      none
    } else {
      parts[index][at]
    })
  }))

  (ours, theirs) = (partscan.open(holed), partscan.open(complete))
  var wrong = 0
  for index, count in missed {
    (found, expected) = (ours.part(index).intervals, theirs.part(index).intervals)
    wrong += Int(
      found[count..] != expected[count..] or found[..count].any(hole => not hole.is_missed())
    )
  }

  extra = holed.size - complete.size
  Console.print("version {holed[3]}, {extra} more bytes, and {wrong} parts came back wrong")
  holed[3] == 6 and 5 * 8 * extra <= point_count * @part_count and wrong == 0
}
