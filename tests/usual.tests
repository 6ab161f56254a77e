// Usual deviations of points that only some parts measured.

import partscan { Limits, Point, encode, encode_with_holes, join, open }

// A batch of one point.
fn stored(readings: [Int?]) -> List<u8> {
  parts = List<List<Int?>>.filled_by(readings.size, index => [readings[index]])
  encode_with_holes([Point(0, Limits.between(-500, 500))], parts)
}

fn usual_in(bytes: [u8]) -> Int { open(bytes).usual_deviations()[0] }

test "parts that all missed a point add nothing to its usual deviation" {
  missed = List<Int?>.filled(1000, none)
  measured = List<Int?>.filled_by(1000, index => if index < 100 { 700 } else { 0 })
  (first, second) = each((missed, measured), (measured, missed))
  expect usual_in(stored(first + second)) == 0
  expect usual_in(join(stored(first), stored(second))) == 0
}

test "a drifting point that was added partway is usually at the middle of its drift" {
  (part_count, added) = each((1000, 200), (10_000, 5000))
  readings = List<Int?>.filled_by(part_count, index => {
    if index < added { none } else { 800 * (index - added) / (part_count - added) - 400 }
  })

  expect usual_in(stored(readings)).abs() <= 32
}

test "one cavity in five isn't what's usual, if every third part is measured" {
  faulty = each(0..5)
  readings = List<Int?>.filled_by(3000, index => {
    if index % 3 != 0 { none } else if index % 5 == faulty { 400 } else { 0 }
  })

  expect usual_in(stored(readings)) == 0
}

test "one cavity in three has its share, if every second part is measured" {
  readings = List<Int?>.filled_by(300, index => {
    if index % 2 != 0 { none } else if index % 3 == 0 { 400 } else { 0 }
  })

  expect (usual_in(stored(readings)) - 68).abs() <= 32
}
