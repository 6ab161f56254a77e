// Stores a thousand parts of 5,000 points each, whole and with holes, and compares the sizes and
// every interval.

import partscan { Limits, Point }
import random
import /demo/supplier { Misses }

fn main() -> u8 {
  var rng = random.new(8), is_right = true
  points = List.filled(5000, Point(0, Limits.between(-500, 500)))
  parts = List.filled_by(1000, _ => {
    points.map(_ => (80.0 * rng.normal()).round().to_int() else panic("a normal draw is finite"))
  })

  complete = partscan.encode(points, parts)
  for misses in Misses.all {
    holed_parts = supplier.with_misses(parts, misses)
    holed = partscan.encode_with_holes(points, holed_parts)
    (extra, wrong) = (holed.size - complete.size, count_wrong(holed, holed_parts, complete))
    Console.print("missing {misses}: {extra} more bytes, and {wrong} came back wrong")
    is_right =
      is_right and extra <= 125_000 and wrong == 0 and (misses != :nothing or holed == complete)
  }

  if is_right { 0 } else { 1 }
}

fn count_wrong(holed: [u8], parts: [List<Int?>], complete: [u8]) -> Int {
  (ours, theirs) = (partscan.open(holed), partscan.open(complete))
  var wrong = 0
  for index, readings in parts {
    (found, expected) = (ours.part(index).intervals, theirs.part(index).intervals)
    for at, reading in readings {
      wrong += Int(
        if reading is none { not found[at].is_missed() } else { found[at] != expected[at] }
      )
    }
  }

  wrong
}
