// Stores a thousand parts of 5,000 points each, whole and with holes, and compares the sizes and
// every interval.

import partscan
import random
import /demo/supplier { Misses }
import /tests/support/comparison { Comparison }
import /tests/support/made_up { noise, points_of_500 }

fn main() -> u8 {
  var rng = random.new(8), is_right = true
  points = points_of_500(5000)
  parts = List.filled_by(1000, _ => points.map(_ => noise(80, edit rng)))
  complete = partscan.encode(points, parts)
  for misses in Misses.all {
    found = Comparison.of(points, supplier.with_misses(parts, misses), complete)
    Console.print("missing {misses}: {found}")
    is_right =
      is_right and found.keeps_promises() and (misses != :nothing or found.holed == complete)
  }

  if is_right { 0 } else { 1 }
}
