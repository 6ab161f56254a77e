// Stores 300 parts of 3,000 points in sixty batches, joins those one at a time, and compares the
// size and every interval with those of the same parts stored at once.

import partscan
import random
import /tests/support/made_up { noise, points_of_500 }

fn main() -> u8 {
  var rng = random.new(8)
  points = points_of_500(3000)
  parts = List.filled_by(300, _ => points.map(_ => noise(80, edit rng)))
  var joined = partscan.encode(points, parts[..5])
  for five in parts[5..].chunks(5) {
    joined = partscan.join(joined, partscan.encode(points, five))
  }

  at_once = partscan.encode(points, parts)
  (ours, theirs) = (partscan.open(joined), partscan.open(at_once))
  var wrong = 0
  for index in 0..parts.size {
    wrong += Int(ours.part(index).intervals != theirs.part(index).intervals)
  }

  Console.print("{joined.size} bytes against {at_once.size}, and {wrong} parts came back wrong")
  is_compact = 100 * joined.size <= 105 * at_once.size
  if is_compact and wrong == 0 and ours.part_count() == parts.size { 0 } else { 1 }
}
