// Stores a thousand parts of 5,000 points each, and checks the size and every measurement. It
// then checks some of the archive's batches, which are larger and have one-sided limits.

import partscan { Batch }
import /demo/supplier { Scans }
import /demo/suppliers { Suppliers }

fn main() -> u8 {
  scans = supplier.scans(point_count: 5000, part_count: 1000)
  bytes = partscan.encode(scans.points, scans.parts)
  bits = F64(8 * bytes.size) / F64(scans.points.size * scans.parts.size)
  var wrong = count_wrong(partscan.open(bytes), scans), source = Suppliers(2027)
  for _ in 0..20 {
    delivery = source.deliver()
    stored = partscan.encode(delivery.points, delivery.parts)
    wrong += count_wrong(partscan.open(stored), Scans {
      points: delivery.points,
      parts: delivery.parts,
    })
  }

  // README.md gives these two sizes.
  few_parts = scans.parts[..30]
  bits_of_few = F64(8 * partscan.encode(scans.points, few_parts).size) / F64(scans.points.size * 30)

  Console.print("{bits.to_fixed(3)} bits a measurement, or {bits_of_few.to_fixed(3)} for 30 parts")
  Console.print("{wrong} came back wrong")
  if wrong == 0 and bits < 3.0 and bits_of_few < 4.15 { 0 } else { 1 }
}

fn count_wrong(batch: Batch, scans: Scans) -> Int {
  limits = batch.limits()
  var wrong = 0
  for index, measurements in scans.parts {
    part = batch.part(index)
    report = part.check(limits)
    for at, measured in measurements {
      (interval, verdict) = (part.intervals[at], report.verdicts[at])
      is_right = if scans.points[at].limits.allows(measured) {
        verdict == :passed and interval.contains(measured)
      } else {
        verdict == :failed and interval.exact() == measured
      }

      wrong += Int(not is_right)
    }
  }

  wrong
}
