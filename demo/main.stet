// Stores a batch of door panels, reads one back, and then checks them all against tighter limits.

import partscan { Batch, Limits }
import ./supplier

fn main() {
  scans = supplier.scans(point_count: 4000, part_count: 200)
  bytes = partscan.encode(scans.points, scans.parts)
  count = scans.points.size * scans.parts.size
  Console.print("Stored {count.with_commas()} measurements in {bytes.size.with_commas()} bytes.")

  batch = partscan.open(bytes)
  first = batch.part(0).intervals[0]
  Console.print("The first was {scans.parts[0][0]}, and reads back as {first.low} to {first.high}.")
  Console.print("As drawn: {tally(batch, batch.limits())}")
  show_first_failure(batch)

  // An engineer takes 200 micrometers off each side of one flange's tolerance.
  var revised = batch.limits()
  for edit limits in revised[50..100] {
    limits = Limits.between(limits.low + 200, limits.high - 200)
  }

  Console.print("With a tighter flange: {tally(batch, revised)}")
}

fn tally(batch: Batch, limits: [Limits]) -> Text {
  var passed = 0, failed = 0, undecided = 0
  for index in 0..batch.part_count() {
    match batch.part(index).check(limits).overall() {
      :passed => passed += 1
      :failed => failed += 1
      :undecided => undecided += 1
      :missed => panic("these scans have every reading")
    }
  }

  "{passed} parts pass, {failed} fail, and {undecided} can't be decided."
}

fn show_first_failure(batch: Batch) {
  limits = batch.limits()
  for index in 0..batch.part_count() {
    part = batch.part(index)
    at = part.check(limits).points_with(:failed).first() else continue
    measured = part.intervals[at].exact() else panic("a failing measurement is stored exactly")
    Console.print(
      "Part {index} fails at point {at}: {measured} is outside {limits[at].low} to {limits[at].high}."
    )
    return
  }
}
