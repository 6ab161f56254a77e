// Compares a made-up batch with copies that have holes, in size and in the best of several times.
// Its arguments are the numbers of points and of parts.

import partscan
import ./supplier { Misses }

const tries = 30

fn main() -> u8 {
  counts = Env.args().map(argument => argument.to_int())
  [some(point_count), some(part_count)] = counts else return usage()
  if point_count < 1 or part_count < 1 { return usage() }
  scans = supplier.scans(point_count, part_count)

  for misses in Misses.all {
    parts = supplier.with_misses(scans.parts, misses)
    var complete = Best {}, holed = Best {}
    for _ in 0..tries {
      complete.time(() => partscan.encode(scans.points, scans.parts))
      holed.time(() => partscan.encode_with_holes(scans.points, parts))
    }

    bits = F64(8 * (holed.size - complete.size)) / F64(point_count * part_count)
    Console.print(
      "missing {misses}: {bits.to_fixed(3)} more bits a point, and {holed.failed} parts fail"
    )
    Console.print("  encode:         {compare(holed.writing, complete.writing)}")
    Console.print("  read and check: {compare(holed.reading, complete.reading)}")
  }

  0
}

type Best { writing: Duration = 1h, reading: Duration = 1h, size: Size = 0, failed: Int = 0 }

fn Best.time(edit self, encode: fn() -> List<u8> fails partscan.BadPart) {
  var start = Clock.monotonic()
  bytes = encode()
  @writing = min(@writing, Clock.monotonic() - start)

  batch = partscan.open(bytes)
  limits = batch.limits()
  (@size, @failed, start) = (bytes.size, 0, Clock.monotonic())
  for index in 0..batch.part_count() {
    @failed += Int(batch.part(index).check(limits).overall() == :failed)
  }

  @reading = min(@reading, Clock.monotonic() - start)
}

fn compare(holed: Duration, complete: Duration) -> Text {
  "{holed}, or {(holed.float_seconds() / complete.float_seconds()).to_fixed(2)} times {complete}"
}

fn usage() -> u8 {
  Log.line("usage: holes POINTS PARTS")
  2
}
