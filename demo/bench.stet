// Times the package on a made-up batch. Its arguments are the numbers of points and of parts.

import partscan
import ./supplier

fn main() -> u8 {
  counts = Env.args().map(argument => argument.to_int())
  [some(point_count), some(part_count)] = counts else return usage()
  if point_count < 1 or part_count < 1 { return usage() }
  scans = supplier.scans(point_count, part_count)

  var start = Clock.monotonic()
  bytes = partscan.encode(scans.points, scans.parts)
  Console.print("encode: {Clock.monotonic() - start}")
  bits = F64(8 * bytes.size) / F64(point_count * part_count)
  Console.print(
    "size:   {bytes.size.with_commas()} bytes, or {bits.to_fixed(3)} bits a measurement"
  )

  start = Clock.monotonic()
  batch = partscan.open(bytes)
  Console.print("open:   {Clock.monotonic() - start}")

  limits = batch.limits()
  var failed = 0
  start = Clock.monotonic()
  for index in 0..part_count {
    failed += Int(batch.part(index).check(limits).overall() == :failed)
  }

  Console.print("read and check one part: {(Clock.monotonic() - start) / part_count}")
  Console.print("{failed} of {part_count} parts fail")
  0
}

fn usage() -> u8 {
  Log.line("usage: bench POINTS PARTS")
  2
}
