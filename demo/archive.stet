// Times the package on an archive of suppliers' batches, taken one after another. Each is encoded,
// opened to check every part against revised limits, and then opened 20 more times for one part.
// The optional argument is the number of batches. Making up the scans isn't timed.

import partscan { Limits, Verdict }
import random { Rng }
import ./suppliers { Delivery, Suppliers }

const lookups_per_batch = 20

type Totals {
  encoding: Duration = 0s,
  reading: Duration = 0s,
  looking_up: Duration = 0s,
  measurements: Int = 0,
  bytes: Int = 0,
  verdicts: [Int; 4] = [0; 4],
}

fn main() -> u8 {
  batch_count = match Env.args().map(argument => argument.to_int()) {
    [] => 500
    [some(count)] if count > 0 => count
    else => return usage()
  }

  var source = Suppliers(2027), rng = random.new(1), totals = Totals {}
  for _ in 0..batch_count { totals.add(source.deliver(), edit rng) }
  totals.print()
  0
}

fn Totals.add(edit self, delivery: Delivery, edit rng: Rng) {
  start = Clock.monotonic()
  bytes = partscan.encode(delivery.points, delivery.parts)
  encoded = Clock.monotonic()

  batch = partscan.open(bytes)
  for index in 0..batch.part_count() { @count(batch.part(index), delivery.revised) }
  all_read = Clock.monotonic()

  for _ in 0..lookups_per_batch {
    @count(partscan.open(bytes).part(rng.below(delivery.parts.size)), delivery.revised)
  }

  @looking_up += Clock.monotonic() - all_read
  @reading += all_read - encoded
  @encoding += encoded - start
  @measurements += delivery.points.size * delivery.parts.size
  @bytes += bytes.size
}

fn Totals.count(edit self, part: partscan.Part, revised: [Limits]) {
  @verdicts[Int(part.check(revised).overall())] += 1
}

fn Totals.print(self) {
  Console.print("encode:         {@encoding.ms()} ms")
  Console.print("read all parts: {@reading.ms()} ms")
  Console.print("read one part:  {@looking_up.ms()} ms")
  Console.print("total:          {(@encoding + @reading + @looking_up).ms()} ms")

  bits = F64(8 * @bytes) / F64(@measurements)
  Console.print("{@measurements.with_commas()} measurements, at {bits.to_fixed(3)} bits each")
  Console.print(Verdict.all.map(verdict => "{@verdicts[Int(verdict)]} {verdict}").join(", "))
}

fn usage() -> u8 {
  Log.line("usage: archive [BATCHES]")
  2
}
