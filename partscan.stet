// Stores measured parts compactly, with rounding that never changes a pass or a fail.
//
// These are the calls that a user makes, apart from `join`, which is in src/join.stet. The bytes of
// a batch are described in src/container.stet.

pub module

must only panic explicitly

part src/batch_proofs
part src/hole_promises
part src/join
part src/join_promises
part src/join_proofs
part src/promises

import crc
import ./src/bins { Bins }
import ./src/catalog { Catalog }
import ./src/choice
import ./src/container {
  Scan, Written, checksum_size, fingerprint_size, has_header, has_part, header_end, header_start,
  holds, magic, row_checksum, row_start, scan_of,
}
import ./src/folding { Folded }
import ./src/limits { can_store }
import ./src/model { Column }
import ./src/reader { Format, Plan, Reader }
import ./src/readings { Readings }
import ./src/refusal
import ./src/verdicts

pub type Value = limits.Value
pub type Distance = limits.Distance
pub type Limits = limits.Limits
pub type Point = limits.Point
pub type BadPoint = limits.BadPoint
pub type Interval = limits.Interval
pub type Verdict = limits.Verdict
pub type Precision = bins.Precision
pub type Divisions = bins.Divisions
pub type BadPart = refusal.BadPart
pub type BadPartReason = refusal.BadPartReason
pub type CountMismatch = refusal.CountMismatch

pub type ReadError =
  | not_a_batch
  | unknown_version(u8)
  | truncated
  | trailing_bytes
  | damaged_header
  | damaged_part(Size)
  | no_such_part(Int)

pub ReadError is Shown {
  fn text(self) -> Text {
    match self {
      :not_a_batch => "this isn't a batch of part scans"
      :unknown_version(found) => "the batch has version {found}, and only 1 to 6 are known"
      :truncated => "the batch is shorter than its header says"
      :trailing_bytes => "there's more data after the batch's last part"
      :damaged_header => "the batch's header is damaged"
      :damaged_part(index) => "part {index} is damaged"
      :no_such_part(index) => "the batch has no part {index}"
    }
  }
}

// Returns a batch that holds the parts. Each part lists its measurements in the order of `points`.
pub fn encode(points: [Point], parts: [List<Int>], precision: Precision = Precision {}) -> List<u8>
    fails BadPart {
  // src/promises.stet says what follows from this.
  claim if succeeds { holds(result, Readings.of(points, parts), precision) }

  // It only refuses a batch by naming the first part that can't be stored, and why.
  claim if fails BadPart { part, reason } { is_first_bad(parts, part, points.size, reason) }

  choice.encode(Readings.of(points, parts), precision)
}

// Like `encode`, but a reading that was missed is none. If none was, the bytes are the same.
pub fn encode_with_holes(
  points: [Point],
  parts: [List<Int?>],
  precision: Precision = Precision {},
) -> List<u8> fails BadPart {
  claim if succeeds { holds(result, Readings.with_holes(points, parts), precision) }

  claim if fails BadPart { part, reason } {
    is_first_bad_with_holes(parts, part, points.size, reason)
  }

  choice.encode(Readings.with_holes(points, parts), precision)
}

// An opened batch, which borrows its bytes.
pub type Batch { reader: Reader, catalog: Catalog, header_checksum: u32, parts: List<StoredPart> }
  claim @catalog.sizes.size == @parts.size
  claim every at in @catalog.mentions { at < @reader.points().size }

data StoredPart { row: [u8], checksum: u32 }

// Reads and checks the header. No part is decoded or checked until it's asked for.
pub fn open(bytes: [u8]) -> Batch fails ReadError {
  claim never panics
  claim terminates
  claim if succeeds {
    has_header(bytes) and result.header_checksum == bytes.load_le32(header_end(bytes))
  }

  claim every written: Written {
    if written.heads(bytes) {
      if bytes.size == written.size_from(bytes) {
        succeeds and result.is_opened_from(bytes, written)
      } else {
        fails
      }
    }
  }

  if not bytes.starts_with(magic) { fail :not_a_batch }
  if bytes.size < header_start + checksum_size { fail :truncated }
  format = Format.all.first_where(known => known.has_version(bytes[3]))
    else fail :unknown_version(bytes[3])

  header_size = bytes.load_le64(4)
  if header_size > bytes.size - header_start - checksum_size { fail :truncated }
  end = header_start + Int(header_size)
  header_checksum = bytes.load_le32(end)
  if crc.crc32c(0, bytes[..end]) != header_checksum { fail :damaged_header }

  start = header_start + if bytes[3] == format.old_version { 0 } else { fingerprint_size }
  if end < start { fail :damaged_header }
  (parsed, row_sizes, catalog) =
    container.parse_header(format, bytes[3], bytes[start..end]) else fail :damaged_header

  Batch {
    parts: split_parts(bytes[end + checksum_size..], row_sizes),
    header_checksum,
    reader: parsed,
    catalog,
  }
}

fn split_parts(bytes: [u8], row_sizes: [Size]) -> List<StoredPart> fails ReadError {
  from bytes

  claim succeeds == (bytes.size == row_start(row_sizes, row_sizes.size))
  claim if succeeds {
    result.size == row_sizes.size and are_split(result, bytes, row_sizes)
  }

  var parts = List<StoredPart>(), rest = bytes
  parts.reserve_exact(row_sizes.size)
  for size in row_sizes {
    if rest.size < size + checksum_size { fail :truncated }
    parts.push(StoredPart { row: rest[..size], checksum: rest.load_le32(size) })
    rest = rest[size + checksum_size..]
  }

  if not rest.is_empty() { fail :trailing_bytes }
  parts
}

pub fn Batch.part_count(self) -> Size { @parts.size }

pub fn Batch.points(self) -> List<Point> {
  claim never panics
  claim result == @reader.points()

  @reader.map_columns(column => column.point)
}

// The limits that the batch was stored with. Change some, and give the list to `Part.check`.
pub fn Batch.limits(self) -> List<Limits> {
  claim never panics
  claim result == @reader.points().map(point => point.limits)

  @reader.limits()
}

// How far each point usually is from its design value. It estimates the trimmed mean of its
// real readings, and is 0 if there are none.
pub fn Batch.usual_deviations(self) -> List<Int> {
  claim never panics

  var deviations = @reader.map_columns(column => column.usual - column.point.design)
  for replacement in @catalog.replacements() {
    Column { point, usual: stored, .. } = @reader.column(replacement.at)
    deviations[replacement.at] = match replacement.reason {
      :never_measured => 0
      :folded(mentions) => {
        // Only a forged fold can't be undone.
        usual = Folded { stored, mentions }.unfold(point) else point.design
        usual - point.design
      }
    }
  }

  deviations
}

// A decoded part. Each point has an interval that contains what was measured, or else one that
// `is_missed()`.
pub type Part { pub readonly intervals: List<Interval> }

// Decodes one part, and touches the bytes of no other.
pub fn Batch.part(self, index: Int) -> Part fails ReadError {
  claim never panics
  claim terminates
  claim if succeeds {
    @is_intact(index) and result.intervals.size == @reader.points().size
  }

  claim if not (0 <= index < @part_count()) {
    fails :no_such_part(named) and named == index
  } else {
    succeeds or fails :damaged_part(named) and named == index
  }

  claim every plan: Plan {
    every scan: Scan {
      if plan.is_sound()
          and @reader.follows(plan)
          and @is_intact(index)
          and scan.is_in(plan, @parts[index].row, @catalog.sizes[index]) {
        succeeds and scan.reads_as(result.intervals)
      }
    }
  }

  stored = @parts.get(index) else fail :no_such_part(index)
  if row_checksum(@header_checksum, index, stored.row) != stored.checksum {
    fail :damaged_part(index)
  }

  intervals =
    container.read_row(@reader, stored.row, @catalog.sizes[index]) else fail :damaged_part(index)
  Part { intervals }
}

// Each point's verdict, in order. `counted_misses` is how many are missed and have a limit in this
// check, since only those count against an allowance.
pub type Report { pub readonly verdicts: List<Verdict>, pub readonly counted_misses: Size }

// Judges each point by its entry in `revised`. With the batch's own `limits()`, every point gets
// its original verdict, and none is undecided.
pub fn Part.check(self, revised: [Limits]) -> Report fails CountMismatch {
  claim fails == (revised.size != @intervals.size)
  claim if succeeds { result.verdicts.size == revised.size }
  claim if succeeds {
    every at in 0..revised.size { result.verdicts[at] == @intervals[at].check(revised[at]) }
  }

  claim if succeeds {
    result.counted_misses == verdicts.misses_in(@intervals, revised, 0, revised.size)
  }

  if revised.size != @intervals.size {
    fail CountMismatch { points: @intervals.size, given: revised.size }
  }

  (found, counted_misses) = verdicts.check_each(@intervals, revised)
  Report { verdicts: found, counted_misses }
}

// The part's verdict, if no point may be missed.
pub fn Report.overall(self) -> Verdict {
  claim @is_judged_as(result, Allowance {})

  verdicts.overall(@verdicts, misses_too_much: @counted_misses > 0)
}

// The most points that may be missed, and the positions of any that may not be.
pub data Allowance { missed: Int = 0, key_points: List<Int> = [] }

pub type BadAllowance = negative_count(Int) | no_such_point(Int)

pub BadAllowance is Shown {
  fn text(self) -> Text {
    match self {
      :negative_count(count) => "an allowance of {count} missed points is negative"
      :no_such_point(at) => "the key point {at} isn't one of the part's points"
    }
  }
}

// The part has failed if any point has. Otherwise it's missed if the allowance isn't met, or if it
// has points and no reading. Otherwise it's undecided if any point is.
pub fn Report.overall_allowing(self, allowance: Allowance) -> Verdict fails BadAllowance {
  claim succeeds
    == (allowance.missed >= 0 and every at in allowance.key_points { 0 <= at < @verdicts.size })
  claim if succeeds { @is_judged_as(result, allowance) }

  if allowance.missed < 0 { fail :negative_count(allowance.missed) }
  var misses_too_much = @counted_misses > allowance.missed
  for i, at in allowance.key_points {
    invariant misses_too_much
      == (@counted_misses > allowance.missed or @misses_any(allowance.key_points[..i]))

    verdict = @verdicts.get(at) else fail :no_such_point(at)
    if verdict == :missed { misses_too_much = true }
  }

  verdicts.overall(@verdicts, misses_too_much)
}

// The first of the four rules that applies gives this verdict.
spec fn Report.is_judged_as(self, verdict: Verdict, allowance: Allowance) -> Bool {
  needs_another_scan = @counted_misses > allowance.missed
    or @misses_any(allowance.key_points)
    or @verdicts.size > 0 and (every given in @verdicts { given == :missed })
  if @verdicts.has(:failed) { return verdict == :failed }
  if needs_another_scan { return verdict == :missed }
  verdict == if @verdicts.has(:undecided) { Verdict.undecided } else { Verdict.passed }
}

spec fn Report.misses_any(self, positions: [Int]) -> Bool {
  any at in positions { 0 <= at < @verdicts.size and @verdicts[at] == :missed }
}

// Returns the positions of the points that got this verdict.
pub fn Report.points_with(self, verdict: Verdict) -> List<Size> {
  claim result == range_list(0, @verdicts.size).filter(at => @verdicts[at] == verdict)

  var points = List<Size>()
  for at, given in @verdicts {
    if given == verdict { points.push(at) }
  }

  points
}
