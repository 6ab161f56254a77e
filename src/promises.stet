// The rules in NOTES.md, stated of the calls that a user makes. Each holds for all points, parts
// and precisions, whichever format `encode` chooses.

part of partscan

// What `encode` wrote opens, with the same points, limits and number of parts.
pub proof fn points_read_back(points: [Point], parts: [List<Int>], precision: Precision) {
  claim if encode(points, parts, precision) returns bytes {
    open(bytes).points() == points
      and open(bytes).limits() == points.map(point => point.limits)
      and open(bytes).part_count() == parts.size
  }

  if encode(points, parts, precision) returns bytes {
    held_batch_opens(bytes, Readings.of(points, parts), precision)
  }
}

// Every part can be read, and has an interval for each point, which keeps rules 1, 2, 3 and 5.
pub proof fn measurements_read_back(
  points: [Point],
  parts: [List<Int>],
  precision: Precision,
  index: Size,
  at: Size,
) {
  require index < parts.size, at < points.size
  claim if encode(points, parts, precision) returns bytes {
    parts[index].size == points.size
      and open(bytes).part(index).intervals.size == points.size
      and bins.is_faithful(
        open(bytes).part(index).intervals[at],
        parts[index][at],
        points[at],
        precision,
      )
  }

  if encode(points, parts, precision) returns bytes {
    // The part reads as the plain rounding, and that keeps the rules.
    given = Readings.of(points, parts)
    prove given.filled(index) == parts[index] and not given.missed(index).has(true)
    held_part_reads(bytes, given, precision, index, at)
    prove parts[index].size == points.size
    bins.rounding_keeps_verdicts(points[at], precision, parts[index][at])
  }
}

// Against any limits, a point never gets a pass or a fail that its measurement wouldn't. Against
// its own, it's never undecided.
pub proof fn verdicts_are_true(
  points: [Point],
  parts: [List<Int>],
  precision: Precision,
  index: Size,
  revised: [Limits],
  at: Size,
) {
  require index < parts.size, at < points.size, revised.size == points.size
  claim if encode(points, parts, precision) returns bytes {
    verdict = open(bytes).part(index).check(revised).verdicts[at]
    passes = revised[at].low <= parts[index][at] <= revised[at].high
    verdict == (if passes { Verdict.passed } else { Verdict.failed })
      or verdict == :undecided and revised[at] != points[at].limits
  }

  measurements_read_back(points, parts, precision, index, at)
}

// Rule 6. Whatever happens to the other bytes, a part reads the same if its own and the header's
// are unchanged.
pub proof fn part_outlives_the_others(
  points: [Point],
  parts: [List<Int>],
  precision: Precision,
  index: Size,
  damaged: [u8],
) {
  require index < parts.size
  claim if encode(points, parts, precision) returns bytes
      and share_part(bytes, damaged, open(bytes).row_sizes(), index) {
    open(damaged).part(index).intervals == open(bytes).part(index).intervals
  }

  if encode(points, parts, precision) returns bytes
      and share_part(bytes, damaged, open(bytes).row_sizes(), index) {
    held_part_survives(bytes, Readings.of(points, parts), precision, index, damaged)
  }
}

// The two are the same size, and have the same header and the same bytes for one part.
spec fn share_part(bytes: [u8], other: [u8], row_sizes: [Size], index: Size) -> Bool {
  first = header_end(bytes) + checksum_size
  (start, end) = (first + row_start(row_sizes, index), first + row_start(row_sizes, index + 1))
  other.size == bytes.size
    and every at in 0..bytes.size { other[at] == bytes[at] or first <= at < start or end <= at }
}

// Part of rule 7. A batch that's cut short, or has more after it, is refused.
pub proof fn wrong_length_is_refused(
  points: [Point],
  parts: [List<Int>],
  precision: Precision,
  other: [u8],
) {
  claim if encode(points, parts, precision) returns bytes and other.size != bytes.size {
    if other.starts_with(bytes) or bytes.starts_with(other) { open(other) fails _ }
  }

  if encode(points, parts, precision) returns bytes and other.size != bytes.size {
    only_held_length_opens(bytes, Readings.of(points, parts), precision, other)
  }
}

// `encode` only writes the versions that have a fingerprint.
pub proof fn version_is_new(points: [Point], parts: [List<Int>], precision: Precision) {
  claim if encode(points, parts, precision) returns bytes { bytes[3] == 3 or bytes[3] == 4 }

  if encode(points, parts, precision) returns bytes {
    container.version_tells_of_holes(bytes, Readings.of(points, parts), precision)
  }
}

// Part of rule 8. A part that reads in one file is refused at the same position in another, unless
// their headers have the same checksum. It's the fingerprint's job to make those differ.
pub proof fn leftover_is_refused(earlier: [u8], mixed: [u8], index: Size) {
  claim if open(earlier) returns source
      and open(mixed) returns batch
      and source.part(index) succeeds
      and index < batch.part_count()
      and batch.parts[index] == source.parts[index]
      and mixed.load_le32(header_end(mixed)) != earlier.load_le32(header_end(earlier)) {
    batch.part(index) fails :damaged_part(_)
  }

  if open(earlier) returns source and open(mixed) returns batch and index < source.part_count() {
    container.row_checksums_differ(
      source.header_checksum,
      batch.header_checksum,
      index,
      source.parts[index].row,
    )
  }
}
