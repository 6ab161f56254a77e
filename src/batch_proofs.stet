// Why what `encode` writes is what `open` reads.

part of partscan

// These are the first parts in the bytes.
spec fn are_split(parts: [StoredPart], bytes: [u8], row_sizes: [Size]) -> Bool {
  parts.size <= row_sizes.size and every index in 0..parts.size {
    parts[index].row.size == row_sizes[index]
      and has_part(bytes, row_start(row_sizes, index), parts[index].row, parts[index].checksum)
  }
}

// The part's checksum is right.
spec fn Batch.is_intact(self, index: Int) -> Bool {
  0 <= index < @parts.size
    and row_checksum(@header_checksum, index, @parts[index].row) == @parts[index].checksum
}

// The batch was opened from these bytes, and read this header.
spec fn Batch.is_opened_from(self, bytes: [u8], written: Written) -> Bool {
  has_header(bytes)
    and @reader.follows(written.plan)
    and @catalog.sizes == written.catalog.sizes
    and @header_checksum == bytes.load_le32(header_end(bytes))
    and @parts.size == written.row_sizes.size
    and are_split(@parts, bytes[header_end(bytes) + checksum_size..], written.row_sizes)
}

proof fn written_opens(written: Written, bytes: [u8], given: Readings, precision: Precision) {
  require written.is_in(bytes, given, precision)
  claim open(bytes).reader.points() == given.points
    and open(bytes).reader.precision() == precision
    and open(bytes).part_count() == given.part_count()
}

spec fn is_kept(bytes: [u8], index: Size, scan: Scan) -> Bool {
  any written: Written { written.keeps(bytes, index, scan) }
}

proof fn kept_part_is_rounded(bytes: [u8], index: Size, scan: Scan) {
  require is_kept(bytes, index, scan)
  claim scan.reads_as(open(bytes).part(index).intervals)

  prove every written: Written {
    if written.keeps(bytes, index, scan) { scan.reads_as(open(bytes).part(index).intervals) }
  } by {
    written_part_is_rounded(written, bytes, index, scan)
  }
}

proof fn written_part_is_rounded(written: Written, bytes: [u8], index: Size, scan: Scan) {
  require written.keeps(bytes, index, scan)
  claim scan.reads_as(open(bytes).part(index).intervals)

  prove open(bytes) succeeds and open(bytes).is_opened_from(bytes, written)
  prove open(bytes).parts[index].row == written.rows[index] and open(bytes).is_intact(index)
}

proof fn part_is_kept(bytes: [u8], given: Readings, precision: Precision, index: Size) {
  spec scan = scan_of(given, precision, index)

  require holds(bytes, given, precision), index < given.part_count()

  claim is_kept(bytes, index, scan)
}

proof fn written_part_survives(written: Written, bytes: [u8], damaged: [u8], index: Size) {
  require written.has_part_in(bytes, index), share_part(bytes, damaged, written.row_sizes, index)
  claim written.has_part_in(damaged, index)
}

proof fn part_survives(bytes: [u8], damaged: [u8], index: Size, scan: Scan) {
  require is_kept(bytes, index, scan)
  require open(bytes) returns batch and share_part(bytes, damaged, batch.row_sizes(), index)
  claim is_kept(damaged, index, scan)

  prove every written: Written {
    if written.keeps(bytes, index, scan) { written.keeps(damaged, index, scan) }
  } by {
    written_part_survives(written, bytes, damaged, index)
  }
}

spec fn Batch.row_sizes(self) -> [Size] { @parts.map(stored => stored.row.size) }

spec fn is_first_bad(
  parts: [List<Int>],
  index: Int,
  point_count: Int,
  reason: BadPartReason,
) -> Bool {
  0 <= index < parts.size
    and not can_store(parts[index], point_count)
    and refusal.is_true_of(reason, parts[index], point_count)
    and every earlier in 0..index { can_store(parts[earlier], point_count) }
}

spec fn is_first_bad_with_holes(
  parts: [List<Int?>],
  index: Int,
  point_count: Int,
  reason: BadPartReason,
) -> Bool {
  0 <= index < parts.size
    and (every earlier in 0..index { limits.can_store_with_holes(parts[earlier], point_count) })
    and match reason {
      :wrong_count(counts) => counts.points == point_count
        and counts.given == parts[index].size
        and counts.given != point_count
      :out_of_range_at(at) => at < parts[index].size
        and parts[index][at] is some(measured)
        and not limits.is_value(measured)
    }
}

proof fn held_batch_opens(bytes: [u8], given: Readings, precision: Precision) {
  require holds(bytes, given, precision)
  claim open(bytes).reader.points() == given.points
    and open(bytes).reader.precision() == precision
    and open(bytes).part_count() == given.part_count()

  prove every written: Written {
    if written.is_in(bytes, given, precision) {
      open(bytes).reader.points() == given.points
        and open(bytes).reader.precision() == precision
        and open(bytes).part_count() == given.part_count()
    }
  } by {
    written_opens(written, bytes, given, precision)
  }
}

proof fn held_part_survives(
  bytes: [u8],
  given: Readings,
  precision: Precision,
  index: Size,
  damaged: [u8],
) {
  spec scan = scan_of(given, precision, index)

  require holds(bytes, given, precision), index < given.part_count()
  require open(bytes) returns batch and share_part(bytes, damaged, batch.row_sizes(), index)

  claim open(damaged).part(index).intervals == open(bytes).part(index).intervals

  part_is_kept(bytes, given, precision, index)
  part_survives(bytes, damaged, index, scan)
  kept_part_is_rounded(bytes, index, scan)
  kept_part_is_rounded(damaged, index, scan)
}

proof fn only_held_length_opens(bytes: [u8], given: Readings, precision: Precision, other: [u8]) {
  require holds(bytes, given, precision), other.size != bytes.size, other.size <= Size.max_items()
  claim if other.starts_with(bytes) or bytes.starts_with(other) { open(other) fails _ }

  prove every written: Written {
    if written.is_in(bytes, given, precision)
        and (other.starts_with(bytes) or bytes.starts_with(other)) {
      open(other) fails _
    }
  } by {
    if has_header(other) { container.same_start_has_header(written, bytes, other) }
  }
}

// The part's row is in the bytes, so it reads as the plain rounding, apart from its holes.
proof fn held_part_reads(
  bytes: [u8],
  given: Readings,
  precision: Precision,
  index: Size,
  at: Size,
) {
  spec scan = scan_of(given, precision, index)

  require holds(bytes, given, precision), index < given.part_count(), at < given.points.size

  claim open(bytes).part(index).intervals.size == given.points.size
    and given.scanned(index).size == given.points.size
    and scan.point_reads_as(at, open(bytes).part(index).intervals[at])

  part_is_kept(bytes, given, precision, index)
  kept_part_is_rounded(bytes, index, scan)
}
