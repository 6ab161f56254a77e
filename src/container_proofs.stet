// Where things are in a batch's bytes, and what it means for them to hold some readings.

part of container

// ## The bytes

pub spec fn header_end(bytes: [u8]) -> Int {
  if bytes.size < header_start { 0 } else { header_start + Int(bytes.load_le64(4)) }
}

spec fn has_fingerprint(bytes: [u8]) -> Bool { bytes.size > 3 and 3 <= bytes[3] <= 6 }

spec fn fingerprint_end(bytes: [u8]) -> Int {
  header_start + if has_fingerprint(bytes) { fingerprint_size } else { 0 }
}

// The bytes start with a whole header, in a known format, and with the right checksum.
pub spec fn has_header(bytes: [u8]) -> Bool {
  header_start + checksum_size <= bytes.size <= Size.max_items()
    and bytes.starts_with(magic)
    and 1 <= bytes[3] <= 6
    and fingerprint_end(bytes) <= header_end(bytes)
    and header_end(bytes) + checksum_size <= bytes.size
    and crc.crc32c(0, bytes[..header_end(bytes)]) == bytes.load_le32(header_end(bytes))
}

// Where a part starts, counting from the first.
pub spec fn row_start(row_sizes: [Size], index: Int) -> Int {
  decreases index
  claim result >= 0

  if not (0 < index <= row_sizes.size) { return 0 }
  row_start(row_sizes, index - 1) + row_sizes[index - 1] + checksum_size
}

proof fn rows_are_in_order(row_sizes: [Size], index: Int) {
  require 0 <= index <= row_sizes.size
  decreases row_sizes.size - index
  claim every later in index..row_sizes.size + 1 {
    row_start(row_sizes, index) <= row_start(row_sizes, later)
  }

  if index < row_sizes.size { rows_are_in_order(row_sizes, index + 1) }
}

proof fn earlier_rows_end_first(row_sizes: [Size], index: Int) {
  require 0 <= index <= row_sizes.size
  decreases index
  claim every earlier in 0..index + 1 {
    row_start(row_sizes, earlier) <= row_start(row_sizes, index)
  }

  if index > 0 { earlier_rows_end_first(row_sizes, index - 1) }
}

// The row is at this position, with room for a checksum after it.
spec fn has_row(bytes: [u8], start: Int, row: [u8]) -> Bool {
  0 <= start
    and start + row.size + checksum_size <= bytes.size
    and bytes[start..start + row.size] == row
}

pub spec fn has_part(bytes: [u8], start: Int, row: [u8], checksum: u32) -> Bool {
  has_row(bytes, start, row) and bytes.load_le32(start + row.size) == checksum
}

spec fn has_rows(bytes: [u8], row_sizes: [Size], rows: [[u8]]) -> Bool {
  row_sizes.size == rows.size <= Size.max_items()
    and bytes.size <= Size.max_items()
    and bytes.size == row_start(row_sizes, rows.size)
    and every index in 0..rows.size {
      row_sizes[index] == rows[index].size
        and has_row(bytes, row_start(row_sizes, index), rows[index])
    }
}

// The first rows have their checksums.
spec fn are_sealed(
  bytes: [u8],
  row_sizes: [Size],
  rows: [[u8]],
  header_checksum: u32,
  count: Int,
) -> Bool {
  has_rows(bytes, row_sizes, rows) and every index in 0..min(count, rows.size) {
    has_part(
      bytes,
      row_start(row_sizes, index),
      rows[index],
      row_checksum(header_checksum, index, rows[index]),
    )
  }
}

// The bytes are a whole batch, with this header and these rows.
pub spec fn is_batch(
  bytes: [u8],
  format: Format,
  catalog: Catalog,
  header_bytes: [u8],
  row_sizes: [Size],
  rows: [[u8]],
) -> Bool {
  end = header_end(bytes)
  has_header(bytes)
    and bytes[3] == (if catalog.lists_any() { format.holed_version } else { format.version })
    and bytes[fingerprint_end(bytes)..end] == catalog.spelling() + header_bytes
    and are_sealed(bytes[end + checksum_size..], row_sizes, rows, bytes.load_le32(end), rows.size)
}

// ## What they hold

// All that went into a batch.
pub spec data Written { plan: Plan, catalog: Catalog, row_sizes: List<Size>, rows: [[u8]] }

// The bytes start with its header, whatever comes after that.
pub spec fn Written.heads(self, bytes: [u8]) -> Bool {
  has_header(bytes)
    and @plan.format().has_version(bytes[3])
    and @is_header(bytes[3], bytes[fingerprint_end(bytes)..header_end(bytes)])
}

// The bytes are what follows the fingerprint, in a header of this version.
pub spec fn Written.is_header(self, version: u8, bytes: [u8]) -> Bool {
  @row_sizes.size <= Size.max_items()
    and @plan.is_sound()
    and @catalog.suits(@row_sizes.size, @plan.points().size)
    and @catalog.lists_any() == (version == @plan.format().holed_version)
    and bytes == @catalog.spelling() + @plan.header(@row_sizes)
}

pub spec fn Written.size_from(self, bytes: [u8]) -> Int {
  header_end(bytes) + checksum_size + row_start(@row_sizes, @row_sizes.size)
}

// The row lists the part's holes in its first bytes, and then spells its measurements. It doesn't
// matter what stands in for the holes.
pub spec fn is_row(plan: Plan, row: [u8], holes_size: Size, part: [Int?]) -> Bool {
  holes_size <= row.size
    and holes.lists(row[..holes_size], part.map(reading => reading is none))
    and any filled: List<Int> {
      fills(filled, part) and plan.spells(row[holes_size..], filled)
    }
}

pub spec fn are_rows_of(plan: Plan, rows: [[u8]], holes_sizes: [Size], given: Readings) -> Bool {
  holes_sizes.size == rows.size <= given.part_count() and every index in 0..rows.size {
    is_row(plan, rows[index], holes_sizes[index], given.scanned(index))
  }
}

pub spec fn Written.is_in(self, bytes: [u8], given: Readings, precision: Precision) -> Bool {
  end = header_end(bytes)
  @heads(bytes)
    and has_fingerprint(bytes)
    and are_sealed(
      bytes[end + checksum_size..],
      @row_sizes,
      @rows,
      bytes.load_le32(end),
      @rows.size,
    )
    and @plan.points() == given.points
    and @plan.precision() == precision
    and @rows.size == given.part_count()
    and are_rows_of(@plan, @rows, @catalog.sizes, given)
}

// The bytes are a batch of these parts, in one format or the other.
pub spec fn holds(bytes: [u8], given: Readings, precision: Precision) -> Bool {
  any written: Written { written.is_in(bytes, given, precision) }
}

// The bytes are the right size, and have its header and one of its parts.
pub spec fn Written.has_part_in(self, bytes: [u8], index: Size) -> Bool {
  end = header_end(bytes)
  @heads(bytes)
    and bytes.size == @size_from(bytes)
    and index < min(@rows.size, @row_sizes.size)
    and @rows[index].size == @row_sizes[index] <= bytes.size
    and has_part(
      bytes[end + checksum_size..],
      row_start(@row_sizes, index),
      @rows[index],
      row_checksum(bytes.load_le32(end), index, @rows[index]),
    )
}

// What one part should read back as.
pub data Scan { points: List<Point>, precision: Precision, readings: List<Int?> }

pub spec fn scan_of(given: Readings, precision: Precision, index: Int) -> Scan {
  Scan { points: given.points, precision, readings: given.scanned(index) }
}

pub spec fn Scan.is_in(self, plan: Plan, row: [u8], holes_size: Size) -> Bool {
  plan.points() == @points
    and plan.precision() == @precision
    and is_row(plan, row, holes_size, @readings)
}

pub spec fn Scan.reads_as(self, intervals: [Interval]) -> Bool {
  intervals.size == @points.size
    and @readings.size == @points.size
    and every at in 0..@points.size { @point_reads_as(at, intervals[at]) }
}

// A missed point has the whole range, and any other has its measurement's bin.
pub spec fn Scan.point_reads_as(self, at: Int, interval: Interval) -> Bool {
  if not (0 <= at < min(@points.size, @readings.size)) { return false }
  measured = @readings[at] else return interval == limits.whole_range
  limits.is_value(measured) and bins.rounded(@points[at], @precision, measured) == interval
}

pub spec fn Written.keeps(self, bytes: [u8], index: Size, scan: Scan) -> Bool {
  @has_part_in(bytes, index) and scan.is_in(@plan, @rows[index], @catalog.sizes[index])
}

pub proof fn same_start_has_header(written: Written, bytes: [u8], other: [u8]) {
  spec end = header_end(bytes)

  require written.heads(bytes), header_start + checksum_size <= other.size <= Size.max_items()
  require every at in 0..min(end + checksum_size, other.size) { other[at] == bytes[at] }

  claim header_end(other) == end
  claim if end + checksum_size <= other.size {
    written.heads(other) and other.load_le32(end) == bytes.load_le32(end)
  }
}

// The version says whether any reading was missed.
pub proof fn version_tells_of_holes(bytes: [u8], given: Readings, precision: Precision) {
  require holds(bytes, given, precision)
  claim 3 <= bytes[3] <= 6
  claim (bytes[3] >= 5) == any index in 0..given.part_count() { given.missed(index).has(true) }

  prove every written: Written {
    if written.is_in(bytes, given, precision) {
      every index in 0..given.part_count() {
        (written.catalog.sizes[index] > 0) == given.missed(index).has(true)
      }
    }
  } by {
    prove every index in 0..given.part_count() {
      (written.catalog.sizes[index] > 0) == given.missed(index).has(true)
    } by {
      holes.only_holes_take_bytes(
        written.rows[index][..written.catalog.sizes[index]],
        given.missed(index),
      )
    }
  }
}
