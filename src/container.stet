// Puts a header and rows together into a batch, with their checksums, and takes them apart again.
//
// A batch is laid out like this, with little-endian numbers:
//
//   4 bytes     "PSC", and the format's version
//   8 bytes     the size of the header
//   the header  a 4-byte fingerprint of all the rows, and then the points, what's usual for each,
//               and the size of each row
//   4 bytes     the CRC-32C of everything above
//   each part   a row with what's left of each measurement, and then 4 bytes that continue the CRC
//               above over the part's position, as 8 bytes, and its row
//
// There are two formats, which give the same intervals. Format 2 (layout.stet,
// format_2_rows.stet) is coded by vectors, and is many times faster. Format 1
// (format_1_header.stet, format_1_rows.stet) is compact whatever it's given, so it takes
// the batches that format 2 would waste space on (choice.stet).
//
// Format 1 is written as version 3, and format 2 as version 4. Versions 1 and 2 are the same
// without the fingerprint, and are only read.
//
// A batch with a missed reading has version 5 or 6 instead. Each row then starts with a list of its
// part's holes (holes.stet), and the header has a catalog after its fingerprint (catalog.stet).

part container_proofs, leftover_proofs

import crc
import cursor
import xxh
import ./bins { Precision }
import ./catalog { Catalog, Replacement }
import ./holes
import ./limits { Interval, Point }
import ./reader { Format, Plan, Reader }
import ./readings { Readings, Row, fills }

pub const magic = "PSC"
pub const header_start = 12
pub const checksum_size = 4
pub const fingerprint_size = 4

// A batch that's being written. `bytes` has its rows so far, each with room for its checksum.
pub type Draft {
  part_count: Size,
  bytes: List<u8> = [],
  pub readonly row_sizes: List<Size> = [],
  pub readonly catalog: Catalog = Catalog {},
  pub readonly rows: ProofOnly<List<List<u8>>> = proof_only([]),
}
  claim has_rows(@bytes, @row_sizes, @rows) and @catalog.sizes.size == @rows.size

pub spec fn Draft.is_for(self, given: Readings) -> Bool {
  @part_count == given.part_count() and @catalog.suits(@rows.size, given.points.size)
}

pub spec fn Draft.written(self, plan: Plan) -> Written {
  Written { plan, catalog: @catalog, row_sizes: @row_sizes, rows: @rows }
}

pub fn Draft.new(part_count: Size, replacements: [Replacement]) -> Draft {
  Draft { part_count, catalog: Catalog.of(replacements) }
}

pub fn Draft.add(edit self, rows: [Row]) {
  claim @rows == old @rows + rows.map(row => row.holes + row.coded)
  claim @catalog.sizes == old @catalog.sizes + rows.map(row => row.holes.size)
  claim @catalog.mentions == old @catalog.mentions

  // The first rows give a guess at the batch's size, in which the header counts as 20 more.
  if @row_sizes.is_empty() and not rows.is_empty() {
    usual_size = rows.sum(row => i128(row.size() + checksum_size)) / rows.size
    guess = (usual_size + usual_size / 100) * (@part_count + 20)
    @bytes.reserve_exact(Size.of(guess) else panic("a batch that's in memory has under 2^56 bytes"))
  }

  for row in rows {
    @rows = proof_only(@rows + [row.holes + row.coded])
    @row_sizes.push(row.size())
    @catalog.sizes.push(row.holes.size)
    @bytes.extend(row.holes)
    @bytes.extend(row.coded)
    @bytes.put_le32(0)
  }
}

pub fn Draft.finish(take self, format: Format, header_bytes: [u8]) -> List<u8> {
  claim is_batch(result, format, @catalog, header_bytes, @row_sizes, @rows)

  version = if @catalog.has_holes() { format.holed_version } else { format.version }
  catalog = @catalog.bytes()
  header_size = u64(fingerprint_size + catalog.size + header_bytes.size)
  var front =
    concat([magic, [version], header_size.le_bytes(), fingerprint(@bytes), catalog, header_bytes])
  header_checksum = crc.crc32c(0, front)
  front.put_le32(header_checksum)

  spec rows = @rows
  row_sizes = take @row_sizes
  var bytes = take @bytes, start = 0
  for index, size in row_sizes {
    invariant start == row_start(row_sizes, index)
      and are_sealed(bytes, row_sizes, rows, header_checksum, index)

    end = start + size
    proof earlier_rows_end_first(row_sizes, index)
    proof rows_are_in_order(row_sizes, index + 1)
    bytes.store_le32(end, row_checksum(header_checksum, index, bytes[start..end]))
    start = end + checksum_size
  }

  bytes.reserve_exact(front.size)
  bytes.replace_range(0, 0, front)
  bytes
}

// Makes the headers of two batches differ if any of their rows do. A reader never works it out,
// since that would touch every part. It isn't a CRC, so that it can't cancel out in one, and it's
// no longer than the header's checksum, which is all of it that reaches a part.
fn fingerprint(all_rows: [u8]) -> [u8; fingerprint_size] {
  u32.wrap(xxh.xxh64(all_rows)).le_bytes()
}

// This covers the header and the position too, so a sound row is refused in the wrong place, or in
// the wrong batch.
pub fn row_checksum(header_checksum: u32, index: Size, row: [u8]) -> u32 {
  crc.crc32c(crc.crc32c(header_checksum, u64(index).le_bytes()), row)
}

// Returns none unless the bytes are exactly what follows the fingerprint in a header.
pub fn parse_header(format: Format, version: u8, bytes: [u8]) -> (Reader, List<Size>, Catalog)? {
  claim if result is some((parsed, row_sizes, catalog)) {
    catalog.suits(row_sizes.size, parsed.points().size)
  }

  claim every written: Written {
    if format == written.plan.format() and written.is_header(version, bytes) {
      result is some((parsed, row_sizes, catalog))
        and parsed.follows(written.plan)
        and row_sizes == written.row_sizes
        and catalog.sizes == written.catalog.sizes
    }
  }

  var input = cursor.new(bytes), catalog = Catalog {}
  has_holes = version == format.holed_version
  if has_holes {
    catalog = Catalog.read(edit input) catch _ { return none }
  }

  (parsed, row_sizes) = try Reader.parse(format, input.rest)
  if not has_holes { catalog.sizes.grow_by(row_sizes.size, 0) }
  if catalog.sizes.size != row_sizes.size { return none }
  if catalog.mentions.any(at => at >= parsed.point_count()) { return none }
  (parsed, row_sizes, catalog)
}

// Returns none unless the bytes are exactly one part's row, with a list of holes of this size.
pub fn read_row(source: Reader, row: [u8], holes_size: Size) -> List<Interval>? {
  claim never panics
  claim terminates
  claim if result is some(intervals) { intervals.size == source.points().size }
  claim every plan: Plan {
    every scan: Scan {
      if plan.is_sound() and source.follows(plan) and scan.is_in(plan, row, holes_size) {
        result is some(intervals) and scan.reads_as(intervals)
      }
    }
  }

  if holes_size > row.size { return none }
  var intervals = try source.intervals(row[holes_size..])
  if holes.mark(row[..holes_size], edit intervals) { intervals } else { none }
}
