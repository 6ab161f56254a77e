// Writes and reads whole batches, for the tests.

import partscan { Interval, Precision, encode, encode_with_holes, open }
import /demo/supplier { Scans }
import /src/choice
import /src/container { Draft, checksum_size, fingerprint_size, header_start }
import /src/reader { Format }
import /src/readings { Readings, Row }
import /src/writer
import ./made_up { bracket, brackets }

pub fn read_all(bytes: [u8]) -> List<List<Interval>> {
  batch = open(bytes)
  List.filled_by(batch.part_count(), index => batch.part(index).intervals)
}

pub fn in_format_1(scans: Scans, precision: Precision = Precision {}) -> List<u8> {
  writer.in_format_1(Readings.of(scans.points, scans.parts), precision)
}

// `encode` would go on to see whether format 1 is much smaller.
pub fn in_format_2(scans: Scans, precision: Precision = Precision {}) -> List<u8> {
  in_2 = choice.try_format_2(Readings.of(scans.points, scans.parts), precision)
    else panic("it was turned down")
  in_2.bytes
}

// The brackets in either format. Format 2 needs more points, so there they have 63 more that pass.
pub fn stored_brackets(format: Format) -> List<u8> {
  copies = if format == :format_2 { 21 } else { 0 }
  bytes =
    encode(bracket().repeat(1 + copies), brackets.map(part => part + brackets[0].repeat(copies)))
  expect bytes[3] == format.version
  bytes
}

// Its first point is never measured, and its second is missed once.
pub fn stored_with_holes(format: Format) -> List<u8> {
  copies = if format == :format_2 { 22 } else { 1 }
  var parts = supplier.with_misses(brackets.map(part => part.repeat(copies)), :nothing)
  for edit part in parts {
    for at in 3..part.size { part[at] = brackets[0][at % 3] }
    part[0] = none
  }

  parts[1][1] = none
  bytes = encode_with_holes(bracket().repeat(copies), parts)
  expect bytes[3] == format.holed_version
  bytes
}

// Where each part starts, and then where the last one ends.
pub fn part_edges(bytes: [u8]) -> List<Int> {
  format = Format.all.first_where(known => known.has_version(bytes[3])) else panic("it's no batch")
  start = header_start + if bytes[3] == format.old_version { 0 } else { fingerprint_size }
  end = header_start + Int(bytes.load_le64(4))
  (_, row_sizes, _) =
    container.parse_header(format, bytes[3], bytes[start..end]) else panic("its header is damaged")

  var edges: List<Int> = [end + checksum_size]
  for index, size in row_sizes { edges.push(edges[index] + size + checksum_size) }
  edges
}

// Each part's row, without its checksum.
pub fn rows_of(bytes: [u8]) -> List<List<u8>> {
  edges = part_edges(bytes)
  List.filled_by(
    edges.size - 1,
    index => copy bytes[edges[index]..edges[index + 1] - checksum_size],
  )
}

// A batch with sound checksums, whatever its header and rows are.
pub fn assemble(format: Format, header_bytes: [u8], rows: [List<u8>]) -> List<u8> {
  var draft = Draft(rows.size, replacements: [])
  draft.add(rows.map(coded => Row { coded }))
  draft.finish(format, header_bytes)
}

// The header and first part of one batch, and then the other parts of another.
pub fn spliced_after_part_0(front: [u8], rest: [u8]) -> List<u8> {
  concat([front[..part_edges(front)[1]], rest[part_edges(rest)[1]..]])
}

pub fn stored_in(scans: Scans, format: Format) -> List<u8> {
  match format {
    :format_1 => in_format_1(scans)
    :format_2 => in_format_2(scans)
  }
}

pub fn bits_each(bytes: [u8], scans: Scans) -> F64 {
  F64(8 * bytes.size) / F64(scans.points.size * scans.parts.size)
}
