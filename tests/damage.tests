// Batches that are damaged by accident, or forged.

import crc
import partscan { Limits, Point, Precision, encode, open }
import random
import /src/container { checksum_size, fingerprint_size, header_start, magic, row_checksum }
import /src/entropy { Encoder }
import /src/format_1_header { Header }
import /src/limits
import /src/model
import /src/reader { Format }
import /src/readings { Readings }
import ./support/batches {
  assemble, in_format_2, part_edges, read_all, rows_of, stored_brackets, stored_with_holes,
}
import ./support/made_up { bracket, brackets, mixed_scans, points_of_500 }

test "other formats are told apart from damage" {
  var bytes = encode(bracket(), brackets)
  bytes[3] = 7
  expect open(bytes) fails :unknown_version(7)
  expect open("part,point,value\n") fails :not_a_batch
}

test "a batch of the wrong length is refused" {
  bytes = stored_brackets(each(Format.all))
  for size in 3..bytes.size { expect open(bytes[..size]) fails :truncated }
  expect open(bytes + [0]) fails :trailing_bytes
}

test "a batch that doesn't open says why" {
  sound = encode(points_of_500(3), [[40, 0, 499], [501, 100, 0]])
  (bytes, reason) = each(
    (concat([sound[..3], [7], sound[4..]]), "the batch has version 7, and only 1 to 6 are known"),
    (copy sound[..sound.size - 1], "the batch is shorter than its header says"),
    (sound + [0], "there's more data after the batch's last part"),
  )
  expect open(bytes) fails error and "{error}" == reason
}

test "any flipped bit is noticed" {
  var bytes = stored_brackets(each(Format.all))
  for bit in 0..8 * bytes.size {
    bytes[bit / 8] ^= u8(1) << (bit % 8)
    expect read_all(bytes) fails _
    bytes[bit / 8] ^= u8(1) << (bit % 8)
  }
}

test "any flipped bit is noticed in a batch with holes" {
  var bytes = stored_with_holes(each(Format.all))
  for bit in 0..8 * bytes.size {
    bytes[bit / 8] ^= u8(1) << (bit % 8)
    expect read_all(bytes) fails _
    bytes[bit / 8] ^= u8(1) << (bit % 8)
  }
}

test "a part can be read when all the others are damaged" {
  sound = stored_brackets(each(Format.all))
  (kept, edges) = (each(0..3), part_edges(sound))
  var bytes = copy sound
  for index in 0..3 {
    if index != kept { bytes[edges[index]..edges[index + 1]].fill(0xff) }
  }

  expect open(bytes).part(kept).intervals == read_all(sound)[kept]
  expect open(bytes).part((kept + 1) % 3) fails :damaged_part(_)
}

test "parts that changed places are refused" {
  var bytes = encode(bracket()[..1], [[11_600], [12_400]])
  [first, second] =
    rows_of(bytes).map(row => row.size + checksum_size) else panic("there are two parts")
  expect first == second
  bytes.last_items(first + second).rotate_left(first)
  expect open(bytes).part(each(0, 1)) fails :damaged_part(_)
}

test "a part from a batch with another header is refused" {
  // The two have the same rows, so only the checksums can tell them apart.
  [ours, theirs] = [0, 1].map(design => {
    encode([Point(design, Limits.between(design - 500, design + 500))], [[design + 40]])
  }) else panic("there are two batches")

  row = rows_of(theirs)[0]
  expect rows_of(ours)[0] == row
  start = ours.size - row.size - checksum_size
  mixed = concat([ours[..start], theirs[start..]])
  expect open(mixed).part(0) fails :damaged_part(0)
}

// ## Forgeries

// The header that `assemble` would be given.
fn header_of(bytes: [u8]) -> List<u8> {
  copy bytes[header_start + fingerprint_size..header_start + Int(bytes.load_le64(4))]
}

// Checksums stop accidents, but anyone can work one out, so what's behind them has to hold too.
test "a forged batch with sound checksums can't crash the reader" (
  edits: List<(u8, u8)>,
  row: List<u8>,
) {
  sound = encode(bracket(), brackets + [[limits.min_value, limits.max_value, -5]])
  var header_bytes = header_of(sound)
  header_bytes.truncate(header_bytes.size - 5)  // That was the count of parts, and their sizes.
  for (at, byte) in edits.first_items(2) {
    header_bytes[header_bytes.size - 1 - at % header_bytes.size] = byte
  }

  forged = copy row.first_items(100)
  bytes = assemble(:format_1, header_bytes + [1, u8(forged.size)], [forged])
  decoded = read_all(bytes) catch _ { [] }
  expect decoded.all(part => part.size == open(bytes).points().size)
}

test "a forged header with no room for a fingerprint is refused" {
  size = each(0..fingerprint_size)
  var bytes = concat([magic, [each(Format.all).version], u64(size).le_bytes()])
  bytes.grow_by(size, 0)
  bytes.put_le32(crc.crc32c(0, bytes))
  expect open(bytes) fails :damaged_header
}

test "a forged row that's past the range of values is refused" {
  learned = model.learn(
    Readings.of(bracket()[..1], [[12_000], [12_000], [12_000], [limits.max_value]]),
    Precision {},
  )
  last_residual = learned.predictors()[0].residual_of(limits.max_value)
  encoder = Encoder(learned.weights, learned.groups())
  rows = [encoder.encode([last_residual]), encoder.encode([last_residual + 2])]
  bytes = assemble(
    :format_1,
    Header { model: learned, row_sizes: rows.map(row => row.size) }.bytes(),
    rows,
  )
  expect open(bytes).part(0).intervals[0].exact() == limits.max_value
  expect open(bytes).part(1) fails :damaged_part(1)
}

test "a forged batch in format 2 can't crash the reader" (seed: u32) {
  var rng = random.new(seed)
  scans = mixed_scans(70, 2, edit rng)
  sound = in_format_2(scans)
  expect sound[3] == Format.format_2.version
  for _ in 0..20 {
    var pieces = rows_of(sound)
    pieces.push(header_of(sound))
    for _ in 0..rng.between(1, 3) {
      edit piece = pieces[rng.below(3)]
      at = rng.below(piece.size)
      piece[at] = if rng.chance(0.5) { piece[at].reverse_bits() } else { u8(rng.below(256)) }
    }

    bytes = assemble(:format_2, pieces[2], pieces[..2])
    decoded = read_all(bytes) catch _ { [] }
    expect decoded.all(part => part.size == open(bytes).points().size)
  }
}

// Gives a batch the checksums that suit its bytes. `edges` are where its parts start and end.
fn reseal(edit bytes: [u8], edges: [Int]) {
  header_checksum = crc.crc32c(0, bytes[..edges[0] - checksum_size])
  bytes.store_le32(edges[0] - checksum_size, header_checksum)
  for index in 0..edges.size - 1 {
    end = edges[index + 1] - checksum_size
    bytes.store_le32(end, row_checksum(header_checksum, index, bytes[edges[index]..end]))
  }
}

test "forged holes are refused" {
  var bytes = stored_with_holes(each(Format.all))
  (edges, catalog) = (part_edges(bytes), header_start + fingerprint_size)
  expect bytes[catalog..][..6] == [3, 2, 2, 2, 1, 0] and bytes[edges[0]..][..2] == [1, 1]

  // A list is longer than its row, its last step is cut short, or an unmeasured point isn't there.
  at = each(catalog + 1, edges[0] + 1, catalog + 5)
  bytes[at] = if at == edges[0] + 1 { 0xff } else { 0x7f }
  reseal(edit bytes, edges)
  if at == catalog + 5 {
    expect open(bytes) fails :damaged_header
  } else {
    expect open(bytes).part(0) fails :damaged_part(0)
    expect open(bytes).part(1).intervals[1].is_missed()
  }
}
