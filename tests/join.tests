// Joining two stored batches.

import partscan {
  Interval, JoinError, Limits, Place, Point, Precision, Value, encode, encode_with_holes, join,
  open,
}
import random
import /demo/supplier { Scans }
import /src/choice
import /src/format_2_rows
import /src/layout { Layout }
import /src/plain
import /src/reader { Format }
import /src/readings { Readings }
import /src/writer
import ./support/batches { assemble, read_all, stored_with_holes }
import ./support/made_up { awkward_scans, mixed_scans, most, points_of_500, with_random_holes }

const missed = Interval { low: -most, high: most }
const fine = Precision { middle: 64, edge: 1024 }

fn stored(parts: [List<Int?>], precision: Precision = Precision {}) -> List<u8> {
  encode_with_holes(points_of_500(3), parts, precision)
}

fn batch_a() -> List<u8> { stored([[40, 0, 499], [501, 100, 0]]) }
fn batch_b() -> List<u8> { stored([[100, none, -730]]) }
fn batch_c() -> List<u8> { stored([[40, 499, 501]], fine) }

fn span(low: Int, high: Int) -> Interval { Interval { low, high } }

fn with_last_byte_changed(take bytes: List<u8>) -> List<u8> {
  bytes[bytes.size - 1] ^= 1
  bytes
}

test "a joined batch has the first's parts and then the second's" {
  a: List<List<Interval>> = [
    [span(12, 43), span(-20, 11), span(499, 500)],
    [span(501, 501), span(76, 107), span(-20, 11)],
  ]
  b: List<List<Interval>> = [[span(76, 107), missed, span(-730, -730)]]

  bytes = join(batch_a(), batch_b())
  batch = open(bytes)
  expect read_all(bytes) == a + b and bytes[3] == 5
  expect List.filled_by(3, index => batch.part(index).check(batch.limits()).overall())
    == [:passed, :failed, :failed]
  expect read_all(join(batch_b(), batch_a())) == b + a
}

test "a batch may be joined to itself" {
  a = batch_a()
  expect read_all(join(a, a)) == read_all(a) + read_all(a) and join(a, a)[3] == 3
}

test "either batch may have no parts" {
  (a, empty) = (batch_a(), stored([]))
  expect read_all(join(a, empty)) == read_all(a) and read_all(join(empty, a)) == read_all(a)

  bytes = join(empty, empty)
  expect open(bytes).part_count() == 0 and open(bytes).points() == points_of_500(3)
}

test "batches with no points keep their parts" {
  expect read_all(join(encode([], [[], []]), encode([], [[]]))) == [[], [], []]
}

test "the second batch's parts take the first's precision" {
  expect read_all(batch_c()) == [[span(36, 43), span(499, 499), span(501, 501)]]
  coarsened: List<List<Interval>> = [[span(12, 43), span(499, 500), span(501, 501)]]
  expect read_all(join(batch_a(), batch_c())) == read_all(batch_a()) + coarsened
  expect read_all(join(stored([]), batch_c())) == coarsened
}

test "a reading that the first batch's bins divide is refused, whichever is finer" {
  expect join(batch_c(), batch_a()) fails :divided_reading(Place { part: 0, point: 0 })

  // 375 reads as 372 to 379, and the first has an edge between 372 and 373.
  finer = stored([[0, 0, 0], [none, 375, 375], [375, 0, 0]], fine)
  expect join(batch_a(), finer) fails :divided_reading(Place { part: 1, point: 1 })
}

test "a coarser batch is joined if none of its readings is divided" {
  coarser = each(stored([]), stored([[501, none, -730]]))
  expect read_all(join(batch_c(), coarser)) == read_all(batch_c()) + read_all(coarser)
}

test "batches with different points are refused" {
  expect join(batch_a(), encode(points_of_500(4), [])) fails :point_counts_differ(3, 4)

  var points = points_of_500(3)
  points[2] = Point(5, points[2].limits)
  expect join(batch_a(), encode(points, [[0, 0, 0]])) fails :points_differ_at(2)
  points[1] = Point(0, Limits.between(-500, 400))
  expect join(batch_a(), encode(points, [[0, 0, 0]])) fails :points_differ_at(1)
}

test "a damaged part is named within its own batch" {
  damaged = with_last_byte_changed(batch_a())
  expect join(damaged, batch_b()) fails :unreadable(:first, :damaged_part(1))
  expect join(batch_b(), damaged) fails :unreadable(:second, :damaged_part(1))
  expect join(damaged, damaged) fails :unreadable(:first, :damaged_part(1))

  // Its part 0 is too coarse to follow this one.
  expect join(batch_c(), damaged) fails :unreadable(:second, :damaged_part(1))
}

test "a batch that doesn't open is named, with the reason" {
  b = batch_b()
  expect join(batch_a(), b[..b.size - 1]) fails :unreadable(:second, :truncated)
  expect join(b + [0], []) fails :unreadable(:first, :trailing_bytes)
}

test "a damaged part isn't named if the second batch has other points, or doesn't open" {
  (a, damaged) = (batch_a(), with_last_byte_changed(batch_a()))
  var points = points_of_500(3)
  points[2] = Point(5, points[2].limits)
  expect join(damaged, encode(points, [[40, 0, 499], [501, 100, 0]])) fails :points_differ_at(2)
  expect join(damaged, a[..a.size - 1]) fails :unreadable(:second, :truncated)
}

test "usual deviations are learned from the parts of both" {
  bytes = join(stored(List.filled(5, [200, none, none])), stored(List.filled(5, [200, 100, none])))
  usual = open(bytes).usual_deviations()
  expect (usual[0] - 200).abs() <= 32 and (usual[1] - 100).abs() <= 32 and usual[2] == 0
}

test "points that stay on their design values take no more space for being joined" {
  points =
    List.filled_by(200, at => Point(700 * at, Limits.between(600 * at - 300, 800 * at + 200)))
  parts = List.filled(10, points.map(point => Int(point.design)))
  half = encode(points, parts[..5])
  expect join(half, half) == encode(points, parts)
}

test "a refused join explains itself" {
  expect "{JoinError.unreadable(:second, :damaged_part(1))}"
    == "the second batch can't be read: part 1 is damaged"
  expect "{JoinError.point_counts_differ(3, 4)}"
    == "the first batch has 3 points, and the second has 4"
  expect "{JoinError.points_differ_at(1)}"
    == "the batches have different design values or limits at point 1"
  expect "{JoinError.divided_reading(Place { part: 2, point: 7 })}"
    == "the second batch has another precision, and its part 2's reading of point 7 "
      + "doesn't fit in one of the first's bins"
}

// ## Drawn batches

test "a joined batch reads as its parts would if they were stored at once" (seed: u32) {
  var rng = random.new(seed)
  scans = mixed_scans(rng.below(200), rng.below(1 << rng.below(9)), edit rng)
  precision = Precision { middle: rng.between(1, 4 << rng.below(8)), edge: rng.between(1, 600) }
  (parts, cut) = (with_random_holes(scans, edit rng), rng.below(scans.parts.size + 1))
  at_once = encode_with_holes(scans.points, parts, precision)
  joined = join(
    encode_with_holes(scans.points, parts[..cut], precision),
    writer.in_format_1(Readings.with_holes(scans.points, parts[cut..]), precision),
  )

  expect read_all(joined) == read_all(at_once) and open(joined).points() == scans.points
  expect (joined[3] > 4) == parts.any(part => part.has(none))
  (found, expected) = (open(joined).usual_deviations(), open(at_once).usual_deviations())
  for at, point in scans.points {
    expect (found[at] - expected[at]).abs() <= point.tolerance() / precision.middle
  }
}

test "any measurements read the same after a join" (
  columns: List<(Point, [Value?; 3])>,
  precision: Precision,
) {
  points = columns.map(column => column.0)
  parts =
    List.filled_by(3, index => columns.map(column => column.1[index].map(value => Int(value))))
  [first, second, at_once] = [parts[..1], parts[1..], parts[..]].map(some_parts => {
    encode_with_holes(points, some_parts, precision)
  }) else panic("there are three batches")

  expect read_all(join(first, second)) == read_all(at_once)
}

test "another precision is refused just when the plain version divides an interval" {
  precisions = [(16, 256), (64, 1024), (4, 1000), (16, 16), (1, 1), (1000, 1000)]
  (ours, theirs) = (precisions[each(0..6)], precisions[each(0..6)])
  points = [Point(0, Limits.between(-300, 307))]
  first = encode(points, [], Precision { middle: ours.0, edge: ours.1 })
  our_bins = plain.passing_bins(-300, 307, ours.0, ours.1)
  their_bins = plain.passing_bins(-300, 307, theirs.0, theirs.1)
  for measured in -302..310 {
    second = encode(points, [[measured]], Precision { middle: theirs.0, edge: theirs.1 })
    (before, after) = (plain.rounded(their_bins, measured), plain.rounded(our_bins, measured))
    if after.0 <= before.0 and before.1 <= after.1 {
      expect read_all(join(first, second)) == [[Interval { low: after.0, high: after.1 }]]
    } else {
      expect join(first, second) fails :divided_reading(Place { part: 0, point: 0 })
    }
  }
}

fn joined_by_fives(scans: Scans) -> List<u8> {
  var joined = encode(scans.points, [])
  for five in scans.parts.chunks(5) { joined = join(joined, encode(scans.points, five)) }
  joined
}

test "an awkward batch takes about the same space if it's joined from small ones" {
  var rng = random.new(each(0..100))
  scans = awkward_scans(edit rng)
  expect 100 * joined_by_fives(scans).size <= 105 * encode(scans.points, scans.parts).size
}

// ## Damage

test "any flipped bit in either batch stops a join" {
  sound = stored_with_holes(each(Format.all))
  var bytes = copy sound
  for bit in 0..8 * bytes.size {
    bytes[bit / 8] ^= u8(1) << (bit % 8)
    expect join(bytes, sound) fails :unreadable(:first, _)
    expect join(sound, bytes) fails :unreadable(:second, _)
    bytes[bit / 8] ^= u8(1) << (bit % 8)
  }
}

test "a forged batch whose intervals aren't its own bins is refused, and not widened" {
  points = List.filled(64, Point(0, Limits.at_least(-500)))
  parts = List.filled(1, List.filled(64, 0))
  sound = choice.layout_unless_wasteful(Readings.of(points, parts), Precision {})
    else panic("it suits format 2")

  // This has no upper limit, so the room above it only sets the width of its bins.
  var blocks = copy sound.blocks
  blocks[0].above[0] = 0
  forged = Layout.of(sound.precision, 64, blocks, []) else panic("the block is possible")
  rows = format_2_rows.encode(forged, Readings.of(points, parts), 0, 1) else panic("0 is in range")
  bytes = assemble(:format_2, forged.header_bytes([rows[0].size()]), [rows[0].coded])

  expect open(bytes).points() == points and read_all(bytes) != read_all(encode(points, parts))
  expect join(bytes, bytes) fails :unreadable(:first, :damaged_part(0))
}
