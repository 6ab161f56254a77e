// Joining two stored batches, through the calls that a user makes.

import partscan {
  Interval, JoinError, Limits, Place, Point, Precision, encode, encode_with_holes, join, open,
}
import ./support/batches { read_all }
import ./support/made_up { most, points_of_500 }

const missed = Interval { low: -most, high: most }
const fine = Precision { middle: 64, edge: 1024 }

fn stored(parts: [List<Int?>], precision: Precision = Precision {}) -> List<u8> {
  encode_with_holes(points_of_500(3), parts, precision)
}

fn batch_a() -> List<u8> { stored([[40, 0, 499], [501, 100, 0]]) }
fn batch_b() -> List<u8> { stored([[100, none, -730]]) }
fn batch_c() -> List<u8> { stored([[40, 499, 501]], fine) }

fn span(low: Int, high: Int) -> Interval { Interval { low, high } }

fn with_last_byte_changed(take bytes: List<u8>) -> List<u8> {
  bytes[bytes.size - 1] ^= 1
  bytes
}

test "a joined batch has the first's parts and then the second's" {
  a: List<List<Interval>> = [
    [span(12, 43), span(-20, 11), span(499, 500)],
    [span(501, 501), span(76, 107), span(-20, 11)],
  ]
  b: List<List<Interval>> = [[span(76, 107), missed, span(-730, -730)]]

  bytes = join(batch_a(), batch_b())
  batch = open(bytes)
  expect read_all(bytes) == a + b and bytes[3] == 5
  expect List.filled_by(3, index => batch.part(index).check(batch.limits()).overall())
    == [:passed, :failed, :failed]
  expect read_all(join(batch_b(), batch_a())) == b + a
}

test "a batch may be joined to itself" {
  a = batch_a()
  expect read_all(join(a, a)) == read_all(a) + read_all(a) and join(a, a)[3] == 3
}

test "either batch may have no parts" {
  (a, empty) = (batch_a(), stored([]))
  expect read_all(join(a, empty)) == read_all(a) and read_all(join(empty, a)) == read_all(a)

  bytes = join(empty, empty)
  expect open(bytes).part_count() == 0 and open(bytes).points() == points_of_500(3)
}

test "batches with no points keep their parts" {
  expect read_all(join(encode([], [[], []]), encode([], [[]]))) == [[], [], []]
}

test "the second batch's parts take the first's precision" {
  expect read_all(batch_c()) == [[span(36, 43), span(499, 499), span(501, 501)]]
  coarsened: List<List<Interval>> = [[span(12, 43), span(499, 500), span(501, 501)]]
  expect read_all(join(batch_a(), batch_c())) == read_all(batch_a()) + coarsened
  expect read_all(join(stored([]), batch_c())) == coarsened
}

test "a reading that the first batch's bins divide is refused, whichever is finer" {
  expect join(batch_c(), batch_a()) fails :divided_reading(Place { part: 0, point: 0 })

  // 375 reads as 372 to 379, and the first has an edge between 372 and 373.
  finer = stored([[0, 0, 0], [none, 375, 375], [375, 0, 0]], fine)
  expect join(batch_a(), finer) fails :divided_reading(Place { part: 1, point: 1 })
}

test "a coarser batch is joined if none of its readings is divided" {
  coarser = each(stored([]), stored([[501, none, -730]]))
  expect read_all(join(batch_c(), coarser)) == read_all(batch_c()) + read_all(coarser)
}

test "batches with different points are refused" {
  expect join(batch_a(), encode(points_of_500(4), [])) fails :point_counts_differ(3, 4)

  var points = points_of_500(3)
  points[2] = Point(5, points[2].limits)
  expect join(batch_a(), encode(points, [[0, 0, 0]])) fails :points_differ_at(2)
  points[1] = Point(0, Limits.between(-500, 400))
  expect join(batch_a(), encode(points, [[0, 0, 0]])) fails :points_differ_at(1)
}

test "a damaged part is named within its own batch" {
  damaged = with_last_byte_changed(batch_a())
  expect join(damaged, batch_b()) fails :unreadable(:first, :damaged_part(1))
  expect join(batch_b(), damaged) fails :unreadable(:second, :damaged_part(1))
  expect join(damaged, damaged) fails :unreadable(:first, :damaged_part(1))

  // Its part 0 is too coarse to follow this one.
  expect join(batch_c(), damaged) fails :unreadable(:second, :damaged_part(1))
}

test "a batch that doesn't open is named, with the reason" {
  b = batch_b()
  expect join(batch_a(), b[..b.size - 1]) fails :unreadable(:second, :truncated)
  expect join(b + [0], []) fails :unreadable(:first, :trailing_bytes)
}

test "a damaged part isn't named if the second batch has other points, or doesn't open" {
  (a, damaged) = (batch_a(), with_last_byte_changed(batch_a()))
  var points = points_of_500(3)
  points[2] = Point(5, points[2].limits)
  expect join(damaged, encode(points, [[40, 0, 499], [501, 100, 0]])) fails :points_differ_at(2)
  expect join(damaged, a[..a.size - 1]) fails :unreadable(:second, :truncated)
}

test "usual deviations are learned from the parts of both" {
  bytes = join(stored(List.filled(5, [200, none, none])), stored(List.filled(5, [200, 100, none])))
  usual = open(bytes).usual_deviations()
  expect (usual[0] - 200).abs() <= 32 and (usual[1] - 100).abs() <= 32 and usual[2] == 0
}

test "points that stay on their design values take no more space for being joined" {
  points =
    List.filled_by(200, at => Point(700 * at, Limits.between(600 * at - 300, 800 * at + 200)))
  parts = List.filled(10, points.map(point => Int(point.design)))
  half = encode(points, parts[..5])
  expect join(half, half) == encode(points, parts)
}

test "a refused join explains itself" {
  expect "{JoinError.unreadable(:second, :damaged_part(1))}"
    == "the second batch can't be read: part 1 is damaged"
  expect "{JoinError.point_counts_differ(3, 4)}"
    == "the first batch has 3 points, and the second has 4"
  expect "{JoinError.points_differ_at(1)}"
    == "the batches have different design values or limits at point 1"
  expect "{JoinError.divided_reading(Place { part: 2, point: 7 })}"
    == "the second batch has another precision, and its part 2's reading of point 7 "
      + "doesn't fit in one of the first's bins"
}
