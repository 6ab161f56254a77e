// Batches are kept for years, so no file in golden/ is ever written again. Beside each batch is the
// listing that it gave when it was recorded. Their precisions, as middle and edge, are:
//
//   format 1   brackets and spreads (the default), nanometers (50, 900) and even (12, 5)
//   format 2   panel (the default), fine (700, 5000), coarse (11, 600), level (40, 7) and
//              widest (1, 1)
//
// Two are at the edge of what a header may say. spreads has all 32 groups, and widest has the
// largest design values and the widest bins that a block can hold.
//
// None of those has a fingerprint. brackets.v3 and panel.v4 do, and share those two's listings.
//
// holed and clamped have missed readings, at the default precision: single ones, runs, a whole
// part, and all of a point whose design value is outside its limits. folded has usual values that
// fail, and are stored as src/folding.stet says.

import partscan { Batch, Limits, Point, encode, join, open }
import /demo/supplier { Scans }
import ./support/batches { in_format_1, read_all, spliced_after_part_0 }
import ./support/made_up { bracket, brackets }

const golden = embed "../golden/"

fn file(name: Str) -> List<u8> {
  found = golden.first_where(entry => entry.0 == name) else panic("golden/{name} is missing")
  copy found.1
}

// Each point has a line, with its design value, its limits, its usual deviation, and then its
// interval in each part, less the design value.
fn listing(batch: Batch) -> List<Text> {
  (limits, usual) = (batch.limits(), batch.usual_deviations())
  parts = List.filled_by(batch.part_count(), index => batch.part(index))
  var lines = List<Text>()
  for at, point in batch.points() {
    expect point.limits == limits[at]
    var line = "{point.design} in {point.limits.low}..{point.limits.high}, usually {usual[at]}:"
    for part in parts {
      if part.intervals[at].is_missed() {
        line.add(" missed")
        continue
      }

      (low, high) = (part.intervals[at].low - point.design, part.intervals[at].high - point.design)
      line.add(if low == high { " {low}" } else { " {low}..{high}" })
    }

    lines.push(line)
  }

  lines
}

test "a stored batch still reads as it did when it was recorded" {
  (name, version) = each(
    ("brackets", 1),
    ("nanometers", 1),
    ("even", 1),
    ("spreads", 1),
    ("panel", 2),
    ("fine", 2),
    ("coarse", 2),
    ("level", 2),
    ("widest", 2),
    ("holed", 5),
    ("clamped", 6),
    ("folded", 6),
  )
  (bytes, recorded) = (file("{name}.psc"), file("{name}.txt").utf8_lossy())
  expect bytes[3] == version
  expect listing(open(bytes)) == recorded.lines().map(line => copy line)
}

test "a batch in format 1 still reads the same" {
  bytes = file("brackets.psc")
  expect open(bytes).points() == bracket()
  ends = read_all(bytes).map(part => part.map(each => (Int(each.low), Int(each.high))))
  expect ends[0] == [(12_012, 12_043), (96, 127), (2008, 2023)]
  expect ends[1] == [(12_499, 12_500), (301, 301), (1800, 1800)]
  expect ends[2] == [(11_499, 11_499), (64, 95), (1976, 1991)]
}

// It has two blocks, each kind of point, and some failing measurements.
test "a batch in format 2 still reads the same" {
  points = List.filled_by(70, at => {
    (design, margin) = (997 * at - 30_000, if at == 40 { 50_000 } else { 100 + 13 * at })
    (low, high) = (design - margin, design + margin + at)
    Point(design, [Limits.between(low, high), Limits.at_least(low), Limits.at_most(high)][at % 3])
  })

  parts = List.filled_by(5, part => {
    List.filled_by(
      70,
      at => points[at].design + (at * at + 101 * part) % (300 - 4 * at) - 140 + 2 * at,
    )
  })

  bytes = file("panel.psc")
  expect bytes[3] == 2 and open(bytes).points() == points
  expect read_all(bytes) == read_all(in_format_1(Scans { points, parts }))
}

test "a stored batch with a fingerprint reads as the same scans do without" {
  (name, version) = each(("brackets", 3), ("panel", 4))
  (bytes, earlier) = (file("{name}.v{version}.psc"), file("{name}.psc"))
  expect bytes[3] == version and bytes.size == earlier.size + 4
  expect listing(open(bytes)) == listing(open(earlier))
}

test "a batch with a fingerprint and one without refuse each other's parts" {
  (newer, older) = (encode(bracket(), brackets), file("brackets.psc"))
  mixed = each(spliced_after_part_0(newer, older), spliced_after_part_0(older, newer))
  expect open(mixed).part(0).intervals == read_all(newer)[0]
  expect open(mixed).part(each(1, 2)) fails :damaged_part(_)
}

test "a stored batch of any version joins itself, and both halves read as it does" {
  (name, bytes) = golden[each(0..golden.size)]
  if not name.ends_with(".psc") { return }
  joined = join(bytes, bytes)
  expect if bytes[3] >= 5 { joined[3] is 5 | 6 } else { joined[3] is 3 | 4 }

  (once, twice) = (open(bytes), open(joined))
  expect twice.points() == once.points() and twice.part_count() == 2 * once.part_count()
  for index in 0..twice.part_count() {
    expect twice.part(index).intervals == once.part(index % once.part_count()).intervals
  }
}

test "a damaged byte spoils the whole batch or just one part, and changes no answer" {
  sound = file(
    each("even.psc", "level.psc", "brackets.v3.psc", "panel.v4.psc", "holed.psc", "clamped.psc")
  )
  batch = open(sound)
  parts = List.filled_by(batch.part_count(), index => batch.part(index).intervals)
  for at in 0..sound.size {
    var bytes = copy sound
    bytes[at] ^= u8(1 + at % 255)
    damaged = open(bytes) catch _ { continue }
    var refused = 0
    for index, intervals in parts {
      part = damaged.part(index) catch :damaged_part(_) {
        refused += 1
        continue
      }

      expect part.intervals == intervals
    }

    expect refused == 1
  }
}
