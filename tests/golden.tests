// Batches are kept for years, so no file in golden/ is ever written again. Beside each batch is the
// listing that it gave when it was recorded. Their precisions, as middle and edge, are:
//
//   format 1   brackets and spreads (the default), nanometers (50, 900) and even (12, 5)
//   format 2   panel (the default), fine (700, 5000), coarse (11, 600), level (40, 7) and
//              widest (1, 1)
//
// Two are at the edge of what a header may say. spreads has all 32 groups, and widest has the
// largest design values and the widest bins that a block can hold.
//
// None of those has a fingerprint. brackets.v3 and panel.v4 do, and share those two's listings.
//
// holed and clamped have missed readings, at the default precision: single ones, runs, a whole
// part, and all of a point whose design value is outside its limits. folded has usual values that
// fail, and are stored as src/folding.stet says.

import partscan { Batch }

const golden = embed "../golden/"

fn file(name: Str) -> List<u8> {
  found = golden.first_where(entry => entry.0 == name) else panic("golden/{name} is missing")
  copy found.1
}

// Each point has a line, with its design value, its limits, its usual deviation, and then its
// interval in each part, less the design value.
fn listing(batch: Batch) -> List<Text> {
  (limits, usual) = (batch.limits(), batch.usual_deviations())
  parts = List.filled_by(batch.part_count(), index => batch.part(index))
  var lines = List<Text>()
  for at, point in batch.points() {
    expect point.limits == limits[at]
    var line = "{point.design} in {point.limits.low}..{point.limits.high}, usually {usual[at]}:"
    for part in parts {
      if part.intervals[at].is_missed() {
        line.add(" missed")
        continue
      }

      (low, high) = (part.intervals[at].low - point.design, part.intervals[at].high - point.design)
      line.add(if low == high { " {low}" } else { " {low}..{high}" })
    }

    lines.push(line)
  }

  lines
}

test "a stored batch still reads as it did when it was recorded" {
  (name, version) = each(
    ("brackets", 1),
    ("nanometers", 1),
    ("even", 1),
    ("spreads", 1),
    ("panel", 2),
    ("fine", 2),
    ("coarse", 2),
    ("level", 2),
    ("widest", 2),
    ("holed", 5),
    ("clamped", 6),
    ("folded", 6),
  )
  (bytes, recorded) = (file("{name}.psc"), file("{name}.txt").utf8_lossy())
  expect bytes[3] == version
  expect listing(partscan.open(bytes)) == recorded.lines().map(line => copy line)
}

test "a stored batch with a fingerprint reads as the same scans do without" {
  (name, version) = each(("brackets", 3), ("panel", 4))
  (bytes, earlier) = (file("{name}.v{version}.psc"), file("{name}.psc"))
  expect bytes[3] == version and bytes.size == earlier.size + 4
  expect listing(partscan.open(bytes)) == listing(partscan.open(earlier))
}

test "a stored batch of any version joins itself, and both halves read as it does" {
  (name, bytes) = golden[each(0..golden.size)]
  if not name.ends_with(".psc") { return }
  joined = partscan.join(bytes, bytes)
  expect if bytes[3] >= 5 { joined[3] is 5 | 6 } else { joined[3] is 3 | 4 }

  (once, twice) = (partscan.open(bytes), partscan.open(joined))
  expect twice.points() == once.points() and twice.part_count() == 2 * once.part_count()
  for index in 0..twice.part_count() {
    expect twice.part(index).intervals == once.part(index % once.part_count()).intervals
  }
}

test "a damaged byte spoils the whole batch or just one part, and changes no answer" {
  sound = file(
    each("even.psc", "level.psc", "brackets.v3.psc", "panel.v4.psc", "holed.psc", "clamped.psc")
  )
  batch = partscan.open(sound)
  parts = List.filled_by(batch.part_count(), index => batch.part(index).intervals)
  for at in 0..sound.size {
    var bytes = copy sound
    bytes[at] ^= u8(1 + at % 255)
    damaged = partscan.open(bytes) catch _ { continue }
    var refused = 0
    for index, intervals in parts {
      part = damaged.part(index) catch :damaged_part(_) {
        refused += 1
        continue
      }

      expect part.intervals == intervals
    }

    expect refused == 1
  }
}
