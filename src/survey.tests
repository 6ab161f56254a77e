import random { Rng }
import ./choice { layout_unless_wasteful }
import ./limits { Limits, Point }

fn spaced_points(count: Size) -> List<Point> {
  List.filled_by(count, at => {
    design = 100 * at - 3000
    Point(design, Limits.between(design - 500, design + 500))
  })
}

fn scanned(points: [Point], part_count: Size, noise: Int, edit rng: Rng) -> List<List<Int>> {
  List.filled_by(part_count, _ => points.map(point => point.design + rng.between(-noise, noise)))
}

test "the network sorts a sample of any size" (seed: u32) {
  var rng = random.new(seed)
  for size in 0..=sample_size {
    var items = List.filled_by(size, _ => rng.below(100))
    for (first, second) in sorting_network(size) {
      if items[first] > items[second] { items.swap(first, second) }
    }

    expect items.is_sorted()
  }
}

test "it learns the usual values that the plain model does" (seed: u32, part_count: u8) {
  var rng = random.new(seed)
  points = spaced_points(150)
  var parts = scanned(points, part_count / 2, 400, edit rng)

  // A few points are far off, or wild in some of the parts.
  for _ in 0..3 {
    (at, offset, chance) = (rng.below(150), rng.between(-2, 2) << rng.below(40), rng.float())
    for edit part in parts {
      part[at] += if rng.chance(chance) { offset } else { 0 }
    }
  }

  learned = layout_unless_wasteful(Readings.of(points, parts), Precision {})
    else panic("an ordinary batch was turned down")
  for at, plain in model.learn(Readings.of(points, parts), Precision {}).columns {
    expect learned.column(at) == Column { ..plain, group: 0 }
  }
}

test "wild readings that nearly cancel are averaged exactly" {
  var rng = random.new(1)
  points = spaced_points(64)
  var parts = scanned(points, 2, 400, edit rng)
  (parts[0][30], parts[1][30]) = (-100_000, 100_200)
  expect layout_unless_wasteful(Readings.of(points, parts), Precision {}) is some(learned)
    and learned.column(30).usual == 100
}

test "noisier points get more low bits" {
  (noise, low_bits) = each((40, 0), (100, 1), (200, 2), (450, 3))
  var rng = random.new(1)
  points = spaced_points(1)
  learned =
    layout_unless_wasteful(Readings.of(points, scanned(points, 64, noise, edit rng)), Precision {})
  expect learned is some(found) and found.blocks[0].low_bits[0] == low_bits
}

test "with holes, both formats learn usual values from the real readings alone" (
  seed: u32,
  part_count: u8,
) {
  var rng = random.new(seed)
  points = spaced_points(150)
  chances = points.map(_ => if rng.chance(0.7) { 0.0 } else { 1.1 * rng.float() })
  parts = scanned(points, part_count / 2, 400, edit rng).map(part => {
    List<Int?>.filled_by(150, at => if rng.float() < chances[at] { none } else { part[at] })
  })

  given = Readings.with_holes(points, parts)
  learned =
    layout_unless_wasteful(given, Precision {}) else panic("an ordinary batch was turned down")
  for at, plain in model.learn(given, Precision {}).columns {
    expect learned.column(at) == Column { ..plain, group: 0 }
    real = parts.filter_map(part => part[at]).sorted()
    middle = real[real.size / 4..real.size - real.size / 4]
    if real.is_empty() {
      expect plain.usual == points[at].design
    } else if real.size < min(parts.size, sample_size) {
      expect plain.usual == middle.sum() / middle.size
    }
  }
}

test "a batch that's very steady, or that often fails, is left to format 1" {
  var rng = random.new(1)
  points = spaced_points(70)
  expect layout_unless_wasteful(
    Readings.of(points, scanned(points, 100, each(5, 600), edit rng)),
    Precision {},
  ) is none
}
