// The usual deviations that a batch tells.

import partscan { encode, encode_with_holes, join, open }
import random { Rng }
import /demo/supplier { Scans }
import /src/reader { Format }
import /src/readings
import ./support/batches { bits_each }
import ./support/made_up { bracket, brackets, points_of_500 }

// A batch of one point.
fn stored(readings: [Int?]) -> List<u8> {
  parts = List<List<Int?>>.filled_by(readings.size, index => [readings[index]])
  encode_with_holes(points_of_500(1), parts)
}

fn usual_in(bytes: [u8]) -> Int { open(bytes).usual_deviations()[0] }

// The middle half of the real readings, or a 0 if there are none.
fn middle_half(readings: [Int?]) -> List<Int> {
  real = readings.filter_map(reading => reading).sorted()
  if real.is_empty() { [0] } else { copy real[real.size / 4..real.size - real.size / 4] }
}

fn error_in(usual: Int, readings: [Int?]) -> Int {
  middle = middle_half(readings)
  (usual - middle.sum() / middle.size).abs()
}

// ## Complete batches

test "a batch tells its usual deviations" {
  bytes = encode(bracket(), brackets)
  expect open(bytes).usual_deviations() == [13, 167, -67]
}

test "the usual deviation of parts from two cavities in turn is between the two" {
  var rng = random.new(1)
  parts = List.filled_by(128, index => {
    List.filled_by(64, _ => 100 - 200 * (index % 2) + rng.between(-100, 100))
  })

  (point_count, format) = each((3, Format.format_1), (64, Format.format_2))
  bytes = encode(points_of_500(point_count), parts.map(part => copy part[..point_count]))
  expect bytes[3] == format.version
  expect open(bytes).usual_deviations().all(usual => usual.abs() < 40)
}

test "a fault in every tenth part isn't taken for what's usual" {
  var rng = random.new(1)
  parts = List.filled_by(640, index => {
    List.filled_by(200, _ => (if index % 10 == 0 { 3000 } else { 0 }) + made_up.noise(30, edit rng))
  })

  scans = Scans { points: points_of_500(200), parts }
  bytes = encode(scans.points, scans.parts)
  expect bits_each(bytes, scans) < 4.0
  expect open(bytes).usual_deviations().all(usual => usual.abs() < 30)
}

// The mean of the middle half of all of a point's measurements.
fn true_usual(parts: [List<Int>], at: Size) -> Int {
  ranked = parts.map(part => part[at]).sorted()
  middle = ranked[ranked.size / 4..ranked.size - ranked.size / 4]
  middle.sum() / middle.size
}

test "the usual deviations are near those of all the parts, whatever cycle they come in" {
  cycle = each(2..=32)
  part_count = each(32 * cycle, 64 * cycle - 1, 64 * cycle, 96 * cycle, 500 + 37 * cycle)

  // From 0 to 1,000, one point rises through each cycle, one leaps once in it, and one drifts.
  parts = List<List<Int>>.filled_by(part_count, index => {
    turn = index % cycle
    [1000 * turn / (cycle - 1), if turn == 0 { 1000 } else { 0 }, 1000 * index / part_count]
  })

  // 150 is about three standard errors of a random sample of the first point.
  bytes = encode(points_of_500(3), parts)
  for at, usual in open(bytes).usual_deviations() {
    expect (usual - true_usual(parts, at)).abs() <= [150, 150, 10][at]
  }
}

test "a complete batch with a cycle of twelve keeps its usual deviation" {
  parts = List<List<Int>>.filled_by(3000, index => [if index % 12 < 6 { 200 } else { -200 }])
  expect usual_in(encode(points_of_500(1), parts)) == 162
}

test "a complete batch's usual deviation is as near as README.md says for its cycle" {
  cycle = each(2..=16)
  var rng = random.new(cycle)
  for _ in 0..20 {
    high_turns = rng.between(1, cycle - 1)
    readings = List<Int?>.filled_by(rng.between(65, 6000), index => {
      if index % cycle < high_turns { 200 } else { -200 }
    })

    expect error_in(usual_in(stored(readings)), readings) <= if cycle <= 8 { 60 } else { 220 }
  }
}

// ## Points that only some parts measured

test "a usual deviation comes from real readings, however few" {
  parts = List.filled_by(300, index => {
    List<Int?>.filled_by(64, at => match at {
      0 if index == 137 => 200
      0 | 1 => none
      else => if index % 3 == 0 { 100 } else { none }
    })
  })

  bytes = encode_with_holes(points_of_500(64), parts)
  batch = open(bytes)
  expect batch.usual_deviations() == [200, 0] + List.filled(62, 100)
  expect batch.part(137).check(batch.limits()).points_with(:missed).size == 63
  expect batch.part(0).check(batch.limits()).points_with(:missed) == [0, 1]
}

test "parts that all missed a point add nothing to its usual deviation" {
  missed = List<Int?>.filled(1000, none)
  measured = List<Int?>.filled_by(1000, index => if index < 100 { 700 } else { 0 })
  (first, second) = each((missed, measured), (measured, missed))
  expect usual_in(stored(first + second)) == 0
  expect usual_in(join(stored(first), stored(second))) == 0
}

test "a drifting point that was added partway is usually at the middle of its drift" {
  (part_count, added) = each((1000, 200), (10_000, 5000))
  readings = List<Int?>.filled_by(part_count, index => {
    if index < added { none } else { 800 * (index - added) / (part_count - added) - 400 }
  })

  expect usual_in(stored(readings)).abs() <= 32
}

test "one cavity in five isn't what's usual, if every third part is measured" {
  faulty = each(0..5)
  readings = List<Int?>.filled_by(3000, index => {
    if index % 3 != 0 { none } else if index % 5 == faulty { 400 } else { 0 }
  })

  expect usual_in(stored(readings)) == 0
}

test "one cavity in three has its share, if every second part is measured" {
  readings = List<Int?>.filled_by(300, index => {
    if index % 2 != 0 { none } else if index % 3 == 0 { 400 } else { 0 }
  })

  expect (usual_in(stored(readings)) - 68).abs() <= 32
}

// ## Holes of every kind

type Holes = run | runs | most_in_a_cycle | one_in_a_cycle | often_in_a_cycle | here_and_there

// Whether each part missed the point. At least one did.
fn draw_holes(kind: Holes, part_count: Size, edit rng: Rng) -> List<Bool> {
  (start, run) = (rng.below(part_count), rng.between(1, part_count))
  (cycle, chance) = (rng.between(2, 12), rng.float().powi(3))
  List.filled_by(part_count, index => {
    since = (index - start).floor_mod(part_count)
    since == 0 or match kind {
      :run => since < run
      :runs => since / (1 + run / 20) % cycle == 0
      :most_in_a_cycle => index % cycle != run % cycle
      :one_in_a_cycle => index % cycle == run % cycle
      :often_in_a_cycle => index % cycle == run % cycle and rng.chance(0.5)
      :here_and_there => rng.chance(chance)
    }
  })
}

type Habit = drift | step | one_cavity | all_cavities

// A cycle may go by the parts, or by just those that were measured, as it does if a part that
// gave no reading is scanned again.
fn draw_readings(habit: Habit, missed: [Bool], edit rng: Rng) -> List<Int?> {
  offsets = List.filled_by(rng.between(2, 12), _ => rng.between(-700, 700))
  (noise, step_at) = ([0, 10, 150][rng.below(3)], rng.below(missed.size))
  is_scanned_again = rng.chance(0.3)
  var turn = 0
  List<Int?>.filled_by(missed.size, index => {
    turn = (turn + Int(not (is_scanned_again and missed[index]))) % offsets.size
    if missed[index] { return none }
    rng.between(-noise, noise) + match habit {
      :drift => offsets[0] + (offsets[1] - offsets[0]) * index / missed.size
      :step => offsets[Int(index < step_at)]
      :one_cavity => offsets[Int(turn == 0)]
      :all_cavities => offsets[turn]
    }
  })
}

fn draw_point(kind: Holes, part_count: Size, edit rng: Rng) -> List<Int?> {
  draw_readings(Habit.all[rng.below(4)], draw_holes(kind, part_count, edit rng), edit rng)
}

test "wherever the holes fall, a usual deviation is near the trimmed mean of the real readings" (
  seed: u32,
) {
  set_time_limit(120s)
  var rng = random.new(seed)
  for kind in Holes.all {
    readings = draw_point(kind, rng.between(1, 4 << rng.between(3, 10)), edit rng)
    middle = middle_half(readings)
    allowed = min(31, (middle[middle.size - 1] - middle[0]) / 16)
    expect error_in(usual_in(stored(readings)), readings) <= allowed

    cut = rng.below(readings.size + 1)
    joined = join(stored(readings[..cut]), stored(readings[cut..]))
    expect error_in(usual_in(joined), readings) <= allowed + 32
  }
}

test "among many points, usual deviations are about as near as the real readings' alone" {
  set_time_limit(120s)
  (kind, part_count) = (each(Holes.all), each(50, 100, 300, 1000))
  var rng = random.new(part_count)
  columns = List.filled_by(128, _ => draw_point(kind, part_count, edit rng))
  points = points_of_500(columns.size)
  parts = List.filled_by(part_count, index => columns.map(readings => readings[index]))
  [at_once, first, second] = [parts[..], parts[..part_count / 3], parts[part_count / 3..]].map(
    some_parts => encode_with_holes(points, some_parts)
  ) else panic("there are three batches")

  alone = columns.map(readings => {
    error_in(usual_in(stored(readings.filter(reading => reading is not none))), readings)
  })

  for (bytes, bin) in [(at_once, 0), (join(first, second), 32)] {
    usual = open(bytes).usual_deviations()
    errors = List.filled_by(columns.size, at => max(error_in(usual[at], columns[at]) - bin, 0))
    expect errors.sum() <= alone.sum() + 2 * columns.size
    expect errors.count(error => error > 32) <= alone.count(error => error > 32) + 1
  }
}

test "a rarely measured point keeps a usual deviation that fails, in either format and a join" {
  (noise, version) = each((0, 5), (200, 6))
  readings = [501, -501, 700, 1500, -4321, 999_999, -1_000_000_000_000_000_000]
  var rng = random.new(1)
  parts = List.filled_by(100, index => {
    List<Int?>.filled_by(400, at => {
      if at >= readings.size {
        rng.between(-noise, noise)
      } else if index == 7 {
        readings[at]
      } else {
        none
      }
    })
  })

  bytes = encode_with_holes(points_of_500(400), parts)
  expect bytes[3] == version
  expect open(bytes).usual_deviations()[..readings.size] == readings
  joined = join(bytes, bytes)
  expect open(joined).usual_deviations()[..readings.size] == readings
}

test "a point with up to 64 readings gets just their trimmed mean, as it would alone" {
  (point_count, part_count) = (each(1, 64), each(65, 80, 93, 110))
  var rng = random.new(10)
  for _ in 0..5 {
    columns = List.filled_by(point_count, _ => {
      real = rng.between(55, 64)
      var readings =
        List<Int?>.filled_by(part_count, i => if i < real { rng.between(-200, 200) } else { none })
      rng.shuffle(edit readings)
      readings
    })

    parts = List.filled_by(part_count, index => columns.map(readings => readings[index]))
    bytes = encode_with_holes(points_of_500(point_count), parts)
    for at, usual in open(bytes).usual_deviations() { expect error_in(usual, columns[at]) == 0 }
  }
}
