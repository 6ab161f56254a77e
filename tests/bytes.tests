// The bytes that this release writes for a few batches. They aren't a rule, but a change that's
// meant to leave the bytes alone has to leave these.

import partscan { encode, encode_with_holes, join, open }
import ./support/made_up { points_of_500 }

// A batch's version, its size and its last four bytes, which depend on all the others.
fn summary(bytes: [u8]) -> (Int, Int, List<u8>) { (bytes[3], bytes.size, copy bytes.last_items(4)) }

fn varied(index: Int, at: Int) -> Int { (37 * at + 101 * index) % 301 - 150 }

// Only part 7 measures point 0, and fails there. None measures point 1, and every third point 2.
fn sparse_batch(reading: fn(Int, Int) -> Int) -> List<u8> {
  parts = List.filled_by(200, index => {
    List<Int?>.filled_by(128, at => match at {
      0 if index == 7 => 700
      0 | 1 => none
      2 if index % 3 != 0 => none
      else => reading(index, at)
    })
  })

  encode_with_holes(points_of_500(128), parts)
}

fn expect_part_7_fails(bytes: [u8]) {
  batch = open(bytes)
  expect batch.part(7).check(batch.limits()).overall() == :failed
  expect batch.part(7).intervals[0].exact() == 700
}

test "a sparse batch in format 2" {
  bytes = sparse_batch(varied)
  expect open(bytes).usual_deviations()[..3] == [700, 0, -10]
  expect_part_7_fails(bytes)
  expect summary(bytes) == (6, 13_989, [159, 153, 24, 114])
}

test "a sparse batch in format 1" {
  bytes = sparse_batch((_, _) => 0)
  expect open(bytes).usual_deviations()[..3] == [700, 0, 0]
  expect summary(bytes) == (5, 2425, [70, 184, 142, 148])
}

test "a sparse batch that's joined to a complete one" {
  complete = List.filled_by(200, index => {
    List.filled_by(128, at => if at < 2 { 0 } else { varied(index, at) })
  })

  bytes = join(sparse_batch(varied), encode(points_of_500(128), complete))
  expect open(bytes).usual_deviations()[..2] == [0, 0] and open(bytes).part_count() == 400
  expect_part_7_fails(bytes)
  expect summary(bytes) == (6, 27_309, [111, 212, 77, 208])
}

test "a batch in format 1 with a reading that's just what its usual value would be folded to" {
  parts = List<List<Int?>>.filled_by(60, index => {
    [if index >= 30 { none } else if index % 5 == 0 { 480 } else { 520 }, 0]
  })

  bytes = encode_with_holes(points_of_500(2), parts)
  expect open(bytes).usual_deviations() == [520, 0]
  expect summary(bytes) == (5, 607, [32, 234, 235, 116])
}
