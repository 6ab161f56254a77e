// Says why a batch can't be stored.

import ./limits { Value, can_store }
import ./readings { Readings }

// A part that can't be stored. Positions count from 0.
pub data BadPart { part: Size, reason: BadPartReason }
pub type BadPartReason = wrong_count(CountMismatch) | out_of_range_at(Size)

// A list didn't have one item for each point.
pub data CountMismatch { points: Size, given: Size }

pub CountMismatch is Shown {
  fn text(self) -> Text {
    "expected one for each of {@points} points, but got {@given}"
  }
}

pub BadPart is Shown {
  fn text(self) -> Text {
    match @reason {
      :wrong_count(mismatch) => "part {@part} has the wrong number of measurements: {mismatch}"
      :out_of_range_at(point) => "part {@part}'s measurement of point {point} is beyond ±10^18"
    }
  }
}

// Fails for the first part that can't be stored, if there is one.
pub fn check_parts(given: Readings) fails BadPart {
  claim if succeeds { given.can_be_stored() }
  claim if fails BadPart { part, reason } { is_first_refused(given, part, reason) }

  for index in 0..given.part_count() {
    if reason_against(given, index) is some(reason) { fail BadPart { part: index, reason } }
  }
}

fn reason_against(given: Readings, index: Size) -> BadPartReason? {
  proved require index < given.part_count()

  claim (result is none) == can_store(given.filled(index), given.points.size)
  claim if result is some(reason) { is_true_of(reason, given.filled(index), given.points.size) }

  counts = CountMismatch { points: given.points.size, given: given.size_of(index) }
  if counts.given != counts.points { return :wrong_count(counts) }
  part = given.part(index)
  :out_of_range_at(try part.values().find_where(measurement => Value.of(measurement) is none))
}

pub spec fn is_first_refused(given: Readings, index: Int, reason: BadPartReason) -> Bool {
  0 <= index < given.part_count()
    and not can_store(given.filled(index), given.points.size)
    and is_true_of(reason, given.filled(index), given.points.size)
    and every earlier in 0..index { can_store(given.filled(earlier), given.points.size) }
}

pub spec fn is_true_of(reason: BadPartReason, part: [Int], point_count: Int) -> Bool {
  match reason {
    :wrong_count(counts) =>
      counts.points == point_count and counts.given == part.size and part.size != point_count
    :out_of_range_at(at) => at < part.size and not limits.is_value(part[at])
  }
}
