// Stores a usual value that fails as one that passes, and a count.
//
// Format 2 sets a point aside if its usual value fails, and each of its holes then takes three
// bytes. So a point with many holes has its usual value folded back over the limit. The catalog
// (catalog.stet) then names the point several times, which says how to unfold it. That list is the
// only place where version 6 has room for this: earlier releases still read such a batch, and take
// the point's usual deviation to be 0.

import ./limits { Point, Value }

// `mentions` is even above the upper limit and odd below the lower one. It starts from 2, and goes
// up by two for each whole tolerance that the usual value is past the limit.
pub data Folded { stored: Value, mentions: Size }

// Returns none if the usual value passes, or is too many tolerances off for `most_mentions`.
pub fn fold(point: Point, usual: Value, most_mentions: Size) -> Folded? {
  claim if result is some(folded) {
    point.limits.allows(folded.stored)
      and 2 <= folded.mentions <= most_mentions
      and folded.unfold(point) == usual
  }

  (low, high, tolerance) = (point.limits.low, point.limits.high, point.tolerance())
  if point.limits.allows(usual) or tolerance == 0 { return none }
  past = if usual > high { usual - high } else { low - usual }
  mentions = 2 + 2 * (past / tolerance) + Int(usual < low)
  if mentions > most_mentions { return none }
  Folded {
    stored: if usual > high { high - past % tolerance } else { low + past % tolerance },
    mentions,
  }
}

// Returns none if no value is folded this way.
pub fn Folded.unfold(self, point: Point) -> Value? {
  claim never panics

  if @mentions < 2 or not point.limits.allows(@stored) { return none }
  whole = i128(@mentions / 2 - 1) * point.tolerance()
  if @mentions % 2 == 0 {
    Value.of(2 * point.limits.high - @stored + whole)
  } else {
    Value.of(2 * point.limits.low - @stored - whole)
  }
}
