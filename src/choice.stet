// Chooses a batch's format. Format 2 is ten or more times faster, so it's kept unless format 1 is
// a quarter smaller. To learn that for sure, both have to be written, so cheaper signs come first.
//
// A batch should get the format that it would if it were complete, and the one that it got before
// there were fingerprints. So three things are left out when the formats are compared:
//
//   the fingerprint      It's the same size in both.
//   the lists of holes   So are these, and their catalog.
//   constant holes       These all get their point's usual value (stand_ins.stet), which takes a
//                        bit in format 2 and next to nothing in format 1. The readings that were
//                        missed would have varied, so that saving says nothing of the batch.

import ./bins { Precision }
import ./block { Block, lane_count, set_aside }
import ./container { fingerprint_size, holds }
import ./estimate { Sample, format_1_size }
import ./layout { Layout }
import ./readings { Readings, Shares }
import ./refusal { BadPart }
import ./sampling { sample_size }
import ./survey { Cost, Survey, Tally }
import ./writer { Format2Batch }

// Format 1 is used if its size is no more than this share of format 2's.
const winning_share = 0.75

// It's only written if two estimates are under these shares, which leave room for their error. The
// rough one settles most batches.
const rough_points = 48
const rough_share = 0.9
const close_points = 512
const close_share = 0.8

// Stand-ins can lower the close estimate by about 2%, which mustn't cost a batch format 1's time if
// the complete one is spared it.
const close_share_with_holes = 0.78

pub fn encode(given: Readings, precision: Precision) -> List<u8> {
  claim if succeeds { holds(result, given, precision) }
  claim if fails BadPart { part, reason } { refusal.is_first_refused(given, part, reason) }

  // Format 1 takes what format 2 turns down, and says why if that can't be stored at all.
  folded = given.folded()
  in_2 = try_format_2(folded, precision) else return writer.in_format_1(given, precision)

  rival = Rival.of(in_2, folded)
  if not rival.may_be_beaten(in_2, folded) { return in_2.bytes }

  in_1 = writer.in_format_1(given, precision)
  if rival.is_beaten_by(in_1) { in_1 } else { in_2.bytes }
}

// ## Before anything is written

// Returns none for a batch that doesn't suit format 2, or has a part that can't be stored.
pub fn try_format_2(given: Readings, precision: Precision) -> Format2Batch? {
  claim if result is some(in_2) { holds(in_2.bytes, given, precision) and in_2.is_of(given) }

  if given.points.size < lane_count or not given.are_lined_up() { return none }
  writer.in_format_2(given, try layout_unless_wasteful(given, precision))
}

// Returns none if format 2 would waste enough space for format 1 to win, or if the survey comes
// across a measurement that's out of range.
pub fn layout_unless_wasteful(given: Readings, precision: Precision) -> Layout? {
  proved require given.has_full_parts()

  claim if result is some(learned) {
    learned.is_for(given.points) and learned.precision == precision and learned.is_rebuildable()
  }

  found = Survey.of(given, precision, cost_of)
  if is_wasteful(found.costs, given) { none } else { found.into_layout(given) }
}

// Roughly what an escape takes in a row, and a point in a header.
const escape_bits = 24
const header_bits = 32

fn is_wasteful(costs: [Cost], given: Readings) -> Bool {
  // Both sides are for the whole batch, times the size of the sample.
  part_count = F64(given.part_count())
  headers = F64(header_bits * given.points.size * given.sampled_count())
  total = costs.sum(cost => F64(cost.bits)) * part_count + headers
  costs.sum(cost => F64(cost.wasted)) * part_count > (1.0 - winning_share) * total
}

// A symbol takes at least a bit, which is mostly wasted where one symbol is most of the sample.
simd fn cost_of(described: Block, tally: Tally, constant_shares: Shares?) -> Cost {
  var cost = Cost {}
  for lane in 0..tally.used {
    // At a point that's set aside, a constant hole costs what any reading does.
    is_aside = described.kinds[lane] == set_aside
    left_out = if not is_aside and constant_shares is some(shares) {
      (shares[lane] * F64(tally.size) + 0.5).to_int_clamped(0, sample_size)
    } else {
      0
    }

    (size, low_bits) = (tally.size - left_out, Int(described.low_bits[lane]))
    escapes = if is_aside { size } else { tally.outside[lane] }
    cost.bits += escape_bits * escapes + (1 + low_bits) * size + (tally.sums[lane] >> low_bits)
    cost.wasted += escape_bits * escapes + max(2 * (tally.zeros[lane] - left_out) - size, 0)
  }

  cost
}

// ## Once format 2 is written

// What format 1 has to beat. `size` is format 2's in bytes, with the three things above left out.
// `shared` is what has to be left out of format 1's.
pub data Rival { size: F64, shared: F64 }

pub fn Rival.of(in_2: Format2Batch, given: Readings) -> Rival {
  lists = F64(in_2.catalog.bytes().size) + in_2.catalog.sizes.sum(size => F64(size))
  shared = F64(fingerprint_size) + lists
  Rival { size: F64(in_2.bytes.size) - shared - constant_holes(given) / 8.0, shared }
}

// It's an estimate, as the points' shares are.
fn constant_holes(given: Readings) -> F64 {
  var total = 0.0
  for index in 0..given.points.size.ceil_div(lane_count) {
    shares = given.constant_shares(index) else continue
    for share in shares { total += share }
  }

  total * F64(given.part_count())
}

// Whether format 1 is worth writing. It gains wherever readings fall in clusters, which the survey
// can't see.
pub fn Rival.may_be_beaten(self, in_2: Format2Batch, given: Readings) -> Bool {
  proved require in_2.is_of(given)

  share = if in_2.catalog.has_holes() { close_share_with_holes } else { close_share }
  sample = Sample { given, parts: sampling.by_cost(in_2.row_sizes, estimate.part_sample) }
  format_1_size(in_2.learned, sample, rough_points) < rough_share * @size
    and format_1_size(in_2.learned, sample, close_points) < share * @size
}

fn Rival.is_beaten_by(self, in_1: [u8]) -> Bool {
  F64(in_1.size) - @shared <= winning_share * @size
}
