// Estimates what a batch would take in format 1, from a few thousand of its measurements.

import parallel
import ./entropy { max_groups, token_count }
import ./header
import ./layout { Layout }
import ./limits { Value }
import ./model
import ./readings { Readings }
import ./sampling { SampleSize, scattered }

// The most parts that an estimate looks at.
pub const part_sample = 64

// A row's first state, its padding, its checksum and its size in the header.
const bytes_per_row = 7

pub spec fn can_sample(learned: Layout, given: Readings) -> Bool {
  0 < given.points.size <= Size.max_items()
    and learned.point_count == given.points.size
    and given.can_be_stored()
}

// A batch, and the positions of some of its parts.
pub data Sample { given: read Readings, parts: List<Size> } where parts.size <= part_sample

spec fn Sample.suits(self, learned: Layout) -> Bool {
  can_sample(learned, @given) and every index in @parts { index < @given.part_count() }
}

// Returns a size in bytes.
pub fn format_1_size(learned: Layout, sample: Sample, point_sample: SampleSize) -> F64 {
  proved require sample.suits(learned)

  // Points that are set aside can cost ten times as much, so their share isn't left to chance.
  aside = learned.aside_positions
  some_aside = scattered(aside.size, point_sample).map(i => aside[i])
  others = scattered(learned.point_count, point_sample).filter(at => not learned.is_set_aside(at))
  wide = cost_of(learned, sample, some_aside, aside.size)
  rest = cost_of(learned, sample, others, learned.point_count - aside.size)

  // The two may share groups, and too low an estimate only costs time.
  wide.points
    + rest.points
    + max(wide.weights, rest.weights)
    + F64(bytes_per_row * sample.given.part_count())
}

// The bytes that some points take, in the header and all rows, and those of their groups' weights.
data Cost { points: F64 = 0.0, weights: F64 = 0.0 }

// What `count` points take, if they're like those at these positions.
fn cost_of(learned: Layout, sample: Sample, positions: [Size], count: Int) -> Cost {
  proved require sample.suits(learned), positions.size <= sampling.largest_sample
  proved require every at in positions { at < learned.point_count }

  if positions.is_empty() { return Cost {} }
  rows =
    parallel.filled_by(sample.parts.size, i => values_at(sample.given, sample.parts[i], positions))

  var counts = [[u16(0); token_count]; max_groups], column_bytes = 0, residuals = List<u64>()
  for i, at in positions {
    invariant are_within(counts, part_sample * i)

    previous = if at > 0 { learned.column(at - 1).point } else { none }
    column_bytes += header.column_size(learned.column(at), previous)

    predictor = learned.predictor(at)
    residuals.clear()
    for measured in rows { residuals.push(predictor.residual_of(measured[i])) }
    group = model.spread_of(residuals)
    for k, residual in residuals {
      invariant are_within(counts, part_sample * i + k)

      counts[group][entropy.token_of(residual)] += 1
    }
  }

  row_bytes = counts.sum(group => bits_for(group)) / F64(8 * max(rows.size, 1))
  Cost {
    points: (F64(column_bytes) + row_bytes * F64(sample.given.part_count())) * F64(count)
      / F64(positions.size),
    weights: counts.sum(group => F64(weights_size(group))),
  }
}

fn values_at(given: Readings, index: Size, positions: [Size]) -> List<Value> {
  proved require given.can_be_stored(), index < given.part_count()
  proved require every at in positions { at < given.points.size }

  claim result.size == positions.size

  positions.map(at => Value(given.value(index, at)))
}

spec fn are_within(counts: [[u16; token_count]; max_groups], most: Int) -> Bool {
  every group in 0..max_groups {
    every token in 0..token_count { counts[group][token] <= most }
  }
}

// About what a group's weights take in the header, where a token that's seen needs two bytes.
fn weights_size(counts: [u16; token_count]) -> Int {
  last_seen = counts.find_last_where(count => count > 0) else return 0
  2 + last_seen + counts[..last_seen].count(count => count > 0)
}

// The fewest bits that a group's numbers can be coded in.
fn bits_for(counts: [u16; token_count]) -> F64 {
  total = counts.sum(count => Int(count))
  if total == 0 { return 0.0 }
  var bits = 0.0
  for token, count in counts {
    if count == 0 { continue }
    bits += F64(count) * ((F64(total) / F64(count)).log2() + F64(entropy.extra_bits_in(u8(token))))
  }

  bits
}
