// Estimates what a batch would take in format 1, from a few thousand of its measurements. That
// format gains wherever readings fall in clusters, which format 2's survey can't see.

import parallel
import ./entropy { max_groups, token_count }
import ./header
import ./layout { Layout }
import ./limits { Value }
import ./model
import ./sampling { SampleSize, scattered }

const few_points = 48
const many_points = 512
const part_sample = 64

// A row's first state, its padding, its checksum and its size in the header.
const bytes_per_row = 7

pub spec fn can_sample(learned: Layout, parts: [List<Int>]) -> Bool {
  0 < learned.point_count <= Size.max_items()
    and every part in parts { limits.can_store(part, learned.point_count) }
}

// Whether format 1 might be a quarter smaller than `size`. It leaves room for its own error, and
// a quick look settles most batches. Each part must have a Value for each point.
pub fn is_worth_trying(learned: Layout, parts: [List<Int>], size: Size) -> Bool {
  proved require can_sample(learned, parts)

  format_1_size(learned, parts, few_points) < 0.9 * F64(size)
    and format_1_size(learned, parts, many_points) < 0.8 * F64(size)
}

// Returns a size in bytes.
pub fn format_1_size(learned: Layout, parts: [List<Int>], point_sample: SampleSize) -> F64 {
  proved require can_sample(learned, parts)

  positions = scattered(learned.point_count, point_sample)
  chosen = scattered(parts.size, part_sample)
  sample = parallel.map(chosen, index => positions.map(at => Value(parts[index][at])))

  var counts = [[u16(0); token_count]; max_groups], column_bytes = 0, residuals = List<u64>()
  for i, at in positions {
    invariant are_within(counts, part_sample * i)

    previous = if at > 0 { learned.column(at - 1).point } else { none }
    column_bytes += header.column_size(learned.column(at), previous)

    predictor = learned.predictor(at)
    residuals.clear()
    for measured in sample { residuals.push(predictor.residual_of(measured[i])) }
    group = model.spread_of(residuals)
    for k, residual in residuals {
      invariant are_within(counts, part_sample * i + k)

      counts[group][entropy.token_of(residual)] += 1
    }
  }

  row_bytes = counts.sum(group => bits_for(group)) / F64(8 * max(sample.size, 1))
  sampled_share = F64(positions.size) / F64(learned.point_count)
  unscaled_bytes = F64(bytes_per_row * parts.size) + counts.sum(group => F64(weights_size(group)))
  (F64(column_bytes) + row_bytes * F64(parts.size)) / sampled_share + unscaled_bytes
}

spec fn are_within(counts: [[u16; token_count]; max_groups], most: Int) -> Bool {
  every group in 0..max_groups {
    every token in 0..token_count { counts[group][token] <= most }
  }
}

// About what a group's weights take in the header, where a token that's seen needs two bytes.
fn weights_size(counts: [u16; token_count]) -> Int {
  last_seen = counts.find_last_where(count => count > 0) else return 0
  2 + last_seen + counts[..last_seen].count(count => count > 0)
}

// The fewest bits that a group's numbers can be coded in.
fn bits_for(counts: [u16; token_count]) -> F64 {
  total = counts.sum(count => Int(count))
  if total == 0 { return 0.0 }
  var bits = 0.0
  for token, count in counts {
    if count == 0 { continue }
    bits += F64(count) * ((F64(total) / F64(count)).log2() + F64(entropy.extra_bits_in(u8(token))))
  }

  bits
}
