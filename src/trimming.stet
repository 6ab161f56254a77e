// The middle half of some readings, which is what's usual for a point.

import sorted/numbers
import ./limits { Value, is_value }

// Sorts a sample and returns the mean of its middle half, which wild readings can't pull away.
pub fn trimmed_mean(edit sample: [Int]) -> Value? {
  proved require every value in sample { is_value(value) }

  claim every value in sample { is_value(value) }

  if sample.is_empty() { return none }
  numbers.sort_ints(edit sample)
  middle = sample[sample.size / 4..sample.size - sample.size / 4]
  proof sum_is_in_range(middle)
  Int(middle.sum(value => i128(value)) / middle.size)
}

proof fn sum_is_in_range(values: [Int]) {
  require every value in values { is_value(value) }
  claim limits.min_value * values.size
    <= values.sum(value => i128(value))
    <= limits.max_value * values.size
}

// The middle half of some readings, by its ends and its mean.
pub data Middle { low: Value, mean: Value, high: Value } where low <= high

pub fn Middle.of(readings: [Value]) -> Middle? {
  var ranked = readings.map(value => Int(value))
  mean = try trimmed_mean(edit ranked)
  middle = ranked[ranked.size / 4..ranked.size - ranked.size / 4]
  Middle { low: try middle.min(), mean, high: try middle.max() }
}
