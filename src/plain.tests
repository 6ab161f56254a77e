// A slow, obvious version of the rounding, which shares no code with the real one.

// Lists the bins from `low` to `high`, each as its first and last value.
pub fn passing_bins(low: Int, high: Int, middle: Int, edge: Int) -> List<(Int, Int)> {
  widest = power_of_two_within((high - low) / middle)
  narrowest = min(power_of_two_within((high - low) / edge), widest)
  split = max(low + (high - low) / 2, high - 4 * widest)

  var lower = List<(Int, Int)>(), first = low
  while first <= split {
    width = power_of_two_within((first - low) / 4).clamp(narrowest, widest)
    lower.push((first, min(first + width - 1, split)))
    first += width
  }

  var upper = List<(Int, Int)>(), last = high
  while last > split {
    width = power_of_two_within((high - last) / 4).clamp(narrowest, widest)
    upper.push((max(last - width + 1, split + 1), last))
    last -= width
  }

  lower + upper.reversed()
}

// Returns the bin that holds a measurement. One that's in none of them has failed, and is exact.
pub fn rounded(bins: [(Int, Int)], measurement: Int) -> (Int, Int) {
  for bin in bins {
    if bin.0 <= measurement <= bin.1 { return bin }
  }

  (measurement, measurement)
}

fn power_of_two_within(room: Int) -> Int {
  var power = 1
  while 2 * power <= room { power *= 2 }
  power
}
