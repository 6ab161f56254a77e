import ./plain

fn Bins.round(self, value: Value) -> (Int, Int) {
  interval = @interval(@number_of(value)) else panic("every value has a bin")
  (interval.low, interval.high)
}

test "the bins of ±500, worked by hand" {
  bins = Bins(Point(0, Limits.between(-500, 500)), Precision {})
  expect bins.round(-501) == (-501, -501) and bins.round(501) == (501, 501)
  expect bins.round(-500) == (-500, -499) and bins.round(500) == (499, 500)
  expect bins.round(-484) == (-484, -481) and bins.round(400) == (389, 404)
  expect bins.round(0) == (-20, 11)
}

test "every value in a small tolerance gets the plain version's bin" {
  (middle, edge) = each((16, 256), (1, 1), (1, 1000), (3, 40), (64, 2))
  for tolerance in 0..300 {
    (low, high) = (-40, tolerance - 40)
    bins = Bins(Point(0, Limits.between(low, high)), Precision { middle, edge })
    for number, (first, last) in plain.passing_bins(low, high, middle, edge) {
      expect bins.interval(number) == Interval { low: first, high: last }
      for value in first..=last { expect bins.number_of(value) == number }
    }
  }
}

test "limits of any size get the plain version's bins" (
  a: Value,
  b: Value,
  middle: u8,
  edge: Divisions,
) {
  (low, high) = (min(a, b), max(a, b))
  if low == min_value or high == max_value { return }  // The plain version needs both limits.
  precision = Precision { middle: Int(middle) + 1, edge }
  bins = Bins(Point(0, Limits.between(low, high)), precision)
  for bin in plain.passing_bins(low, high, precision.middle, edge) {
    expect bins.round(bin.0) == bin and bins.round(bin.1) == bin
  }

  for value in [min_value, low - 1, high + 1, max_value] {
    expect bins.round(value) == (value, value)
  }
}

test "bins stay wide on a side with no limit" {
  flatness = Bins(Point(0, Limits.at_most(500)), Precision {})
  expect flatness.round(500) == (499, 500) and flatness.round(0) == (0, 31)
  wall = Bins(Point(2000, Limits.at_least(1500)), Precision {})
  expect wall.round(1500) == (1500, 1501) and wall.round(4700) == (4700, 4731)
}

test "there are no bins past the ends of the range of values" {
  bins = Bins(Point(0, Limits.between(-500, 500)), Precision {})
  expect bins.interval(bins.number_of(min_value) - 1) is none
  expect bins.interval(bins.number_of(max_value) + 1) is none
}

test "a finer bin isn't always inside a coarser one" {
  point = Point(0, Limits.between(-500, 500))
  (coarse, fine) = (Bins(point, Precision {}), Bins(point, Precision { middle: 64, edge: 1024 }))
  expect fine.round(40) == (36, 43) and fine.round(375) == (372, 379)
  expect coarse.holding(Interval { low: 36, high: 43 }) == Interval { low: 12, high: 43 }
  expect coarse.holding(Interval { low: 372, high: 379 }) is none
}

test "a bin holds an interval just when the plain version rounds both its ends alike" {
  (middle, edge) = each((16, 256), (1, 1), (3, 40))
  bins = Bins(Point(0, Limits.between(-40, 90)), Precision { middle, edge })
  passing = plain.passing_bins(-40, 90, middle, edge)
  for low in -43..94 {
    for high in low..94 {
      bin = plain.rounded(passing, low)
      expect bins.holding(Interval { low, high })
        == if bin == plain.rounded(passing, high) {
          Interval { low: bin.0, high: bin.1 }
        } else {
          none
        }
    }
  }
}
