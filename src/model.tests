fn points_at_1000(count: Size) -> List<Point> {
  List.filled(count, Point(1000, limits.Limits.between(500, 1500)))
}

test "a wild reading doesn't move the usual value" {
  model = learn(
    Readings.of(points_at_1000(1), [[1040], [limits.max_value], [1060], [1030]]),
    Precision {},
  )
  expect model.columns[0].usual == 1050
}

test "with no parts, the usual value is the design value" {
  expect learn(Readings.of(points_at_1000(1), []), Precision {}).columns[0].usual == 1000
}

test "the usual value comes from all through a long batch" {
  drifting = List<List<Int>>.filled_by(1000, i => [500 + i])
  expect (
    learn(Readings.of(points_at_1000(1), drifting), Precision {}).columns[0].usual - 1000
  ).abs() < 10
}

test "the largest values can be averaged" {
  extreme = each(limits.min_value, limits.max_value)
  parts = List<List<Int>>.filled(100, [extreme])
  expect learn(Readings.of(points_at_1000(1), parts), Precision {}).columns[0].usual == extreme
}

test "steady points share a group whatever their deviation, and noisy ones don't join it" {
  parts = List<List<Int>>.filled_by(40, i => [1200, 600 + 20 * i, 7000])
  model = learn(Readings.of(points_at_1000(3), parts), Precision {})
  expect model.groups() == [0, 1, 0]
  expect model.weights[0].shares == [1024]
}

test "a reading outside the sample still gets a weight" {
  parts = List<List<Int>>.filled_by(5000, i => [if i == 1 { 9999 } else { 1000 }])
  model = learn(Readings.of(points_at_1000(1), parts), Precision {})
  token = entropy.token_of(model.predictors()[0].residual_of(9999))
  expect model.weights[0].shares[token] == 1
}

test "a residual that no measurement has gives no interval" {
  predictor =
    Predictor(points_at_1000(1)[0], Precision {}, each(limits.min_value, 1000, limits.max_value))
  expect predictor.interval(u64.max_value() - each(0, 1)) is none
}
