test "a list that's no longer than the sample is taken whole" {
  size = each(0..=64)
  all = List<Size>.filled_by(size, at => at)
  expect scattered(size, 64) == all and balanced(size, 64) == all
}

test "a balanced sample of a list of any size is half odd, give or take two" {
  for size in 64..3000 {
    expect 30 <= balanced(size, 64).count(at => at % 2 == 1) <= 34
  }
}
