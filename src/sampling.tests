test "a list that's no longer than the sample is taken whole" {
  size = each(0..=64)
  all = List<Size>.filled_by(size, at => at)
  expect scattered(size, 64) == all and balanced(size, 64) == all
}

test "a balanced sample of a list of any size is half odd, give or take two" {
  for size in 64..3000 {
    expect 30 <= balanced(size, 64).count(at => at % 2 == 1) <= 34
  }
}

test "a sample by cost never has more than its share of costly items" (costs: List<Size>) {
  chosen = by_cost(costs, each(1, 3, 8))
  for least in costs {
    expect chosen.count(at => costs[at] >= least) * costs.size
      <= costs.count(cost => cost >= least) * chosen.size
  }
}

test "going on to the next that's alike visits every position" (size: u8) {
  next = next_alike(size)
  var seen = Set<Int>(), at = 0
  for _ in 0..size {
    at = next[at]
    seen.add(at)
  }

  expect seen.size == size
}

test "a distinct sample has no position twice" (size: u8) {
  expect Set.of(distinct(size, 64)).size == min(size, 64)
}
