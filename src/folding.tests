import ./limits { Limits }

// Stored batches depend on these.
test "a failing usual value is folded back over its limit" {
  (usual, stored, mentions) =
    each((501, 499, 2), (700, 300, 2), (-700, -300, 3), (1500, 500, 4), (-2600, -400, 7))
  point = Point(0, Limits.between(-500, 500))
  expect fold(point, usual, mentions) == Folded { stored, mentions }
  expect Folded { stored, mentions }.unfold(point) == usual
  expect fold(point, usual, mentions - 1) is none
}

test "nothing is folded if it passes, or has no tolerance to fold into" {
  expect fold(Point(0, Limits.between(-500, 500)), each(-500, 0, 500), 100) is none
  expect fold(Point(0, Limits.at_most(0)), 700, 100) is none
}

test "a forged fold that's past the range of values unfolds to nothing" {
  expect Folded { stored: 0, mentions: each(1, 4, 1 << 56) }.unfold(
    Point(0, Limits.at_most(limits.max_value / 2))
  ) is none
}
