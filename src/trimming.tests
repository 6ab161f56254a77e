test "a middle half leaves out a quarter at each end" {
  expect Middle.of([900, 10, -700, 31]) == Middle { low: 10, mean: 20, high: 31 }
  expect Middle.of([700, 0, 2]) == Middle { low: 0, mean: 234, high: 700 }
  expect Middle.of([]) is none
}
