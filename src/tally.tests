fn worth_of(weights: [Units]) -> Int {
  var tally = Tally.new()
  for weight in weights { tally.add(weight) }
  tally.worth()
}

test "equal weights are worth every interview" {
  expect worth_of([]) == 0
  expect worth_of([7]) == 10
  expect worth_of([5, 5, 5, 5]) == 40
}

test "unequal weights are worth fewer" {
  expect worth_of([1, 3]) == 16
  expect worth_of([1, 1, 2]) == 27
  expect worth_of([2_000_000_000_000_000, 1, 1, 1]) == 10
}
