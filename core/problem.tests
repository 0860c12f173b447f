test "unequal totals are refused, unless unmatched mass has a price" {
  expect Problem([3], [2], [[1]]) fails :unequal_totals(3, 2)
  expect Problem([], [2], []) fails :unequal_totals(0, 2)
  expect Problem([3], [2], [[1]], Prices { unsent: 5, unreceived: 5 }) succeeds
}

test "empty sides, empty items and negative costs are accepted" {
  expect Problem([], [], []) succeeds
  expect Problem([0], [], [[]]) succeeds
  expect Problem([0, 2], [2], [[max_cost], [-max_cost]]) succeeds
}

test "masses can't be negative, or overflow" {
  most = Int.max_value()
  expect Problem([3, -1], [2], [[1], [1]]) fails :negative_mass(-1)
  expect Problem([2], [3, -1], [[1, 1]]) fails :negative_mass(-1)
  expect Problem([most, 1], [1], [[1], [1]]) fails :too_much_mass
  expect Problem([most / 2 + 1], [most / 2 + 1], [[1]]) fails :too_much_mass
  expect Problem([most / 2], [most / 2], [[1]]) succeeds
}

test "there is one cost in range for each pair" {
  expect Problem([1], [1], []) fails :wrong_shape
  expect Problem([1, 1], [2], [[1], [1, 1]]) fails :wrong_shape
  expect Problem([1], [1], [[max_cost + 1]]) fails :cost_out_of_range
  expect Problem([1], [1], [[Int.min_value()]]) fails :cost_out_of_range

  prices = Prices { unsent: 0, unreceived: max_cost + 1 }
  expect Problem([1], [1], [[1]], prices) fails :cost_out_of_range
}

// The claims share max_cost with the code, so they would let it drift from what README.md says.
test "a cost may be 10^18, and no more" {
  sign = each(1, -1)
  expect Problem([1], [1], [[sign * 10.pow(18)]]) succeeds
  expect Problem([1], [1], [[sign * (10.pow(18) + 1)]]) fails :cost_out_of_range
}

test "a refusal says what is wrong" {
  expect "{Refusal.unequal_totals(3, 2)}" == "the totals 3 and 2 aren't equal"
}
