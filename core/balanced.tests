import ./problem { Prices }

fn with_gaps(unmatched: Prices<Int>?) -> Balanced {
  problem = Problem([0, 5], [2, 0, 3], [[1, 2, 3], [4, 5, 6]], unmatched)
  Balanced.of(problem) else panic("both sides have mass")
}

test "empty items are left out, and answers are put back in their places" {
  balanced = with_gaps(none)
  expect balanced.supply == [5] and balanced.demand == [2, 3] and balanced.costs == [[4, 6]]
  expect balanced.original_potentials([14, 16]) == [-2, -max_potential, 0]

  moves = balanced.original_moves([Move { from: 0, to: 1, amount: 3 }])
  expect moves == [Move { from: 1, to: 2, amount: 3 }]
}

test "prices become a spare source and a spare target" {
  balanced = with_gaps(Prices { unsent: 7, unreceived: 8 })
  expect balanced.supply == [5, 5] and balanced.demand == [2, 3, 5]
  expect balanced.costs == [[4, 6, 7], [8, 8, 0]]
  expect balanced.original_potentials([1, 2, 3]) == [-2, -max_potential, -1]

  spare = [Move { from: 0, to: 2, amount: 1 }, Move { from: 1, to: 0, amount: 1 }]
  expect balanced.original_moves(spare).is_empty()
}

test "there is nothing to search for if a side has no mass" {
  expect Balanced.of(Problem([0], [4], [[1]], Prices { unsent: 1, unreceived: 1 })) is none
}
