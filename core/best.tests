import ./problem { Prices }

test "only a better plan or a better bound is kept" {
  problem = Problem([1, 1], [1, 1], [[1, 2], [3, 9]])
  var best = Best(problem)
  expect best.lower == 4 and best.upper == 10

  best.offer_moves(problem, [Move { from: 0, to: 1, amount: 1 }])
  best.offer_potentials(problem, [0, 3])
  expect best.lower == 5 and best.upper == 5

  before = copy best
  best.offer_moves(problem, [])
  best.offer_potentials(problem, [50, 0])
  expect best == before
}

test "the first answer is exact if a side has no mass" {
  (supply, demand) = each((0, 0), (0, 4), (4, 0))
  best = Best(Problem([supply], [demand], [[-9]], Prices { unsent: 2, unreceived: 3 }))
  expect best.lower == 2 * supply + 3 * demand and best.upper == best.lower
}
