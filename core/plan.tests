import ./problem { Prices }

fn move(from: Size, to: Size, amount: Int) -> Move { Move { from, to, amount } }

test "moves that already fit are kept, even if they're dear" {
  proposed = [move(0, 1, 2), move(1, 0, 3)]
  plan = settle(Problem([2, 3], [3, 2], [[0, 9], [9, 0]]), proposed)
  expect plan == Plan { moves: proposed, unsent: [0, 0], unreceived: [0, 0] }
}

test "too much is trimmed, and the rest goes to the cheapest targets" {
  problem = Problem([2, 3], [1, 2, 2], [[0, 0, 0], [0, 5, 4]])
  plan = settle(problem, [move(0, 0, 7), move(1, 1, -4), move(0, 1, 1)])
  expect plan.moves == [move(0, 0, 1), move(0, 1, 1), move(1, 1, 1), move(1, 2, 2)]
}

test "a pair that's proposed twice, or topped up afterward, gets one move" {
  problem = Problem([5, 1], [5, 1], [[0, 9], [9, 0]])
  plan = settle(problem, [move(0, 0, 1), move(1, 1, 1), move(0, 0, 2)])
  expect plan.moves == [move(0, 0, 5), move(1, 1, 1)]
}

test "mass that has a price is left where it is" {
  problem = Problem([5], [3], [[1]], Prices { unsent: 10, unreceived: 100 })
  plan = settle(problem, [move(0, 0, 2)])
  expect plan == Plan { moves: [move(0, 0, 2)], unsent: [3], unreceived: [1] }
}

test "loads are cut down to the limits and masses, and their moves are put in order" {
  routes = [
    Route { from: 1, to: 0, cost: 1 },
    Route { from: 0, to: 1, cost: 1, limit: 2 },
    Route { from: 1, to: 1, cost: 1, limit: 0 },
    Route { from: 0, to: 0, cost: 1 },
  ]

  plan = load_routes([5, 5], [4, 6], routes, [9, 9, 9, -1])
  expect plan.moves == [Move { from: 0, to: 1, amount: 2 }, Move { from: 1, to: 0, amount: 4 }]
  expect plan.unsent == [3, 1] and plan.unreceived == [0, 4]
  expect plan.loads == [4, 2, 0, 0]
}

test "a pair's loads go to its cheapest routes, and make one move" {
  routes = [
    Route { from: 0, to: 0, cost: 3 },
    Route { from: 0, to: 0, cost: 2, limit: 2 },
    Route { from: 0, to: 0, cost: 1, limit: 0 },
    Route { from: 0, to: 0, cost: 2, limit: 4 },
  ]

  expect load_routes([9], [9], routes, [1, 0, 0, 4]).loads == [0, 2, 0, 3]
  plan = load_routes([9], [7], routes, [9, 0, 0, 0])
  expect plan.loads == [1, 2, 0, 4] and plan.moves == [move(0, 0, 7)]
}
