import random
import ./problem { Prices }
import ./routes { Route }

test "a full route's mass goes the next cheapest way" {
  routes = [
    Route { from: 1, to: 1, cost: 1 },
    Route { from: 0, to: 0, cost: 1, limit: 3 },
    Route { from: 0, to: 1, cost: 4 },
    Route { from: 1, to: 0, cost: 5 },
  ]

  network = Network([5, 5], [5, 5], routes)
  expect propose(network, 100).loads == [3, 3, 2, 2]
  expect propose(network, 0).loads == [0, 0, 0, 0] and propose(network, 2).sweeps == 2
}

// That's what makes a plan the cheapest.
test "a route is full if it costs less than its charges, and empty if it costs more" (seed: u32) {
  var rng = random.new(seed)
  size = 1 + rng.below(25)
  var supply = List.filled(size, 0), demand = List.filled(size, 0), routes = List<Route<Int>>()
  for from in 0..size {
    for to in 0..size {
      if rng.below(2) == 0 { continue }
      amount = 1 + rng.below(3)
      routes.push(Route { from, to, cost: rng.below(9) - 3, limit: amount + rng.below(3) })
      supply[from] += amount
      demand[to] += amount
    }
  }

  prices: Prices<Int>? = each(none, Prices { unsent: -1, unreceived: 3 })
  found = propose(Network(supply, demand, routes, prices), 100_000)
  expect prices is not none or found.loads.sum() == supply.sum()
  for at, route in routes {
    charge = found.sources[route.from] + found.targets[route.to]
    if route.cost < charge { expect found.loads[at] == route.limit }
    if route.cost > charge { expect found.loads[at] == 0 }
  }
}
