import graph { Network }
import random { Rng }
import sinkhorn { Options, Prices, Problem, Route, solve }
import ./route_model { Input, draw_small, repeat_pairs }

const exact = Options { tolerance: :absolute(0) }

fn problem_of(input: Input) -> Problem {
  Problem.with_routes(input.supply, input.demand, input.routes, input.prices)
}

fn expect_cheapest(input: Input, cheapest: i128) {
  solution = solve(problem_of(input), exact)
  expect input.audit(solution.plan) == cheapest
  expect solution.lower == cheapest and solution.upper == cheapest and solution.is_tolerance_met

  for max_sweeps in [0, solution.sweeps / 2, solution.sweeps] {
    hurried = solve(problem_of(input), Options { ..exact, max_sweeps })
    expect input.audit(hurried.plan) == hurried.upper and hurried.lower <= cheapest
    expect hurried.sweeps == max_sweeps
    expect hurried.is_tolerance_met == (hurried.lower == hurried.upper)
  }
}

test "routes get the plan or the shortfall that trying every delivery finds" (seed: u32) {
  var rng = random.new(seed)
  has_repeats = each(false, true)
  for reach in [0, 1, 3, 10, 1000, 10.pow(18)] {
    for is_priced in [false, true] {
      var input = draw_small(edit rng, reach, is_priced)
      if has_repeats { repeat_pairs(edit rng, edit input.routes, reach) }
      if input.cheapest() is some(cheapest) {
        expect_cheapest(input, cheapest)
        continue
      }

      expect problem_of(input) fails :impossible(_)
      _ = problem_of(input) catch :impossible(shortfall) { expect shortfall == input.shortfall() }
    }
  }
}

// The masses come from a plan, which fills many of the routes that have limits. With more
// carriers for a pair, there are fewer items.
fn draw_possible(edit rng: Rng, carriers: Size = 1) -> Input {
  (sources, targets) = (1 + rng.below(30 / carriers), 1 + rng.below(30 / carriers))
  (bulk, dearest) = ([2, 10, 1_000_000][rng.below(3)], [1, 3, 1_000_000][rng.below(3)])
  var input = Input { supply: List.filled(sources, 0), demand: List.filled(targets, 0), routes: [] }
  sparseness = 1 + rng.below(8)
  for from in 0..sources {
    for listing in 0..targets * carriers {
      if rng.below(sparseness) > 0 { continue }
      to = listing % targets
      amount = rng.below(bulk)
      limit: Int? = if rng.below(2) == 0 { amount + rng.below(2) } else { none }
      input.routes.push(Route { from, to, cost: rng.below(dearest), limit })
      input.supply[from] += amount
      input.demand[to] += amount
    }
  }

  input
}

// Asks the graph library how many units can be moved, and at what cost.
fn fullest_by_flow(input: Input) -> (Int, i128) {
  first_target = input.supply.size
  start = first_target + input.demand.size
  var edges: List<(Int, Int, Int, Int)> = input.routes.map(route => {
    (route.from, first_target + route.to, route.limit else input.supply[route.from], route.cost)
  })

  for from, mass in input.supply { edges.push((start, from, mass, 0)) }
  for to, mass in input.demand { edges.push((first_target + to, start + 1, mass, 0)) }
  network =
    Network.from_edges(start + 2, edges.map(edge => (edge.0, edge.1))) else panic("bad edge")
  costs = edges.map(edge => u32(edge.3))
  flow =
    network.min_cost_flow(start, start + 1, edges.map(edge => u32(edge.2)), costs, Int.max_value())
  (flow.total, flow.cost(costs))
}

test "solving with routes agrees with a minimum-cost flow" (seed: u32) {
  var rng = random.new(seed)
  var input = draw_possible(edit rng, each(1, 5))
  expect_cheapest(input, fullest_by_flow(input).1)

  rng.shuffle(edit input.demand)
  (moved, cost) = fullest_by_flow(input)
  _ = problem_of(input) catch :impossible(shortfall) {
    expect shortfall.units == input.supply.sum() - moved
    return
  }

  expect solve(problem_of(input), exact).upper == cost
}

test "reordering the routes changes only their positions, even where plans tie" (seed: u32) {
  var rng = random.new(seed)
  var input = draw_possible(edit rng)
  if rng.below(2) == 0 { input.prices = Prices { unsent: 0, unreceived: 1 } }
  if input.prices is not none and rng.below(2) == 0 { rng.shuffle(edit input.demand) }
  options = Options { max_sweeps: [0, 3, 100_000][rng.below(3)] }
  var solution = solve(problem_of(input), options)
  var order = List.filled_by(input.routes.size, at => at)
  rng.shuffle(edit order)
  input.routes = order.map(at => input.routes[at])
  solution.plan.loads = order.map(at => solution.plan.loads[at])
  expect solve(problem_of(input), options) == solution
}

// What is carried between each pair at each cost.
fn carried_by_cost(input: Input, loads: [Int]) -> Map<(Int, Int, Int), Int> {
  var carried = Map<(Int, Int, Int), Int>()
  for at, route in input.routes {
    carried.get_or_insert((route.from, route.to, route.cost), 0) += loads[at]
  }

  carried
}

test "reordering repeated pairs changes only which of two equals is taken" (seed: u32) {
  var rng = random.new(seed)
  var input = draw_possible(edit rng, 5)
  if rng.below(2) == 0 {
    input.prices = Prices { unsent: 0, unreceived: 1 + rng.below(3) }
  }

  if input.prices is not none and rng.below(2) == 0 { rng.shuffle(edit input.demand) }
  options = Options { max_sweeps: each(0, 1, 3, 100_000) }
  var first = solve(problem_of(input), options)
  carried = carried_by_cost(input, first.plan.loads)

  rng.shuffle(edit input.routes)
  second = solve(problem_of(input), options)
  expect input.audit(second.plan) == second.upper
  expect carried_by_cost(input, second.plan.loads) == carried
  first.plan.loads = second.plan.loads
  expect second == first
}

test "masses, limits and costs of wildly different sizes are solved exactly" (seed: u32) {
  var rng = random.new(seed)
  size = 1 + rng.below(7)
  var input = Input { supply: List.filled(size, 0), demand: List.filled(size, 0), routes: [] }
  has_repeats = each(false, true)
  for listing in 0..size * size {
    if rng.below(2) == 0 { continue }
    pair = if has_repeats { rng.below(listing + 1) } else { listing }
    amount = rng.below(1 << [1, 56, rng.below(57)][rng.below(3)])
    cost = (2 * rng.below(2) - 1) * 10.pow([18, rng.below(19)][rng.below(2)])
    limits: List<Int?> = [none, amount, amount + 1, Int.max_value() - rng.below(2)]
    route = Route { from: pair / size, to: pair % size, cost, limit: limits[rng.below(4)] }
    input.routes.push(route)
    input.supply[route.from] += amount
    input.demand[route.to] += amount
  }

  price = 10.pow(18)
  input.prices = each(none, Prices { unsent: (rng.below(3) - 1) * price, unreceived: price })
  expect_cheapest(input, solve(problem_of(input), exact).lower)
}

// Equal bounds show that the plan is the cheapest.
test "mass passes along a chain in a few hundred sweeps, however many carriers it has" (seed: u32) {
  set_time_limit(120s)
  var rng = random.new(seed)
  (depots, carriers) = (2 + rng.below(20), 1 << rng.below(10))
  var routes = List.filled_by(depots, at => Route<Int> { from: at, to: at, cost: 0 })
  for link in 1..depots {
    for (from, to) in [(link - 1, link), (link, link - 1)] {
      routes.push(Route { from, to, cost: 1000 })
      for _ in 1..carriers {
        routes.push(Route { from, to, cost: rng.below(1000), limit: 1 + rng.below(20) })
      }
    }
  }

  var supply = List.filled_by(depots, _ => 1_000_000 + rng.below(carriers))
  supply[0] += 10 * carriers
  solution =
    solve(Problem.with_routes(supply, supply.reversed(), routes), Options { max_sweeps: 300 })
  expect solution.lower == solution.upper
}
