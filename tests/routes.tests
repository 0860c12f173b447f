import sinkhorn { Options, Prices, Problem, Route, Shortfall, Solution, solve }

const exact = Options { tolerance: :absolute(0) }

fn route(from: Int, to: Int, cost: Int, limit: Int? = none) -> Route<Int> {
  Route { from, to, cost, limit }
}

fn moves(solution: Solution) -> List<(Int, Int, Int)> {
  solution.plan.moves.map(move => (move.from, move.to, move.amount))
}

fn expect_exactly(solution: Solution, cost: i128) {
  expect solution.lower == cost and solution.upper == cost and solution.is_tolerance_met
}

fn zigzag() -> List<Route<Int>> {
  [route(1, 2, 3), route(0, 0, 1), route(1, 1, 2), route(0, 1, 4)]
}

fn crowded() -> List<Route<Int>> {
  [route(0, 0, 1), route(1, 0, 2), route(2, 0, 1), route(2, 1, 3), route(2, 2, 4), route(3, 3, 1)]
}

test "only listed routes are used, even with no sweeps" {
  problem = Problem.with_routes([5, 5], [3, 4, 3], zigzag())
  solution = solve(problem, exact)
  expect moves(solution) == [(0, 0, 3), (0, 1, 2), (1, 1, 2), (1, 2, 3)]
  expect solution.plan.loads == [3, 3, 2, 2]
  expect_exactly(solution, 24)

  hurried = solve(problem, Options { ..exact, max_sweeps: 0 })
  expect hurried.plan == solution.plan and hurried.upper == 24 and hurried.sweeps == 0
}

test "a limit sends mass a dearer way, and a limit of 0 closes its route" {
  others: List<Route<Int>> = [route(0, 1, 4), route(1, 0, 5), route(1, 1, 1)]
  limited = solve(Problem.with_routes([5, 5], [5, 5], [route(0, 0, 1, 3)] + others), exact)
  expect moves(limited) == [(0, 0, 3), (0, 1, 2), (1, 0, 2), (1, 1, 3)]
  expect_exactly(limited, 24)

  closed = solve(Problem.with_routes([5, 5], [5, 5], [route(0, 0, 1, 0)] + others), exact)
  expect moves(closed) == [(0, 1, 5), (1, 0, 5)]
  expect closed.plan.loads == [0, 5, 5, 0]
  expect_exactly(closed, 45)
}

test "a table's plan has no loads" { expect solve(Problem([5], [5], [[1]])).plan.loads.is_empty() }

fn shortfall_of(supply: [Int], demand: [Int], routes: [Route<Int>]) -> Shortfall? {
  _ = Problem.with_routes(supply, demand, routes) catch :impossible(shortfall) { return shortfall }
  none
}

test "an impossible problem says where to add a route" {
  expect shortfall_of([4, 3, 3, 2], [5, 2, 3, 2], crowded())
    == Shortfall { units: 2, sources: [0, 1], targets: [1, 2] }
  expect shortfall_of([5], [5], [route(0, 0, 1, 3)])
    == Shortfall { units: 2, sources: [0], targets: [0] }
  expect shortfall_of([2, 0], [0, 2], []) == Shortfall { units: 2, sources: [0], targets: [1] }
}

test "with prices, what the routes can't carry is listed and paid for" {
  prices = Prices { unsent: 1, unreceived: 10 }
  solution = solve(Problem.with_routes([4, 3, 3, 2], [5, 2, 3, 2], crowded(), prices), exact)
  expect moves(solution) == [(0, 0, 4), (1, 0, 1), (2, 1, 2), (2, 2, 1), (3, 3, 2)]
  expect solution.plan.unsent == [0, 2, 0, 0] and solution.plan.unreceived == [0, 0, 2, 0]
  expect_exactly(solution, 40)
}

test "with prices and no sweeps, mass is moved only if that's cheaper than leaving it all" {
  (cost, total) = each((1, 5), (9, 20))
  problem = Problem.with_routes([5], [5], [route(0, 0, cost)], Prices { unsent: 2, unreceived: 2 })
  expect solve(problem, Options { max_sweeps: 0 }).upper == total
}

test "with prices and no sweeps, the order of the list doesn't decide who sends" {
  routes: List<Route<Int>> = [route(0, 0, 1), route(1, 0, 2)]
  prices = Prices { unsent: 9, unreceived: 9 }
  problem = Problem.with_routes([2, 2], [3], each(routes, routes.reversed()), prices)
  solution = solve(problem, Options { max_sweeps: 0 })
  expect moves(solution) == [(0, 0, 2), (1, 0, 1)] and solution.upper == 13
}

test "no mass needs no routes" {
  masses = List.filled(each(0, 1), 0)
  solution = solve(Problem.with_routes(masses, masses, []), exact)
  expect solution.plan.moves.is_empty()
  expect_exactly(solution, 0)
}

test "a bad route is refused by its position" {
  bad = each(route(0, 3, 1), route(1, 0, 1, -1), route(0, 0, 7, -1))
  expect Problem.with_routes([5, 5], [3, 4, 3], zigzag() + [bad]) fails :bad_route(4)

  // These masses are impossible too.
  expect Problem.with_routes([0, 5], [5, 0, 0], zigzag() + [bad]) fails :bad_route(4)
}

test "a table's refusals come before a bad route" {
  routes = each(zigzag(), [route(9, 9, 1)] + zigzag())
  expect Problem.with_routes([5, 5], [3, 4, 4], routes) fails :unequal_totals(10, 11)
  expect Problem.with_routes([5, 5], [-3, 4, 4], routes) fails :negative_mass(-3)
  expect Problem.with_routes([Int.max_value(), 0], [3, 4, 4], routes) fails :too_much_mass

  too_far = each(1, -1) * (10.pow(18) + 1)
  dear = routes + [route(1, 0, too_far, 0)]
  expect Problem.with_routes([5, 5], [3, 4, 4], dear) fails :cost_out_of_range
  prices = Prices { unsent: too_far, unreceived: 0 }
  expect Problem.with_routes([5, 5], [3, 4, 4], routes, prices) fails :cost_out_of_range
}

// Each step along the chain adds two costs to the charges, which soon outgrow an Int.
test "the largest masses and costs are solved along a chain" {
  (size, most) = (100, each(1, -1) * 10.pow(18))
  share = Int.max_value() / (6 * size)
  var supply = List.filled(size, 3 * share), demand = List.filled(size + 1, 3 * share)
  (demand[0], demand[size]) = (2 * share, share)
  routes = List.filled_by(size, at => route(at, at, most, Int.max_value()))
    + List.filled_by(size, at => route(at, at + 1, -most))
  problem = Problem.with_routes(supply, demand, routes)
  cheapest = i128(size * share) * most
  expect_exactly(solve(problem, exact), cheapest)

  hurried = solve(problem, Options { max_sweeps: each(0, 1, 30) })
  expect hurried.lower <= cheapest and hurried.upper == cheapest
}

test "a priced side may have all that an Int holds" {
  prices = Prices { unsent: 3, unreceived: 3 }
  (supply, demand) = each((Int.max_value(), 0), (0, Int.max_value()))
  problem = Problem.with_routes([supply], [demand], [route(0, 0, 1)], prices)
  expect_exactly(solve(problem, exact), i128(Int.max_value()) * 3)
}

fn expect_loads(problem: Problem, loads: [Int], cost: i128) {
  solution = solve(problem, exact)
  expect solution.plan.loads == loads
  expect_exactly(solution, cost)
}

test "the cheaper of two carriers is taken, even with no sweeps" {
  problem = Problem.with_routes([5], [5], [route(0, 0, 4), route(0, 0, 2)])
  expect_loads(problem, [0, 5], 10)
  expect solve(problem, Options { max_sweeps: 0 }).plan.loads == [0, 5]
}

test "a dearer carrier that isn't needed changes nothing" {
  problem = Problem.with_routes([5, 5], [3, 4, 3], zigzag() + [route(0, 0, 7)])
  expect_loads(problem, [3, 3, 2, 2, 0], 24)

  hurried = solve(problem, Options { ..exact, max_sweeps: 0 })
  expect hurried.plan.loads == [3, 3, 2, 2, 0] and hurried.upper == 24
}

test "a limit of 0 closes only its own route" {
  others: List<Route<Int>> = [route(0, 0, 1, 0), route(0, 1, 4), route(1, 0, 5), route(1, 1, 1)]
  expect_loads(Problem.with_routes([5, 5], [5, 5], others + [route(0, 0, 6)]), [0, 0, 0, 5, 5], 35)
  expect_loads(Problem.with_routes([5, 5], [5, 5], others + [route(0, 0, 9)]), [0, 5, 5, 0, 0], 45)
}

test "of two carriers that cost the same, the earlier is taken" {
  (first, second) = each((4, 9), (9, 4))
  routes = [route(0, 0, 3, first), route(0, 0, 3, second)]
  expect_loads(Problem.with_routes([4], [4], routes), [4, 0], 12)
}

test "a pair's limits add up" {
  routes = [route(0, 0, 1, 2), route(0, 0, 3, 1)]
  expect shortfall_of([5], [5], routes) == Shortfall { units: 2, sources: [0], targets: [0] }
  expect_loads(Problem.with_routes([3], [3], routes), [2, 1], 5)
  expect moves(solve(Problem.with_routes([3], [3], routes))) == [(0, 0, 3)]
}

test "a carrier that costs more than the prices isn't used, though the cheaper one is full" {
  prices = Prices { unsent: 1, unreceived: 5 }
  problem = Problem.with_routes([6], [4], [route(0, 0, 9), route(0, 0, 2, 3)], prices)
  expect_loads(problem, [0, 3], 14)
  plan = solve(problem, exact).plan
  expect plan.unsent == [3] and plan.unreceived == [1]
}

test "a bad route is named, and not the repeated pair before it" {
  routes = [route(0, 0, 1), route(0, 0, 2), route(0, 0, 3, -1)]
  expect Problem.with_routes([5], [5], routes) fails :bad_route(2)
}

test "a pair's limits may add up to more than an Int holds" {
  (most, mass) = (Int.max_value(), Int.max_value() / 2)
  routes = [route(0, 0, 3), route(0, 0, 2, most), route(0, 0, 2, most - 1), route(0, 0, 1, 1)]
  problem = Problem.with_routes([mass], [mass], routes)
  expect_loads(problem, [0, mass - 1, 0, 1], 2 * mass - 1)
  expect solve(problem, Options { max_sweeps: 0 }).plan.loads == [0, mass - 1, 0, 1]
}

test "with routes, a negative tolerance gives the cheapest plan, and isn't met" {
  routes = [route(0, 0, 1), route(0, 1, 5), route(1, 0, 4), route(1, 1, 2)]
  problem = Problem.with_routes([2, 3], [4, 1], routes)
  solution = solve(problem, Options { tolerance: :absolute(-1) })
  expect moves(solution) == [(0, 0, 2), (1, 0, 2), (1, 1, 1)]
  expect solution.plan.loads == [2, 0, 2, 1]
  expect solution.lower == 12 and solution.upper == 12 and not solution.is_tolerance_met
}

test "a closed route, or one to an empty item, is checked like any other" {
  bad = each(route(0, 2, 1, 0), route(0, 1, 1, -1))
  expect Problem.with_routes([5], [5, 0], [route(0, 0, 3), bad]) fails :bad_route(1)

  solution = solve(Problem.with_routes([5], [5, 0], [route(0, 0, 3), route(0, 1, 1)]))
  expect solution.plan.loads == [5, 0]
  expect_exactly(solution, 15)
}
