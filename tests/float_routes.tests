import random
import sinkhorn { Prices, Route, Shortfall }
import sinkhorn/real { Options, Problem, Solution, solve }
import ./route_model { draw_small, repeat_pairs }

fn route(from: Int, to: Int, cost: F64, limit: Int? = none) -> Route<F64> {
  Route { from, to, cost, limit }
}

fn moves(solution: Solution) -> List<(Int, Int, Int)> {
  solution.plan.moves.map(move => (move.from, move.to, move.amount))
}

fn square() -> List<Route<F64>> {
  [route(0, 0, 0.5), route(0, 1, -1.25, 1), route(1, 0, 0.25), route(1, 1, 2.0)]
}

test "a rebate is earned only up to its route's limit" {
  solution = solve(Problem.with_routes([3, 1], [2, 2], square()))
  expect moves(solution) == [(0, 0, 2), (0, 1, 1), (1, 1, 1)]
  expect solution.plan.loads == [2, 1, 0, 1]
  expect solution.lower <= 1.75 <= solution.upper and solution.is_tolerance_met
}

test "the cheaper of two carriers is taken" {
  routes = [route(0, 0, 0.75)] + square()[1..] + [route(0, 0, 0.5)]
  solution = solve(Problem.with_routes([3, 1], [2, 2], routes))
  expect solution.plan.loads == [0, 1, 0, 1, 2]
  expect solution.lower <= 1.75 <= solution.upper and solution.is_tolerance_met
}

test "the cheaper carrier is taken even where the search can't tell the two apart" {
  (cheap, dear) = each((0.1, 0.2), (-0.2, -0.1), (1.0, 1.0 + F64.epsilon()), (0.0, 5e-324))
  routes = [route(0, 0, dear), route(0, 0, cheap, 2), route(1, 1, each(1e300, -1e300))]
  options = Options { max_sweeps: each(0, 1, 100_000) }
  expect solve(Problem.with_routes([3, 1], [3, 1], routes), options).plan.loads == [1, 2, 1]
}

test "the two zeros cost the same, so the earlier is taken" {
  zero = each(0.0, -0.0)
  routes = [route(0, 0, zero), route(0, 0, -zero)]
  expect solve(Problem.with_routes([3], [3], routes)).plan.loads == [3, 0]
}

test "neither a huge cost nor a closed route's rebate blurs the other routes" {
  other = each(
    route(0, 2, 1e300),
    route(0, 2, 1e18, 1),
    route(0, 2, -1e300, 0),
    route(0, 1, 1e300),
    route(0, 1, -1e300, 0),
  )
  routes = [
    route(0, 0, 0.1),
    route(0, 1, 0.2),
    route(1, 0, 0.3),
    route(1, 1, 0.9),
    route(2, 2, 0.5),
    route(2, 0, 0.1),
    other,
  ]
  solution = solve(Problem.with_routes([1, 1, 1], [1, 1, 1], routes))
  expect moves(solution) == [(0, 1, 1), (1, 0, 1), (2, 2, 1)]
  expect solution.is_tolerance_met and 0.999 <= solution.lower <= solution.upper < 1.000001
}

test "float routes are refused first for what isn't finite, and then as whole ones are" {
  bad = each(F64.nan(), F64.infinity(), -F64.infinity())
  expect Problem.with_routes([1], [2], [route(0, 5, bad, 0)]) fails :cost_not_finite
  prices = Prices { unsent: 1.0, unreceived: bad }
  expect Problem.with_routes([1], [1], [], prices) fails :cost_not_finite

  negative = square() + [route(0, 0, 1.0, -1)]
  expect Problem.with_routes([3, 1], [2, 3], negative) fails :unequal_totals(4, 5)
  expect Problem.with_routes([3, 1], [0, 4], negative) fails :bad_route(4)
  expect Problem.with_routes([3, 1], [0, 4], square()) fails :impossible(Shortfall {
    units: 2,
    sources: [0],
    targets: [1],
  })
}

// Whole costs times a power of two are exact as floats, so the cheapest cost is known exactly.
test "the bounds close on the cheapest cost at any scale" (seed: u32) {
  var rng = random.new(seed)
  input = draw_small(edit rng, 1000, each(false, true))
  unit = 1.0.ldexp(each(-1074, -10, 1000))
  routes = input.routes.map(it => route(it.from, it.to, F64(it.cost) * unit, it.limit))
  prices = input.prices.map(it => Prices {
    unsent: F64(it.unsent) * unit,
    unreceived: F64(it.unreceived) * unit,
  })

  cheapest = input.cheapest() else {
    expect Problem.with_routes(input.supply, input.demand, routes) fails :impossible(_)
    return
  }

  problem = Problem.with_routes(input.supply, input.demand, routes, prices)
  exact = Options { tolerance: :absolute(0.0) }
  solution = solve(problem, exact)
  expect input.audit(solution.plan) == cheapest and solution.is_tolerance_met
  expect solution.lower == F64(cheapest) * unit and solution.upper == solution.lower
  var turned =
    solve(Problem.with_routes(input.supply, input.demand, routes.reversed(), prices), exact)
  turned.plan.loads.reverse()
  expect turned == solution

  hurried = solve(problem, Options { max_sweeps: 0 })
  paid = input.audit(hurried.plan) else panic("the plan breaks a rule")
  expect hurried.lower <= solution.lower and F64(paid) * unit <= hurried.upper
}

// Beside a huge cost that has to be paid, the search rounds many of the other costs to the same.
test "repeated pairs keep their rules, in any order and however coarse the search is" (seed: u32) {
  var rng = random.new(seed)
  var input = draw_small(edit rng, 5, each(false, true))
  repeat_pairs(edit rng, edit input.routes, 5)
  far = each(0, 1 << 62)
  input.routes.push(Route { from: input.supply.size, to: input.demand.size, cost: far, limit: 1 })
  input.supply.push(1)
  input.demand.push(1)
  routes = input.routes.map(it => route(it.from, it.to, F64(it.cost), it.limit))
  prices = input.prices.map(it => Prices { unsent: F64(it.unsent), unreceived: F64(it.unreceived) })

  cheapest = input.cheapest() else {
    expect Problem.with_routes(input.supply, input.demand, routes) fails :impossible(_)
    return
  }

  for max_sweeps in [0, 1, 100_000] {
    options = Options { max_sweeps }
    solution = solve(Problem.with_routes(input.supply, input.demand, routes, prices), options)
    paid = input.audit(solution.plan) else panic("the plan breaks a rule")
    expect solution.lower <= F64(cheapest) and F64(paid) <= solution.upper
    if max_sweeps > 1 {
      expect solution.is_tolerance_met and (far > 0 or paid == cheapest)
    }

    var turned =
      solve(Problem.with_routes(input.supply, input.demand, routes.reversed(), prices), options)
    turned.plan.loads = solution.plan.loads
    expect turned == solution
  }
}
