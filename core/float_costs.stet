// Costs that are floats, and their roundings to a grid.

part proofs/float_costs

import ./bounds { exact_cost, is_lower_bound, routing_cost }
import ./floats { is_at_least, is_at_most, specks, specks_keep_order }
import ./grid { Grid }
import ./plan { Move, Plan, are_between, are_within_limits }
import ./problem {
  Prices, Problem, Refusal, are_costs, are_masses, assumed_possible, is_cost, is_table, with_costs,
}
import ./routes { Route, are_alike }

// If there are routes, they have the costs, and the table of moves is empty.
pub data Costs { moves: List<List<F64>>, routes: List<Route<F64>>? = none, unmatched: Prices<F64>? }

// How far from 0 a grid goes.
pub type Reach = F64 where it >= 0.0

pub fn check_finite(costs: [List<F64>]) {
  claim succeeds == are_finite(costs)

  if costs.any(row => row.any(cost => not cost.is_finite())) { fail Refusal.cost_not_finite }
}

pub fn dearest_cost(costs: [List<F64>]) -> F64 {
  costs.filter_map(row => row.max()).max() else panic("there is a cost")
}

// The largest measure of any cost, or 0 if that's larger.
pub fn largest_cost(costs: [List<F64>], measure: fn(F64) -> F64) -> F64 {
  claim result.is_nan() or every row in costs {
    every cost in row { measure(cost) <= result }
  }

  var largest = 0.0
  for row in costs {
    for cost in row { largest = max(largest, measure(cost)) }
  }

  largest
}

// The same, counting the open routes and the prices too.
pub fn Costs.largest(self, measure: fn(F64) -> F64) -> F64 {
  largest = if @routes is some(routes) {
    largest_open(routes, measure)
  } else {
    largest_cost(@moves, measure)
  }

  prices = @unmatched else return largest
  max(largest, max(measure(prices.unsent), measure(prices.unreceived)))
}

fn largest_open(routes: [Route<F64>], measure: fn(F64) -> F64) -> F64 {
  claim result.is_nan()
    or every route in routes { route.limit == 0 or measure(route.cost) <= result }

  var largest = 0.0
  for route in routes {
    if route.limit != 0 { largest = max(largest, measure(route.cost)) }
  }

  largest
}

// A cost that's above the reach is capped there. None may be below -reach.
fn to_steps(cost: F64, reach: Reach) -> Int {
  require cost.is_finite()
  claim result * Grid.reaching(reach).step() <= specks(cost)
  claim result == Grid.reaching(reach).whole_steps(min(cost, reach))
  claim if cost >= -reach { is_cost(result) }

  proof specks_keep_order(min(cost, reach), cost)
  Grid.reaching(reach).steps_below(min(cost, reach))
}

pub fn rounded_down(costs: [List<F64>], reach: Reach) -> List<List<Int>> {
  claim if are_at_least(costs, -reach) { are_costs(result) }
  claim result.size == costs.size and every from, row in costs { result[from].size == row.size }

  // Of two moves from one source, the cheaper never becomes the dearer.
  claim every from, row in costs {
    every to, cost in row {
      every other, dearer in row {
        if cost <= dearer { result[from][to] <= result[from][other] }
      }
    }
  } by {
    Grid.reaching(reach).keeps_order(min(cost, reach), min(dearer, reach))
  }

  costs.map(row => row.map(cost => to_steps(cost, reach)))
}

// The grid needn't reach a closed route's cost, since no plan pays it.
pub fn rounded_routes(routes: [Route<F64>], reach: Reach) -> List<Route<Int>> {
  claim are_rounded_from(result, routes, Grid.reaching(reach).step())
  claim every at, route in routes {
    if route.limit == 0 or route.cost >= -reach { is_cost(result[at].cost) }
  }

  routes.map(route => {
    cost = if route.limit == 0 { 0 } else { to_steps(route.cost, reach) }
    Route { from: route.from, to: route.to, cost, limit: route.limit }
  })
}

pub fn Costs.on_grid(self, supply: [Int], demand: [Int], reach: Reach) -> Problem {
  require @routes is none
  claim if @are_reached_by(reach) { succeeds == @suit(supply, demand) }
  claim if succeeds { result.supply == supply and result.demand == demand }
  claim if succeeds { @are_no_less_than(result, Grid.reaching(reach).step()) }

  Problem(supply, demand, rounded_down(@moves, reach), @rounded_prices(reach))
}

// The same, for the masses of a problem that's on another grid.
pub fn Costs.regrid(self, masses: Problem, reach: Reach) -> Problem {
  claim if succeeds {
    result.supply == masses.supply and result.demand == masses.demand
  }

  claim if succeeds { @are_no_less_than(result, Grid.reaching(reach).step()) }

  if @routes is some(routes) {
    return assumed_possible(
      masses.supply,
      masses.demand,
      rounded_routes(routes, reach),
      @rounded_prices(reach),
    )
  }

  with_costs(masses, rounded_down(@moves, reach), @rounded_prices(reach))
}

pub fn Costs.rounded_prices(self, reach: Reach) -> Prices<Int>? {
  @unmatched.map(prices => Prices {
    unsent: to_steps(prices.unsent, reach),
    unreceived: to_steps(prices.unreceived, reach),
  })
}

// What a plan costs, or a little more. It has a grid of its own, for just the costs that it pays.
pub fn Costs.rounded_up_total(self, plan: Plan) -> F64 {
  proved require plan.is_sound()
  claim is_at_least(result, @exact_total(plan))

  payments = @payments(plan)
  grid = Grid.reaching(@largest_paid(plan))
  var total: i128 = 0
  for at, payment in payments {
    invariant total * grid.step() >= exact_sum(payments[..at])

    if payment.amount == 0 { continue }
    steps = grid.steps_above(payment.cost)
    proof mul_monotonic(specks(payment.cost), steps * grid.step(), payment.amount)
    total += i128(payment.amount) * steps
  }

  grid.float_above(total)
}

// How far from 0 the costs and prices that a plan pays are.
pub fn Costs.largest_paid(self, plan: Plan) -> F64 {
  paid = @payments(plan).filter(payment => payment.amount > 0)
  paid.map(payment => payment.cost.abs()).max() else 0.0
}

data Payment { amount: Int, cost: F64 }

fn Costs.payments(self, plan: Plan) -> List<Payment> {
  claim exact_sum(result) == @exact_total(plan)
  claim if plan.is_sound() {
    every payment in result { payment.amount >= 0 }
  }

  var payments = if @routes is some(routes) {
    route_payments(plan.loads, routes)
  } else {
    plan.moves.map(move => Payment { amount: move.amount, cost: @moves[move.from][move.to] })
  }

  if @unmatched is some(prices) {
    payments.push(Payment { amount: plan.unsent.sum(), cost: prices.unsent })
    payments.push(Payment { amount: plan.unreceived.sum(), cost: prices.unreceived })
  }

  payments
}

fn route_payments(loads: [Int], routes: [Route<F64>]) -> List<Payment> {
  require loads.size == routes.size
  claim exact_sum(result) == routing_total(loads, routes)
  claim if are_masses(loads) {
    every payment in result { payment.amount >= 0 }
  }

  var payments = List<Payment>()
  for at, route in routes {
    invariant exact_sum(payments) == routing_total(loads, routes[..at])

    payments.push(Payment { amount: loads[at], cost: route.cost })
  }

  payments
}

pub spec fn are_finite(costs: [List<F64>]) -> Bool {
  every row in costs {
    every cost in row { cost.is_finite() }
  }
}

pub spec fn are_at_least(costs: [List<F64>], least: F64) -> Bool {
  every row in costs {
    every cost in row { cost >= least }
  }
}

spec fn Costs.are_reached_by(self, reach: Reach) -> Bool {
  are_at_least(@moves, -reach)
    and if @unmatched is some(prices) {
      prices.unsent >= -reach and prices.unreceived >= -reach
    } else {
      true
    }
}

// All that a problem asks of its input, apart from each cost's being finite.
pub spec fn Costs.suit(self, supply: [Int], demand: [Int]) -> Bool {
  are_masses(supply)
    and are_masses(demand)
    and supply.sum() + demand.sum() <= Int.max_value()
    and is_table(@moves, supply.size, demand.size)
    and (@unmatched is not none or supply.sum() == demand.sum())
}

// What the claims mean by a cost. These count in specks, so nothing is rounded.

pub spec fn Costs.exact_total(self, plan: Plan) -> Int {
  moving = if @routes is some(routes) {
    routing_total(plan.loads, routes)
  } else {
    moving_total(plan, @moves)
  }

  prices = @unmatched else return moving
  moving
    + specks(prices.unsent) * plan.unsent.sum()
    + specks(prices.unreceived) * plan.unreceived.sum()
}

pub spec fn moving_total(plan: Plan, costs: [List<F64>]) -> Int {
  plan.moves.sum(move => move.amount * unit_cost(costs, move))
}

spec fn routing_total(loads: [Int], routes: [Route<F64>]) -> Int {
  range_list(0, routes.size).sum(at => (loads.get(at) else 0) * specks(routes[at].cost))
}

spec fn unit_cost(costs: [List<F64>], move: Move) -> Int {
  if move.from < costs.size and move.to < costs[move.from].size {
    specks(costs[move.from][move.to])
  } else {
    0
  }
}

spec fn exact_sum(payments: [Payment]) -> Int {
  payments.sum(payment => payment.amount * specks(payment.cost))
}

// No plan for the problem's masses costs less than the bound.
pub spec fn Costs.have_lower_bound(self, bound: F64, masses: Problem) -> Bool {
  every plan: Plan {
    if plan.is_plan_for(masses) { is_at_most(bound, @exact_total(plan)) }
  }
}

// The problem has the same moves and prices, and rounding them to the step made none of them
// dearer.
pub spec fn Costs.are_no_less_than(self, rounded: Problem, step: Int) -> Bool {
  @moves_are_no_less_than(rounded, step)
    and if @unmatched is some(prices) {
      rounded.unmatched is some(steps)
        and steps.unsent * step <= specks(prices.unsent)
        and steps.unreceived * step <= specks(prices.unreceived)
    } else {
      rounded.unmatched is none
    }
}

spec fn Costs.moves_are_no_less_than(self, rounded: Problem, step: Int) -> Bool {
  if @routes is some(routes) {
    return rounded.routes is some(steps) and are_rounded_from(steps, routes, step)
  }

  rounded.routes is none
    and is_table(@moves, rounded.supply.size, rounded.demand.size)
    and every from, row in rounded.costs {
      every to, cost in row { cost * step <= specks(@moves[from][to]) }
    }
}

spec fn are_rounded_from(rounded: [Route<Int>], routes: [Route<F64>], step: Int) -> Bool {
  are_alike(rounded, routes) and every at, route in routes {
    route.limit == 0 or rounded[at].cost * step <= specks(route.cost)
  }
}
