// The two bounds on the cheapest cost. Both are worked out in whole numbers, so no rounding in the
// search can make either of them wrong.

part route_bounds, proofs/bounds, proofs/route_bounds

import big
import ./plan { Move, Plan, are_between, carried, moved, received, sent }
import ./problem { Problem, max_cost, routes_of }
import ./routes { Route, are_routes, capacity }

// Two useful potentials differ by at most two costs, so this leaves room to spare.
pub const max_potential = 3 * max_cost

// A charge on each unit that an item sends or receives.
pub type Potential = Int where -max_potential <= it <= max_potential

// What a plan's moves cost, along with its unmatched mass.
pub spec fn exact_cost(plan: Plan, problem: Problem) -> Int {
  moving = if problem.routes is some(routes) {
    routing_cost(plan.loads, routes)
  } else {
    moving_cost(plan, problem.costs)
  }

  prices = problem.unmatched else return moving
  moving + prices.unsent * plan.unsent.sum() + prices.unreceived * plan.unreceived.sum()
}

pub spec fn moving_cost(plan: Plan, costs: [List<Int>]) -> Int {
  plan.moves.sum(move => move.amount * unit_cost(costs, move))
}

pub spec fn unit_cost(costs: [List<Int>], move: Move) -> Int {
  if move.from < costs.size and move.to < costs[move.from].size {
    costs[move.from][move.to]
  } else {
    0
  }
}

pub spec fn is_lower_bound(bound: Int, problem: Problem) -> Bool {
  every plan: Plan {
    if plan.is_plan_for(problem) { bound <= exact_cost(plan, problem) }
  }
}

// The cheapest plan can't cost more than this one does.
pub fn upper_bound(problem: Problem, plan: Plan) -> i128 {
  proved require plan.is_plan_for(problem)
  claim result == exact_cost(plan, problem)

  var moving: i128 = 0
  if problem.routes is some(routes) {
    moving = cost_along(plan.loads, routes)
  } else {
    for move in plan.moves {
      moving += i128(move.amount) * problem.costs[move.from][move.to]
    }
  }

  prices = problem.unmatched else return moving
  moving + i128(prices.unsent) * plan.unsent.sum() + i128(prices.unreceived) * plan.unreceived.sum()
}

// Charges each target its proposed potential, and each source as much as it can without the two
// charges exceeding the cost of any move. Every plan then costs at least what is charged in all.
// Any proposal gives a true bound, and a good one gives a close bound.
pub fn lower_bound(problem: Problem, proposed: [Potential]) -> i128 {
  require problem.routes is none, proposed.size == problem.demand.size
  claim is_lower_bound(result, problem)

  // Nor may a unit be charged more than it would cost to leave it unmatched.
  source_limit = problem.unmatched?.unsent else max_potential
  target_limit = problem.unmatched?.unreceived else max_potential
  targets: List<Int> = proposed.map(potential => min(Int(potential), target_limit))
  sources = problem.costs.map(row => highest_charge(row, targets, source_limit))

  prove every plan: Plan {
    if plan.is_plan_for(problem) {
      dot(problem.supply, sources) + dot(problem.demand, targets) <= exact_cost(plan, problem)
    }
  } by {
    no_plan_is_cheaper(problem, sources, targets, plan)
  }

  total_charge(problem.supply, sources) + total_charge(problem.demand, targets)
}

simd fn highest_charge(costs: [Int], targets: [Int], limit: Int) -> Int {
  require costs.size == targets.size
  claim result <= limit and every to, cost in costs { result + targets[to] <= cost }

  var charge = limit
  for to, cost in costs { charge = min(charge, cost - targets[to]) }
  charge
}

fn total_charge(masses: [Int], charges: [Int]) -> i128 {
  require masses.size == charges.size
  claim result == dot(masses, charges)

  var total: i128 = 0
  for at, mass in masses { total += i128(mass) * charges[at] }
  total
}
