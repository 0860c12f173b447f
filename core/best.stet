// The best answer so far. The search can only offer it moves and potentials, so whatever the search
// does, this holds a real plan and true bounds.

import ./bounds {
  Potential, exact_cost, is_lower_bound, lower_bound, max_potential, route_lower_bound, upper_bound,
}
import ./plan { Move, Plan, has_one_move_per_pair, settle, settle_loads }
import ./problem { Problem, max_cost, routes_of }

pub type Best { pub readonly plan: Plan, pub readonly lower: i128, pub readonly upper: i128 }

pub spec fn Best.is_true_of(self, problem: Problem) -> Bool {
  @plan.is_plan_for(problem)
    and has_one_move_per_pair(@plan.moves)
    and (if problem.routes is some(routes) { @plan.takes_cheapest(routes) } else { true })
    and @upper == exact_cost(@plan, problem)
    and is_lower_bound(@lower, problem)
}

// A first answer, which is already the cheapest if a side has no mass.
pub fn Best.new(problem: Problem) -> Best {
  claim result.is_true_of(problem)

  plan = settle(problem, [])
  level = problem.demand.map(mass => Potential(if mass > 0 { max_cost } else { -max_potential }))
  Best { lower: lower_bound(problem, level), upper: upper_bound(problem, plan), plan }
}

// A first answer for routes. Its lower bound sends each source's mass by its cheapest open route.
pub fn Best.of_loads(problem: Problem, loads: [Int]) -> Best {
  claim result.is_true_of(problem)

  var cheapest = problem.supply.map(_ => i128(max_cost))
  for route in routes_of(problem) {
    if route.limit != 0 { cheapest[route.from] = min(cheapest[route.from], route.cost) }
  }

  lower = route_lower_bound(problem, cheapest, problem.demand.map(_ => i128(0)))
    else panic("no charge is more than a cost")
  plan = settle_loads(problem, routes_of(problem), loads)
  Best { lower, upper: upper_bound(problem, plan), plan }
}

pub fn Best.offer_moves(edit self, problem: Problem, moves: [Move]) {
  claim if (old self).is_true_of(problem) { @is_true_of(problem) }

  @offer_plan(problem, settle(problem, moves))
}

pub fn Best.offer_loads(edit self, problem: Problem, loads: [Int]) {
  claim if (old self).is_true_of(problem) { @is_true_of(problem) }

  @offer_plan(problem, settle_loads(problem, routes_of(problem), loads))
}

fn Best.offer_plan(edit self, problem: Problem, take plan: Plan) {
  proved require plan.is_plan_for(problem), has_one_move_per_pair(plan.moves)
  proved require if problem.routes is some(routes) { plan.takes_cheapest(routes) }
  claim if (old self).is_true_of(problem) { @is_true_of(problem) }

  cost = upper_bound(problem, plan)
  if cost >= @upper { return }
  @plan = plan
  @upper = cost
}

pub fn Best.offer_potentials(edit self, problem: Problem, potentials: [Potential]) {
  require potentials.size == problem.demand.size
  claim if (old self).is_true_of(problem) { @is_true_of(problem) }

  @lower = max(@lower, lower_bound(problem, potentials))
}

pub fn Best.offer_charges(edit self, problem: Problem, sources: [i128], targets: [i128]) {
  claim if (old self).is_true_of(problem) { @is_true_of(problem) }

  if route_lower_bound(problem, sources, targets) is some(bound) { @lower = max(@lower, bound) }
}
