// Costs that are floats, and their roundings to a grid.

import ./grid { Grid }
import ./plan { Plan }
import ./problem { Prices, Problem, Refusal }

pub data Costs { moves: List<List<F64>>, unmatched: Prices<F64>? }

pub fn check_finite(costs: [List<F64>]) {
  if costs.any(row => row.any(cost => not cost.is_finite())) { fail Refusal.cost_not_finite }
}

// The largest measure of any cost, or 0 if that's larger.
pub fn largest_cost(costs: [List<F64>], measure: fn(F64) -> F64) -> F64 {
  var largest = 0.0
  for row in costs {
    for cost in row { largest = max(largest, measure(cost)) }
  }

  largest
}

// The same, counting the prices too.
pub fn Costs.largest(self, measure: fn(F64) -> F64) -> F64 {
  largest = largest_cost(@moves, measure)
  prices = @unmatched else return largest
  max(largest, max(measure(prices.unsent), measure(prices.unreceived)))
}

pub fn rounded_down(costs: [List<F64>], reach: F64) -> List<List<Int>> {
  grid = Grid.reaching(reach)
  costs.map(row => row.map(cost => grid.steps_below(min(cost, reach))))
}

// No cost grows, so a lower bound for the result is one for the floats. None may be below -reach.
pub fn Costs.on_grid(self, supply: [Int], demand: [Int], reach: F64) -> Problem {
  claim if succeeds { result.supply == supply and result.demand == demand }
  claim if succeeds { (result.unmatched is none) == (@unmatched is none) }

  grid = Grid.reaching(reach)
  unmatched = @unmatched.map(prices => Prices {
    unsent: grid.steps_below(min(prices.unsent, reach)),
    unreceived: grid.steps_below(min(prices.unreceived, reach)),
  })

  Problem(supply, demand, rounded_down(@moves, reach), unmatched)
}

// What a plan costs, or a little more. It has a grid of its own, for just the costs that it pays.
pub fn Costs.rounded_up_total(self, plan: Plan) -> F64 {
  var paid = plan.moves.map(move => (move.amount, @moves[move.from][move.to]))
  if @unmatched is some(prices) {
    paid.extend([(plan.unsent.sum(), prices.unsent), (plan.unreceived.sum(), prices.unreceived)])
  }

  paid.retain(((amount, _)) => amount > 0)
  grid = Grid.reaching(paid.map(((_, cost)) => cost.abs()).max() else 0.0)
  var steps: i128 = 0
  for (amount, cost) in paid { steps += i128(amount) * grid.steps_above(cost) }
  grid.float_above(steps)
}
