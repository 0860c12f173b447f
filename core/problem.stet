// What the user asks for, checked once so that no other module has to.

import ./plan { Plan }
import ./routes { Route, are_routes, check_routes, is_first_bad_route }
import ./shortfall { Shortfall, find_shortfall }

// The limit leaves room in an Int for the sums of a few costs that the lower bound works with.
pub const max_cost = 1_000_000_000_000_000_000

pub type Cost = Int where -max_cost <= it <= max_cost

// What it costs to leave one unit at its source, and to leave a target one unit short.
pub data Prices<Amount> { unsent: Amount, unreceived: Amount }

pub type Refusal =
  | negative_mass(Int)
  | too_much_mass
  | unequal_totals(Int, Int)
  | wrong_shape
  | cost_out_of_range
  | cost_not_finite
  | bad_weights
  // Holds the position of the first bad route in the list.
  | bad_route(Int)
  | impossible(Shortfall)

Refusal is Shown {
  fn text(self) -> Text {
    match self {
      :negative_mass(mass) => "a mass is {mass}, and can't be negative"
      :too_much_mass => "the masses add up to more than an Int holds"
      :unequal_totals(first, second) => "the totals {first} and {second} aren't equal"
      :wrong_shape => "the sizes of the masses and the table of costs don't match"
      :cost_out_of_range => "a cost or a price is further from 0 than {max_cost}"
      :cost_not_finite => "a cost or a price is infinite, or isn't a number"
      :bad_weights => "each histogram needs a finite weight of 0 or more, and they can't all be 0"
      :bad_route(at) => "route {at} has an unknown item or a negative limit"
      :impossible(shortfall) => shortfall.text()
    }
  }
}

// `costs[from][to]` is the cost of moving one unit from a source to a target. If there are routes,
// they have the costs instead, and that table is empty.
pub type Problem {
  pub readonly supply: List<Int>,
  pub readonly demand: List<Int>,
  pub readonly costs: List<List<Int>>,
  pub readonly routes: List<Route<Int>>? = none,
  pub readonly unmatched: Prices<Int>?,
}
  claim are_masses(@supply) and are_masses(@demand)
  claim @supply.sum() <= Int.max_value()
  claim if @routes is some(routes) {
    are_routes(routes, @supply.size, @demand.size) and are_route_costs(routes)
  } else {
    is_table(@costs, @supply.size, @demand.size) and are_costs(@costs)
  }
  claim if @unmatched is some(prices) {
    is_cost(prices.unsent)
      and is_cost(prices.unreceived)
      and @supply.sum() + @demand.sum() <= Int.max_value()
  } else {
    @supply.sum() == @demand.sum()
  }

pub fn Problem.new(
  take supply: List<Int>,
  take demand: List<Int>,
  take costs: List<List<Int>>,
  unmatched: Prices<Int>? = none,
) -> Problem fails Refusal {
  claim if unmatched is none and old supply.sum() != old demand.sum() { fails }

  claim succeeds
    == (are_masses(old supply)
      and are_masses(old demand)
      and old supply.sum() + old demand.sum() <= Int.max_value()
      and is_table(old costs, old supply.size, old demand.size)
      and are_costs(old costs)
      and if unmatched is some(prices) {
        is_cost(prices.unsent) and is_cost(prices.unreceived)
      } else {
        old supply.sum() == old demand.sum()
      })

  claim if succeeds {
    result.supply == old supply
      and result.demand == old demand
      and result.costs == old costs
      and result.routes is none
      and result.unmatched == unmatched
  }

  check_masses(supply, demand)
  check_costs(costs, supply.size, demand.size)
  check_unmatched(supply.sum(), demand.sum(), unmatched)
  Problem { supply, demand, costs, unmatched }
}

// A problem in which only the listed pairs can be used. With no prices, it's refused as
// `:impossible` if the routes can't carry everything.
pub fn Problem.with_routes(
  supply: [Int],
  demand: [Int],
  routes: [Route<Int>],
  unmatched: Prices<Int>? = none,
) -> Problem fails Refusal {
  claim (succeeds or fails :impossible(_)) == is_route_input(supply, demand, routes, unmatched)
  claim if fails :bad_route(at) { is_first_bad_route(routes, at, supply.size, demand.size) }
  claim if fails :impossible(shortfall) {
    unmatched is none and shortfall.is_true_of(supply, demand, routes)
  }

  // Nobody is turned away who could have had a plan.
  claim if fails :impossible(_) {
    every plan: Plan {
      not (plan.reshapes(supply, demand) and plan.keeps_to(routes))
    }
  }

  claim if succeeds {
    result.supply == supply
      and result.demand == demand
      and result.has_routes(routes)
      and result.unmatched == unmatched
  }

  problem = assumed_possible(supply, demand, routes, unmatched)
  if unmatched is none and find_shortfall(supply, demand, routes) is some(shortfall) {
    fail :impossible(shortfall)
  }

  problem
}

// The same, without asking whether the routes can carry everything.
pub fn assumed_possible(
  supply: [Int],
  demand: [Int],
  routes: [Route<Int>],
  unmatched: Prices<Int>?,
) -> Problem fails Refusal {
  check_masses(supply, demand)
  if routes.any(route => Cost.of(route.cost) is none) { fail :cost_out_of_range }
  check_unmatched(supply.sum(), demand.sum(), unmatched)
  check_routes(routes, supply.size, demand.size)
  Problem { supply, demand, costs: [], routes, unmatched }
}

pub fn routes_of(problem: Problem) -> [Route<Int>] {
  problem.routes else panic("this problem has a table")
}

fn check_masses(supply: [Int], demand: [Int]) fails Refusal {
  supplied = total_of(supply)
  demanded = total_of(demand)
  if supplied > Int.max_value() - demanded { fail :too_much_mass }
}

fn check_unmatched(supplied: Int, demanded: Int, unmatched: Prices<Int>?) fails Refusal {
  if unmatched is some(prices) {
    if Cost.of(prices.unsent) is none or Cost.of(prices.unreceived) is none {
      fail :cost_out_of_range
    }
  } else if supplied != demanded {
    fail :unequal_totals(supplied, demanded)
  }
}

spec fn is_route_input(
  supply: [Int],
  demand: [Int],
  routes: [Route<Int>],
  unmatched: Prices<Int>?,
) -> Bool {
  are_masses(supply)
    and are_masses(demand)
    and supply.sum() + demand.sum() <= Int.max_value()
    and are_routes(routes, supply.size, demand.size)
    and are_route_costs(routes)
    and if unmatched is some(prices) {
      is_cost(prices.unsent) and is_cost(prices.unreceived)
    } else {
      supply.sum() == demand.sum()
    }
}

pub spec fn Problem.has_routes(self, routes: [Route<Int>]) -> Bool {
  @routes is some(listed) and listed == routes
}

// The problem of reshaping a histogram into its blend. With nothing unmatched, the search never
// adds up the two sides, so each may have all that an Int holds.
pub fn reshaping(histogram: [Int], masses: [Int], take costs: List<List<Int>>) -> Problem {
  proved require can_reshape(histogram, masses, costs), are_costs(costs)
  claim result.supply == histogram and result.demand == masses
  claim result.costs == old costs and result.routes is none and result.unmatched is none

  Problem { supply: histogram, demand: masses, costs, unmatched: none }
}

// The same masses at other costs. Unlike `Problem.new`, this accepts those of any reshaping.
pub fn with_costs(problem: Problem, take costs: List<List<Int>>, unmatched: Prices<Int>?) -> Problem
    fails Refusal {
  claim if succeeds {
    result.supply == problem.supply and result.demand == problem.demand
  }

  claim if succeeds {
    result.costs == old costs and result.routes is none and result.unmatched == unmatched
  }

  if problem.unmatched is not none or unmatched is not none {
    return Problem(problem.supply, problem.demand, costs, unmatched)
  }

  check_costs(costs, problem.supply.size, problem.demand.size)
  reshaping(problem.supply, problem.demand, costs)
}

pub spec fn can_reshape<Amount: Exact>(
  histogram: [Int],
  masses: [Int],
  costs: [List<Amount>],
) -> Bool {
  are_masses(histogram)
    and are_masses(masses)
    and histogram.sum() == masses.sum()
    and histogram.sum() <= Int.max_value()
    and is_table(costs, histogram.size, masses.size)
}

pub fn total_of(masses: [Int]) -> Int fails Refusal {
  claim succeeds == (are_masses(masses) and masses.sum() <= Int.max_value())
  claim if succeeds { result == masses.sum() and result >= 0 }

  var total = 0
  for mass in masses {
    if mass < 0 { fail :negative_mass(mass) }
    total = total.checked_add(mass) else fail :too_much_mass
  }

  total
}

pub fn check_costs(costs: [List<Int>], sources: Size, targets: Size) fails Refusal {
  claim succeeds == (is_table(costs, sources, targets) and are_costs(costs))

  if costs.size != sources or costs.any(row => row.size != targets) { fail :wrong_shape }
  if costs.any(row => row.any(cost => Cost.of(cost) is none)) { fail :cost_out_of_range }
}

// What each source's cheapest move costs.
pub fn cheapest_moves(costs: [List<Int>]) -> List<Int> {
  costs.map(row => row.min() else panic("there is a target"))
}

// The least that any bin's second cheapest move costs beyond its cheapest, or 1 if no bin's moves
// differ.
pub fn smallest_step<Amount: Copy>(costs: [List<Amount>], to_float: fn(Amount) -> F64) -> F64 {
  var steps = List<F64>()
  for row in costs {
    floats = row.map(to_float)
    least = floats.min() else continue
    if floats.filter(cost => cost > least).min() is some(next) { steps.push(next - least) }
  }

  steps.min() else 1.0
}

pub spec fn are_masses(masses: [Int]) -> Bool {
  every mass in masses { mass >= 0 }
}

pub spec fn is_cost(cost: Int) -> Bool { -max_cost <= cost <= max_cost }

pub spec fn are_costs(costs: [List<Int>]) -> Bool {
  every row in costs {
    every cost in row { is_cost(cost) }
  }
}

spec fn are_route_costs(routes: [Route<Int>]) -> Bool {
  every route in routes { is_cost(route.cost) }
}

pub spec fn is_table<Amount: Exact>(costs: [List<Amount>], sources: Int, targets: Int) -> Bool {
  costs.size == sources and every row in costs { row.size == targets }
}
