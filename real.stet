// The same as sinkhorn, for costs that are floats, such as distances.
//
// The costs are rounded down to a fine grid for the search and the lower bound, and up for the
// upper bound, so both bounds are true of the floats that were passed in.

pub module

import ./core/blend_grid { BlendGrid }
import ./core/blend_input { BlendInput, can_blend }
import ./core/blending { Placement, is_blend_of }
import ./core/float_costs {
  Costs, Reach, are_finite, check_finite, grids_share_plans, largest_cost, lower_bound_carries_over,
  moving_total, rounded_down, rounded_routes,
}
import ./core/floats { is_at_least, is_at_most, specks, to_specks }
import ./core/grid { Grid }
import ./core/plan { has_one_move_per_pair, settle_loads }
import ./core/problem { are_masses, can_reshape, reshaping }
import ./core/routes { are_routes, is_first_bad_route }
import ./core/settling { Rounding }
import ./core/sole_histogram { keeps_sole_histogram }
import ./sinkhorn { BlendOptions, Plan, Prices, Refusal, Route, Smoothing, Tolerance }

// `on_grid` has the masses, and the costs on the grid that reaches all of them.
pub type Problem { on_grid: sinkhorn.Problem, costs: Costs, reach: Reach }
  claim @costs.are_no_less_than(@on_grid, Grid.reaching(@reach).step())

pub data Options { tolerance: Tolerance<F64> = :one_part_in(1000), max_sweeps: Size = 100_000 }

// The cheapest cost, and this plan's, are both from `lower` to `upper`.
pub data Solution { plan: Plan, lower: F64, upper: F64, is_tolerance_met: Bool, sweeps: Int }

// The cheapest cost of reshaping a histogram into a blend is from `lower` to `upper`.
pub data Bounds { lower: F64, upper: F64 }

// The same as sinkhorn's, but for the type of its bounds.
pub data Blend { masses: List<Int>, bounds: List<Bounds>, is_settled: Bool, sweeps: Int }

pub fn Problem.new(
  take supply: List<Int>,
  take demand: List<Int>,
  take costs: List<List<F64>>,
  unmatched: Prices<F64>? = none,
) -> Problem fails Refusal {
  claim if unmatched is none and old supply.sum() != old demand.sum() { fails }
  claim succeeds
    == (Costs { moves: old costs, unmatched }.suit(old supply, old demand)
      and are_finite(old costs)
      and if unmatched is some(prices) {
        prices.unsent.is_finite() and prices.unreceived.is_finite()
      } else {
        true
      })

  claim if succeeds {
    result.on_grid.supply == old supply and result.on_grid.demand == old demand
  }

  claim if succeeds { (result.on_grid.unmatched is none) == (unmatched is none) }
  claim if succeeds {
    identical(result.costs, Costs { moves: old costs, unmatched })
  }

  all = Costs { moves: costs, unmatched }
  check_finite(all.moves)
  if unmatched is some(prices) { check_finite([[prices.unsent, prices.unreceived]]) }
  reach = all.largest(cost => cost.abs())
  Problem { on_grid: all.on_grid(supply, demand, reach), costs: all, reach }
}

pub fn Problem.with_routes(
  supply: [Int],
  demand: [Int],
  routes: [Route<F64>],
  unmatched: Prices<F64>? = none,
) -> Problem fails Refusal {
  claim (succeeds or fails :impossible(_)) == is_route_input(supply, demand, routes, unmatched)
  claim if fails :bad_route(at) { is_first_bad_route(routes, at, supply.size, demand.size) }
  claim if fails :impossible(shortfall) {
    unmatched is none and shortfall.is_true_of(supply, demand, routes)
  }

  // Nobody is turned away who could have had a plan.
  claim if fails :impossible(_) {
    every plan: Plan {
      not (plan.reshapes(supply, demand) and plan.keeps_to(routes))
    }
  }

  claim if succeeds {
    identical(result.costs, Costs { moves: [], routes, unmatched })
  }

  claim if succeeds {
    every plan: Plan {
      plan.is_plan_for(result.on_grid)
        == (plan.accounts_for(supply, demand)
          and (unmatched is not none or plan.is_complete())
          and plan.keeps_to(routes))
    }
  }

  if routes.any(route => not route.cost.is_finite()) { fail :cost_not_finite }
  if unmatched is some(prices) { check_finite([[prices.unsent, prices.unreceived]]) }
  all = Costs { moves: [], routes, unmatched }
  reach = all.largest(cost => cost.abs())
  rounded = rounded_routes(routes, reach)
  prove every plan: Plan { plan.keeps_to(rounded) == plan.keeps_to(routes) }

  on_grid = sinkhorn.Problem.with_routes(supply, demand, rounded, all.rounded_prices(reach))
  Problem { on_grid, costs: all, reach }
}

spec fn is_route_input(
  supply: [Int],
  demand: [Int],
  routes: [Route<F64>],
  unmatched: Prices<F64>?,
) -> Bool {
  are_masses(supply)
    and are_masses(demand)
    and supply.sum() + demand.sum() <= Int.max_value()
    and are_routes(routes, supply.size, demand.size)
    and (every route in routes { route.cost.is_finite() })
    and if unmatched is some(prices) {
      prices.unsent.is_finite() and prices.unreceived.is_finite()
    } else {
      supply.sum() == demand.sum()
    }
}

pub fn solve(problem: Problem, options: Options = Options {}) -> Solution {
  claim result.is_true_of(problem.costs, problem.on_grid, options.tolerance)

  // Someone who is told that the tolerance was met never overpays by more than that.
  claim if result.is_tolerance_met {
    every other: Plan {
      if other.is_plan_for(problem.on_grid) {
        overpays_within(
          options.tolerance,
          problem.costs.exact_total(result.plan),
          problem.costs.exact_total(other),
        )
      }
    }
  }

  var reach = problem.reach, aim = options.tolerance
  var best = solve_on_grid(problem.on_grid, problem.costs, reach, options)
  while not best.is_tolerance_met and best.sweeps < options.max_sweeps {
    needed = problem.needed_reach(best)
    if 0.0 < needed < reach / 2.0 {
      reach = needed
    } else if aim != :absolute(0.0) and problem.costs.routes is none {
      // A plan that's close enough on the grid may still make a move whose cost was capped. The
      // cheapest one doesn't, and with routes that's the one that was found.
      aim = :absolute(0.0)
    } else {
      break
    }

    capped = problem.costs.regrid(problem.on_grid, reach) catch _ {
      panic("the same masses were accepted before")
    }

    proof grids_share_plans(
      problem.costs,
      problem.on_grid,
      Grid.reaching(problem.reach),
      capped,
      Grid.reaching(reach),
    )
    remaining = Options { tolerance: aim, max_sweeps: options.max_sweeps - best.sweeps }
    finer = solve_on_grid(capped, problem.costs, reach, remaining)
    if finer.upper < best.upper { (best.plan, best.upper) = (finer.plan, finer.upper) }
    if finer.lower > best.lower { best.lower = finer.lower }
    best.is_tolerance_met = is_within(options.tolerance, best.lower, best.upper)
    best.sweeps += finer.sweeps
  }

  best
}

spec fn Solution.is_true_of(
  self,
  costs: Costs,
  masses: sinkhorn.Problem,
  tolerance: Tolerance<F64>,
) -> Bool {
  @plan.is_plan_for(masses)
    and has_one_move_per_pair(@plan.moves)
    and (if costs.routes is some(routes) { @plan.takes_cheapest(routes) } else { true })
    and is_at_least(@upper, costs.exact_total(@plan))
    and costs.have_lower_bound(@lower, masses)
    and @is_tolerance_met == are_that_close(tolerance, @lower, @upper)
}

spec fn overpays_within(tolerance: Tolerance<F64>, paid: Int, other: Int) -> Bool {
  paid <= other or match tolerance {
    :absolute(gap) => is_at_least(gap, paid - other)
    :one_part_in(parts) => (paid - other) * parts <= max(other, -other)
  }
}

pub fn blend(
  histograms: [List<Int>],
  weights: [F64],
  costs: [List<F64>],
  options: BlendOptions = BlendOptions {},
) -> Blend fails Refusal {
  claim succeeds == (can_blend(histograms, weights, costs) and are_finite(costs))
  claim if succeeds { is_blend_of(result.masses, histograms) }
  claim if succeeds and options.smoothing is none and is_staying_cheapest(costs) {
    keeps_sole_histogram(result.masses, histograms, weights)
  }

  claim if succeeds {
    result.bounds.size == histograms.size and every at, histogram in histograms {
      result.bounds[at].are_true_of(histogram, result.masses, costs)
    }
  }

  check_finite(costs)

  // A grid can be made to reach any finite cost.
  input = BlendInput(histograms, weights, costs, options, _ => true)
  placed = place(input)
  Blend {
    bounds: histograms.map(histogram => bounds_between(histogram, placed.masses, costs)),
    is_settled: placed.doubt is none,
    sweeps: placed.sweeps,
    masses: placed.masses,
  }
}

fn place(input: BlendInput<F64>) -> Placement {
  proved require are_finite(input.costs)
  claim is_blend_of(result.masses, input.histograms)
  claim if input.options.smoothing is none and is_staying_cheapest(input.costs) {
    keeps_sole_histogram(result.masses, input.histograms, input.weights)
  }

  chosen = BlendGrid(input)
  grid = Grid.reaching(chosen.reach)
  smoothing = input.options.smoothing.map(amount => {
    Smoothing(grid.steps(amount).clamp(F64.smallest_normal(), F64.max_value()))
  })

  costs = rounded_down(input.costs, chosen.reach)
  blending.place(input.restated(costs, smoothing), Rounding { floats: input, grid: chosen })
}

// This starts again from the floats, since the blend's grid may have capped a move that's needed.
fn bounds_between(histogram: [Int], masses: [Int], costs: [List<F64>]) -> Bounds {
  proved require can_reshape(histogram, masses, costs), are_finite(costs)
  claim result.are_true_of(histogram, masses, costs)

  reach = largest_cost(costs, cost => cost.abs())
  on_grid = reshaping(histogram, masses, rounded_down(costs, reach))
  solution = solve(Problem { on_grid, costs: Costs { moves: costs, unmatched: none }, reach })
  Bounds { lower: solution.lower, upper: solution.upper }
}

spec fn Bounds.are_true_of(self, histogram: [Int], masses: [Int], costs: [List<F64>]) -> Bool {
  (every plan: Plan {
    if plan.reshapes(histogram, masses) { is_at_most(@lower, moving_total(plan, costs)) }
  })
    and any plan: Plan {
      plan.reshapes(histogram, masses) and is_at_least(@upper, moving_total(plan, costs))
    }
}

spec fn is_staying_cheapest(costs: [List<F64>]) -> Bool {
  every from, row in costs {
    every cost in row { row[from] <= cost }
  }
}

// A huge cost that only forbids a move makes the grid too coarse for the others. A plan that makes
// a move dearer than this can't be the cheapest, so the costs can be capped there.
fn Problem.needed_reach(self, best: Solution) -> F64 {
  rebate = @costs.largest(cost => -cost)
  units = F64(i128(@on_grid.supply.sum()) + @on_grid.demand.sum()) + 1.0
  items = F64(@on_grid.supply.size + @on_grid.demand.size) + 2.0

  // Either that one move costs more than the whole of the best plan so far, or it costs more than
  // the cycle of that plan's moves that would replace it, which visits no item twice.
  whole_plan = best.upper.abs() + units * rebate
  cycle = items * (@costs.largest_paid(best.plan) + rebate)
  2.0 * min(whole_plan, cycle)
}

fn solve_on_grid(
  on_grid: sinkhorn.Problem,
  costs: Costs,
  reach: F64,
  options: Options,
) -> Solution {
  proved require costs.are_no_less_than(on_grid, Grid.reaching(reach).step())
  claim result.is_true_of(costs, on_grid, options.tolerance)

  grid = Grid.reaching(reach)
  tolerance: Tolerance<Int> = match options.tolerance {
    :absolute(gap) => :absolute(grid.steps(gap).floor().to_int_clamped())
    :one_part_in(parts) => :one_part_in(parts)
  }

  var found =
    sinkhorn.solve(on_grid, sinkhorn.Options { tolerance, max_sweeps: options.max_sweeps })

  // Two of a pair's routes may cost the same on the grid, though one of the floats is cheaper.
  if costs.routes is some(routes) { found.plan = settle_loads(on_grid, routes, found.plan.loads) }
  (lower, upper) = (grid.float_below(found.lower), costs.rounded_up_total(found.plan))
  proof lower_bound_carries_over(costs, on_grid, grid.step(), found.lower, lower)
  is_tolerance_met = is_within(options.tolerance, lower, upper)
  Solution { plan: found.plan, lower, upper, is_tolerance_met, sweeps: found.sweeps }
}

// The arithmetic is exact, so that rounding can't close a gap.
fn is_within(tolerance: Tolerance<F64>, lower: F64, upper: F64) -> Bool {
  claim result == are_that_close(tolerance, lower, upper)

  if not lower.is_finite() or not upper.is_finite() { return false }
  gap = to_specks(upper).sub(to_specks(lower))
  match tolerance {
    :absolute(most) if most.is_finite() => gap.compare(to_specks(most)) <= 0
    :absolute(most) => most > 0.0
    :one_part_in(parts) => {
      whole = gap.mul_int(parts)
      whole.compare(to_specks(lower).abs()) <= 0 and whole.compare(to_specks(upper).abs()) <= 0
    }
  }
}

spec fn are_that_close(tolerance: Tolerance<F64>, lower: F64, upper: F64) -> Bool {
  (low, high) = (specks(lower), specks(upper))
  lower.is_finite() and upper.is_finite() and match tolerance {
    :absolute(gap) => is_at_least(gap, high - low)
    :one_part_in(parts) => (high - low) * parts <= min(max(low, -low), max(high, -high))
  }
}
