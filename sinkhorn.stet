// Finds a cheap way to reshape one distribution of whole-number masses into another.

pub module

import ./core/best { Best }
import ./core/blend_input { BlendInput, can_blend }
import ./core/blending { is_blend_of }
import ./core/bounds { exact_cost, is_lower_bound, moving_cost }
import ./core/plan { has_one_move_per_pair }
import ./core/problem { Cost, are_costs, can_reshape, reshaping }
import ./core/route_search { search_routes }
import ./core/routes
import ./core/search { search }
import ./core/shortfall
import ./core/sole_histogram { is_staying_cheapest, keeps_sole_histogram }
import ./core/tolerance { are_that_close, is_within }

pub type Smoothing = blend_input.Smoothing

pub type Parts = tolerance.Parts

pub type BlendOptions = blend_input.BlendOptions
pub type Move = plan.Move
pub type Plan = plan.Plan
pub type Problem = problem.Problem
pub type Prices<Amount> = problem.Prices<Amount>
pub type Refusal = problem.Refusal
pub type Route<Amount> = routes.Route<Amount>
pub type Shortfall = shortfall.Shortfall
pub type Tolerance<Amount> = tolerance.Tolerance<Amount>

pub data Options {
  tolerance: Tolerance<Int> = :one_part_in(1000),
  // A sweep rescales every row and every column once. With routes, it looks at as many as there
  // are.
  max_sweeps: Size = 100_000,
}

// The cheapest cost is from `lower` to `upper`, and `upper` is what this plan costs. They're i128s
// because a mass times a cost may not fit in an Int.
pub data Solution { plan: Plan, lower: i128, upper: i128, is_tolerance_met: Bool, sweeps: Int }

// Searches until the bounds are within the tolerance or the sweeps run out. Either way, the plan is
// a real one and the bounds are true.
pub fn solve(problem: Problem, options: Options = Options {}) -> Solution {
  claim result.plan.is_plan_for(problem) and has_one_move_per_pair(result.plan.moves)
  claim if problem.routes is some(routes) { result.plan.takes_cheapest(routes) }
  claim result.upper == exact_cost(result.plan, problem)
  claim is_lower_bound(result.lower, problem)
  claim result.is_tolerance_met == are_that_close(options.tolerance, result.lower, result.upper)

  // Someone who is told that the tolerance was met never overpays by more than that.
  claim if result.is_tolerance_met {
    every other: Plan {
      if other.is_plan_for(problem) {
        overpays_within(
          options.tolerance,
          exact_cost(result.plan, problem),
          exact_cost(other, problem),
        )
      }
    }
  }

  (best, sweeps) = if problem.routes is none {
    search_table(problem, options)
  } else {
    search_routes(problem, options.max_sweeps)
  }

  is_tolerance_met = is_within(options.tolerance, best.lower, best.upper)
  Solution { plan: best.plan, lower: best.lower, upper: best.upper, is_tolerance_met, sweeps }
}

fn search_table(problem: Problem, options: Options) -> (Best, Int) {
  var best = Best(problem)
  sweeps = search(edit best, problem, options.tolerance, options.max_sweeps)
  (best, sweeps)
}

spec fn overpays_within(tolerance: Tolerance<Int>, paid: Int, other: Int) -> Bool {
  paid <= other or match tolerance {
    :absolute(gap) => paid - other <= gap
    :one_part_in(parts) => (paid - other) * parts <= max(other, -other)
  }
}

// The cheapest cost of reshaping a histogram into a blend is from `lower` to `upper`.
pub data Bounds { lower: i128, upper: i128 }

pub data Blend {
  masses: List<Int>,
  // Each histogram has one, in order. Neither its weight nor the smoothing enters into the cost.
  bounds: List<Bounds>,
  // If this is false, the sweeps ran out, a cost was too large, or mass moved between far-apart
  // groups. The total and the bounds are still right, but the mass may be in the wrong bins.
  is_settled: Bool,
  sweeps: Int,
}

// The weighted average of histograms that have the same bins and the same total. It's the histogram
// that is cheapest to reach from all of them, so two bumps blend into one bump between them.
pub fn blend(
  histograms: [List<Int>],
  weights: [F64],
  costs: [List<Int>],
  options: BlendOptions = BlendOptions {},
) -> Blend fails Refusal {
  claim succeeds == (can_blend(histograms, weights, costs) and are_costs(costs))
  claim if succeeds { is_blend_of(result.masses, histograms) }
  claim if succeeds and options.smoothing is none and is_staying_cheapest(costs) {
    keeps_sole_histogram(result.masses, histograms, weights)
  }

  claim if succeeds {
    result.bounds.size == histograms.size and every at, histogram in histograms {
      result.bounds[at].are_true_of(histogram, result.masses, costs)
    }
  }

  input = BlendInput(histograms, weights, costs, options, cost => Cost.of(cost) is not none)
  placed = blending.place(input)
  Blend {
    bounds: histograms.map(histogram => bounds_between(histogram, placed.masses, costs)),
    is_settled: placed.doubt is none,
    sweeps: placed.sweeps,
    masses: placed.masses,
  }
}

fn bounds_between(histogram: [Int], masses: [Int], costs: [List<Int>]) -> Bounds {
  proved require can_reshape(histogram, masses, costs), are_costs(costs)
  claim result.are_true_of(histogram, masses, costs)

  solution = solve(reshaping(histogram, masses, costs))
  Bounds { lower: solution.lower, upper: solution.upper }
}

spec fn Bounds.are_true_of(self, histogram: [Int], masses: [Int], costs: [List<Int>]) -> Bool {
  (every plan: Plan {
    if plan.reshapes(histogram, masses) { @lower <= moving_cost(plan, costs) }
  })
    and any plan: Plan {
      plan.reshapes(histogram, masses) and moving_cost(plan, costs) <= @upper
    }
}

// Makes the table of costs between two lists of items, such as points or the middles of bins.
pub fn costs_between<Source: Any, Target: Any, Amount: Owned>(
  sources: [Source],
  targets: [Target],
  cost: fn(Source, Target) -> Amount,
) -> List<List<Amount>> {
  sources.map(source => targets.map(target => cost(source, target)))
}
