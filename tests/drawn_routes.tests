import random
import sinkhorn { Options, Problem, solve }
import ./route_model { Input, draw_small }

const exact = Options { tolerance: :absolute(0) }

fn problem_of(input: Input) -> Problem {
  Problem.with_routes(input.supply, input.demand, input.routes, input.prices)
}

fn expect_cheapest(input: Input, cheapest: i128) {
  solution = solve(problem_of(input), exact)
  expect input.audit(solution.plan) == cheapest
  expect solution.lower == cheapest and solution.upper == cheapest and solution.is_tolerance_met

  for max_sweeps in [0, solution.sweeps / 2, solution.sweeps] {
    hurried = solve(problem_of(input), Options { ..exact, max_sweeps })
    expect input.audit(hurried.plan) == hurried.upper and hurried.lower <= cheapest
    expect hurried.sweeps == max_sweeps
    expect hurried.is_tolerance_met == (hurried.lower == hurried.upper)
  }
}

test "it finds the plan or the shortfall that trying every delivery finds" (seed: u32) {
  var rng = random.new(seed)
  for reach in [0, 1, 3, 10, 1000, 10.pow(18)] {
    for is_priced in [false, true] {
      input = draw_small(edit rng, reach, is_priced)
      if input.cheapest() is some(cheapest) {
        expect_cheapest(input, cheapest)
        continue
      }

      expect problem_of(input) fails :impossible(_)
      _ = problem_of(input) catch :impossible(shortfall) { expect shortfall == input.shortfall() }
    }
  }
}
