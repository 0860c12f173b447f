import random { Rng }
import sinkhorn { Move, Options, Prices, Problem, costs_between, solve }
import ./model { audit, cheapest_by_flow, cheapest_by_trying }

const exact = Options { tolerance: :absolute(0) }

// Splits a total into masses at random.
fn split(edit rng: Rng, total: Int, count: Size) -> List<Int> {
  cuts = [0] + List.filled_by(count - 1, _ => rng.below(total + 1)).sorted() + [total]
  List.filled_by(count, at => cuts[at + 1] - cuts[at])
}

fn random_costs(
  edit rng: Rng,
  sources: Size,
  targets: Size,
  low: Int,
  high: Int,
) -> List<List<Int>> {
  List.filled_by(sources, _ => List.filled_by(targets, _ => low + rng.below(high - low + 1)))
}

fn expect_cheapest(problem: Problem, cheapest: i128) {
  solution = solve(problem, exact)
  expect audit(problem, solution.plan) == cheapest
  expect solution.lower == cheapest and solution.upper == cheapest and solution.is_tolerance_met
}

test "the nearest pair isn't always the one to use" {
  solution = solve(Problem([1, 1], [1, 1], [[1, 2], [3, 9]]))
  expect solution.plan.moves
    == [Move { from: 0, to: 1, amount: 1 }, Move { from: 1, to: 0, amount: 1 }]
  expect solution.lower == 5 and solution.upper == 5 and solution.is_tolerance_met
}

test "no mass costs nothing" {
  expect_cheapest(each(Problem([], [], []), Problem([0], [], [[]]), Problem([0], [0], [[7]])), 0)
}

test "solving a table finds what trying every plan finds" (seed: u32) {
  var rng = random.new(seed)
  (sources, targets, total) = (1 + rng.below(4), 1 + rng.below(4), rng.below(7))
  reach = [2, 1000, 1_000_000_000_000_000_000][rng.below(3)]
  costs = random_costs(edit rng, sources, targets, -reach, reach)
  problem = Problem(split(edit rng, total, sources), split(edit rng, total, targets), costs)
  expect_cheapest(problem, cheapest_by_trying(problem))
}

test "solving a table with prices finds what trying every plan finds" (seed: u32) {
  var rng = random.new(seed)
  supply = List.filled_by(rng.below(4), _ => rng.below(3))
  demand = List.filled_by(rng.below(4), _ => rng.below(3))
  costs = random_costs(edit rng, supply.size, demand.size, -10, 50)
  prices = Prices { unsent: rng.below(40) - 5, unreceived: rng.below(40) - 5 }
  problem = Problem(supply, demand, costs, prices)
  expect_cheapest(problem, cheapest_by_trying(problem))
}

test "solving a table agrees with a minimum-cost flow" (seed: u32) {
  var rng = random.new(seed)
  (sources, targets) = (1 + rng.below(12), 1 + rng.below(12))
  total = [10, 1000, 4_000_000_000][rng.below(3)]
  costs = random_costs(edit rng, sources, targets, 0, [1, 20, 1_000_000][rng.below(3)])
  problem = Problem(split(edit rng, total, sources), split(edit rng, total, targets), costs)
  expect_cheapest(problem, cheapest_by_flow(problem))
}

test "a search that's cut short still gives a real plan and true bounds, and says so" {
  var rng = random.new(1)
  costs = random_costs(edit rng, 20, 20, 0, 1000)
  problem = Problem(split(edit rng, 500, 20), split(edit rng, 500, 20), costs)
  max_sweeps = each(0, 1, 3)
  solution = solve(problem, Options { ..exact, max_sweeps })
  expect not solution.is_tolerance_met and solution.sweeps == max_sweeps
  expect solution.lower <= cheapest_by_flow(problem) < solution.upper
  expect audit(problem, solution.plan) == solution.upper
}

test "a looser tolerance stops sooner" {
  var rng = random.new(2)
  costs = random_costs(edit rng, 20, 20, 0, 1000)
  problem = Problem(split(edit rng, 500, 20), split(edit rng, 500, 20), costs)
  loose = solve(problem, Options { tolerance: :one_part_in(10) })
  expect loose.is_tolerance_met and loose.sweeps < solve(problem, exact).sweeps
}

test "a unit stays put if that's cheaper than moving it, even if the totals are equal" {
  problem = Problem([1, 1], [1, 1], [[1, 99], [99, 50]], Prices { unsent: 10, unreceived: 20 })
  plan = solve(problem).plan
  expect plan.moves == [Move { from: 0, to: 0, amount: 1 }]
  expect plan.unsent == [0, 1] and plan.unreceived == [0, 1]
}

test "one unit that moves among millions that stay is found" {
  bins = List.filled_by(8, at => at)
  var supply = List.filled(8, each(1_000_000, 1_000_000_000_000)), demand = copy supply
  supply[0] += 1
  demand[7] += 1
  costs = costs_between(bins, bins, (a, b) => 1000 * (a - b) * (a - b))
  expect_cheapest(Problem(supply, demand, costs), 7000)
}

test "histograms that are almost the same are evened out in the cheapest way" (seed: u32) {
  var rng = random.new(seed)
  bins = List.filled_by(10, at => at)
  var supply = bins.map(_ => 1_000_000 + rng.below(1_000_000)), demand = copy supply
  for _ in 0..3 {
    supply[rng.below(10)] += 1
    demand[rng.below(10)] += 1
  }

  problem = Problem(supply, demand, costs_between(bins, bins, (a, b) => 1000 * (a - b) * (a - b)))
  expect_cheapest(problem, cheapest_by_flow(problem))
}

test "the largest masses and costs are solved" {
  (quarter, most) = (Int.max_value() / 4, 1_000_000_000_000_000_000)
  costs: List<List<Int>> = [[most - 1, -most], [-most, most]]
  prices: Prices<Int>? = each(none, Prices { unsent: most, unreceived: most })
  problem = Problem([quarter + 1, quarter], [quarter + 1, quarter], costs, prices)
  expect_cheapest(problem, i128(quarter) * -2 * most + (most - 1))
}

test "masses and costs of wildly different sizes are solved exactly" (seed: u32) {
  var rng = random.new(seed)
  size = 1 + rng.below(6)
  supply = List.filled_by(size, _ => rng.below(1 << rng.below(60)))
  costs = List.filled_by(size, _ => {
    List.filled_by(size, _ => (2 * rng.below(2) - 1) * rng.below(10.pow(rng.below(19)) + 1))
  })

  prices: Prices<Int>? = each(none, Prices { unsent: costs[0][0], unreceived: 1 << rng.below(60) })
  problem = Problem(supply, supply.reversed(), costs, prices)
  solution = solve(problem, exact)
  expect audit(problem, solution.plan) == solution.lower and solution.is_tolerance_met
}

test "a negative tolerance gives the cheapest plan, and isn't met" {
  problem = Problem([2, 3], [4, 1], [[1, 5], [4, 2]])
  solution = solve(problem, Options { tolerance: :absolute(-1) })
  expect solution.plan.moves.map(move => (move.from, move.to, move.amount))
    == [(0, 0, 2), (1, 0, 2), (1, 1, 1)]
  expect solution.lower == 12 and solution.upper == 12 and not solution.is_tolerance_met
}

test "a thin table with prices goes to the simplex method after 50 sweeps, if it has that many" {
  (many, ends) = (List<Int>.filled_by(100, at => at), List<Int>.filled_by(2, at => 99 * at))
  (ones, thirties) = (List.filled(100, 1), List.filled(2, 30))
  prices = Prices { unsent: 1_000_000, unreceived: 1_000_000 }
  is_wide = each(false, true)
  problem = if is_wide {
    Problem(thirties, ones, costs_between(ends, many, (a, b) => (a - b) * (a - b)), prices)
  } else {
    Problem(ones, thirties, costs_between(many, ends, (a, b) => (a - b) * (a - b)), prices)
  }

  full = solve(problem, exact)
  unmatched = if is_wide { full.plan.unreceived } else { full.plan.unsent }
  expect unmatched == many.map(at => Int(30 <= at <= 69))
  expect full.lower == 40_017_110 and full.upper == 40_017_110 and full.sweeps == 50

  short = solve(problem, Options { ..exact, max_sweeps: 10 })
  expect short.sweeps == 10 and not short.is_tolerance_met
  expect short.lower <= 40_017_110 <= short.upper
}
