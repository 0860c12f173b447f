import math
import random
import ./sinkhorn { Move, costs_between }
import ./tests/model { audit, cheapest_by_trying }

test "points are moved by their distances" {
  costs = costs_between(
    [(0.0, 0.0), (1.0, 1.0)],
    [(1.0, 0.0), (2.0, 2.0)],
    (a, b) => (a.0 - b.0).hypot(a.1 - b.1),
  )
  solution = solve(Problem([2, 1], [2, 1], costs))
  expect solution.plan.moves
    == [Move { from: 0, to: 0, amount: 2 }, Move { from: 1, to: 1, amount: 1 }]
  expect solution.is_tolerance_met and 3.41 < solution.lower <= solution.upper < 3.4143
}

test "a float table is refused for what isn't finite, and for whatever whole costs are refused for" {
  bad = each(F64.nan(), F64.infinity(), -F64.infinity())
  expect Problem([1], [1, 0], [[bad, 1.0]]) fails :cost_not_finite
  expect Problem([1], [1], [[1.0]], Prices { unsent: 1.0, unreceived: bad }) fails :cost_not_finite
  expect Problem([2], [1], [[1.0]]) fails :unequal_totals(2, 1)
  expect Problem([1], [1], [[1.0, 2.0]]) fails :wrong_shape
}

// Whole costs times a power of two are exact as floats, so the cheapest cost is known exactly.
test "the bounds close on the cheapest cost at any scale" (seed: u32) {
  var rng = random.new(seed)
  supply = List.filled_by(3, _ => rng.below(3))
  costs = List.filled_by(3, _ => List.filled_by(3, _ => rng.below(2000) - 500))
  prices: Prices<Int>? = each(none, Prices { unsent: 300, unreceived: 100 })
  whole = sinkhorn.Problem(supply, supply.reversed(), costs, prices)
  unit = 1.0.ldexp(each(-1074, -10, 0, 1000))

  floats = costs.map(row => row.map(cost => F64(cost) * unit))
  float_prices = prices.map(_ => Prices { unsent: 300.0 * unit, unreceived: 100.0 * unit })
  problem = Problem(supply, supply.reversed(), floats, float_prices)
  solution = solve(problem, Options { tolerance: :absolute(0.0) })
  cheapest = cheapest_by_trying(whole)
  expect audit(whole, solution.plan) == cheapest and solution.is_tolerance_met
  expect solution.lower == F64(cheapest) * unit and solution.upper == solution.lower
}

test "the bounds are true for any finite costs" (costs: [F64; 4]) {
  if costs.any(cost => not cost.is_finite()) { return }
  solution = solve(Problem([1, 1], [1, 1], [copy costs[..2], copy costs[2..]]))
  expect math.exact_sum([costs[0], costs[3], -solution.lower]) >= 0.0
  expect math.exact_sum([costs[1], costs[2], -solution.lower]) >= 0.0

  paid = solution.plan.moves.map(move => costs[2 * move.from + move.to])
  expect math.exact_sum(paid + [-solution.upper]) <= 0.0
}

// With one source and one target, the cheapest plan moves either nothing or all that it can.
test "the bounds are true for prices and large masses" (seed: u32) {
  var rng = random.new(seed)
  (supply, demand) = (rng.below(1 << rng.below(53)), rng.below(1 << rng.below(53)))
  scale = rng.below(1900) - 1074
  rates = List.filled_by(3, _ => (rng.float() - 0.2).ldexp(scale + rng.below(100)))
  prices = Prices { unsent: rates[1], unreceived: rates[2] }
  solution = solve(Problem([supply], [demand], [[rates[0]]], prices))
  for moved in [0, min(supply, demand)] {
    expect excess_over(solution.lower, [moved, supply - moved, demand - moved], rates) >= 0.0
  }

  moved = solution.plan.moves.sum(move => move.amount)
  expect excess_over(solution.upper, [moved, supply - moved, demand - moved], rates) <= 0.0
}

fn excess_over(bound: F64, amounts: [Int], rates: [F64]) -> F64 {
  math.exact_dot(amounts.map(amount => F64(amount)) + [-1.0], rates + [bound])
}

test "a total that overflows still has true bounds, and meets no tolerance" {
  (most, options) = (F64.max_value(), Options { tolerance: :absolute(F64.infinity()) })
  dear = solve(Problem([2], [2], [[most]]), options)
  expect dear.lower == most and dear.upper == F64.infinity() and not dear.is_tolerance_met
  cheap = solve(Problem([2], [2], [[-most]]), options)
  expect cheap.lower == -F64.infinity() and cheap.upper == -most and not cheap.is_tolerance_met
}

test "a total that no float equals isn't reported as exact" {
  solution = solve(Problem([3], [3], [[0.1]]), Options { tolerance: :absolute(0.0) })
  expect solution.lower == 0.3 and solution.upper == 0.30000000000000004
  expect not solution.is_tolerance_met
}

test "a huge cost forbids a move without blurring the others" {
  huge = each(1e9, 1e18, 1e30, F64.max_value())
  costs: List<List<F64>> = [[0.1, 0.2, huge], [0.3, 0.9, huge], [huge, huge, 0.5]]
  solution = solve(Problem([1, 1, 1], [1, 1, 1], costs))
  expect solution.plan.moves.map(move => move.to) == [1, 0, 2]
  expect solution.is_tolerance_met and 0.999 <= solution.lower <= solution.upper < 1.000001
}

test "a huge forbidding cost doesn't blur the others when the masses are huge" {
  (huge, mass) = (each(1e18, 1e300), 10.pow(each(12, 15, 18)))
  costs: List<List<F64>> = [[0.1, each(0.2, -0.2), huge], [0.3, 0.9, huge], [huge, huge, 0.5]]
  solution = solve(Problem([mass, mass, mass], [mass, mass, mass], costs))
  expect solution.plan.moves.map(move => move.to) == [1, 0, 2]
  expect solution.is_tolerance_met
}

test "a huge cost doesn't blur the prices of huge masses" {
  prices = Prices { unsent: 5.736743372597262e-306, unreceived: 2.1449844772e-312 }
  problem = Problem([703203762202493], [20518661959], [[3.9202818284669906e-288]], prices)
  expect solve(problem).is_tolerance_met
}

test "a spare unit beside a forbidden move doesn't spoil the plan for millions" {
  costs: List<List<F64>> = [[5.0, 6.0, 1.0], [1e300, 6.0, 1e300], [1.0, 1e300, 8.0]]
  solution = solve(Problem([1_000_001, 0, 1_000_000], [1_000_000, 1, 1_000_000], costs))
  expect solution.upper < 2_002_007.0
  expect solution.is_tolerance_met
}

// Some moves are forbidden, and the masses come from a plan that avoids them. Its amounts are of
// very different sizes.
fn draw_restricted_problem(edit rng: random.Rng) -> Problem {
  (size, bulk) = (2 + rng.below(4), 10.pow(1 + rng.below(12)))
  huge = 1.0.ldexp(40 + rng.below(980))
  var supply = List.filled(size, 0), demand = List.filled(size, 0)
  var costs = List.filled(size, List.filled(size, huge))
  for from, edit row in costs {
    for to, edit cost in row {
      if rng.below(3) == 0 { continue }
      cost = F64(1 + rng.below(9)) / 10.0
      amount = [0, 0, 1, bulk][rng.below(4)]
      supply[from] += amount
      demand[to] += amount
    }
  }

  Problem(supply, demand, costs)
}

test "a tolerance that floats can express is met while there are sweeps left" (seed: u32) {
  var rng = random.new(seed)
  tolerance: Tolerance<F64> = each(:one_part_in(10), :one_part_in(1000), :absolute(100.0))
  for _ in 0..10 {
    expect solve(draw_restricted_problem(edit rng), Options { tolerance }).is_tolerance_met
  }
}

test "the sweeps on every grid count toward one limit" {
  var rng = random.new(1)
  var costs = List.filled_by(8, _ => List.filled_by(8, _ => rng.float()))
  costs[0][0] = 1e16
  problem = Problem(List.filled(8, 3), List.filled(8, 3), costs)
  full = solve(problem)
  coarse = solve_on_grid(problem.on_grid, problem.costs, problem.reach, Options {})
  expect full.is_tolerance_met and 0 < coarse.sweeps < full.sweeps

  short = solve(problem, Options { max_sweeps: coarse.sweeps + 1 })
  expect short.sweeps == coarse.sweeps + 1 and not short.is_tolerance_met
}

test "a tolerance that can't be met still gives the cheapest plan" {
  options = Options { tolerance: :absolute(each(-1.0, F64.nan())) }
  solution = solve(Problem([1, 1], [1, 1], [[0.0, 0.0], [0.0, 5.0]]), options)
  expect not solution.is_tolerance_met and solution.lower == 0.0 and solution.upper == 0.0
  expect solve(Problem([0], [0], [[-1e9]]), options).plan.moves.is_empty()
}

fn five_bins(unit: F64) -> List<List<F64>> {
  costs_between([0, 1, 2, 3, 4], [0, 1, 2, 3, 4], (a, b) => unit * F64((a - b) * (a - b)))
}

const ends: List<List<Int>> = [[1000, 0, 0, 0, 0], [0, 0, 0, 0, 1000]]

test "a blend doesn't depend on the costs' unit, or on a huge one that it doesn't use" {
  unit = each(1e-200, 0.1, 1e200)
  var costs = five_bins(unit)
  costs[0][4] = each(16.0 * unit, 1e300)
  expect blend(ends, [1.0, 1.0], costs).masses == [0, 0, 1000, 0, 0]

  // Each bin's share is then in proportion to exp(-its distance from the middle, squared).
  costs[4][0] = costs[0][4]
  soft = blend(ends, [1.0, 1.0], costs, BlendOptions { smoothing: unit }).masses
  expect soft == if costs[0][4] == 1e300 { [0, 212, 576, 212, 0] } else { [10, 208, 564, 208, 10] }
}

test "a blend refuses costs that aren't finite" {
  expect blend([[1]], [1.0], [[F64.nan()]]) fails :cost_not_finite
}

test is_within {
  :absolute(0.5), 1.0, 1.5               => true
  :absolute(1.0), -1e-30, 1.0            => false
  :absolute(F64.nan()), 1.0, 1.0         => false
  :absolute(F64.infinity()), 1.0, 9.0    => true
  :one_part_in(100), 1000.0, 1010.0      => true
  :one_part_in(100), 999.0, 1009.0       => false
  :one_part_in(100), -1009.0, -999.0     => false
  :one_part_in(100), 1.0, F64.infinity() => false
  :one_part_in(100), 1e308, 1e308        => true
}

test "a blend with a huge cost is refused for the same things as any other" {
  var costs = five_bins(1.0)
  (costs[0][1], costs[0][4]) = (1e-9, 1e300)
  expect blend(ends, [1.0], costs) fails :bad_weights
  expect blend([[1], [1]], [1.0, 1.0], costs) fails :wrong_shape
  expect blend([ends[0], [1, 0, 0, 0, 0]], [1.0, 1.0], costs) fails :unequal_totals(1000, 1)
}

test "a blend keeps its total for any finite costs" (costs: [[F64; 3]; 3]) {
  if costs.any(row => row.any(cost => not cost.is_finite())) { return }
  options = each(BlendOptions {}, BlendOptions { smoothing: 1.0, max_sweeps: 500 })
  masses = blend([[5, 0, 2], [1, 6, 0]], [1.0, 2.0], costs.map(row => copy row[..]), options).masses
  expect masses.sum() == 7 and masses.all(mass => mass >= 0)
}

// The gaps that are tried are the nearest floats to the true one, where rounding would show.
test "the tolerance agrees with exact sums" (lower: F64, other: F64, parts: sinkhorn.Parts) {
  toward = each(-F64.infinity(), F64.infinity())
  edge = lower + lower.abs() / F64(parts)
  upper = each(other, edge, edge.nextafter(toward))
  gap = each(upper - lower, (upper - lower).nextafter(toward))
  if not lower.is_finite() or not upper.is_finite() { return }

  excess = math.exact_sum([upper, -lower, -gap])
  expect is_within(:absolute(gap), lower, upper) == (excess <= 0.0)

  // A product that overflowed would make the sum NaN.
  scale = if max(lower.abs(), upper.abs()) > 1e200 { 1.0.ldexp(-64) } else { 1.0 }
  nearer = min(lower.abs(), upper.abs())
  factors = [scale * F64(parts), scale * F64(parts), scale]
  scaled_excess = math.exact_dot([upper, -lower, -nearer], factors)
  if parts <= 1 << 53 {
    expect is_within(:one_part_in(parts), lower, upper) == (scaled_excess <= 0.0)
  }
}
