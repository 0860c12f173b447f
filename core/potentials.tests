import math
import random
import ./bounds { lower_bound }
import ./problem { Problem }

fn balance(problem: Problem) -> Balanced { Balanced.of(problem) else panic("it has mass") }

fn bound_from(problem: Problem, potentials: [Int]) -> i128 {
  lower_bound(problem, balance(problem).original_potentials(potentials))
}

test "rounded potentials give at least the bound that the fractions gave" (seed: u32) {
  var rng = random.new(seed)
  supply = List.filled_by(5, _ => 1 + rng.below(50))
  demand = supply.reversed()
  costs = List.filled_by(5, _ => List.filled_by(5, _ => rng.below(4)))
  potentials = List.filled_by(5, _ => F64(rng.below(32)) / 16.0)
  fractional = math.sum_of_pairs(demand, potentials, (mass, charge) => F64(mass) * charge)
    + math.sum_of_pairs(supply, costs, (mass, row) => F64(mass) * least_net_cost(row, potentials))

  problem = Problem(supply, demand, costs)
  expect F64(Int(bound_from(problem, round_potentials(balance(problem), potentials)))) >= fractional
}

fn move(from: Size, to: Size, amount: Int) -> Move { Move { from, to, amount } }

test "potentials that are fitted to the cheapest plan give its cost" {
  costs: List<List<Int>> = [[0, 10, 40], [10, 0, 10], [40, 10, 0]]
  problem = Problem([1001, 1000, 1000], [1000, 1000, 1001], costs)
  moves = [move(0, 0, 1000), move(0, 1, 1), move(1, 1, 999), move(1, 2, 1), move(2, 2, 1000)]
  expect bound_from(problem, fit_potentials(balance(problem), moves, [0, 0, 0])) == 20
}

test "fitting to the dearest plan gives up without overflowing" {
  problem = Problem([1, 1], [1, 1], [[-max_cost, max_cost], [max_cost, -max_cost]])
  start = List.filled(2, each(-max_potential, 0, max_potential))
  fitted = fit_potentials(balance(problem), [move(0, 1, 1), move(1, 0, 1)], start)
  expect bound_from(problem, fitted) <= -2 * max_cost
}
