import math
import random
import ./bounds { lower_bound }
import ./problem { Problem }

fn balance(problem: Problem) -> Balanced { Balanced.of(problem) else panic("it has mass") }

fn bound_from(problem: Problem, potentials: [Int]) -> i128 {
  lower_bound(problem, balance(problem).original_potentials(potentials))
}

test "rounded potentials give at least the bound that the fractions gave" (seed: u32) {
  var rng = random.new(seed)
  supply = List.filled_by(5, _ => 1 + rng.below(50))
  demand = supply.reversed()
  costs = List.filled_by(5, _ => List.filled_by(5, _ => rng.below(4)))
  potentials = List.filled_by(5, _ => F64(rng.below(32)) / 16.0)
  fractional = math.sum_of_pairs(demand, potentials, (mass, charge) => F64(mass) * charge)
    + math.sum_of_pairs(supply, costs, (mass, row) => F64(mass) * least_net_cost(row, potentials))

  problem = Problem(supply, demand, costs)
  expect F64(Int(bound_from(problem, round_potentials(balance(problem), potentials)))) >= fractional
}
