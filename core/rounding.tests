import random
import ./float_potentials { Potentials }
import ./problem { Problem }

fn rounded(problem: Problem, smoothing: F64) -> List<Move> {
  balanced = Balanced.of(problem) else panic("it has mass")
  potentials = List.filled(balanced.demand.size, 0.0)
  round_to_whole_units(
    balanced,
    Coupling(balanced.costs, balanced.supply, Potentials(potentials), smoothing),
  )
}

test "units that are spread evenly are gathered on the cheaper pairs" {
  moves = rounded(Problem([1, 1], [1, 1], [[5, 4], [4, 5]]), 1000.0)
  expect moves == [Move { from: 0, to: 1, amount: 1 }, Move { from: 1, to: 0, amount: 1 }]
}

test "even a plan that's far from fitting is rounded to exactly the masses" (seed: u32) {
  var rng = random.new(seed)
  largest = each(1, 10, Int.max_value() / 12)
  supply = List.filled_by(6, _ => 1 + rng.below(largest))
  demand = supply.reversed()
  costs = List.filled_by(6, _ => List.filled_by(6, _ => rng.below(100)))
  moves = rounded(Problem(supply, demand, costs), each(0.01, 30.0))
  expect moves.size < 12
  for item in 0..6 {
    expect moves.filter(move => move.from == item).sum(move => move.amount) == supply[item]
    expect moves.filter(move => move.to == item).sum(move => move.amount) == demand[item]
  }
}
