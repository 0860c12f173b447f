import ./balanced { Balanced }
import ./bounds { lower_bound, upper_bound }
import ./plan { settle }
import ./problem { Problem }

// Unit masses and few distinct costs give the ties that could make the exchanges go on forever.
test "from any plan, the exchanges reach one whose potentials show it to be cheapest" (seed: u32) {
  var rng = random.new(seed)
  (size, largest_mass, largest_cost) = (1 + rng.below(20), each(1, 3, 1 << 50), each(2, 1000))
  supply = List.filled_by(size, _ => 1 + rng.below(largest_mass))
  costs = List.filled_by(size, _ => List.filled_by(size, _ => rng.below(largest_cost)))
  problem = Problem(supply, supply.reversed(), costs)
  balanced = Balanced.of(problem) else panic("it has mass")
  start =
    settle(problem, List.filled_by(size, from => Move { from, to: rng.below(size), amount: 2 }))

  optimum = improve_to_cheapest(balanced.costs, start.moves)
  plan = settle(problem, optimum.moves)
  expect plan.moves == optimum.moves
  expect upper_bound(problem, plan)
    == lower_bound(problem, balanced.original_potentials(optimum.potentials))
}

test "the exchanges reach the cheapest plan of a long thin table, either way round" (seed: u32) {
  var rng = random.new(seed)
  (few, largest_cost) = (1 + rng.below(3), each(2, 1000))
  long = List.filled_by(thin_ratio * few + 1 + rng.below(20), _ => few * (1 + rng.below(3)))
  short = List.filled(few, long.sum() / few)
  (supply, demand) = if each(true, false) { (long, short) } else { (short, long) }
  problem = Problem(supply, demand, supply.map(_ => demand.map(_ => rng.below(largest_cost))))
  balanced = Balanced.of(problem) else panic("it has mass")

  optimum = improve_to_cheapest(balanced.costs, settle(problem, []).moves)
  plan = settle(problem, optimum.moves)
  expect plan.moves == optimum.moves
  expect upper_bound(problem, plan)
    == lower_bound(problem, balanced.original_potentials(optimum.potentials))
}
