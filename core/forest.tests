import graph { UnionFind }
import random
import ./balanced { Balanced }
import ./bounds { lower_bound, upper_bound }
import ./plan { settle }
import ./problem { Problem }

fn gathered(moves: [Move], costs: [List<Int>]) -> List<Move> {
  var forest = Forest(4, 4)
  for move in moves { forest.add(move, costs[move.from][move.to]) }
  forest.moves()
}

type Position = Int where 0 <= it < 4

test "gathering keeps each total, leaves no cycle and never costs more" (
  steps: List<(Position, Position, u8)>,
  small_costs: [[i8; 4]; 4],
) {
  costs = small_costs.map(row => row.map(cost => Int(cost)))
  before = steps.map(((from, to, amount)) => Move { from, to, amount })
  after = gathered(before, costs)
  for item in 0..4 {
    expect total(after, move => Int(move.from == item))
      == total(before, move => Int(move.from == item))
    expect total(after, move => Int(move.to == item)) == total(before, move => Int(move.to == item))
  }

  expect total(after, move => costs[move.from][move.to])
    <= total(before, move => costs[move.from][move.to])

  var joined = UnionFind()
  for move in after {
    is_new = joined.union(move.from, 4 + move.to)
    expect is_new and move.amount > 0
  }
}

fn total(moves: [Move], per_unit: fn(Move) -> Int) -> Int {
  moves.sum(move => move.amount * per_unit(move))
}

// Unit masses and few distinct costs give the ties that could make the exchanges go on forever.
test "from any plan, the exchanges reach one whose potentials show it to be cheapest" (seed: u32) {
  var rng = random.new(seed)
  (size, largest_mass, largest_cost) = (1 + rng.below(20), each(1, 3, 1 << 50), each(2, 1000))
  supply = List.filled_by(size, _ => 1 + rng.below(largest_mass))
  costs = List.filled_by(size, _ => List.filled_by(size, _ => rng.below(largest_cost)))
  problem = Problem(supply, supply.reversed(), costs)
  balanced = Balanced.of(problem) else panic("it has mass")
  start =
    settle(problem, List.filled_by(size, from => Move { from, to: rng.below(size), amount: 2 }))

  optimum = improve_to_cheapest(balanced.costs, start.moves)
  plan = settle(problem, optimum.moves)
  expect plan.moves == optimum.moves
  expect upper_bound(problem, plan)
    == lower_bound(problem, balanced.original_potentials(optimum.potentials))
}

test "so do they for a long thin table, either way round" (seed: u32) {
  var rng = random.new(seed)
  (few, largest_cost) = (1 + rng.below(3), each(2, 1000))
  long = List.filled_by(thin_ratio * few + 1 + rng.below(20), _ => few * (1 + rng.below(3)))
  short = List.filled(few, long.sum() / few)
  (supply, demand) = if each(true, false) { (long, short) } else { (short, long) }
  problem = Problem(supply, demand, supply.map(_ => demand.map(_ => rng.below(largest_cost))))
  balanced = Balanced.of(problem) else panic("it has mass")

  optimum = improve_to_cheapest(balanced.costs, settle(problem, []).moves)
  plan = settle(problem, optimum.moves)
  expect plan.moves == optimum.moves
  expect upper_bound(problem, plan)
    == lower_bound(problem, balanced.original_potentials(optimum.potentials))
}
