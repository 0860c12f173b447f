// Rounds a smoothed plan to whole units.
//
// Rounding each pair by itself would fail just where it matters, as when a single unit is spread
// over many targets. So the plan is first made exact in fine fractions of a unit, and then its
// cycles are removed. What's left is whole by itself: the move at a leaf carries all of that item's
// mass, and taking it away leaves a smaller forest whose masses are whole too.

import ./balanced { Balanced }
import ./coupling { Coupling }
import ./forest { Forest }
import ./plan { Move, settle_fully }

// Pairs that carry less of a unit than this aren't worth the time that it takes to gather them.
const negligible = 1e-5

pub fn round_to_whole_units(problem: Balanced, coupling: Coupling) -> List<Move> {
  parts_per_unit = min(Int.max_value() / problem.supply.sum(), 1 << 30)
  var proposed = List<Move>()
  coupling.each_pair((from, to, mass) => {
    // A pair that overshoots what an Int holds would be trimmed to its source's mass anyway.
    amount = (mass * F64(parts_per_unit)).to_int_clamped()
    if mass > negligible { proposed.push(Move { from, to, amount }) }
  })

  supply = problem.supply.map(mass => mass * parts_per_unit)
  demand = problem.demand.map(mass => mass * parts_per_unit)
  fine = settle_fully(supply, demand, problem.costs, proposed)

  var forest = Forest(supply.size, demand.size)
  for move in fine.moves { forest.add(move, problem.costs[move.from][move.to]) }
  forest.moves().map(move => Move { ..move, amount: move.amount / parts_per_unit })
}
