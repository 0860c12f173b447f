// A problem restated for the search, with equal totals and no empty items.
//
// Priced mass becomes two spare items, which come last. A spare target takes what isn't sent, a
// spare source makes up what isn't received, and whatever they don't need passes between them for
// nothing.

import ./bounds { Potential, max_potential }
import ./plan { Move }
import ./problem { Problem }

pub type Balanced {
  pub readonly supply: List<Int>,
  pub readonly demand: List<Int>,
  pub readonly costs: List<List<Int>>,
  // Where each item, apart from the spare ones, is in the user's problem.
  sources: List<Size>,
  targets: List<Size>,
  original_target_count: Size,
}

// Returns none if a side has no mass, which leaves nothing to search for.
pub fn Balanced.of(problem: Problem) -> Balanced? {
  sources = positions_with_mass(problem.supply)
  targets = positions_with_mass(problem.demand)
  if sources.is_empty() or targets.is_empty() { return none }

  var supply = sources.map(from => problem.supply[from])
  var demand = targets.map(to => problem.demand[to])
  var costs = sources.map(from => targets.map(to => problem.costs[from][to]))
  if problem.unmatched is some(prices) {
    supply.push(problem.demand.sum())
    demand.push(problem.supply.sum())
    costs.push(List.filled(targets.size, prices.unreceived) + [0])
    for edit row in costs[..sources.size] { row.push(prices.unsent) }
  }

  Balanced { supply, demand, costs, sources, targets, original_target_count: problem.demand.size }
}

fn positions_with_mass(masses: [Int]) -> List<Size> {
  var positions = List<Size>()
  for at, mass in masses {
    if mass > 0 { positions.push(at) }
  }

  positions
}

// The moves in the user's problem. Those of the spare items are left out, and so stay unmatched.
pub fn Balanced.original_moves(self, moves: [Move]) -> List<Move> {
  moves.filter_map(move => {
    Move { ..move, from: try @sources.get(move.from), to: try @targets.get(move.to) }
  })
}

// The potentials in the user's problem. They're measured from the last target's, since staying
// unsent earns nothing. An empty target gets the lowest, so that it holds no source's charge down.
pub fn Balanced.original_potentials(self, potentials: [Int]) -> List<Potential> {
  require potentials.size == @demand.size

  var original = List<Potential>.filled(@original_target_count, -max_potential)
  for at, to in @targets {
    // Any potential gives a true bound, and one that's outside the range wouldn't give a good one.
    measured = i128(potentials[at]) - potentials[potentials.size - 1]
    original[to] = Potential(measured.clamp(-max_potential, max_potential))
  }

  original
}
