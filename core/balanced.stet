// A problem restated for the search, with equal totals and no empty items.
//
// Priced mass becomes two spare items, which come last. A spare target takes what isn't sent, a
// spare source makes up what isn't received, and whatever they don't need passes between them for
// nothing.

import ./bounds { Potential, max_potential }
import ./plan { Move }
import ./problem { Problem }

pub type Balanced {
  pub readonly supply: List<Int>,
  pub readonly demand: List<Int>,
  pub readonly costs: List<List<Int>>,
  // Where each item, apart from the spare ones, is in the user's problem.
  sources: List<Size>,
  targets: List<Size>,
  original_target_count: Size,
}

// Returns none if a side has no mass, which leaves nothing to search for.
pub fn Balanced.of(problem: Problem) -> Balanced? {
  var balanced = Balanced.between(problem.supply, problem.demand, problem.costs)
  if balanced.sources.is_empty() or balanced.targets.is_empty() { return none }

  if problem.unmatched is some(prices) {
    balanced.supply.push(problem.demand.sum())
    balanced.demand.push(problem.supply.sum())
    for edit row in balanced.costs { row.push(prices.unsent) }
    balanced.costs.push(List.filled(balanced.targets.size, prices.unreceived) + [0])
  }

  balanced
}

// The same for masses whose totals are equal already.
pub fn Balanced.between(supply: [Int], demand: [Int], costs: [List<Int>]) -> Balanced {
  sources = positions_with_mass(supply)
  targets = positions_with_mass(demand)
  Balanced {
    supply: sources.map(from => supply[from]),
    demand: targets.map(to => demand[to]),
    costs: sources.map(from => targets.map(to => costs[from][to])),
    sources,
    targets,
    original_target_count: demand.size,
  }
}

pub fn positions_with_mass(masses: [Int]) -> List<Size> {
  var positions = List<Size>()
  for at, mass in masses {
    if mass > 0 { positions.push(at) }
  }

  positions
}

// The moves in the user's problem. Those of the spare items are left out, and so stay unmatched.
pub fn Balanced.original_moves(self, moves: [Move]) -> List<Move> {
  moves.filter_map(move => {
    Move { ..move, from: try @sources.get(move.from), to: try @targets.get(move.to) }
  })
}

// The reverse, for moves between items that have mass.
pub fn Balanced.restated_moves(self, moves: [Move]) -> List<Move> {
  moves.map(move => Move {
    ..move,
    from: @sources.partition_point(source => source < move.from),
    to: @targets.partition_point(target => target < move.to),
  })
}

// The potentials in the user's problem. They're measured from the last target's, since staying
// unsent earns nothing. An empty target gets the lowest, so that it holds no source's charge down.
pub fn Balanced.original_potentials(self, potentials: [Int]) -> List<Potential> {
  require potentials.size == @demand.size

  var original = List<Potential>.filled(@original_target_count, -max_potential)
  for at, to in @targets {
    // Any potential gives a true bound, and one that's outside the range wouldn't give a good one.
    measured = i128(potentials[at]) - potentials[potentials.size - 1]
    original[to] = Potential(measured.clamp(-max_potential, max_potential))
  }

  original
}
