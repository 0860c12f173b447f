// Finds a table's cheapest plan by the simplex method, from a plan that's already real.
//
// Each exchange relabels every target, which is slow in a long thin table. So there the long side
// takes the part of the sources, whichever it is, and the answer is then put back in its places.

import random
import ./forest { cheapest_tree }
import ./plan { Move }

// A cheapest plan, and the targets' potentials that show it to be one.
pub data Optimum { moves: List<Move>, potentials: List<Int> }

// A table is long and thin if one side has over this many times the other's items.
const thin_ratio = 32

pub fn is_thin(costs: [List<Int>]) -> Bool { is_tall(costs) or is_wide(costs) }

fn is_tall(costs: [List<Int>]) -> Bool { costs.size > thin_ratio * costs[0].size }

fn is_wide(costs: [List<Int>]) -> Bool { costs[0].size > thin_ratio * costs.size }

// Keeps what each item sends or receives, which has to be more than nothing.
pub fn improve_to_cheapest(costs: [List<Int>], moves: [Move]) -> Optimum {
  if is_tall(costs) { return improve_tall(costs, moves) }
  if is_wide(costs) { return improve_wide(costs, moves) }

  tree = cheapest_tree(costs, moves)
  Optimum { moves: tree.used_moves(), potentials: tree.target_potentials() }
}

fn improve_tall(costs: [List<Int>], moves: [Move]) -> Optimum {
  shuffle = Shuffle(costs.size)
  rows = shuffle.items.map(from => copy costs[from])
  tree = cheapest_tree(rows, shuffle.apply(moves))
  Optimum { moves: in_order(shuffle.undo(tree.used_moves())), potentials: tree.target_potentials() }
}

fn improve_wide(costs: [List<Int>], moves: [Move]) -> Optimum {
  shuffle = Shuffle(costs[0].size)
  columns = shuffle.items.map(to => costs.map(row => row[to]))
  tree = cheapest_tree(columns, shuffle.apply(turned_round(moves)))
  potentials = tree.source_potentials()
  Optimum {
    moves: in_order(turned_round(shuffle.undo(tree.used_moves()))),
    potentials: shuffle.places.map(place => potentials[place]),
  }
}

fn turned_round(moves: [Move]) -> List<Move> {
  moves.map(move => Move { ..move, from: move.to, to: move.from })
}

fn in_order(moves: [Move]) -> List<Move> { moves.sorted_by(move => (move.from, move.to)) }

// The long side is shuffled, since neighbors in a sorted list would offer one tiny saving after
// another. This has the item that's at each place, and the place of each item.
data Shuffle { items: List<Size>, places: List<Size> }

fn Shuffle.new(count: Size) -> Shuffle {
  var items = List.filled_by(count, at => Size(at)), rng = random.new(1)
  rng.shuffle(edit items)
  var places = copy items
  for place, item in items { places[item] = place }
  Shuffle { items, places }
}

fn Shuffle.apply(self, moves: [Move]) -> List<Move> {
  moves.map(move => Move { ..move, from: @places[move.from] })
}

fn Shuffle.undo(self, moves: [Move]) -> List<Move> {
  moves.map(move => Move { ..move, from: @items[move.from] })
}
