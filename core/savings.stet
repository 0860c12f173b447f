// Takes from a cheaper plan just the changes that make it cheaper.
//
// The simplex method settles each tie all one way, which would make a smooth blend jagged for no
// gain. The difference between two plans is a set of cycles, so those that save nothing can be left
// out.

import ./plan { Move }

// The items are numbered with the sources first, and then the targets. A change that adds to a move
// leads from its source to its target, and one that takes from it leads back.
data Change { from: Size, to: Size, sign: Int, amount: Int, next: Size }

// Both plans have to carry the same masses, and no cost may be negative.
pub fn adopt_savings(costs: [List<Int>], present: [Move], cheaper: [Move]) -> List<Move> {
  var amounts = Map<(Size, Size), Int>()
  for move in present {
    amounts.get_or_insert((move.from, move.to), 0) += move.amount
  }

  var exits = changes_by_item(costs, present, cheaper)
  for start in 0..exits.size {
    while not exits[start].is_empty() {
      cycle = take_cycle(edit exits, start)
      if not is_saving(cycle, costs) { continue }
      for change in cycle {
        amounts.get_or_insert((change.from, change.to), 0) += change.sign * change.amount
      }
    }
  }

  amounts.map(((from, to), amount) => Move { from, to, amount }).filter(move => move.amount != 0)
}

// The changes that lead away from each item.
fn changes_by_item(costs: [List<Int>], before: [Move], after: [Move]) -> List<List<Change>> {
  var gains = Map<(Size, Size), Int>()
  for move in before { gains.get_or_insert((move.from, move.to), 0) -= move.amount }
  for move in after { gains.get_or_insert((move.from, move.to), 0) += move.amount }

  var exits = List.filled(costs.size + costs[0].size, List<Change>())
  for (from, to), gain in gains {
    if gain == 0 { continue }
    (item, next) = if gain > 0 { (from, costs.size + to) } else { (costs.size + to, from) }
    exits[item].push(Change { from, to, sign: gain.sign(), amount: gain.abs(), next })
  }

  exits
}

// Follows changes until an item comes round again, and removes as much as that cycle can carry.
fn take_cycle(edit exits: [List<Change>], start: Size) -> List<Change> {
  var path = List<Size>(), visited = Set<Size>(), item = start
  while not visited.has(item) {
    visited.add(item)
    path.push(item)
    item = exits[item].last()?.next else panic("as much leaves an item as reaches it")
  }

  items = path[(path.find(item) else panic("it was visited"))..]
  var cycle = List<Change>()
  for member in items {
    cycle.push(exits[member].pop() else panic("it was followed"))
  }

  amount = cycle.map(change => change.amount).min() else panic("a cycle isn't empty")
  for at, change in cycle {
    if change.amount > amount {
      exits[items[at]].push(Change { ..change, amount: change.amount - amount })
    }
  }

  cycle.map(change => Change { ..change, amount })
}

// The costs were floats that were rounded to a grid, and neither rounding may pass for a saving.
fn is_saving(cycle: [Change], costs: [List<Int>]) -> Bool {
  var saving: i128 = 0, margin: i128 = 0
  for change in cycle {
    cost = costs[change.from][change.to]
    saving -= change.sign * cost
    margin += 1 + (cost >> 50)
  }

  saving > margin
}
