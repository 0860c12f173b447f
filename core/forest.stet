// Gathers moves so that they never form a cycle. A move that would close one shifts mass around it,
// in the direction that doesn't cost more, until one of its moves is empty. That changes no item's
// total.

part simplex

import ./plan { Move }

// The move between an item and its parent in the forest.
data Link { parent: Size, amount: Int, cost: Int }

// The items are numbered with the sources first, and then the targets. A root has no link.
pub type Forest { sources: Size, links: List<Link?> }

pub fn Forest.new(sources: Size, targets: Size) -> Forest {
  Forest { sources, links: List.filled(sources + targets, none) }
}

pub fn Forest.add(edit self, move: Move, cost: Int) {
  target = @sources + move.to
  @make_root(move.from)

  var amount = move.amount
  if @best_shift(move, cost) is some(shift) {
    amount += shift
    @shift_path(target, shift)
  }

  if amount > 0 { @links[move.from] = Link { parent: target, amount, cost } }
}

// Turns around the links between an item and its root.
fn Forest.make_root(edit self, root: Size) {
  var item = root, turned: Link? = none
  while replace(edit @links[item], turned) is some(link) {
    turned = Link { ..link, parent: item }
    item = link.parent
  }
}

// How much more the move should carry, which is negative if the path from its target to its source
// is the cheaper way. Returns none if there's no such path. The source has to be a root.
fn Forest.best_shift(self, move: Move, cost: Int) -> Int? {
  var item: Size = @sources + move.to, saving = -i128(cost)
  var most_added = Int.max_value(), most_removed = move.amount
  while @links[item] is some(link) {
    if @is_target(item) {
      saving += link.cost
      most_added = min(most_added, link.amount)
    } else {
      saving -= link.cost
      most_removed = min(most_removed, link.amount)
    }

    item = link.parent
  }

  if item != move.from { none } else if saving > 0 { most_added } else { -most_removed }
}

// Makes up for a target receiving more, all the way to its root, and cuts the links that it
// empties.
fn Forest.shift_path(edit self, target: Size, shift: Int) {
  var item = target
  while @links[item] is some(link) {
    amount = if @is_target(item) { link.amount - shift } else { link.amount + shift }
    @links[item] = if amount == 0 { none } else { Link { ..link, amount } }
    item = link.parent
  }
}

fn Forest.is_target(self, item: Size) -> Bool { item >= @sources }

// The moves, in order of source and then target.
pub fn Forest.moves(self) -> List<Move> {
  var moves = List<Move>()
  for item, slot in @links {
    link = slot else continue
    (from, target) = if @is_target(item) { (link.parent, item) } else { (item, link.parent) }
    moves.push(Move { from, to: target - @sources, amount: link.amount })
  }

  moves.sort_by(move => (move.from, move.to))
  moves
}
