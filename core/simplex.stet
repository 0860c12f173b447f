// Takes any plan the rest of the way to the cheapest, by the network simplex method.
//
// It finishes a search whose iteration has stalled, as it does on a few units that have far to go
// among millions that don't. It also does most of the work for a thin table with prices, and finds
// the exact plans that sharpen a blend. Callers reach it through optimum.stet.
//
// The forest is joined into one tree, whose links may be empty. An empty link always leads from a
// source up to a target, which is what keeps the exchanges from going round in circles
// (Cunningham's strongly feasible trees).

part of forest

// The potentials at the two ends of a link add up to its cost.
data Label { depth: Int, potential: i128 }

// Relabeling takes about as long as looking through this many sources' costs.
const sources_per_exchange = 8

pub fn cheapest_tree(costs: [List<Int>], moves: [Move]) -> Forest {
  sources = costs.size
  var tree = Forest(sources, costs[0].size)
  for move in moves { tree.add(move, costs[move.from][move.to]) }
  tree.join(costs)

  var labels = tree.target_labels(), next: Size = 0, unimproved = 0
  while unimproved < sources {
    var best: Move? = none, best_saving: i128 = 0
    for _ in 0..sources_per_exchange {
      (to, saving) = best_target(costs[next], tree.label(next, labels), labels)
      if saving > best_saving {
        (best, best_saving) = (Move { from: next, to, amount: 0 }, saving)
      }

      next = (next + 1) % sources
    }

    unimproved += sources_per_exchange
    move = best else continue
    tree.exchange(move.from, sources + move.to, costs[move.from][move.to], labels)
    labels = tree.target_labels()
    unimproved = 0
  }

  tree
}

// The moves of the links that aren't empty.
pub fn Forest.used_moves(self) -> List<Move> { @moves().filter(move => move.amount > 0) }

pub fn Forest.target_potentials(self) -> List<Int> {
  @target_labels().map(label => Int(label.potential))
}

pub fn Forest.source_potentials(self) -> List<Int> {
  labels = @target_labels()
  List.filled_by(@sources, source => Int(@label(source, labels).potential))
}

// Hangs every other tree from the first target, by an empty link from one of its sources.
fn Forest.join(edit self, costs: [List<Int>]) {
  root = @sources
  @make_root(root)
  for source in 0..@sources {
    var top = source
    while @links[top] is some(link) { top = link.parent }
    if top == root { continue }
    @make_root(source)
    @links[source] = Link { parent: root, amount: 0, cost: costs[source][0] }
  }
}

// A source's label follows from its parent's, so it's only worked out when it's needed.
fn Forest.target_labels(self) -> List<Label> {
  unknown = Label { depth: -1, potential: 0 }
  var labels = List.filled(@links.size - @sources, unknown), waiting = List<(Size, Link)>()
  labels[0].depth = 0
  for start in 0..labels.size {
    var to = start
    while labels[to].depth < 0 {
      link = @link_above(@sources + to)
      waiting.push((to, link))
      to = @link_above(link.parent).parent - @sources
    }

    while waiting.pop() is some((child, link)) {
      labels[child] = @label(link.parent, labels).below(link)
    }
  }

  labels
}

inline fn Forest.label(self, item: Size, target_labels: [Label]) -> Label {
  if @is_target(item) { return target_labels[item - @sources] }
  link = @link_above(item)
  target_labels[link.parent - @sources].below(link)
}

fn Label.below(self, link: Link) -> Label {
  Label { depth: @depth + 1, potential: link.cost - @potential }
}

fn Forest.link_above(self, item: Size) -> Link {
  @links[item] else panic("only the first target is a root")
}

// The target to which a source would save the most for each unit, and that saving.
fn best_target(costs: [Int], source: Label, targets: [Label]) -> (Size, i128) {
  require costs.size == targets.size

  var best: Size = 0, best_saving = i128.min_value()
  for to, cost in costs {
    saving = source.potential + targets[to].potential - cost
    if saving > best_saving { (best, best_saving) = (to, saving) }
  }

  (best, best_saving)
}

// Links a source to a target, sends as much as possible around the cycle that this closes, and cuts
// a link that it empties.
fn Forest.exchange(edit self, source: Size, target: Size, cost: Int, labels: [Label]) {
  var source_side = List<Size>(), target_side = List<Size>(), left = source, right = target
  while left != right {
    if @label(left, labels).depth > @label(right, labels).depth {
      source_side.push(left)
      left = @link_above(left).parent
    } else {
      target_side.push(right)
      right = @link_above(right).parent
    }
  }

  // Of the links that empty first, the earliest in this order has to be the one that's cut.
  shrinking = target_side.reversed().filter(item => @is_target(item))
    + source_side.filter(item => not @is_target(item))
  cut = shrinking.min_by(item => @link_above(item).amount) else panic("a cycle has a way back")
  amount = @link_above(cut).amount
  for item in source_side {
    @add_to_link(item, if @is_target(item) { amount } else { -amount })
  }

  for item in target_side {
    @add_to_link(item, if @is_target(item) { -amount } else { amount })
  }

  @links[cut] = none
  (child, parent) = if @is_target(cut) { (target, source) } else { (source, target) }
  @make_root(child)
  @links[child] = Link { parent, amount, cost }
}

fn Forest.add_to_link(edit self, item: Size, change: Int) {
  link = @link_above(item)
  @links[item] = Link { ..link, amount: link.amount + change }
}
