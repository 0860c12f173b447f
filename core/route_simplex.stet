// Finds the cheapest plan along routes by the network simplex method, which keeps exchanging one of
// the tree's links for an edge that saves something.
//
// Sinkhorn's iteration isn't used, since it spreads a change only one route further on each sweep,
// and a path can have thousands. The constants here were found by timing.

import ./network { Network }
import ./route_tree { Tree }

// The shortlist is split into stretches, and a few edges of each are read before each exchange.
const stretch_count = 16
const edges_per_look = 12

// After a cycle this long, or where savings are scarce, the next saving is likely to be close by.
const long_cycle = 2000
const nearby_edges = 400

// `best` is remembered, since it often still saves something after another edge's exchange.
data Stretch { start: Size, end: Size, next: Size, best: Size }

data Offer { slot: Size, saving: i128 }

// A load for each route, and the charges on the sources and targets that bound the cheapest cost.
// If the sweeps ran out, mass may be left unmatched even though it has no price.
pub data Proposal { loads: List<Int>, sources: List<i128>, targets: List<i128>, sweeps: Int }

// A sweep reads as many edges as the network has.
pub fn propose(network: Network, max_sweeps: Size) -> Proposal {
  var tree = Tree(network)
  sweeps = improve(edit tree, network, max_sweeps)
  potentials = List.filled_by(network.surpluses.size, item => tree.potential(item))
  Proposal {
    loads: network.original_loads(tree.loads(network)),
    sources: potentials[..network.sources].map(potential => -potential),
    targets: potentials[network.sources..],
    sweeps,
  }
}

fn improve(edit tree: Tree, network: Network, max_sweeps: Size) -> Int {
  slots = tree.shortlist.edges.size
  if slots == 0 { return 0 }

  count = min(slots, stretch_count)
  var stretches = List.filled_by(count, at => {
    start = at * slots / count
    Stretch { start, end: (at + 1) * slots / count, next: start, best: start }
  })

  looks_per_lap = slots.ceil_div(count * edges_per_look)
  looks_per_sweep = network.edges.size.ceil_div(count * edges_per_look)
  var nearby = Nearby { is_listed: network.edges_at.map(_ => false) }
  var looks = 0
  var idle_looks = 0
  var cycle_length = 0
  while idle_looks < looks_per_lap and looks / looks_per_sweep < max_sweeps {
    looks += 1
    var best = Offer { slot: 0, saving: 0 }
    for edit stretch in stretches { best.keep_better(stretch.look(tree)) }
    if idle_looks == 0 and (best.saving == 0 or cycle_length > long_cycle) {
      nearby.look(tree, edit best)
    }

    if best.saving == 0 {
      idle_looks += 1
      continue
    }

    edge = tree.shortlist.edges[best.slot]
    exchange = tree.exchange(network, best.slot)
    nearby.start_from([exchange.item, edge.from, edge.to])
    (idle_looks, cycle_length) = (0, exchange.length)
  }

  looks.ceil_div(looks_per_sweep)
}

fn Offer.keep_better(edit self, other: Offer) {
  if other.saving > @saving { self = other }
}

fn Stretch.look(edit self, tree: Tree) -> Offer {
  var best = Offer { slot: @best, saving: max(tree.saving(@best), 0) }
  stop = min(@next + edges_per_look, @end)
  for slot in @next..stop { best.keep_better(Offer { slot, saving: tree.saving(slot) }) }
  @next = if stop == @end { @start } else { stop }
  @best = best.slot
  best
}

// A breadth-first search from where the tree last changed.
type Nearby { items: List<Size> = [], is_listed: List<Bool> }

fn Nearby.start_from(edit self, items: [Size]) {
  while @items.pop() is some(item) { @is_listed[item] = false }
  for item in items { @add(item) }
}

fn Nearby.add(edit self, item: Size) {
  if not replace(edit @is_listed[item], true) { @items.push(item) }
}

fn Nearby.look(edit self, tree: Tree, edit best: Offer) {
  var done = 0, edges_read = 0
  while done < @items.size and edges_read < nearby_edges {
    item = @items[done]
    done += 1
    slots = tree.shortlist.slots_at[item]
    if slots.size > nearby_edges { continue }
    edges_read += slots.size
    for slot in slots {
      best.keep_better(Offer { slot, saving: tree.saving(slot) })
      @add(tree.shortlist.edges[slot].other_end(item))
    }
  }
}
