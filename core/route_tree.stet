// A plan along routes, as the network simplex method keeps it. Its links join all the items into
// one tree under the spare item, and any other edge is either empty or full.
//
// Every link has room to send more toward the spare item, which is what keeps the exchanges from
// going round in circles (Cunningham's strongly feasible trees).

import ./links { Links }
import ./network { Network }
import ./shortlist { Shortlist }
import ./tour { Tour }

// Unmatched mass that has no price gets this one, which is more than any path of routes costs.
const prohibitive_price: i128 = i128(1) << 100

pub type Tree {
  pub readonly shortlist: Shortlist,
  // Each link's edge. The first links have none, and hold the mass that's still unmatched.
  link_edges: List<Size?>,
  links: Links,
  tour: Tour,
}

// An item at the link or edge that ran out of room, and how many links the cycle had.
pub data Exchange { item: Size, length: Int }

// Starts with all the mass unmatched.
pub fn Tree.new(network: Network) -> Tree {
  spare = network.surpluses.size
  var potentials = network.surpluses.map(surplus => -surplus.sign() * prohibitive_price) + [0]
  for at in network.edges_at[spare] {
    edge = network.edges[at]
    potentials[edge.other_end(spare)] = if edge.to == spare { -edge.cost } else { edge.cost }
  }

  Tree {
    shortlist: Shortlist(network),
    links: Links(network.surpluses),
    link_edges: List.filled(spare, none),
    tour: Tour(potentials),
  }
}

// What each unit saves by going along a slot's edge and back through the tree.
pub inline fn Tree.saving(self, slot: Size) -> i128 {
  edge = @shortlist.edges[slot]
  @tour.potential(edge.to) - @tour.potential(edge.from) - edge.cost
}

// Sends as much as possible around the cycle that a slot's edge closes, and puts the edge in place
// of a link that has no room left.
pub fn Tree.exchange(edit self, network: Network, slot: Size) -> Exchange {
  (at, edge) = (@shortlist.positions[slot], @shortlist.edges[slot])
  limit = network.limits[at]
  (from_side, to_side) = @links.sides(edge.from, edge.to)
  length = @links.length(from_side) + @links.length(to_side)
  up = @links.room(to_side).up
  amount = min(limit, min(@links.room(from_side).down, up))
  @links.send_up(from_side, -amount)
  @links.send_up(to_side, amount)

  // Of those that have run out, it has to be the last on the way round from the cycle's top.
  if amount < up and amount == limit {
    @shortlist.turn(network, at)
    return Exchange { item: edge.from, length }
  }

  (link, parent) = if amount == up {
    (@links.highest_blocked_up(to_side), edge.from)
  } else {
    (@links.lowest_blocked_down(from_side), edge.to)
  }

  is_full = @links.load(link) > 0
  @links.rehang(link, parent, parent == edge.to, amount, limit)
  @tour.move_link(link, edge.from, edge.to, @saving(slot))
  left = replace(edit @link_edges[link], at) else return Exchange { item: link, length }
  if is_full { @shortlist.turn(network, left) }
  Exchange { item: min(network.edges[left].from, network.edges[left].to), length }
}

// What each of the network's edges carries.
pub fn Tree.loads(edit self, network: Network) -> List<Int> {
  var loads = network.edges.map(_ => 0)
  for link in 0..@link_edges.size {
    if @link_edges[link] is some(at) { loads[at] = @links.load(link) }
  }

  for at, limit in network.limits {
    if @shortlist.is_turned(at) { loads[at] = limit - loads[at] }
  }

  loads
}

// What a unit costs to bring to an item from the spare one, through the tree.
pub fn Tree.potential(self, item: Size) -> i128 {
  spare = @link_edges.size
  @tour.potential(item) - @tour.potential(spare)
}
