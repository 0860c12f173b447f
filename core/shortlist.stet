// The edges that the simplex method has to look at, each in a slot of its own.
//
// A pair's routes fill in order of cost. So however many it has, only two can be worth an exchange:
// its dearest full one, and the next. Reading the others too would take nearly all of the time.

import ./network { Edge, Network }

// A pair has `count` of the network's edges from `first` on, and one or two slots from `slot` on.
data Pair { first: Size, count: Size, slot: Size, full: Size = 0 }

pub type Shortlist {
  // Each slot's edge. A full one is turned round, since it can only give mass back.
  pub readonly edges: List<Edge> = [],
  // Where each slot's edge is in the network.
  pub readonly positions: List<Size> = [],
  pub readonly slots_at: List<List<u32>>,
  pairs: List<Pair> = [],
  pair_of: List<u32> = [],
}

// Starts with every edge empty.
pub fn Shortlist.new(network: Network) -> Shortlist {
  var list = Shortlist { slots_at: List.filled(network.edges_at.size, List<u32>()) }
  for edges in network.edges.chunks_by(edge => (edge.from, edge.to)) {
    first = list.pair_of.size
    list.pair_of.grow_by(edges.size, u32(list.pairs.size))
    list.pairs.push(Pair { first, count: edges.size, slot: list.edges.size })
    for _ in 0..min(edges.size, 2) {
      for item in [edges[0].from, edges[0].to] { list.slots_at[item].push(u32(list.edges.size)) }
      list.edges.push(edges[0])
      list.positions.push(first)
    }
  }

  list
}

pub fn Shortlist.is_turned(self, at: Size) -> Bool {
  pair = @pairs[@pair_of[at]]
  at < pair.first + pair.full
}

// Turns round a listed edge that has filled or emptied, and lists the two that matter now.
pub fn Shortlist.turn(edit self, network: Network, at: Size) {
  change = if @is_turned(at) { -1 } else { 1 }
  @pairs[@pair_of[at]].full += change
  pair = @pairs[@pair_of[at]]
  for side in 0..min(pair.count, 2) {
    // If none is full, or all are, both slots have the same edge.
    listed = pair.first + (pair.full - 1 + side).clamp(0, pair.count - 1)
    edge = network.edges[listed]
    @positions[pair.slot + side] = listed
    @edges[pair.slot + side] = if @is_turned(listed) {
      Edge { from: edge.to, to: edge.from, cost: -edge.cost }
    } else {
      edge
    }
  }
}
