// Routes restated for the searches. Those that can't carry anything are left out, and the rest are
// sorted, so that the order of the user's list makes no difference.
//
// The items are numbered with the sources first, and then the targets. Last comes a spare item,
// which takes what isn't sent and makes up what isn't received.

import ./problem { Prices }
import ./routes { Route, capacity }

pub const no_limit = Int.max_value()

pub data Edge { from: u32, to: u32, cost: Int }

pub fn Edge.other_end(self, item: Size) -> Size {
  if @from == item { @to } else { @from }
}

pub type Network {
  pub readonly sources: Size,
  // What each item has to send, apart from the spare one. A target's is negative.
  pub readonly surpluses: List<Int>,
  // The routes' edges come first, and then any for the prices.
  pub readonly edges: List<Edge> = [],
  pub readonly limits: List<Int> = [],
  pub readonly edges_at: List<List<u32>>,
  // Where each route's edge is in the user's list.
  positions: List<Size>,
  route_count: Size,
}

pub fn Network.new(
  supply: [Int],
  demand: [Int],
  routes: [Route<Int>],
  unmatched: Prices<Int>? = none,
) -> Network {
  var positions = List<Size>()
  for at, route in routes {
    if capacity(route, supply, demand) > 0 { positions.push(at) }
  }

  positions.sort_by(at => {
    route = routes[at]
    (route.from, route.to, route.cost, route.limit else no_limit)
  })

  spare = supply.size + demand.size
  var network = Network {
    sources: supply.size,
    surpluses: supply + demand.map(mass => -mass),
    edges_at: List.filled(spare + 1, List<u32>()),
    positions,
    route_count: routes.size,
  }

  for at in positions {
    route = routes[at]
    network.add(route.from, supply.size + route.to, route.cost, route.limit else no_limit)
  }

  prices = unmatched else return network
  for item, surplus in copy network.surpluses {
    if surplus > 0 { network.add(item, spare, prices.unsent, no_limit) }
    if surplus < 0 { network.add(spare, item, prices.unreceived, no_limit) }
  }

  network
}

fn Network.add(edit self, from: Int, to: Int, cost: Int, limit: Int) {
  for item in [from, to] { @edges_at[item].push(u32(@edges.size)) }
  @edges.push(Edge { from: u32(from), to: u32(to), cost })
  @limits.push(limit)
}

// What each of the user's routes carries, given what each edge does.
pub fn Network.original_loads(self, loads: [Int]) -> List<Int> {
  var original = List.filled(@route_count, 0)
  for edge, at in @positions { original[at] = loads[edge] }
  original
}

// The reverse, for the routes' edges.
pub fn Network.restated_loads(self, loads: [Int]) -> List<Int> { @positions.map(at => loads[at]) }
