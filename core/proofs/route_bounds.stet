// Why charges bound the cost of every plan that keeps to the routes and their limits.

part of bounds

spec fn exact(charges: [i128]) -> [Int] { charges.map(charge => charge + 0) }

spec fn most_load(route: Route<Int>, supply: [Int], demand: [Int]) -> Int {
  most = min(item(supply, route.from), item(demand, route.to))
  min(most, route.limit else most)
}

spec fn charge_on(from: Int, to: Int, sources: [Int], targets: [Int]) -> Int {
  item(sources, from) + item(targets, to)
}

spec fn refund(
  route: Route<Int>,
  supply: [Int],
  demand: [Int],
  sources: [Int],
  targets: [Int],
) -> Int {
  max(charge_on(route.from, route.to, sources, targets) - route.cost, 0)
    * most_load(route, supply, demand)
}

spec fn charged(loads: [Int], routes: [Route<Int>], sources: [Int], targets: [Int]) -> Int {
  range_list(0, routes.size).sum(at => {
    item(loads, at) * charge_on(routes[at].from, routes[at].to, sources, targets)
  })
}

proof fn no_routing_is_cheaper(
  supply: [Int],
  demand: [Int],
  routes: [Route<Int>],
  sources: [Int],
  targets: [Int],
  plan: Plan,
) {
  require are_routes(routes, supply.size, demand.size)
  require plan.accounts_for(supply, demand), plan.keeps_to(routes)
  claim dot(supply, sources)
      + dot(demand, targets)
      - routes.sum(route => refund(route, supply, demand, sources, targets))
    <= routing_cost(plan.loads, routes) + dot(plan.unsent, sources) + dot(plan.unreceived, targets)

  charged_at_sources(plan.moves, sources, supply, plan.unsent)
  charged_at_targets(plan.moves, targets, demand, plan.unreceived)
  charged_by_route(plan, routes, sources, targets, demand.size, supply.size, 0)
  prove moves_charged(plan.moves, sources, targets, supply.size, 0)
    == plan.moves.sum(move => move.amount * item(sources, move.from))
      + plan.moves.sum(move => move.amount * item(targets, move.to))
  prove loads_charged(plan.loads, routes, sources, targets, supply.size, 0)
    == charged(plan.loads, routes, sources, targets)
  prove every at, route in routes { plan.loads[at] <= most_load(route, supply, demand) } by {
    load_fits_masses(supply, demand, routes, plan, at)
  }

  refunds_cover_routes(supply, demand, routes, sources, targets, plan.loads)
}

proof fn load_fits_masses(supply: [Int], demand: [Int], routes: [Route<Int>], plan: Plan, at: Int) {
  require are_routes(routes, supply.size, demand.size), 0 <= at < routes.size
  require plan.accounts_for(supply, demand), plan.keeps_to(routes)
  claim plan.loads[at] <= most_load(routes[at], supply, demand)

  route = routes[at]
  prove plan.loads[at] <= carried(plan.loads, routes, route.from, route.to)

  // What a pair moves is part of what its source sends, and of what its target receives.
  prove moved(plan.moves, route.from, route.to) <= sent(plan.moves, route.from)
  prove moved(plan.moves, route.from, route.to) <= received(plan.moves, route.to)
}

proof fn refunds_cover_routes(
  supply: [Int],
  demand: [Int],
  routes: [Route<Int>],
  sources: [Int],
  targets: [Int],
  loads: [Int],
) {
  require every at, route in routes { 0 <= item(loads, at) <= most_load(route, supply, demand) }
  claim charged(loads, routes, sources, targets)
    <= routing_cost(loads, routes)
      + routes.sum(route => refund(route, supply, demand, sources, targets))

  if routes.last() is some(route) {
    last = routes.size - 1
    refunds_cover_routes(supply, demand, routes[..last], sources, targets, loads)
    charge = charge_on(route.from, route.to, sources, targets)
    prove item(loads, last) * charge
      <= item(loads, last) * route.cost + refund(route, supply, demand, sources, targets)
  }
}

// The charges on the moves whose pairs come before this one.
spec fn moves_charged(moves: [Move], sources: [Int], targets: [Int], from: Int, to: Int) -> Int {
  moves.sum(move => if move.from < from or move.from == from and move.to < to {
    move.amount * charge_on(move.from, move.to, sources, targets)
  } else {
    0
  })
}

// The same for the routes.
spec fn loads_charged(
  loads: [Int],
  routes: [Route<Int>],
  sources: [Int],
  targets: [Int],
  from: Int,
  to: Int,
) -> Int {
  range_list(0, routes.size)
    .sum(at => if routes[at].from < from or routes[at].from == from and routes[at].to < to {
      item(loads, at) * charge_on(routes[at].from, routes[at].to, sources, targets)
    } else {
      0
    })
}

// A pair's routes carry what it moves, so the two kinds of charge agree, one pair after another.
proof fn charged_by_route(
  plan: Plan,
  routes: [Route<Int>],
  sources: [Int],
  targets: [Int],
  target_count: Int,
  from: Int,
  to: Int,
) {
  require plan.keeps_to(routes), from >= 0, 0 <= to <= target_count
  require every move in plan.moves { move.to < target_count }
  require every route in routes { route.from >= 0 and 0 <= route.to < target_count }
  decreases (from, to)
  claim moves_charged(plan.moves, sources, targets, from, to)
    == loads_charged(plan.loads, routes, sources, targets, from, to)

  if to > 0 {
    charged_by_route(plan, routes, sources, targets, target_count, from, to - 1)
    one_more_pair_moved(plan.moves, sources, targets, from, to - 1)
    one_more_pair_carried(plan.loads, routes, sources, targets, from, to - 1)
  } else if from > 0 {
    charged_by_route(plan, routes, sources, targets, target_count, from - 1, target_count)
  }
}

proof fn one_more_pair_moved(moves: [Move], sources: [Int], targets: [Int], from: Int, to: Int) {
  claim moves_charged(moves, sources, targets, from, to + 1)
    == moves_charged(moves, sources, targets, from, to)
      + moved(moves, from, to) * charge_on(from, to, sources, targets)
}

proof fn one_more_pair_carried(
  loads: [Int],
  routes: [Route<Int>],
  sources: [Int],
  targets: [Int],
  from: Int,
  to: Int,
) {
  claim loads_charged(loads, routes, sources, targets, from, to + 1)
    == loads_charged(loads, routes, sources, targets, from, to)
      + carried(loads, routes, from, to) * charge_on(from, to, sources, targets)

  charge = charge_on(from, to, sources, targets)
  sum_scaled(
    range_list(0, routes.size),
    charge,
    at => if routes[at].from == from and routes[at].to == to { loads.get(at) else 0 } else { 0 },
    at => if routes[at].from == from and routes[at].to == to {
      item(loads, at) * charge
    } else {
      0
    },
  )
}
