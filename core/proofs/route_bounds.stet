// Why charges bound the cost of every plan that keeps to the routes and their limits.

part of bounds

spec fn exact(charges: [i128]) -> [Int] { charges.map(charge => charge + 0) }

spec fn most_load(route: Route<Int>, supply: [Int], demand: [Int]) -> Int {
  most = min(item(supply, route.from), item(demand, route.to))
  min(most, route.limit else most)
}

spec fn charge_on(from: Int, to: Int, sources: [Int], targets: [Int]) -> Int {
  item(sources, from) + item(targets, to)
}

spec fn refund(
  route: Route<Int>,
  supply: [Int],
  demand: [Int],
  sources: [Int],
  targets: [Int],
) -> Int {
  max(charge_on(route.from, route.to, sources, targets) - route.cost, 0)
    * most_load(route, supply, demand)
}

spec fn charged(moves: [Move], route: Route<Int>, sources: [Int], targets: [Int]) -> Int {
  load(moves, route.from, route.to) * charge_on(route.from, route.to, sources, targets)
}

proof fn no_routing_is_cheaper(
  supply: [Int],
  demand: [Int],
  routes: [Route<Int>],
  sources: [Int],
  targets: [Int],
  plan: Plan,
) {
  require are_routes(routes, supply.size, demand.size)
  require plan.accounts_for(supply, demand), keeps_to(plan.moves, routes)
  claim dot(supply, sources)
      + dot(demand, targets)
      - routes.sum(route => refund(route, supply, demand, sources, targets))
    <= routing_cost(plan.moves, routes) + dot(plan.unsent, sources) + dot(plan.unreceived, targets)

  charged_at_sources(plan.moves, sources, supply, plan.unsent)
  charged_at_targets(plan.moves, targets, demand, plan.unreceived)
  charged_by_route(plan.moves, routes, sources, targets, supply.size, demand.size)
  prove every route in routes {
    charged(plan.moves, route, sources, targets)
      <= load(plan.moves, route.from, route.to) * route.cost
        + refund(route, supply, demand, sources, targets)
  } by {
    refund_covers_route(supply, demand, route, sources, targets, plan)
  }
}

proof fn refund_covers_route(
  supply: [Int],
  demand: [Int],
  route: Route<Int>,
  sources: [Int],
  targets: [Int],
  plan: Plan,
) {
  require plan.accounts_for(supply, demand)
  require 0 <= route.from < supply.size, 0 <= route.to < demand.size
  require if route.limit is some(limit) { load(plan.moves, route.from, route.to) <= limit }
  claim charged(plan.moves, route, sources, targets)
    <= load(plan.moves, route.from, route.to) * route.cost
      + refund(route, supply, demand, sources, targets)
}

// Each move is along just one route, so the charges can be added up route by route.
proof fn charged_by_route(
  moves: [Move],
  routes: [Route<Int>],
  sources: [Int],
  targets: [Int],
  source_count: Int,
  target_count: Int,
) {
  require are_routes(routes, source_count, target_count), are_along(moves, routes)
  claim moves.sum(move => move.amount * item(sources, move.from))
      + moves.sum(move => move.amount * item(targets, move.to))
    == routes.sum(route => charged(moves, route, sources, targets))

  if moves.last() is some(move) {
    earlier = moves[..moves.size - 1]
    charged_by_route(earlier, routes, sources, targets, source_count, target_count)
    if routes.find_where(route => route.from == move.from and route.to == move.to) is some(at) {
      sum_differs_at(
        routes,
        at,
        route => charged(moves, route, sources, targets),
        route => charged(earlier, route, sources, targets),
      )
    }
  }
}
