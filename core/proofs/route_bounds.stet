// Why charges bound the cost of every plan that keeps to the routes and their limits.

part of bounds

spec fn exact(charges: [i128]) -> [Int] { charges.map(charge => charge + 0) }

spec fn most_load(route: Route<Int>, supply: [Int], demand: [Int]) -> Int {
  most = min(item(supply, route.from), item(demand, route.to))
  min(most, route.limit else most)
}

spec fn charge_on(from: Int, to: Int, sources: [Int], targets: [Int]) -> Int {
  item(sources, from) + item(targets, to)
}

spec fn refund(
  route: Route<Int>,
  supply: [Int],
  demand: [Int],
  sources: [Int],
  targets: [Int],
) -> Int {
  max(charge_on(route.from, route.to, sources, targets) - route.cost, 0)
    * most_load(route, supply, demand)
}

spec fn charged(loads: [Int], routes: [Route<Int>], sources: [Int], targets: [Int]) -> Int {
  range_list(0, routes.size).sum(at => {
    item(loads, at) * charge_on(routes[at].from, routes[at].to, sources, targets)
  })
}

proof fn no_routing_is_cheaper(
  supply: [Int],
  demand: [Int],
  routes: [Route<Int>],
  sources: [Int],
  targets: [Int],
  plan: Plan,
) {
  require are_routes(routes, supply.size, demand.size)
  require plan.accounts_for(supply, demand), plan.keeps_to(routes)
  claim dot(supply, sources)
      + dot(demand, targets)
      - routes.sum(route => refund(route, supply, demand, sources, targets))
    <= routing_cost(plan.loads, routes) + dot(plan.unsent, sources) + dot(plan.unreceived, targets)

  charged_at_sources(plan.moves, sources, supply, plan.unsent)
  charged_at_targets(plan.moves, targets, demand, plan.unreceived)
  charged_by_route(plan, routes, sources, targets)
}

// A pair's routes carry what it moves, so the charges can be added up route by route.
proof fn charged_by_route(plan: Plan, routes: [Route<Int>], sources: [Int], targets: [Int]) {
  require plan.keeps_to(routes)
  claim plan.moves.sum(move => move.amount * item(sources, move.from))
      + plan.moves.sum(move => move.amount * item(targets, move.to))
    == charged(plan.loads, routes, sources, targets)
}
