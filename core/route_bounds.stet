// What the bounds need for routes.

part of bounds

pub spec fn routing_cost(loads: [Int], routes: [Route<Int>]) -> Int {
  range_list(0, routes.size).sum(at => item(loads, at) * routes[at].cost)
}

fn cost_along(loads: [Int], routes: [Route<Int>]) -> i128 {
  require loads.size == routes.size
  claim result == routing_cost(loads, routes)

  var total: i128 = 0
  for at, route in routes { total += i128(loads[at]) * route.cost }
  total
}

// Any charges on the sources and targets give a true bound, and good ones give a close bound. It's
// none if it's too far from 0 to hold.
pub fn route_lower_bound(problem: Problem, sources: [i128], targets: [i128]) -> i128? {
  claim if result is some(bound) { is_lower_bound(bound, problem) }

  // A unit may not be charged more than it would cost to leave it unmatched.
  sending = capped(sources, problem.unmatched?.unsent)
  receiving = capped(targets, problem.unmatched?.unreceived)
  bound = try net_charge(problem.supply, problem.demand, routes_of(problem), sending, receiving)

  prove every plan: Plan {
    if plan.is_plan_for(problem) { bound <= exact_cost(plan, problem) }
  } by {
    charges_fit_unmatched(problem, exact(sending), exact(receiving), plan)
  }

  bound
}

fn capped(charges: [i128], price: Int?) -> List<i128> {
  most = price else return copy charges
  charges.map(charge => min(charge, most))
}

// What some of the items have to send, less what they want and what their routes could carry to the
// others. The flags say which items those are, and any choice gives a true bound.
pub fn least_unsent(
  supply: [Int],
  demand: [Int],
  routes: [Route<Int>],
  source_flags: [Bool],
  target_flags: [Bool],
) -> i128 {
  proved require are_routes(routes, supply.size, demand.size)
  claim always_leaves(result, supply, demand, routes)

  free = routes.map(route => Route { ..route, cost: 0 })
  sources: List<i128> = source_flags.map(is_chosen => if is_chosen { 1 } else { 0 })
  targets: List<i128> = target_flags.map(is_chosen => if is_chosen { -1 } else { 0 })
  units = net_charge(supply, demand, free, sources, targets) else panic("these charges are small")

  prove every plan: Plan {
    if plan.accounts_for(supply, demand) and plan.keeps_to(routes) { units <= plan.unsent.sum() }
  } by {
    // An unsent unit is charged at most 1, and an unreceived one at most 0.
    charges_fit_price(plan.unsent, exact(sources), 1)
    charges_fit_price(plan.unreceived, exact(targets), 0)
  }

  units
}

// Every delivery that keeps to the routes leaves at least this many units behind.
pub spec fn always_leaves<Amount: Plain>(
  units: Int,
  supply: [Int],
  demand: [Int],
  routes: [Route<Amount>],
) -> Bool {
  every plan: Plan {
    if plan.accounts_for(supply, demand) and plan.keeps_to(routes) { units <= plan.unsent.sum() }
  }
}

// Charges each unit that an item sends or receives. Where a route costs less than its two charges,
// the difference is refunded on all that it could carry. No plan's moves then cost less than their
// units were charged.
//
// A charge can be as much as a whole path of routes costs, so a term may not fit in an i128 though
// the total does. If that doesn't fit either, this returns none.
fn net_charge(
  supply: [Int],
  demand: [Int],
  routes: [Route<Int>],
  sources: [i128],
  targets: [i128],
) -> i128? {
  require sources.size == supply.size, targets.size == demand.size
  proved require are_routes(routes, supply.size, demand.size)
  claim if result is some(total) {
    every plan: Plan {
      if plan.accounts_for(supply, demand) and plan.keeps_to(routes) {
        total
          <= routing_cost(plan.loads, routes)
            + dot(plan.unsent, exact(sources))
            + dot(plan.unreceived, exact(targets))
      }
    }
  } by {
    no_routing_is_cheaper(supply, demand, routes, exact(sources), exact(targets), plan)
  }

  var refunds = big.Integer.from_int(0)
  for at, route in routes {
    invariant refunds.value()
      == routes[..at].sum(done => refund(done, supply, demand, exact(sources), exact(targets)))

    excess = sources[route.from] + targets[route.to] - route.cost
    if excess > 0 {
      refunds = refunds.add(big.Integer.from_i128(excess).mul_int(capacity(route, supply, demand)))
    }
  }

  wide_charge(supply, sources).add(wide_charge(demand, targets)).sub(refunds).to_i128()
}

fn wide_charge(masses: [Int], charges: [i128]) -> big.Integer {
  require masses.size == charges.size
  claim result.value() == dot(masses, exact(charges))

  var total = big.Integer.from_int(0)
  for at, mass in masses {
    invariant total.value()
      == range_list(0, at).sum(done => item(masses, done) * item(exact(charges), done))

    total = total.add(big.Integer.from_i128(charges[at]).mul_int(mass))
  }

  total
}
