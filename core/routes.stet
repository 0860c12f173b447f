// Routes, which say what pairs can be used and how much each can carry.

import ./problem { Refusal }

// A way from a source to a target, which are positions in the supply and the demand. It carries at
// most `limit` units, and `cost` is for each of them. A pair may have several.
pub data Route<Amount> { from: Int, to: Int, cost: Amount, limit: Int? = none }

// The most that a route could carry, given its limit and the masses at its ends.
pub fn capacity(route: Route<Int>, supply: [Int], demand: [Int]) -> Int {
  most = min(supply[route.from], demand[route.to])
  min(most, route.limit else most)
}

// The routes' positions, in order of source and then target. A pair's cheapest route comes first,
// and of two that cost the same, the one that's listed earlier.
pub fn loading_order<Amount: Plain + Ordered>(routes: [Route<Amount>]) -> List<Size> {
  claim is_loading_order(result, routes)

  var order = List.filled_by(routes.size, at => Size(at))
  order.sort_by(at => (routes[at].from, routes[at].to, routes[at].cost))
  order
}

pub fn check_routes(routes: [Route<Int>], sources: Size, targets: Size) fails Refusal {
  claim succeeds == are_routes(routes, sources, targets)
  claim if fails :bad_route(at) {
    is_first_bad_route(routes, at, sources, targets)
  } else {
    succeeds
  }

  for at, route in routes {
    is_between_items = 0 <= route.from < sources and 0 <= route.to < targets
    is_negative = route.limit is some(limit) and limit < 0
    if not is_between_items or is_negative { fail :bad_route(at) }
  }
}

pub spec fn are_routes<Amount: Plain>(routes: [Route<Amount>], sources: Int, targets: Int) -> Bool {
  every at in 0..routes.size { is_good_route(routes, at, sources, targets) }
}

pub spec fn is_first_bad_route<Amount: Plain>(
  routes: [Route<Amount>],
  at: Int,
  sources: Int,
  targets: Int,
) -> Bool {
  0 <= at < routes.size
    and not is_good_route(routes, at, sources, targets)
    and every earlier in 0..at { is_good_route(routes, earlier, sources, targets) }
}

spec fn is_good_route<Amount: Plain>(
  routes: [Route<Amount>],
  at: Int,
  sources: Int,
  targets: Int,
) -> Bool {
  route = routes.get(at) else return false
  0 <= route.from < sources and 0 <= route.to < targets and (route.limit else 0) >= 0
}

// Both routes serve one pair, and the first is cheaper, or as cheap and listed earlier.
pub spec fn is_preferred<Amount: Plain + Ordered>(
  routes: [Route<Amount>],
  first: Int,
  second: Int,
) -> Bool {
  a = routes.get(first) else return false
  b = routes.get(second) else return false
  a.from == b.from and a.to == b.to and (a.cost < b.cost or a.cost == b.cost and first < second)
}

// Each position comes once, and never before one that's preferred to it.
pub spec fn is_loading_order<Amount: Plain + Ordered>(
  order: [Size],
  routes: [Route<Amount>],
) -> Bool {
  (every at in order { at < routes.size })
    and (every at in 0..routes.size {
      any listed in order { listed == at }
    })
    and every j, later in order {
      every i in 0..j {
        order[i] != later and not is_preferred(routes, later, order[i])
      }
    }
}

// The two lists differ only in their costs.
pub spec fn are_alike<Amount: Plain>(whole: [Route<Int>], others: [Route<Amount>]) -> Bool {
  whole.size == others.size and every at, route in others {
    whole[at].from == route.from and whole[at].to == route.to and whole[at].limit == route.limit
  }
}
