// Slow, plain answers for problems with routes, which use none of the package's code.

import random { Rng }
import sinkhorn { Move, Plan, Prices, Route, Shortfall }

pub data Input {
  supply: List<Int>,
  demand: List<Int>,
  routes: List<Route<Int>>,
  prices: Prices<Int>? = none,
}

data Delivery { unsent: List<Int>, unreceived: List<Int>, cost: i128 = 0 }

// Tries every load on every route, so it's only for the smallest problems.
fn every_delivery(input: Input) -> List<Delivery> {
  var all: List<Delivery> = [Delivery { unsent: input.supply, unreceived: input.demand }]
  for route in input.routes {
    for delivery in copy all {
      for amount in 1..=min(delivery.unsent[route.from], delivery.unreceived[route.to]) {
        if route.limit is some(limit) and amount > limit { break }
        all.push(delivery.with_load(route, amount))
      }
    }
  }

  all
}

fn Delivery.with_load(take self, route: Route<Int>, amount: Int) -> Delivery {
  @unsent[route.from] -= amount
  @unreceived[route.to] -= amount
  @cost += i128(amount) * route.cost
  self
}

// What it costs in all, or none if it leaves mass that has no price.
fn Delivery.total(self, unmatched: Prices<Int>?) -> i128? {
  if unmatched is some(prices) {
    return @cost + i128(prices.unsent) * @unsent.sum() + i128(prices.unreceived) * @unreceived.sum()
  }

  if @unsent.sum() == 0 and @unreceived.sum() == 0 { @cost } else { none }
}

// Returns none if there is no plan.
pub fn Input.cheapest(self) -> i128? {
  every_delivery(self).filter_map(delivery => delivery.total(@prices)).min()
}

pub fn Input.shortfall(self) -> Shortfall {
  all = every_delivery(self)
  units = all.map(delivery => delivery.unsent.sum()).min() else panic("moving nothing is allowed")
  fullest = all.filter(delivery => delivery.unsent.sum() == units)
  Shortfall {
    units,
    sources: positions(@supply).filter(at => fullest.any(delivery => delivery.unsent[at] > 0)),
    targets: positions(@demand).filter(at => fullest.any(delivery => delivery.unreceived[at] > 0)),
  }
}

fn positions(masses: [Int]) -> List<Int> { List.filled_by(masses.size, at => at) }

// What the plan costs, or none if it breaks a rule or its moves aren't its loads in order of pair.
pub fn Input.audit(self, plan: Plan) -> i128? {
  if plan.loads.size != @routes.size { return none }
  var delivery = Delivery { unsent: @supply, unreceived: @demand }, moved = Map<(Int, Int), Int>()
  for at, route in @routes {
    load = plan.loads[at]
    if load < 0 or load > (route.limit else load) { return none }
    if load == 0 { continue }
    if @has_better_route(at, plan) { return none }
    moved.get_or_insert((route.from, route.to), 0) += load
    delivery = delivery.with_load(route, load)
  }

  moves = moved.map(((from, to), amount) => Move { from, to, amount })
  if plan.moves != moves.sorted_by(move => (move.from, move.to)) { return none }
  if delivery.unsent != plan.unsent or delivery.unreceived != plan.unreceived { return none }
  if (plan.unsent + plan.unreceived).any(amount => amount < 0) { return none }
  delivery.total(@prices)
}

// Whether a route for the same pair has room, and is cheaper, or as cheap and listed earlier.
fn Input.has_better_route(self, at: Size, plan: Plan) -> Bool {
  taken = @routes[at]
  for other, route in @routes {
    if route.from != taken.from or route.to != taken.to { continue }
    is_better = route.cost < taken.cost or route.cost == taken.cost and other < at
    if is_better and route.limit != plan.loads[other] { return true }
  }

  false
}

// A few units and routes, with costs as far from 0 as `reach`. Unless it's priced, its totals are
// equal, and it may be impossible.
pub fn draw_small(edit rng: Rng, reach: Int, is_priced: Bool) -> Input {
  var input = Input {
    supply: List.filled(1 + rng.below(4), 0),
    demand: List.filled(1 + rng.below(4), 0),
    routes: [],
  }

  units = rng.below(7)
  for _ in 0..units { input.supply[rng.below(input.supply.size)] += 1 }
  wanted = if is_priced { rng.below(7) } else { units }
  for _ in 0..wanted { input.demand[rng.below(input.demand.size)] += 1 }

  for from in 0..input.supply.size {
    for to in 0..input.demand.size {
      if rng.below(5) == 0 { continue }
      limit: Int? = if rng.below(3) == 0 { rng.below(3) } else { none }
      input.routes.push(Route { from, to, cost: draw_cost(edit rng, reach), limit })
    }
  }

  rng.shuffle(edit input.routes)
  if is_priced {
    input.prices = Prices {
      unsent: draw_cost(edit rng, reach),
      unreceived: draw_cost(edit rng, reach),
    }
  }

  input
}

// Lists a few of a small problem's pairs again, often at the same cost.
pub fn repeat_pairs(edit rng: Rng, edit routes: List<Route<Int>>, reach: Int) {
  if routes.is_empty() { return }
  for _ in 0..1 + rng.below(4) {
    edit first = routes[rng.below(routes.size)]
    if rng.below(2) == 0 { first.limit = 1 }
    cost = if rng.below(3) == 0 { first.cost } else { draw_cost(edit rng, reach) }
    limit: Int? = if rng.below(2) == 0 { rng.below(3) } else { none }
    routes.push(Route { ..first, cost, limit })
  }

  rng.shuffle(edit routes)
}

fn draw_cost(edit rng: Rng, reach: Int) -> Int { rng.below(2 * reach + 1) - reach }
