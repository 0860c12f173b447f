// Solves problems with many routes, checks the answers, and prints how long they took.

import random { Rng }
import sinkhorn { Plan, Prices, Problem, Route, Solution }
import sinkhorn/real
import ./checks { Stopwatch, Wrong, check, check_time }

const size = 20_000

// The aim is ten seconds, and this leaves a busy machine room.
const time_limit = 30s

data Input { supply: List<Int>, demand: List<Int>, routes: List<Route<Int>> }

fn Input.allows(self, plan: Plan) -> Bool {
  var sent = copy plan.unsent, received = copy plan.unreceived, carried = Map<(Int, Int), Int>()
  for at, route in @routes {
    load = plan.loads[at]
    if load < 0 or load > (route.limit else load) { return false }
    if load > 0 { carried.get_or_insert((route.from, route.to), 0) += load }
    sent[route.from] += load
    received[route.to] += load
  }

  moved = Map.of(plan.moves, move => ((Int(move.from), Int(move.to)), move.amount))
  sent == @supply and received == @demand and moved == carried
}

fn check_solution(name: Str, input: Input, prices: Prices<Int>? = none) -> ignorable Solution {
  stopwatch = Stopwatch(name)
  solution = sinkhorn.solve(Problem.with_routes(input.supply, input.demand, input.routes, prices))
  check_time(name, stopwatch.report(solution.sweeps), time_limit)
  check(solution.is_tolerance_met and input.allows(solution.plan), name)
  solution
}

fn check_float_solution(name: Str, input: Input, cost: fn(Int) -> F64) {
  routes =
    input.routes.map(it => Route { from: it.from, to: it.to, cost: cost(it.cost), limit: it.limit })
  stopwatch = Stopwatch(name)
  solution = real.solve(real.Problem.with_routes(input.supply, input.demand, routes))
  check_time(name, stopwatch.report(solution.sweeps), time_limit)
  check(solution.is_tolerance_met and input.allows(solution.plan), name)
}

// Returns how many units are left behind.
fn check_refusal(name: Str, input: Input) -> Int {
  stopwatch = Stopwatch(name)
  _ = Problem.with_routes(input.supply, input.demand, input.routes) catch :impossible(shortfall) {
    check_time(name, stopwatch.report(), time_limit)
    check("{shortfall}".size < 100, name)
    return shortfall.units
  }

  fail Wrong { what: name }
}

// Joins each of some scattered targets to its nearest sources, at the squared distance.
fn nearest_routes(edit rng: Rng, sources: Size, targets: Size, count: Size) -> List<Route<Int>> {
  points = List.filled_by(sources + targets, _ => (rng.below(100_000), rng.below(100_000)))
  var routes = List<Route<Int>>()
  for to, (x, y) in points[sources..] {
    var nearest = List<Route<Int>>()
    for from, source in points[..sources] {
      cost = (source.0 - x) * (source.0 - x) + (source.1 - y) * (source.1 - y)
      if nearest.size == count and cost >= nearest[count - 1].cost { continue }
      nearest.insert(nearest.partition_point(route => route.cost <= cost), Route { from, to, cost })
      nearest.truncate(count)
    }

    routes.append(nearest)
  }

  routes
}

// Joins each source to the next ten targets round a ring.
fn ring_routes(limit: Int?) -> List<Route<Int>> {
  List.filled_by(10 * size, at => {
    (from, step) = (at / 10, at % 10)
    Route { from, to: (from + step) % size, cost: step * step, limit }
  })
}

// Uneven masses that the routes can carry, with limits that leave little room if `is_limited`.
fn with_drawn_loads(
  edit rng: Rng,
  sources: Size,
  targets: Size,
  routes: [Route<Int>],
  is_limited: Bool = false,
) -> Input {
  var input = Input { supply: List.filled(sources, 0), demand: List.filled(targets, 0), routes }
  for edit route in input.routes {
    amount = rng.below(100)
    input.supply[route.from] += amount
    input.demand[route.to] += amount
    if is_limited { route.limit = amount + rng.below(30) }
  }

  input
}

fn check_scattered_points(edit rng: Rng) {
  routes = nearest_routes(edit rng, size, size, 10)
  possible = with_drawn_loads(edit rng, size, size, routes)
  check_solution("scattered points", possible)
  check_solution(
    "the same with limits",
    with_drawn_loads(edit rng, size, size, routes, is_limited: true),
  )
  check_solution("the same with low prices", possible, Prices {
    unsent: 400_000,
    unreceived: 600_000,
  })

  check_float_solution("the same with floats", possible, cost => F64(cost).sqrt())

  masses = List.filled_by(size, _ => 1 + rng.below(1000))
  impossible = Input { supply: masses, demand: masses.reversed(), routes }
  units = check_refusal("scattered points that are refused", impossible)

  // At this price, the cheapest plan is a fullest delivery.
  priced = check_solution("the same with high prices", impossible, Prices {
    unsent: 0,
    unreceived: 10.pow(18),
  })

  check(priced.plan.unsent.sum() == units, "the units left behind")
}

fn check_rings(edit rng: Rng) {
  tens = List.filled(size, 10)
  even =
    check_solution("an even ring", Input { supply: tens, demand: tens, routes: ring_routes(4) })
  check(even.lower <= 240_000 <= even.upper, "the even ring's bounds")

  check_solution("an uneven ring", with_drawn_loads(edit rng, size, size, ring_routes(none)))

  // Here mass has to be passed along by thousands of items.
  bumpy = List.filled_by(size, _ => 1000 + rng.below(100))
  check_solution("a bumpy ring", Input {
    supply: bumpy,
    demand: bumpy.reversed(),
    routes: ring_routes(none),
  })

  sloping = List.filled_by(size, at => 1_000_000_000 - at)
  check_solution("a sloping ring", Input {
    supply: sloping,
    demand: sloping.reversed(),
    routes: ring_routes(none),
  })
}

// Lists each route several times, at up to double its cost.
fn with_carriers(edit rng: Rng, routes: [Route<Int>], carriers: Size) -> List<Route<Int>> {
  List.filled_by(routes.size * carriers, at => {
    route = routes[at % routes.size]
    Route { ..route, cost: route.cost + rng.below(route.cost + 1) }
  })
}

fn check_carriers(edit rng: Rng) {
  for (points, nearest, carriers) in [(size, 5, 2), (100, 10, 200), (1, 1, 10 * size)] {
    routes = with_carriers(edit rng, nearest_routes(edit rng, points, points, nearest), carriers)
    input = with_drawn_loads(edit rng, points, points, routes, is_limited: true)
    check_solution("{carriers} carriers for each pair", input)
    check_float_solution("the same with floats", input, cost => F64(cost).sqrt())
  }
}

// The extra units have to pass along the whole chain, and fill every carrier on the way.
fn check_chain(carriers: Int, cheapest: Int) {
  depots = 200
  var supply = List.filled(depots, 1_000_000), routes = List<Route<Int>>()
  supply[0] += 10 * carriers
  for from in 0..depots {
    routes.push(Route { from, to: from, cost: 0 })
    for to in [from + 1, from - 1] {
      if not (0 <= to < depots) { continue }
      for cost in 1..carriers { routes.push(Route { from, to, cost, limit: 10 }) }
      routes.push(Route { from, to, cost: carriers })
    }
  }

  name = "a chain with {carriers} carriers for each link"
  solution = check_solution(name, Input { demand: supply.reversed(), supply, routes })
  check(solution.lower == cheapest and solution.upper == cheapest, name)
}

fn main() {
  var rng = random.new(1)
  routes = nearest_routes(edit rng, 1000, 10_000, 5)
  check_solution("1,000 depots and 10,000 shops", with_drawn_loads(edit rng, 1000, 10_000, routes))
  for (sources, targets) in [(10, size), (size, 10), (450, 450)] {
    all = nearest_routes(edit rng, sources, targets, sources)
    check_solution(
      "every route from {sources} to {targets} points",
      with_drawn_loads(edit rng, sources, targets, all),
    )
  }

  check_scattered_points(edit rng)
  check_rings(edit rng)
  check_carriers(edit rng)
  check_chain(500, 249_247_500)
  check_chain(600, 358_797_000)
}
