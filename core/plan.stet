// Whole-unit plans, and the one way to make them, which accounts for every unit whatever moves
// were proposed.

import ./problem { Problem, are_masses, is_table }
import ./routes { Route, are_alike, are_routes, is_preferred, loading_order }

// Moves an amount from a source to a target, which are positions in the supply and the demand.
pub data Move { from: Size, to: Size, amount: Int }

// `unsent` has what stays at each source, and `unreceived` has what each target goes without.
// `loads` has what each route carries, in the order that they were listed. A table has none.
pub data Plan { moves: List<Move>, unsent: List<Int>, unreceived: List<Int>, loads: List<Int> = [] }

// Makes a real plan out of the proposed moves.
pub fn settle(problem: Problem, proposed: [Move]) -> Plan {
  require problem.routes is none
  claim result.is_plan_for(problem) and has_one_move_per_pair(result.moves)

  var plan = if problem.unmatched is none {
    settle_fully(problem.supply, problem.demand, problem.costs, proposed)
  } else {
    trim_to_fit(problem.supply, problem.demand, proposed)
  }

  plan.moves = merge_by_pair(plan.moves, plan.unsent.size, plan.unreceived.size)
  plan
}

// The same for equal totals, of which nothing may be left unmatched. It may repeat a pair.
pub fn settle_fully(supply: [Int], demand: [Int], costs: [List<Int>], proposed: [Move]) -> Plan {
  require supply.all(mass => mass >= 0), demand.all(mass => mass >= 0), supply.sum() == demand.sum()
  require costs.size == supply.size, costs.all(row => row.size == demand.size)
  claim result.accounts_for(supply, demand) and result.is_complete()

  var plan = trim_to_fit(supply, demand, proposed)
  plan.match_the_rest(costs)
  plan
}

// Makes a real plan out of a load for each route. Unless unmatched mass has a price, the loads have
// to carry everything. The routes are the problem's, with the costs that say which is cheaper.
pub fn settle_loads<Amount: Plain + Ordered>(
  problem: Problem,
  routes: [Route<Amount>],
  loads: [Int],
) -> Plan {
  proved require problem.routes is some(whole) and are_alike(whole, routes)
  claim result.is_plan_for(problem) and has_one_move_per_pair(result.moves)
  claim result.takes_cheapest(routes)

  plan = load_routes(problem.supply, problem.demand, routes, loads)
  is_complete = plan.unsent.all(left => left == 0) and plan.unreceived.all(left => left == 0)
  if problem.unmatched is none and not is_complete { panic("the loads leave mass behind") }
  plan
}

// Moves as much of each pair's proposed loads as its limits and the masses allow, by its cheapest
// routes. Which pairs are cut down doesn't depend on the order of the list.
fn load_routes<Amount: Plain + Ordered>(
  supply: [Int],
  demand: [Int],
  routes: [Route<Amount>],
  loads: [Int],
) -> Plan {
  require loads.size == routes.size
  proved require are_masses(supply), are_masses(demand)
  proved require are_routes(routes, supply.size, demand.size)
  claim result.accounts_for(supply, demand) and has_one_move_per_pair(result.moves)
  claim result.keeps_to(routes) and result.takes_cheapest(routes)

  var plan = Plan { moves: [], unsent: supply, unreceived: demand, loads: routes.map(_ => 0) }
  var waiting = totals_by_pair(loads, routes)
  order = loading_order(routes)
  for done, at in order {
    invariant plan.accounts_for(supply, demand) and plan.keeps_to(routes)
    invariant every later in done..order.size { plan.loads[order[later]] == 0 }
    invariant plan.takes_cheapest(routes)

    // A route has room only if nothing more can go between its pair.
    invariant every earlier in 0..done {
      passed = routes[order[earlier]]
      passed.limit == plan.loads[order[earlier]]
        or (waiting.get((passed.from, passed.to)) else 0) <= 0
        or plan.unsent[passed.from] == 0
        or plan.unreceived[passed.to] == 0
    }

    route = routes[at]
    edit left = waiting.get((route.from, route.to)) else continue
    left -= plan.load_up_to(routes, at, left)
  }

  plan.moves = merge_by_pair(plan.moves, supply.size, demand.size)
  plan
}

// Puts as much of an amount on an empty route as its limit and the masses allow, and returns that.
fn Plan.load_up_to<Amount: Plain>(
  edit self,
  routes: [Route<Amount>],
  at: Size,
  amount: Int,
) -> Int {
  proved require @is_sound(), @keeps_to(routes), are_routes(routes, @unsent.size, @unreceived.size)
  proved require at < routes.size and @loads[at] == 0
  claim @is_sound() and @has_same_masses(old self) and @keeps_to(routes)
  claim @loads == (old @loads).with_item_at(at, result)

  route = routes[at]
  spec before = self
  added = @add_up_to(Move {
    from: route.from,
    to: route.to,
    amount: min(amount, route.limit else amount),
  })

  @loads[at] = added
  prove every from: Int {
    every to: Int { moved(@moves, from, to) == carried(@loads, routes, from, to) }
  } by {
    carried_after_loading(before.loads, routes, at, added, from, to)
  }

  added
}

fn totals_by_pair<Amount: Plain>(loads: [Int], routes: [Route<Amount>]) -> Map<(Int, Int), Int> {
  var totals = Map<(Int, Int), Int>()
  for at, route in routes {
    if loads[at] > 0 { totals.get_or_insert((route.from, route.to), 0) += loads[at] }
  }

  totals
}

// Makes as much of each move as its source still has and its target still wants.
fn trim_to_fit(supply: [Int], demand: [Int], proposed: [Move]) -> Plan {
  proved require are_masses(supply), are_masses(demand)
  claim result.accounts_for(supply, demand)
  claim result.unsent.sum() - result.unreceived.sum() == supply.sum() - demand.sum()

  var plan = Plan { moves: [], unsent: supply, unreceived: demand }
  for move in proposed { plan.add_up_to(move) }

  plan
}

// Sends what is left at each source to the cheapest targets that still want some.
fn Plan.match_the_rest(edit self, costs: [List<Int>]) {
  proved require @is_sound(), is_table(costs, @unsent.size, @unreceived.size)
  proved require @unsent.sum() == @unreceived.sum()
  claim @is_sound() and @has_same_masses(old self) and @is_complete()

  for from in 0..@unsent.size {
    invariant @unsent.sum() == @unreceived.sum()
    invariant every earlier in 0..from { @unsent[earlier] == 0 }

    if @unsent[from] == 0 { continue }
    targets = wanting_by_cost(costs[from], @unreceived)
    for at, to in targets {
      invariant @unsent.sum() == @unreceived.sum()
      invariant every earlier in 0..from { @unsent[earlier] == 0 }
      invariant @unsent[from] == 0
        or every other, amount in @unreceived { amount == 0 or targets[at..].has(other) }

      if @unsent[from] == 0 { break }
      @add_up_to(Move { from, to, amount: @unsent[from] })
    }

    // If the source had any left, no target would want any, and yet the totals are equal.
    prove @unsent[from] == 0 or every amount in @unreceived { amount == 0 }
    prove @unsent[from] == 0 or @unreceived.sum() == 0
    prove @unsent[from] == 0
  }
}

// The targets that still want some mass, with the cheapest first.
fn wanting_by_cost(costs: [Int], wanted: [Int]) -> List<Size> {
  require costs.size == wanted.size
  claim every to, amount in wanted { amount <= 0 or result.has(to) }

  var targets = List<Size>()
  for to, amount in wanted {
    if amount > 0 { targets.push(to) }
  }

  targets.sort_by_int(to => costs[to])
  targets
}

// Returns how much of the move was made.
fn Plan.add_up_to(edit self, move: Move) -> ignorable Int {
  require move.from < @unsent.size, move.to < @unreceived.size
  proved require @is_sound()
  spec added = max(0, min(move.amount, min(old @unsent[move.from], old @unreceived[move.to])))
  claim result == added and @is_sound() and @has_same_masses(old self)
  claim @unsent == (old @unsent).with_item_at(move.from, old @unsent[move.from] - added)
  claim @unreceived == (old @unreceived).with_item_at(move.to, old @unreceived[move.to] - added)

  amount = min(move.amount, min(@unsent[move.from], @unreceived[move.to]))
  if amount <= 0 { return 0 }
  @moves.push(Move { ..move, amount })
  @unsent[move.from] -= amount
  @unreceived[move.to] -= amount
  amount
}

// Adds up the moves of each pair, and puts them in order of source and then target.
fn merge_by_pair(moves: [Move], sources: Size, targets: Size) -> List<Move> {
  proved require are_between(moves, sources, targets), every move in moves { move.amount > 0 }
  claim are_between(result, sources, targets) and every move in result { move.amount > 0 }
  claim every from in 0..sources { sent(result, from) == sent(moves, from) }
  claim every to in 0..targets { received(result, to) == received(moves, to) }
  claim every from: Int {
    every to: Int { moved(result, from, to) == moved(moves, from, to) }
  }

  claim has_one_move_per_pair(result)

  sorted = moves.sorted_by(move => (move.from, move.to))
  var merged = List<Move>()
  for at, move in sorted {
    invariant every from in 0..sources { sent(merged, from) == sent(sorted[..at], from) }
    invariant every to in 0..targets { received(merged, to) == received(sorted[..at], to) }
    invariant every from: Int {
      every to: Int { moved(merged, from, to) == moved(sorted[..at], from, to) }
    }

    invariant every j, later in merged {
      every i in 0..j { (merged[i].from, merged[i].to) < (later.from, later.to) }
    }

    invariant every kept in merged {
      every j in at..sorted.size { (kept.from, kept.to) <= (sorted[j].from, sorted[j].to) }
    }

    last = merged.size - 1
    if last >= 0 and merged[last].from == move.from and merged[last].to == move.to {
      merged[last].amount += move.amount
    } else {
      merged.push(move)
    }
  }

  merged
}

// What the claims mean by a plan.

// Every unit is moved or listed as unmatched, and none is unmatched unless that has a price. If
// there are routes, it keeps to them.
pub spec fn Plan.is_plan_for(self, problem: Problem) -> Bool {
  @accounts_for(problem.supply, problem.demand)
    and (problem.unmatched is not none or @is_complete())
    and if problem.routes is some(routes) { @keeps_to(routes) } else { true }
}

pub spec fn Plan.reshapes(self, histogram: [Int], masses: [Int]) -> Bool {
  @accounts_for(histogram, masses) and @is_complete()
}

pub spec fn Plan.accounts_for(self, supply: [Int], demand: [Int]) -> Bool {
  @is_sound()
    and @unsent.size == supply.size
    and @unreceived.size == demand.size
    and (every from, mass in supply { sent(@moves, from) + @unsent[from] == mass })
    and (every to, mass in demand { received(@moves, to) + @unreceived[to] == mass })
}

// No amount is negative, and every move is between real items.
pub spec fn Plan.is_sound(self) -> Bool {
  are_masses(@unsent)
    and are_masses(@unreceived)
    and are_masses(@loads)
    and are_between(@moves, @unsent.size, @unreceived.size)
    and every move in @moves { move.amount > 0 }
}

pub spec fn Plan.is_complete(self) -> Bool {
  (every amount in @unsent { amount == 0 }) and (every amount in @unreceived { amount == 0 })
}

pub spec fn Plan.has_same_masses(self, other: Plan) -> Bool {
  @unsent.size == other.unsent.size
    and @unreceived.size == other.unreceived.size
    and (every from, left in @unsent {
      sent(@moves, from) + left == sent(other.moves, from) + other.unsent[from]
    })
    and (every to, left in @unreceived {
      received(@moves, to) + left == received(other.moves, to) + other.unreceived[to]
    })
}

// Each route is within its limit, and a pair's routes carry exactly what is moved between the two.
pub spec fn Plan.keeps_to<Amount: Plain>(self, routes: [Route<Amount>]) -> Bool {
  are_within_limits(@loads, routes) and every from: Int {
    every to: Int { moved(@moves, from, to) == carried(@loads, routes, from, to) }
  }
}

// A route carries something only if each one that's preferred to it is full.
pub spec fn Plan.takes_cheapest<Amount: Plain + Ordered>(self, routes: [Route<Amount>]) -> Bool {
  @loads.size == routes.size and every taken, load in @loads {
    every other, route in routes {
      if load > 0 and is_preferred(routes, other, taken) { route.limit == @loads[other] }
    }
  }
}

pub spec fn are_within_limits<Amount: Plain>(loads: [Int], routes: [Route<Amount>]) -> Bool {
  loads.size == routes.size
    and every at, route in routes { 0 <= loads[at] <= (route.limit else loads[at]) }
}

pub spec fn has_one_move_per_pair(moves: [Move]) -> Bool {
  every at, move in moves {
    every earlier in 0..at {
      moves[earlier].from != move.from or moves[earlier].to != move.to
    }
  }
}

pub spec fn are_between(moves: [Move], sources: Int, targets: Int) -> Bool {
  every move in moves { move.from < sources and move.to < targets }
}

pub spec fn sent(moves: [Move], from: Int) -> Int {
  moves.sum(move => if move.from == from { move.amount } else { 0 })
}

pub spec fn received(moves: [Move], to: Int) -> Int {
  moves.sum(move => if move.to == to { move.amount } else { 0 })
}

pub spec fn moved(moves: [Move], from: Int, to: Int) -> Int {
  moves.sum(move => if move.from == from and move.to == to { move.amount } else { 0 })
}

pub spec fn carried<Amount: Plain>(
  loads: [Int],
  routes: [Route<Amount>],
  from: Int,
  to: Int,
) -> Int {
  range_list(0, routes.size).sum(at => {
    if routes[at].from == from and routes[at].to == to { loads.get(at) else 0 } else { 0 }
  })
}

proof fn carried_after_loading<Amount: Plain>(
  loads: [Int],
  routes: [Route<Amount>],
  at: Int,
  load: Int,
  from: Int,
  to: Int,
) {
  require loads.size == routes.size, 0 <= at < loads.size, loads[at] == 0
  claim carried(loads.with_item_at(at, load), routes, from, to)
    == carried(loads, routes, from, to)
      + if routes[at].from == from and routes[at].to == to { load } else { 0 }
}
