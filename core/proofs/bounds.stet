// Why the lower bound holds, which is the weak duality of linear programming.

part of bounds

spec fn item(numbers: [Int], at: Int) -> Int { numbers.get(at) else 0 }

spec fn dot(masses: [Int], charges: [Int]) -> Int {
  range_list(0, masses.size).sum(at => item(masses, at) * item(charges, at))
}

proof fn no_plan_is_cheaper(problem: Problem, sources: [Int], targets: [Int], plan: Plan) {
  require problem.routes is none, plan.is_plan_for(problem)
  require sources.size == problem.supply.size, targets.size == problem.demand.size
  require every from, row in problem.costs {
    every to, cost in row { sources[from] + targets[to] <= cost }
  }

  require if problem.unmatched is some(prices) {
    (every charge in sources { charge <= prices.unsent })
      and every charge in targets { charge <= prices.unreceived }
  }

  claim dot(problem.supply, sources) + dot(problem.demand, targets) <= exact_cost(plan, problem)

  charged_at_sources(plan.moves, sources, problem.supply, plan.unsent)
  charged_at_targets(plan.moves, targets, problem.demand, plan.unreceived)
  charges_fit_moves(plan.moves, sources, targets, problem.costs)
  charges_fit_unmatched(problem, sources, targets, plan)
}

proof fn charges_fit_unmatched(problem: Problem, sources: [Int], targets: [Int], plan: Plan) {
  require plan.is_plan_for(problem)
  require sources.size == problem.supply.size, targets.size == problem.demand.size
  require if problem.unmatched is some(prices) {
    (every charge in sources { charge <= prices.unsent })
      and every charge in targets { charge <= prices.unreceived }
  }

  claim dot(plan.unsent, sources) + dot(plan.unreceived, targets)
    <= if problem.unmatched is some(prices) {
      prices.unsent * plan.unsent.sum() + prices.unreceived * plan.unreceived.sum()
    } else {
      0
    }

  if problem.unmatched is some(prices) {
    charges_fit_price(plan.unsent, sources, prices.unsent)
    charges_fit_price(plan.unreceived, targets, prices.unreceived)
  } else {
    // Nothing is left unmatched, so nothing is charged for it.
    prove dot(plan.unsent, sources) == 0
    prove dot(plan.unreceived, targets) == 0
  }
}

// The sources' charges can be added up move by move.
proof fn charged_at_sources(moves: [Move], charges: [Int], masses: [Int], left: [Int]) {
  require left.size == masses.size, every move in moves { move.from < masses.size }
  require every from, mass in masses { sent(moves, from) + left[from] == mass }
  claim dot(masses, charges)
    == moves.sum(move => move.amount * item(charges, move.from)) + dot(left, charges)

  if moves.last() is some(move) {
    undone = left.with_item_at(move.from, left[move.from] + move.amount)
    charged_at_sources(moves[..moves.size - 1], charges, masses, undone)
    dot_after_adding(left, charges, move.from, move.amount)
  }
}

proof fn charged_at_targets(moves: [Move], charges: [Int], masses: [Int], left: [Int]) {
  require left.size == masses.size, every move in moves { move.to < masses.size }
  require every to, mass in masses { received(moves, to) + left[to] == mass }
  claim dot(masses, charges)
    == moves.sum(move => move.amount * item(charges, move.to)) + dot(left, charges)

  if moves.last() is some(move) {
    undone = left.with_item_at(move.to, left[move.to] + move.amount)
    charged_at_targets(moves[..moves.size - 1], charges, masses, undone)
    dot_after_adding(left, charges, move.to, move.amount)
  }
}

proof fn dot_after_adding(masses: [Int], charges: [Int], at: Int, amount: Int) {
  require 0 <= at < masses.size
  claim dot(masses.with_item_at(at, masses[at] + amount), charges)
    == dot(masses, charges) + amount * item(charges, at)

  changed = masses.with_item_at(at, masses[at] + amount)
  sum_differs_at(
    range_list(0, masses.size),
    at,
    i => item(changed, i) * item(charges, i),
    i => item(masses, i) * item(charges, i),
  )
}

proof fn charges_fit_moves(moves: [Move], sources: [Int], targets: [Int], costs: [List<Int>]) {
  require every move in moves {
    move.amount >= 0 and item(sources, move.from) + item(targets, move.to) <= unit_cost(costs, move)
  }

  claim moves.sum(move => move.amount * item(sources, move.from))
      + moves.sum(move => move.amount * item(targets, move.to))
    <= moves.sum(move => move.amount * unit_cost(costs, move))
}

proof fn charges_fit_price(left: [Int], charges: [Int], price: Int) {
  require left.size == charges.size
  require every amount in left { amount >= 0 }, every charge in charges { charge <= price }
  claim dot(left, charges) <= price * left.sum()

  if left.size > 0 {
    last = left.size - 1
    charges_fit_price(left[..last], charges[..last], price)
    prove dot(left, charges) == dot(left[..last], charges[..last]) + left[last] * charges[last]
    prove left[last] * charges[last] <= left[last] * price
  }
}
