// Slow, plain answers to compare with, which use none of the package's code.

import graph { Network }
import math
import sinkhorn { Plan, Problem }

// Tries every way to place each unit, so it's only for the smallest problems.
pub fn cheapest_by_trying(problem: Problem) -> i128 {
  var supply = copy problem.supply, demand = copy problem.demand
  cheapest_from(problem, edit supply, edit demand)
}

fn cheapest_from(problem: Problem, edit supply: [Int], edit demand: [Int]) -> i128 {
  from = supply.find_where(mass => mass > 0)
    else return i128(problem.unmatched?.unreceived else 0) * demand.sum()

  supply[from] -= 1
  var cheapest = i128.max_value()
  if problem.unmatched is some(prices) {
    cheapest = cheapest_from(problem, edit supply, edit demand) + prices.unsent
  }

  for to in 0..demand.size {
    if demand[to] == 0 { continue }
    demand[to] -= 1
    cheapest =
      min(cheapest, cheapest_from(problem, edit supply, edit demand) + problem.costs[from][to])
    demand[to] += 1
  }

  supply[from] += 1
  cheapest
}

// Asks the graph library. The totals have to be equal, and each mass and cost has to fit in a u32.
pub fn cheapest_by_flow(problem: Problem) -> i128 {
  first_target = problem.supply.size
  start = first_target + problem.demand.size
  var edges = List<(Int, Int, u32, u32)>()
  for to, mass in problem.demand { edges.push((first_target + to, start + 1, u32(mass), 0)) }
  for from, mass in problem.supply {
    edges.push((start, from, u32(mass), 0))
    for to, cost in problem.costs[from] {
      edges.push((from, first_target + to, u32(mass), u32(cost)))
    }
  }

  network =
    Network.from_edges(start + 2, edges.map(edge => (edge.0, edge.1))) else panic("bad edge")
  flow = network.min_cost_flow(
    start,
    start + 1,
    edges.map(edge => edge.2),
    edges.map(edge => edge.3),
    Int.max_value(),
  )
  var cost: i128 = 0
  for at, amount in flow.edge_flows { cost += i128(amount) * edges[at].3 }
  cost
}

// The smoothed blend by the textbook iteration, with no logarithms, stages or rounding. The costs
// have to be within a few times the smoothing, or it needs more sweeps than it's given.
pub fn smoothed_blend(
  histograms: [List<Int>],
  weights: [F64],
  costs: [List<Int>],
  smoothing: F64,
) -> List<F64> {
  kernel = costs.map(row => row.map(cost => (-F64(cost) / smoothing).exp()))
  ones = costs.map(_ => 1.0)
  var scales = histograms.map(_ => copy ones), mean = copy ones
  for _ in 0..500 {
    var received = histograms.map(_ => costs.map(_ => 0.0))
    mean = ones
    for at, histogram in histograms {
      for from, row in kernel {
        share = F64(histogram[from]) / math.dot(row, scales[at])
        for to, pull in row { received[at][to] += share * pull * scales[at][to] }
      }

      for to, mass in received[at] { mean[to] *= mass.pow(weights[at] / math.sum(weights)) }
    }

    for at, edit row in scales {
      for to, edit scale in row { scale *= mean[to] / received[at][to] }
    }
  }

  mean
}

// What the plan costs, or none if it breaks a rule.
pub fn audit(problem: Problem, plan: Plan) -> i128? {
  var sent = copy plan.unsent, received = copy plan.unreceived, cost: i128 = 0
  for amount in plan.unsent + plan.unreceived {
    if amount < 0 or (amount > 0 and problem.unmatched is none) { return none }
  }

  if problem.unmatched is some(prices) {
    cost = i128(prices.unsent) * sent.sum() + i128(prices.unreceived) * received.sum()
  }

  if Set.of(plan.moves.map(move => (move.from, move.to))).size != plan.moves.size { return none }
  for move in plan.moves {
    if move.amount <= 0 { return none }
    sent[move.from] += move.amount
    received[move.to] += move.amount
    cost += i128(move.amount) * problem.costs[move.from][move.to]
  }

  if sent == problem.supply and received == problem.demand { cost } else { none }
}
