// Turns the iteration's potentials into whole numbers, to propose for the lower bound.

import ./balanced { Balanced }
import ./bounds { max_potential }
import ./float_potentials { least_net_cost }

// As the threshold for rounding passes `fraction`, the bound changes by `change`.
data Crossing { fraction: F64, change: Int }

// Rounds the iteration's potentials without weakening their bound. Rounding the targets' up from a
// threshold and the sources' down from the same one keeps every pair within its cost. On average
// over the thresholds that gives the same bound, so the best threshold gives at least as much.
pub fn round_potentials(problem: Balanced, potentials: [F64]) -> List<Int> {
  var raised = List.filled(potentials.size, F64.infinity()), crossings = List<Crossing>()
  for from, row in problem.costs {
    charge = least_net_cost(row, potentials)
    for to, cost in row {
      if F64(cost) - charge < raised[to] { raised[to] = F64(cost) - charge }
    }

    crossings.push(Crossing { fraction: (-charge).floor_mod(1.0), change: problem.supply[from] })
  }

  for to, potential in raised {
    crossings.push(Crossing { fraction: potential.floor_mod(1.0), change: -problem.demand[to] })
  }

  threshold = best_threshold(crossings)
  raised.map(
    potential => (potential - threshold).ceil().to_int_clamped(-max_potential, max_potential)
  )
}

// Fractions that are closer than this may be the same one, but for a float's rounding.
const distinct = 1e-6

fn best_threshold(take crossings: List<Crossing>) -> F64 {
  crossings.sort_by(crossing => crossing.fraction)
  var threshold = 0.0, gain = 0, best_gain: Int? = none
  for at, crossing in crossings {
    gain += crossing.change
    next = crossings.get(at + 1)?.fraction else (crossings[0].fraction + 1.0)
    if next - crossing.fraction > distinct
        and (best_gain is none or best_gain is some(best) and gain > best) {
      best_gain = gain
      threshold = (crossing.fraction + next) / 2.0
    }
  }

  threshold
}
