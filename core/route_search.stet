// Runs the simplex method on a problem's routes, and makes an answer of however far it got.

import ./best { Best }
import ./delivery { Delivery }
import ./network { Network }
import ./problem { Problem, routes_of }
import ./route_simplex { propose }

// Returns the answer, and how many sweeps it took.
pub fn search_routes(problem: Problem, max_sweeps: Size) -> (Best, Int) {
  claim result.0.is_true_of(problem)

  routes = routes_of(problem)
  found = propose(Network(problem.supply, problem.demand, routes, problem.unmatched), max_sweeps)

  // A search that was cut short has left mass unmatched, which may be kept only if it has a price.
  is_cut_short = found.sweeps == max_sweeps
  loads = if is_cut_short {
    Delivery.fullest(problem.supply, problem.demand, routes, found.loads).route_loads()
  } else {
    copy found.loads
  }

  var best = Best.of_loads(problem, loads)
  if is_cut_short and problem.unmatched is not none { best.offer_loads(problem, found.loads) }
  best.offer_charges(problem, found.sources, found.targets)
  (best, found.sweeps)
}
