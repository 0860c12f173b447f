// Runs the iteration stage by stage, and rounds its answers until the bounds are close enough.

import ./balanced { Balanced }
import ./best { Best }
import ./iteration { Iteration }
import ./plan { Move }
import ./potentials { fit_potentials, round_potentials }
import ./problem { Problem }
import ./rounding { round_to_whole_units }
import ./tolerance { Tolerance, allowed_gap, is_within }

// Costs are whole numbers, so a smoothing this small already tells any two apart.
const least_smoothing = 0.001

// Improves on `best`, and returns how many sweeps that took.
pub fn search(
  edit best: Best,
  problem: Problem,
  tolerance: Tolerance<Int>,
  max_sweeps: Int,
) -> Int {
  claim if (old best).is_true_of(problem) { best.is_true_of(problem) }

  if is_within(tolerance, best.lower, best.upper) { return 0 }
  balanced = Balanced.of(problem) else return 0
  var iteration = Iteration(balanced), unfitted: List<Move>? = none
  loop {
    invariant if (old best).is_true_of(problem) { best.is_true_of(problem) }

    iteration.run_stage(max_sweeps)
    is_last = iteration.sweeps >= max_sweeps or iteration.coupling.smoothing <= least_smoothing
    gap = allowed_gap(tolerance, best.lower, best.upper)
    if is_last or is_worth_rounding(iteration, balanced, gap) {
      moves = round_to_whole_units(balanced, iteration.coupling)
      is_cheaper = best.offer_moves(problem, balanced.original_moves(moves))
      if is_cheaper or unfitted is none { unfitted = moves }

      present = round_potentials(balanced, iteration.coupling.potentials())
      unsmoothed = round_potentials(balanced, iteration.predicted_potentials(0.0))
      best.offer_potentials(problem, balanced.original_potentials(present))
      best.offer_potentials(problem, balanced.original_potentials(unsmoothed))
      if is_within(tolerance, best.lower, best.upper) { break }

      // Fitting is slow, and only helps if the plan is the cheapest, so wait until it seems to be.
      if (is_last or not is_cheaper) and unfitted.take() is some(cheapest) {
        fitted = fit_potentials(balanced, cheapest, unsmoothed)
        best.offer_potentials(problem, balanced.original_potentials(fitted))
      }
    }

    if is_last or is_within(tolerance, best.lower, best.upper) { break }
    iteration.halve_smoothing()
  }

  iteration.sweeps
}

// Rounding takes long while most pairs carry mass, so it waits until they're few or it may be
// enough. Smoothing adds to a plan's cost about as much as itself for each unit.
fn is_worth_rounding(iteration: Iteration, problem: Balanced, allowed_gap: i128) -> Bool {
  is_sparse = iteration.coupling.pair_count() <= 32 * (problem.supply.size + problem.demand.size)
  smoothing = iteration.coupling.smoothing
  is_sparse or smoothing <= 0.5 or smoothing * F64(problem.supply.sum()) <= 8.0 * F64(allowed_gap)
}
