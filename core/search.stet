// Runs the iteration stage by stage, and rounds its answers until the bounds are close enough.
//
// The iteration hands over to the simplex method for one of two reasons. Either it has stalled, or
// it gives way on purpose because the simplex method is quicker for this table.

import ./balanced { Balanced }
import ./best { Best }
import ./iteration { Iteration }
import ./optimum { improve_to_cheapest, is_thin }
import ./plan { Move }
import ./potentials { round_potentials }
import ./problem { Problem }
import ./rounding { round_to_whole_units }
import ./tolerance { Tolerance, allowed_gap, is_within }

// Costs are whole numbers, so a smoothing this small already tells any two apart.
const least_smoothing = 0.01

// A high price can take the iteration thousands of sweeps, while the simplex method solves a long
// thin table in the time of a few hundred. So there the iteration gives way after this many.
const thin_priced_sweeps = 50

// `handed_over` has the last rounded moves, if the simplex method is to finish from them.
data Outcome { sweeps: Int, handed_over: List<Move>? = none }

// Improves on `best`, and returns how many sweeps that took.
pub fn search(
  edit best: Best,
  problem: Problem,
  tolerance: Tolerance<Int>,
  max_sweeps: Int,
) -> Int {
  claim if (old best).is_true_of(problem) { best.is_true_of(problem) }

  if is_within(tolerance, best.lower, best.upper) { return 0 }
  balanced = Balanced.of(problem) else return 0
  outcome = iterate(edit best, problem, balanced, tolerance, max_sweeps)
  if outcome.handed_over is some(moves) {
    optimum = improve_to_cheapest(balanced.costs, moves)
    best.offer_moves(problem, balanced.original_moves(optimum.moves))
    best.offer_potentials(problem, balanced.original_potentials(optimum.potentials))
  }

  outcome.sweeps
}

fn iterate(
  edit best: Best,
  problem: Problem,
  balanced: Balanced,
  tolerance: Tolerance<Int>,
  max_sweeps: Int,
) -> Outcome {
  claim if (old best).is_true_of(problem) { best.is_true_of(problem) }

  var iteration = Iteration(balanced)
  last_sweep = sweeps_before_giving_way(problem, balanced, max_sweeps)
  loop {
    fits = iteration.run_stage(last_sweep)
    sweeps = iteration.sweeps
    has_had_its_turn = not fits and sweeps >= last_sweep
    is_stalled =
      (not fits and sweeps < last_sweep) or iteration.coupling.smoothing <= least_smoothing
    is_last_stage = has_had_its_turn or is_stalled
    gap = allowed_gap(tolerance, best.lower, best.upper)
    if is_last_stage or is_worth_rounding(iteration, balanced, gap) {
      moves = round_to_whole_units(balanced, iteration.coupling)
      best.offer_moves(problem, balanced.original_moves(moves))

      // Sometimes the present potentials give the closer bound, and sometimes the predicted ones.
      for share in [1.0, 0.0] {
        potentials = round_potentials(balanced, iteration.predicted_potentials(share))
        best.offer_potentials(problem, balanced.original_potentials(potentials))
      }

      if is_within(tolerance, best.lower, best.upper) or sweeps >= max_sweeps {
        return Outcome { sweeps }
      }

      if is_last_stage { return Outcome { sweeps, handed_over: moves } }
    }

    iteration.halve_smoothing()
  }
}

// How many sweeps the iteration gets, even if it's still making progress.
fn sweeps_before_giving_way(problem: Problem, balanced: Balanced, max_sweeps: Int) -> Int {
  is_thin_and_priced = problem.unmatched is not none and is_thin(balanced.costs)
  if is_thin_and_priced { min(max_sweeps, thin_priced_sweeps) } else { max_sweeps }
}

// Rounding takes long while most pairs carry mass, so it waits until they're few or it may be
// enough. Smoothing adds to a plan's cost about as much as itself for each unit.
fn is_worth_rounding(iteration: Iteration, problem: Balanced, allowed_gap: i128) -> Bool {
  is_sparse = iteration.coupling.pair_count() <= 32 * (problem.supply.size + problem.demand.size)
  smoothing = iteration.coupling.smoothing
  is_sparse or smoothing * F64(problem.supply.sum()) <= 8.0 * F64(allowed_gap)
}
