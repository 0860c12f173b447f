// Runs the iteration stage by stage, and rounds its answers until the bounds are close enough.

import ./balanced { Balanced }
import ./best { Best }
import ./iteration { Iteration }
import ./optimum { improve_to_cheapest, is_thin }
import ./plan { Move }
import ./potentials { round_potentials }
import ./problem { Problem }
import ./rounding { round_to_whole_units }
import ./tolerance { Tolerance, allowed_gap, is_within }

// Costs are whole numbers, so a smoothing this small already tells any two apart.
const least_smoothing = 0.01

// A high price can take the iteration thousands of sweeps, while the simplex method solves a long
// thin table in the time of a few hundred. So there the iteration gives way after this many.
const thin_priced_sweeps = 50

// `stalled_at` has the last rounded moves, if the iteration could get no closer.
data Outcome { sweeps: Int, stalled_at: List<Move>? = none }

// Improves on `best`, and returns how many sweeps that took.
pub fn search(
  edit best: Best,
  problem: Problem,
  tolerance: Tolerance<Int>,
  max_sweeps: Int,
) -> Int {
  claim if (old best).is_true_of(problem) { best.is_true_of(problem) }

  if is_within(tolerance, best.lower, best.upper) { return 0 }
  balanced = Balanced.of(problem) else return 0
  outcome = iterate(edit best, problem, balanced, tolerance, max_sweeps)
  if outcome.stalled_at is some(moves) {
    optimum = improve_to_cheapest(balanced.costs, moves)
    best.offer_moves(problem, balanced.original_moves(optimum.moves))
    best.offer_potentials(problem, balanced.original_potentials(optimum.potentials))
  }

  outcome.sweeps
}

fn iterate(
  edit best: Best,
  problem: Problem,
  balanced: Balanced,
  tolerance: Tolerance<Int>,
  max_sweeps: Int,
) -> Outcome {
  claim if (old best).is_true_of(problem) { best.is_true_of(problem) }

  var iteration = Iteration(balanced)
  gives_way_early = problem.unmatched is not none and is_thin(balanced.costs)
  last_sweep = if gives_way_early { min(max_sweeps, thin_priced_sweeps) } else { max_sweeps }
  loop {
    fits = iteration.run_stage(last_sweep)
    sweeps = iteration.sweeps
    is_stalled = not fits or iteration.coupling.smoothing <= least_smoothing
    gap = allowed_gap(tolerance, best.lower, best.upper)
    if is_stalled or is_worth_rounding(iteration, balanced, gap) {
      moves = round_to_whole_units(balanced, iteration.coupling)
      best.offer_moves(problem, balanced.original_moves(moves))

      // Sometimes the present potentials give the closer bound, and sometimes the predicted ones.
      for share in [1.0, 0.0] {
        potentials = round_potentials(balanced, iteration.predicted_potentials(share))
        best.offer_potentials(problem, balanced.original_potentials(potentials))
      }

      if is_within(tolerance, best.lower, best.upper) or sweeps >= max_sweeps {
        return Outcome { sweeps }
      }

      if is_stalled { return Outcome { sweeps, stalled_at: moves } }
    }

    iteration.halve_smoothing()
  }
}

// Rounding takes long while most pairs carry mass, so it waits until they're few or it may be
// enough. Smoothing adds to a plan's cost about as much as itself for each unit.
fn is_worth_rounding(iteration: Iteration, problem: Balanced, allowed_gap: i128) -> Bool {
  is_sparse = iteration.coupling.pair_count() <= 32 * (problem.supply.size + problem.demand.size)
  smoothing = iteration.coupling.smoothing
  is_sparse or smoothing * F64(problem.supply.sum()) <= 8.0 * F64(allowed_gap)
}
