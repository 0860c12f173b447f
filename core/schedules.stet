// How a blend's smoothing falls from stage to stage, and when its iteration has finished. A
// smoothed blend is the iteration's answer, so it has to converge. A sharp one only has to come
// close, since it's sharpened afterward.

import ./barycenter { Barycenter }
import ./blend_input { BlendInput }
import ./iteration { first_smoothing }
import ./meeting { greedy_moves }
import ./problem { cheapest_moves, smallest_step }

// A stage that stalls gives way to the next.
const stage_limit = 1000

// A smoothing that's this many times what the moves in use call for was only there for forbidden
// ones. The iteration then starts over lower down, since later stages couldn't mend its errors.
const needless_smoothing = 64.0

// The smoothing of either schedule's first stage.
pub fn starting_smoothing(input: BlendInput<Int>) -> F64 {
  cheapest = cheapest_moves(input.costs)
  var dearest = 0
  for move in greedy_moves(input) {
    dearest = max(dearest, input.costs[move.from][move.to] - cheapest[move.from])
  }

  min(first_smoothing(input.costs), smoothing_for(dearest))
}

// A stage leaves errors in the potentials of several times its smoothing, and later ones needn't
// mend them where there is little mass. So it starts below the dearest move that's needed, or the
// errors could push mass to bins that it has no reason to visit. A move's cost is counted from its
// bin's cheapest.
fn smoothing_for(dearest_move: Int) -> F64 { F64(max(dearest_move, 1)) / 4.0 }

// Halves the smoothing down to the one given. Returns false if the sweeps run out before the
// couplings agree.
pub fn run_smoothed(edit barycenter: Barycenter, last_smoothing: F64, max_sweeps: Int) -> Bool {
  claim barycenter.bins == old barycenter.bins

  var smoothing = barycenter.smoothing()
  while smoothing > last_smoothing {
    _ = barycenter.run_stage(min(max_sweeps, barycenter.sweeps + stage_limit))
    if barycenter.sweeps >= max_sweeps { return false }

    // This is where the iteration would have started, had it known which moves it would use.
    enough = max(smoothing_for(barycenter.dearest_in_use()), last_smoothing)
    if smoothing > needless_smoothing * enough {
      smoothing = enough
      barycenter.start_over(smoothing, last_smoothing)
    } else {
      smoothing /= 2.0
      if smoothing > last_smoothing { barycenter.set_smoothing(smoothing) }
    }
  }

  barycenter.set_smoothing(last_smoothing)
  barycenter.run_stage(max_sweeps)
}

// Halves the smoothing until the blend is as sharp as the iteration can make it. Returns false if
// the sweeps run out first. Even the last stage may stall, since the couplings can take very long
// to agree with so little smoothing.
pub fn run_sharp(edit barycenter: Barycenter, input: BlendInput<Int>) -> Bool {
  claim barycenter.bins == old barycenter.bins

  (last_smoothing, max_sweeps) = (sharp_smoothing(input), input.options.max_sweeps)

  // Past 100 histograms, a stalled stage costs far more than the sharpening that it could save.
  limit = (100 * stage_limit / input.member_count()).clamp(stage_limit / 10, stage_limit)
  loop {
    agrees = barycenter.run_stage(min(max_sweeps, barycenter.sweeps + limit))
    if not agrees and barycenter.sweeps >= max_sweeps { return false }
    smoothing = barycenter.smoothing()
    if smoothing <= max(last_smoothing, barycenter.least_useful_smoothing()) { return true }
    barycenter.set_smoothing(max(smoothing / 2.0, last_smoothing))
  }
}

// With this little smoothing, no unit strays to a neighbor even where the bins are most crowded.
fn sharp_smoothing(input: BlendInput<Int>) -> F64 {
  smallest_step(input.costs, cost => F64(cost)) / input.negligible_tail()
}
