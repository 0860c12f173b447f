// Sinkhorn's iteration, in stages. Each stage rescales rows and columns in turn until they nearly
// fit their masses, and the next one starts from its answer with half the smoothing.

import ./balanced { Balanced }
import ./coupling { Coupling, boost_after, max_drift, overshoot }
import ./float_potentials { Potentials }

// A stage has stalled if its potentials drift this often. Each time costs a pass over every pair.
const max_rebuilds = 50

pub type Iteration {
  demand: [Int],
  all_pairs: Int,
  pub readonly coupling: Coupling,
  // How many times the rows and columns have been rescaled, in all stages.
  pub readonly sweeps: Int = 0,
  previous_potentials: List<F64>? = none,
}

pub fn Iteration.new(problem: Balanced) -> Iteration {
  potentials = Potentials(List.filled(problem.demand.size, 0.0))
  smoothing = first_smoothing(problem.costs)
  Iteration {
    demand: problem.demand,
    all_pairs: problem.supply.size * problem.demand.size,
    coupling: Coupling(problem.costs, problem.supply, potentials, smoothing),
  }
}

// With this much smoothing every pair carries some mass, and a few sweeps are enough.
pub fn first_smoothing(costs: [List<Int>]) -> F64 { cost_range(costs) / 16.0 }

// The most that two of a source's moves differ in cost. It's at least 1.
pub fn cost_range(costs: [List<Int>]) -> F64 {
  var widest = 1
  for row in costs {
    if row.min() is some(least) and row.max() is some(most) { widest = max(widest, most - least) }
  }

  F64(widest)
}

// Sweeps until the masses nearly fit. Returns false if it stalls first, or if `max_sweeps` have
// been done in all stages.
pub fn Iteration.run_stage(edit self, max_sweeps: Int) -> Bool {
  var received = List.filled(@demand.size, 0.0), steps = List.filled(@demand.size, 0.0)
  allowed_error = @allowed_error()
  last_rebuild = @coupling.rebuilds + max_rebuilds
  for sweep in 0..min(max_sweeps - @sweeps, @stage_limit()) {
    boost = boost_after(sweep)
    var error = @coupling.rescale_rows(boost, edit received)
    for to, mass in @demand {
      error += (received[to] - F64(mass)).abs()
      step = (F64(mass) / received[to]).ln().clamp(-max_drift, max_drift)
      steps[to] = step * overshoot(step, boost)
    }

    @sweeps += 1
    if error <= allowed_error { return true }
    @coupling.rescale_columns(steps)
    if @coupling.rebuilds >= last_rebuild { break }
  }

  false
}

// A stage counts as stalled after this many sweeps. The fewer pairs carry mass, the less a sweep
// costs, and the more it's given.
fn Iteration.stage_limit(self) -> Int { min(200 * @all_pairs / @coupling.pair_count(), 3000) }

// An error that's spread over a long way gets harder to mend as the smoothing shrinks, so later
// stages have to fit more closely. The formula was found by timing.
fn Iteration.allowed_error(self) -> F64 {
  potentials = @coupling.potentials().rounded()
  var spread = 0.0
  for potential in potentials { spread = max(spread, (potential - potentials[0]).abs()) }
  smoothing = @coupling.smoothing
  0.005 * F64(@demand.sum()) * (smoothing / (smoothing + spread)).sqrt()
}

pub fn Iteration.halve_smoothing(edit self) {
  start = @predicted_potentials(0.5)
  @previous_potentials = @coupling.potentials().rounded()

  // Only differences between potentials matter, and a shared offset would use up their precision.
  shifted = start.map(potential => potential - start[0])
  @coupling.restart(Potentials(shifted), @coupling.smoothing / 2.0)
}

// The potentials change almost in a straight line as the smoothing shrinks. This follows the line
// through the last two stages, to the given share of the present smoothing.
pub fn Iteration.predicted_potentials(self, share: F64) -> List<F64> {
  now = @coupling.potentials().rounded()
  previous = @previous_potentials else return now
  List.filled_by(now.size, to => now[to] + (1.0 - share) * (now[to] - previous[to]))
}
