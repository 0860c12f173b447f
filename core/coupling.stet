// A smoothed plan, in which each source spreads its mass over the targets in proportion to
// exp((the target's potential - the cost) / smoothing).
//
// Rows and columns are scaled in logarithms, so nothing overflows however small the smoothing is.
// Taking an exponential for each pair on each sweep would be slow, so they're cached, and those too
// small to matter are left out. The cache is rebuilt when a column has drifted far from it.

import math
import ./float_potentials { Potentials }

// How far a column's logarithm may drift before the cache is rebuilt. No step should be longer.
pub const max_drift = 5.0

// A pair is left out of the cache if it carries less than exp(-cutoff) of a unit. Drift can raise
// its column and lower the others, and it must still be negligible then.
const cutoff = 2.0 * max_drift + 8.0

// The source sends `scale * weights[k]`, times the column's scale, to `targets[k]`.
type Row {
  source: Size,
  mass: F64,
  log_scale: F64 = 0.0,
  scale: F64 = 1.0,
  targets: List<u32> = [],
  weights: List<F32> = [],
}

pub type Coupling {
  costs: [List<Int>],
  pub readonly smoothing: F64,
  rows: List<Row>,
  cached_potentials: Potentials,
  log_scales: List<F64>,
  scales: List<F64>,
  // How many times drift has forced the cache to be rebuilt.
  pub readonly rebuilds: Int = 0,
}

// Starts with each source sending exactly its mass. There is a potential for each target.
pub fn Coupling.new(
  costs: [List<Int>],
  supply: [Int],
  take potentials: Potentials,
  smoothing: F64,
) -> Coupling {
  from costs

  var rows = List<Row>()
  for source, mass in supply {
    if mass > 0 { rows.push(Row { source, mass: F64(mass) }) }
  }

  var coupling = Coupling {
    costs,
    smoothing,
    rows,
    cached_potentials: Potentials([]),
    log_scales: List.filled(potentials.size(), 0.0),
    scales: List.filled(potentials.size(), 1.0),
  }

  coupling.restart(potentials, smoothing)
  coupling
}

pub fn Coupling.restart(edit self, take potentials: Potentials, smoothing: F64) {
  var net_costs = List.filled(potentials.size(), 0.0)
  for edit row in @rows {
    potentials.fill_net_costs(edit net_costs, @costs[row.source])
    row.rebuild(net_costs, smoothing)
  }

  @smoothing = smoothing
  @cached_potentials = potentials
  @log_scales.fill(0.0)
  @scales.fill(1.0)
}

fn Row.rebuild(edit self, net_costs: [F64], smoothing: F64) {
  var least = F64.infinity()
  for net in net_costs {
    if net < least { least = net }
  }

  reach = smoothing * (cutoff + @mass.ln())
  @targets.clear()
  @weights.clear()
  var sum = 0.0
  for to, net in net_costs {
    excess = net - least
    if excess > reach { continue }
    weight = F32(-excess / smoothing).exp()
    @targets.push(u32(to))
    @weights.push(weight)
    sum += weight
  }

  @scale = @mass / sum
  @log_scale = @scale.ln()
}

// Scales each row toward its source's mass, and fills in what each target then receives. Returns
// how far the rows are from their masses in all, which only a boost keeps from being 0.
pub fn Coupling.rescale_rows(edit self, boost: F64, edit received: [F64]) -> F64 {
  require received.size == @scales.size

  received.fill(0.0)
  var error = 0.0
  for edit row in @rows {
    sum = math.sum_of_pairs(row.targets, row.weights, (to, weight) => F64(weight) * @scales[to])
    step = (row.mass / sum).ln() - row.log_scale
    row.log_scale += step * overshoot(step, boost)
    row.scale = row.log_scale.exp()
    error += (row.scale * sum - row.mass).abs()
    for at, to in row.targets { received[to] += F64(row.weights[at]) * row.scale }
  }

  for to, scale in @scales { received[to] *= scale }
  error
}

// Adds a step to the logarithm of each column's scale.
pub fn Coupling.rescale_columns(edit self, steps: [F64]) {
  require steps.size == @scales.size

  for to, step in steps {
    @log_scales[to] += step
    @scales[to] = @log_scales[to].exp()
  }

  if @log_scales.any(drift => drift.abs() >= max_drift) {
    @restart(@potentials(), @smoothing)
    @rebuilds += 1
  }
}

pub fn Coupling.potentials(self) -> Potentials {
  @cached_potentials.raised_by(to => @smoothing * @log_scales[to])
}

// Makes room in the potentials for finer digits, which changes no plan.
pub fn Coupling.rebase(edit self) { @cached_potentials.rebase() }

// How many pairs carry enough mass to be in the cache.
pub fn Coupling.pair_count(self) -> Int { @rows.sum(row => row.targets.size) }

// The most that one of those pairs costs beyond its source's cheapest move.
pub fn Coupling.dearest_in_use(self) -> Int {
  var dearest = 0
  for row in @rows {
    cheapest = @costs[row.source].min() else panic("there is a target")
    for to in row.targets { dearest = max(dearest, @costs[row.source][to] - cheapest) }
  }

  dearest
}

// Calls `visit` with each of those pairs' source, target and mass.
pub fn Coupling.each_pair(self, visit: fn(Size, Size, F64)) {
  for row in @rows {
    for at, to in row.targets { visit(row.source, to, @pair_mass(row, at)) }
  }
}

// The same, with all of one source's pairs in each call.
pub fn Coupling.each_row(self, visit: fn(Size, [u32], [F64])) {
  for row in @rows {
    visit(row.source, row.targets, List.filled_by(row.targets.size, at => @pair_mass(row, at)))
  }
}

fn Coupling.pair_mass(self, row: Row, at: Size) -> F64 {
  row.scale * F64(row.weights[at]) * @scales[row.targets[at]]
}

// What to multiply a step by. Stepping past the exact scale takes far fewer sweeps, and for a boost
// from 0 to 1 this never goes so far past that the step makes things worse.
pub fn overshoot(step: F64, boost: F64) -> F64 { 1.0 + boost / (1.0 + step.abs()) }

// The longer a smoothing has gone unsolved, the slower it's converging, and the more a boost helps.
pub fn boost_after(sweeps: Int) -> F64 { F64(sweeps) / (F64(sweeps) + 20.0) }
