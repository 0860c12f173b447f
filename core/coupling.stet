// A smoothed plan, in which each source spreads its mass over the targets in proportion to
// exp((the target's potential - the cost) / smoothing).
//
// Rows and columns are scaled in logarithms, so nothing overflows however small the smoothing is.
// Taking an exponential for each pair on each sweep would be slow, so they're cached, and those too
// small to matter are left out. The cache is rebuilt when a column has drifted far from it.

import math

// How far a column's logarithm may drift before the cache is rebuilt. No step should be longer.
pub const max_drift = 5.0

// A pair is left out of the cache if it carries less than exp(-cutoff) of a unit. Drift can raise
// its column and lower the others, and it must still be negligible then.
const cutoff = 2.0 * max_drift + 8.0

// One float is enough for a potential if the first smoothing, and what a source has to pay, are
// within this many times the last smoothing.
const plain_range = 1e8

// The source sends `scale * weights[k]`, times the column's scale, to `targets[k]`.
type Row {
  source: Size,
  mass: F64,
  log_scale: F64 = 0.0,
  scale: F64 = 1.0,
  targets: List<u32> = [],
  weights: List<F32> = [],
}

pub type Coupling {
  costs: [List<Int>],
  pub readonly smoothing: F64,
  rows: List<Row>,
  // The potentials' leading digits, where one float isn't enough. Each potential that's passed in
  // or out is then counted from its base.
  pub readonly bases: List<F64>? = none,
  cached_potentials: List<F64>,
  log_scales: List<F64>,
  scales: List<F64>,
  // How many times drift has forced the cache to be rebuilt.
  pub readonly rebuilds: Int = 0,
}

// Starts with each source sending exactly its mass. There is a potential for each target.
pub fn Coupling.new(
  costs: [List<Int>],
  supply: [Int],
  potentials: [F64],
  smoothing: F64,
) -> Coupling {
  from costs

  var rows = List<Row>()
  for source, mass in supply {
    if mass > 0 { rows.push(Row { source, mass: F64(mass) }) }
  }

  var coupling = Coupling {
    costs,
    smoothing,
    rows,
    cached_potentials: [],
    log_scales: List.filled(potentials.size, 0.0),
    scales: List.filled(potentials.size, 1.0),
  }

  coupling.restart(potentials, smoothing)
  coupling
}

pub fn Coupling.restart(edit self, take potentials: List<F64>, smoothing: F64) {
  var net_costs = List.filled(potentials.size, 0.0)
  for edit row in @rows {
    fill_net_costs(edit net_costs, @costs[row.source], @bases, potentials)
    row.rebuild(net_costs, smoothing)
  }

  @smoothing = smoothing
  @cached_potentials = potentials
  @log_scales.fill(0.0)
  @scales.fill(1.0)
}

// Potentials grow to many times the smoothing, and don't shrink with it. This gives them bases if
// their rounding errors would show at the last smoothing.
pub fn Coupling.keep_digits_for(edit self, last_smoothing: F64) {
  most = plain_range * last_smoothing
  if @smoothing <= most and @rows.all(row => F64(@cheapest_move(row).abs()) <= most) { return }

  @bases = List.filled(@scales.size, 0.0)
  @restart(@potentials(), @smoothing)
}

// Goes back to potentials of 0, to work down from one smoothing to the other.
pub fn Coupling.start_over(edit self, smoothing: F64, last_smoothing: F64) {
  @bases = none
  @restart(List.filled(@scales.size, 0.0), smoothing)
  @keep_digits_for(last_smoothing)
}

fn Coupling.cheapest_move(self, row: Row) -> Int {
  @costs[row.source].min() else panic("there is a target")
}

// Moves as much of each potential into any base as that can hold, which changes no plan.
pub fn Coupling.rebase(edit self) {
  edit bases = @bases else return
  for to, edit potential in @cached_potentials {
    (bases[to], potential) = sum_and_error(bases[to], potential)
  }
}

// The rounded sum, and exactly what the rounding lost (Knuth's two-sum).
inline fn sum_and_error(a: F64, b: F64) -> (F64, F64) {
  sum = a + b
  added = sum - a
  (sum, (a - (sum - added)) + (b - added))
}

// What a source's moves cost once their targets' potentials are taken off, give or take an amount
// that's the same for all of them.
fn fill_net_costs(edit net_costs: [F64], costs: [Int], bases: List<F64>?, potentials: [F64]) {
  require net_costs.size == costs.size, potentials.size == costs.size

  leading = bases else {
    for to, cost in costs { net_costs[to] = F64(cost) - potentials[to] }
    return
  }

  // The large parts have to cancel before the small ones are added. A float holds a cost exactly
  // once its last byte is split off.
  least = least_net_cost(costs, leading)
  for to, cost in costs {
    (large, error) = sum_and_error(F64(cost & ~255), -leading[to])
    net_costs[to] = (large - least) + (error + F64(cost & 255) - potentials[to])
  }
}

fn Row.rebuild(edit self, net_costs: [F64], smoothing: F64) {
  var least = F64.infinity()
  for net in net_costs {
    if net < least { least = net }
  }

  reach = smoothing * (cutoff + @mass.ln())
  @targets.clear()
  @weights.clear()
  var sum = 0.0
  for to, net in net_costs {
    excess = net - least
    if excess > reach { continue }
    weight = F32(-excess / smoothing).exp()
    @targets.push(u32(to))
    @weights.push(weight)
    sum += weight
  }

  @scale = @mass / sum
  @log_scale = @scale.ln()
}

// The least that one of a source's moves costs, once its target's potential is taken off.
pub fn least_net_cost(costs: [Int], potentials: [F64]) -> F64 {
  require costs.size == potentials.size

  var least = F64.infinity()
  for to, cost in costs {
    net = F64(cost) - potentials[to]
    if net < least { least = net }
  }

  least
}

// Scales each row toward its source's mass, and fills in what each target then receives. Returns
// how far the rows are from their masses in all, which only a boost keeps from being 0.
pub fn Coupling.rescale_rows(edit self, boost: F64, edit received: [F64]) -> F64 {
  require received.size == @scales.size

  received.fill(0.0)
  var error = 0.0
  for edit row in @rows {
    sum = math.sum_of_pairs(row.targets, row.weights, (to, weight) => F64(weight) * @scales[to])
    step = (row.mass / sum).ln() - row.log_scale
    row.log_scale += step * overshoot(step, boost)
    row.scale = row.log_scale.exp()
    error += (row.scale * sum - row.mass).abs()
    for at, to in row.targets { received[to] += F64(row.weights[at]) * row.scale }
  }

  for to, scale in @scales { received[to] *= scale }
  error
}

// Adds a step to the logarithm of each column's scale.
pub fn Coupling.rescale_columns(edit self, steps: [F64]) {
  require steps.size == @scales.size

  for to, step in steps {
    @log_scales[to] += step
    @scales[to] = @log_scales[to].exp()
  }

  if @log_scales.any(drift => drift.abs() >= max_drift) {
    @restart(@potentials(), @smoothing)
    @rebuilds += 1
  }
}

pub fn Coupling.potentials(self) -> List<F64> {
  List.filled_by(@scales.size, to => @cached_potentials[to] + @smoothing * @log_scales[to])
}

// How many pairs carry enough mass to be in the cache.
pub fn Coupling.pair_count(self) -> Int { @rows.sum(row => row.targets.size) }

// The most that one of those pairs costs beyond its source's cheapest move.
pub fn Coupling.dearest_in_use(self) -> Int {
  var dearest = 0
  for row in @rows {
    cheapest = @cheapest_move(row)
    for to in row.targets { dearest = max(dearest, @costs[row.source][to] - cheapest) }
  }

  dearest
}

// Calls `visit` with each of those pairs' source, target and mass.
pub fn Coupling.each_pair(self, visit: fn(Size, Size, F64)) {
  for row in @rows {
    for at, to in row.targets { visit(row.source, to, @pair_mass(row, at)) }
  }
}

// The same, with all of one source's pairs in each call.
pub fn Coupling.each_row(self, visit: fn(Size, [u32], [F64])) {
  for row in @rows {
    visit(row.source, row.targets, List.filled_by(row.targets.size, at => @pair_mass(row, at)))
  }
}

fn Coupling.pair_mass(self, row: Row, at: Size) -> F64 {
  row.scale * F64(row.weights[at]) * @scales[row.targets[at]]
}

// What to multiply a step by. Stepping past the exact scale takes far fewer sweeps, and for a boost
// from 0 to 1 this never goes so far past that the step makes things worse.
pub fn overshoot(step: F64, boost: F64) -> F64 { 1.0 + boost / (1.0 + step.abs()) }

// The longer a smoothing has gone unsolved, the slower it's converging, and the more a boost helps.
pub fn boost_after(sweeps: Int) -> F64 { F64(sweeps) / (F64(sweeps) + 20.0) }
