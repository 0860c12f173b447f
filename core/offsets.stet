// Guesses the offset, which is an amount that has been added to every cost. It changes no blend, so
// it has to be taken off before costs are compared by their size.
//
// A table doesn't say what its offset is, and rebates and forbidding costs can pass for one. There
// are three guesses, since each caller has to be safe from a different mistake.
//
// - A float grid reaches out from 0, and has to get past the ordinary costs. So `offset_for_grid`
//   is never negative, and never a forbidding cost.
// - A huge rebate has to be noticed, even if every bin has it. So `offset_beside_rebate` may be
//   negative, but never comes near the rebate's size.
// - Groups have to be found whatever was added, even if that hides every rebate's sign. So
//   `offset_for_groups` goes only by the gaps between costs.

import ./float_costs { dearest_cost, largest_cost }

// A cost of staying may be a rebate itself, unless it's over this many times nearer to 0 than the
// largest one. A grid that reaches the rebate has 6 binary digits to spare, and so keeps all the
// digits of any cost that's larger than that.
const rebate_to_offset = 64.0

// A gap between two costs is no step between neighboring bins if it's over this many times the
// gaps that follow it.
const outlying_gap = 4

// The least cost that isn't a rebate, or 0 if that may be one that only forbids its moves.
pub fn offset_for_grid(costs: [List<F64>]) -> F64 {
  dearest = dearest_cost(costs)
  costs.filter_map(row => row.filter(cost => 0.0 <= cost < dearest).min()).min() else 0.0
}

// The cost of staying that's nearest to 0, or 0 if that may be a rebate too.
pub fn offset_beside_rebate(costs: [List<F64>], rebate: F64) -> F64 {
  stays = List.filled_by(costs.size, bin => costs[bin][bin])
  offset = stays.min_by(cost => cost.abs()) else panic("there is a bin")
  if offset.abs() < rebate / rebate_to_offset { offset } else { 0.0 }
}

// The most that a move costs beyond the offset, but for the dearest cost, which may only forbid.
pub fn dearest_allowed(costs: [List<F64>], offset: F64) -> F64 {
  dearest = dearest_cost(costs)
  largest_cost(costs, cost => if cost == dearest { 0.0 } else { cost - offset })
}

// Returns the offset and the next cost above it, given the dearest cost of staying and the dearest
// move within a group. Returns none if the groups have no ordinary move that shows it.
pub fn offset_for_groups(costs: [List<Int>], stay: Int, dearest: Int) -> (Int, Int)? {
  // Staying shows the offset, unless that earns a rebate in every bin.
  var offset = stay
  var next = try next_cost(offset, costs)
  while stands_apart(offset, next, costs) {
    if next >= dearest { return none }
    offset = next
    next = next_cost(offset, costs) else panic("the dearest is above it")
  }

  (offset, next)
}

// Whether a cost is much further below the next than that one and the two after it are from each
// other. The difference is then no step between neighboring bins.
fn stands_apart(cost: Int, next: Int, costs: [List<Int>]) -> Bool {
  second = next_cost(next, costs) else return true
  var gap = second - next
  if next_cost(second, costs) is some(third) { gap = min(gap, third - second) }
  next - cost > outlying_gap * gap
}

fn next_cost(after: Int, costs: [List<Int>]) -> Int? {
  costs.filter_map(row => row.filter(cost => cost > after).min()).min()
}
