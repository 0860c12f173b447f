// Tells when a huge cost blurs the ones that decide a blend. A dear cost can be capped, but the
// arithmetic has to reach as far as any rebate, which is a negative cost.

import ./blend_input { BlendInput }
import ./float_costs { largest_cost }
import ./meeting { can_meet }
import ./offsets { dearest_allowed, offset_beside_rebate }
import ./problem { cheapest_moves, smallest_step }
import ./sole_histogram { kept_histogram }

// A blend tells two costs apart beside one that's 2 to this power times their difference.
const resolved_digits = 45

// A rebate dwarfs the costs that are this many times nearer to 0.
const dwarfing_ratio = 1e6

// The largest cost beside which a blend still sees this difference.
pub fn resolving(difference: F64) -> F64 { difference.ldexp(resolved_digits) }

// Whole costs are only rounded in the iteration, which never sees an empty bin's moves. Without a
// smoothing, its answer is then sharpened by the exact costs.
pub fn are_whole_costs_blurred(input: BlendInput<Int>) -> Bool {
  if input.options.smoothing is none { return false }
  rebate = largest_rebate(input)
  if rebate == 0 { return false }

  floats = input.costs.map(row => row.map(cost => F64(cost)))
  is_blurred_by(F64(rebate), input.restated(floats, input.options.smoothing))
}

// The grid reaches every rebate, so even one that no mass can earn may blur the other costs.
pub fn are_floats_blurred(input: BlendInput<F64>) -> Bool {
  kept_histogram(input) is none and is_blurred_by(largest_cost(input.costs, cost => -cost), input)
}

// Whether the rebate hides the step between the closest bins, and also dwarfs the dearest move that
// the histograms need. Bins that almost coincide needn't be told apart if their mass has far to go.
fn is_blurred_by(rebate: F64, input: BlendInput<F64>) -> Bool {
  if rebate <= resolving(input.smoothing()) { return false }

  costs = input.costs
  (offset, dwarfed) = (offset_beside_rebate(costs, rebate), rebate / dwarfing_ratio)
  dwarfs_all = dearest_allowed(costs, offset) <= dwarfed

  // If every bin has such a rebate, it mustn't pass for the step between them.
  step = smallest_step(costs, cost => {
    if dwarfs_all and cost - offset < -dwarfed { offset } else { cost }
  })

  rebate > resolving(step)
    and (dwarfs_all or can_meet(input, offset, dwarfed))
    and not can_meet(input, offset, -dwarfed)
}

// How far below 0 the costs go, for the moves that any of the blended mass could make.
fn largest_rebate(input: BlendInput<Int>) -> Int {
  cheapest = cheapest_moves(input.costs)
  var rebate = 0
  for at, histogram in input.histograms {
    for bin, mass in histogram {
      if input.weights[at] > 0.0 and mass > 0 { rebate = max(rebate, -cheapest[bin]) }
    }
  }

  rebate
}
