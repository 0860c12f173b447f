// Tells when a huge cost blurs the ones that decide a blend. A dear cost can be capped, but the
// arithmetic has to reach as far as any rebate, which is a negative cost.

import ./blend_input { BlendInput }
import ./meeting { can_meet }
import ./offsets { dearest_allowed, offset_beside_rebate }
import ./problem { smallest_step }

// A blend tells two costs apart beside one that's 2 to this power times their difference.
const resolved_digits = 45

// A rebate dwarfs the costs that are this many times nearer to 0.
const dwarfing_ratio = 1e6

// The largest cost beside which a blend still sees this difference.
pub fn resolving(difference: F64) -> F64 { difference.ldexp(resolved_digits) }

// Whether the rebate hides the step between the closest bins, and also dwarfs the dearest move that
// the histograms need. Bins that almost coincide needn't be told apart if their mass has far to go.
pub fn is_blurred_by(rebate: F64, input: BlendInput<F64>) -> Bool {
  if rebate <= resolving(input.smoothing()) { return false }

  costs = input.costs
  (offset, dwarfed) = (offset_beside_rebate(costs, rebate), rebate / dwarfing_ratio)
  dwarfs_all = dearest_allowed(costs, offset) <= dwarfed

  // If every bin has such a rebate, it mustn't pass for the step between them.
  step = smallest_step(costs, cost => {
    if dwarfs_all and cost - offset < -dwarfed { offset } else { cost }
  })

  rebate > resolving(step)
    and (dwarfs_all or can_meet(input, offset, dwarfed))
    and not can_meet(input, offset, -dwarfed)
}
