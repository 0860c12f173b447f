// Tells when a huge cost blurs the ones that decide a blend. A dear cost can be capped, but the
// arithmetic has to reach as far as any rebate, which is a negative cost.

import ./blend_input { BlendInput }
import ./blending { smallest_step }
import ./float_costs { largest_cost }
import ./grid { Grid }
import ./meeting { can_meet }
import ./offsets { dearest_allowed, offset_beside_rebate }

// A blend tells two costs apart beside one that's 2 to this power times their difference.
const resolved_digits = 45

// A cost dwarfs those that are this many times nearer to 0.
pub const headroom = 1e6

// Whether the rebate hides the step between the closest bins, and also dwarfs the dearest move that
// the histograms need. Bins that almost coincide needn't be told apart if their mass has far to go.
pub fn is_blurred_by(rebate: F64, input: BlendInput<F64>) -> Bool {
  if rebate <= input.smoothing().ldexp(resolved_digits) { return false }

  costs = input.costs
  (offset, dwarfed) = (offset_beside_rebate(costs, rebate), rebate / headroom)
  dwarfs_all = dearest_allowed(costs, offset) <= dwarfed

  // If every bin has such a rebate, it mustn't pass for the step between them.
  step = smallest_step(costs, cost => {
    if dwarfs_all and cost - offset < -dwarfed { offset } else { cost }
  })

  rebate > step.ldexp(resolved_digits)
    and (dwarfs_all or can_meet(input, offset, dwarfed))
    and not can_meet(input, offset, -dwarfed)
}

// A grid that reaches this far is still fine enough for the most crowded bins, and any smoothing.
pub fn fine_reach(costs: [List<F64>], smoothing: F64) -> F64 {
  var fine = max(smallest_step(costs, cost => cost), smoothing).ldexp(resolved_digits)
  rebate = largest_cost(costs, cost => -cost)
  if smoothing > 0.0 {
    fine = min(fine, max(deciding_cost(costs, smoothing).ldexp(resolved_digits), headroom * rebate))
  }

  if rebate == 0.0 { return fine }

  // A rebate in every bin would pass for the step between them. That may cost the grid a few
  // digits, but past those it's the forbidding cost that has to give way.
  without_rebates =
    max(smallest_step(costs, cost => max(cost, 0.0)), smoothing).ldexp(resolved_digits)
  min(fine, max(256.0 * max(without_rebates, rebate), headroom * dearest_allowed(costs, 0.0)))
}

// A grid that reaches this far rounds no cost by enough to show in a smoothed blend.
pub fn smooth_reach(costs: [List<F64>], smoothing: F64) -> F64 {
  8.0 * deciding_cost(costs, smoothing).ldexp(resolved_digits)
}

// Whether one that reaches further does. It needn't, since it may hold every cost exactly.
pub fn is_too_coarse(reach: F64, costs: [List<F64>], smoothing: F64) -> Bool {
  if reach <= smooth_reach(costs, smoothing) { return false }

  grid = Grid.reaching(reach)
  visible = grid.steps(deciding_cost(costs, smoothing)) / 1000.0
  costs.any(row => row.any(cost => cost < reach and grid.steps(cost).floor_mod(1.0) > visible))
}

// Differences of about this size decide a smoothed blend, even between bins that are further apart.
// Once the step between those dwarfs the smoothing, the blend is as good as sharp.
fn deciding_cost(costs: [List<F64>], smoothing: F64) -> F64 {
  max(smoothing, smallest_step(costs, cost => cost) / headroom)
}
