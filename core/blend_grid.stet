// Chooses how far the grid reaches that a blend's float costs are rounded to.
//
// A grid has 59 binary digits, so the further it reaches, the coarser it is. A dear cost can be
// capped at the reach, but every rebate has to be within it. The moves that the histograms need
// call for one reach, and a smoothing may call for a shorter one.

import ./blend_input { BlendInput }
import ./blurring { resolving }
import ./float_costs { Reach, are_at_least, are_finite, dearest_cost, largest_cost }
import ./floats { split }
import ./grid { Grid }
import ./meeting { can_meet }
import ./offsets { dearest_allowed, offset_for_grid }
import ./problem { smallest_step }

// A cost that's capped at this many times those that matter leaves its move just as unused.
const cap_margin = 1e6

// Once the step between bins is this many times the smoothing, the blend is as good as sharp.
const sharp_ratio = 1e6

// Rounding a cost doesn't show in a smoothed blend if it's this many times less than the
// differences that decide it.
const unseen_ratio = 1000.0

// A cost is at least 8,192 of the steps of a grid that just resolves it. One that reaches this many
// times further leaves it 1,024, which is still over `unseen_ratio`.
const smooth_stretch = 8.0

// Beside rebates, a grid may reach this many times further than resolves the step between bins.
// That leaves it 32 of the grid's steps, which are enough to keep the bins apart.
const rebate_stretch = 256.0

pub data BlendGrid {
  reach: Reach,
  // Whether the smoothing shortened the reach. That only does no harm if no capped move is made.
  may_cap_needed_move: Bool,
}

// The sizes that the choice goes by. The step is the cost between the closest bins.
data Sizes { step: F64, smoothing: F64, rebate: F64 }

pub fn BlendGrid.new(input: BlendInput<F64>) -> BlendGrid {
  proved require are_finite(input.costs)
  claim are_at_least(input.costs, -result.reach)

  costs = input.costs
  rebate = largest_cost(costs, cost => -cost)
  sizes = Sizes { step: smallest_step(costs, cost => cost), smoothing: input.smoothing(), rebate }
  for_moves = max(reach_for_moves(input, sizes), rebate)
  for_smoothing = max(smooth_stretch * resolving(sizes.deciding_cost()), rebate)
  is_shortened =
    sizes.smoothing > 0.0 and for_smoothing < for_moves and shows_rounding(costs, for_moves, sizes)
  BlendGrid {
    reach: if is_shortened { for_smoothing } else { for_moves },
    may_cap_needed_move: is_shortened,
  }
}

// Every cost is reached if that leaves the grid fine enough. Otherwise the cap is well above the
// moves that are needed.
fn reach_for_moves(input: BlendInput<F64>, sizes: Sizes) -> F64 {
  fine = fine_reach(input.costs, sizes)
  full = largest_cost(input.costs, cost => cost.abs())
  if full <= fine { return full }

  offset = offset_for_grid(input.costs)
  min(offset + cap_margin * needed_cost(input, offset, fine / cap_margin), full)
}

// A grid that reaches this far is still fine enough for the most crowded bins, and any smoothing.
fn fine_reach(costs: [List<F64>], sizes: Sizes) -> F64 {
  var fine = resolving(max(sizes.step, sizes.smoothing))
  if sizes.smoothing > 0.0 {
    fine = min(fine, max(resolving(sizes.deciding_cost()), cap_margin * sizes.rebate))
  }

  if sizes.rebate == 0.0 { return fine }

  // A rebate in every bin would pass for the step between them. That may cost the grid a few
  // digits, but past those it's the forbidding cost that has to give way.
  without_rebates = resolving(max(smallest_step(costs, cost => max(cost, 0.0)), sizes.smoothing))
  stretched = rebate_stretch * max(without_rebates, sizes.rebate)
  min(fine, max(stretched, cap_margin * dearest_allowed(costs, 0.0)))
}

// Differences of about this size decide a smoothed blend, even between bins that are further apart.
fn Sizes.deciding_cost(self) -> F64 { max(@smoothing, @step / sharp_ratio) }

// Whether a cost would be rounded by enough to show in a smoothed blend. Even on a coarse grid it
// needn't be, since that may hold every cost exactly.
fn shows_rounding(costs: [List<F64>], reach: F64, sizes: Sizes) -> Bool {
  grid = Grid.reaching(reach)
  visible = grid.steps(sizes.deciding_cost()) / unseen_ratio
  costs.any(row => row.any(cost => cost < reach and grid.steps(cost).floor_mod(1.0) > visible))
}

// Each histogram that has any weight can meet the heaviest by moves that cost no more than this
// beyond the offset. It's at least `least`, and otherwise within a factor of 2 of what is needed.
//
// The table alone can't say. Costs that are far above the steps between bins may be there to forbid
// their moves, or be ordinary ones between bins that come in close pairs.
//
// The table's dearest cost never counts as needed. Capping it alone leaves the costs in the same
// order, so a forbidden move that can't be avoided needn't blur the others.
fn needed_cost(input: BlendInput<F64>, offset: F64, least: F64) -> F64 {
  limits = [least] + magnitudes(input.costs, offset).filter(limit => limit > least)
  too_low = limits[..limits.size - 1].partition_point(limit => not can_meet(input, offset, limit))
  limits[too_low]
}

// The power of 2 that's next above each cost but the dearest, once the offset is taken off. They're
// in order, and none is repeated.
fn magnitudes(costs: [List<F64>], offset: F64) -> List<F64> {
  dearest = dearest_cost(costs)
  var exponents = Set<Int>()
  for row in costs {
    for cost in row {
      if offset < cost < dearest { exponents.add(split(cost - offset).exponent) }
    }
  }

  // An exponent is that of the last of a float's 53 digits.
  exponents.keys().sorted().map(exponent => 1.0.ldexp(exponent + 53))
}
