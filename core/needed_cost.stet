// Finds how dear a move has to be allowed before histograms with float costs can meet.
//
// The table alone can't say. Costs that are far above the steps between bins may be there to forbid
// their moves, or be ordinary ones between bins that come in close pairs.

import ./blend_input { BlendInput }
import ./float_costs { dearest_cost }
import ./floats { split }
import ./meeting { can_meet }

// Each histogram that has any weight can meet the heaviest by moves that cost no more than this
// beyond the offset. It's at least `least`, and otherwise within a factor of 2 of what is needed.
//
// The table's dearest cost never counts as needed. Capping it alone leaves the costs in the same
// order, so a forbidden move that can't be avoided needn't blur the others.
pub fn needed_cost(input: BlendInput<F64>, offset: F64, least: F64) -> F64 {
  limits = [least] + magnitudes(input.costs, offset).filter(limit => limit > least)
  too_low = limits[..limits.size - 1].partition_point(limit => not can_meet(input, offset, limit))
  limits[too_low]
}

// The power of 2 that's next above each cost but the dearest, once the offset is taken off. They're
// in order, and none is repeated.
fn magnitudes(costs: [List<F64>], offset: F64) -> List<F64> {
  dearest = dearest_cost(costs)
  var exponents = Set<Int>()
  for row in costs {
    for cost in row {
      if offset < cost < dearest { exponents.add(split(cost - offset).exponent) }
    }
  }

  // An exponent is that of the last of a float's 53 digits.
  exponents.keys().sorted().map(exponent => 1.0.ldexp(exponent + 53))
}
