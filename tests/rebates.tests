// Blends beside a rebate, which is a negative cost.

import random
import sinkhorn { BlendOptions, Problem, blend, costs_between }
import sinkhorn/real
import ./helpers { as_floats, as_whole, clustered_costs, peak_at, row_costs }
import ./model { cheapest_by_flow }

// Only the spare units, which are at 5000, can earn the rebate.
fn two_groups(spare: Int) -> List<List<Int>> {
  [[4, 0, 0, 6, 0, 0, spare, 0], [0, 0, 4, 0, 0, 6, spare, 0]]
}

test "a blend beside a huge rebate is right, or isn't settled" {
  (costs, spare) = (clustered_costs(each(1e20, 1e30, 1e300)), each(0, 1))
  options = each(BlendOptions {}, BlendOptions { smoothing: 0.1 })
  blended = real.blend(two_groups(spare), [1.0, 1.0], costs, options)
  expect blended.masses == [0, 4, 0, 0, 6, 0, 0, spare] or not blended.is_settled
  expect blended.masses.sum() == 10 + spare
}

test "the bounds of a blend beside a huge rebate are true of the costs that were given" {
  options = each(BlendOptions {}, BlendOptions { smoothing: 0.1 })
  blended = real.blend(two_groups(0), [1.0, 1.0], clustered_costs(each(1e20, 1e30, 1e300)), options)

  // No plan can earn the rebate, so the model needn't know of it.
  whole = as_whole(clustered_costs(0.0))
  for at, histogram in two_groups(0) {
    cheapest = F64(cheapest_by_flow(Problem(histogram, blended.masses, whole)))
    expect blended.bounds[at].lower <= cheapest <= blended.bounds[at].upper
  }
}

test "a blend beside an ordinary rebate is right, and settled" {
  options = each(BlendOptions {}, BlendOptions { smoothing: 0.1 })
  spare = each(0, 1)
  blended = real.blend(two_groups(spare), [1.0, 1.0], clustered_costs(1e6), options)
  expect blended.masses == [0, 4, 0, 0, 6, 0, 0, spare] and blended.is_settled
}

test "the bounds of a blend beside an ordinary rebate are close" {
  bounds = real.blend(two_groups(0), [1.0, 1.0], clustered_costs(1e6)).bounds[each(0, 1)]
  expect bounds.lower <= 10.0 <= bounds.upper and bounds.upper - bounds.lower <= 0.01
}

// Two peaks in the first 9 of 11 bins, whose blend belongs halfway between them. Any spare units
// start in bin 9, and belong in bin 10 if that move has a rebate.
data Peaks { histograms: List<List<Int>>, halfway: List<Int> }

fn draw_peaks(edit rng: random.Rng) -> Peaks {
  (first, stride, spare) = (rng.below(3), 1 + rng.below(3), rng.below(3))
  Peaks {
    histograms: [first, first + 2 * stride].map(bin => peak_at(bin, 7, 9) + [spare, 0]),
    halfway: peak_at(first + stride, 7, 9) + [0, spare],
  }
}

test "settled peaks meet halfway beside any float rebate, and a modest one settles" (seed: u32) {
  var rng = random.new(seed)
  peaks = draw_peaks(edit rng)
  unit = 1.0.ldexp(rng.below(400) - 200)
  offset = each(0.0, 1.0, -1.0).ldexp(rng.below(44))
  rebate = 1.0.ldexp(rng.below(each(80, 800)))
  var costs = row_costs(11).map(row => row.map(cost => unit * (offset + F64(cost))))
  costs[9][10] = unit * (min(offset, 0.0) - rebate)
  if rng.below(2) == 0 { costs[10][0] = F64.max_value() }

  options = each(BlendOptions {}, BlendOptions { smoothing: 0.1 * unit, max_sweeps: 5000 })
  blended = real.blend(peaks.histograms, [1.0, 1.0], costs, options)
  expect if blended.is_settled { blended.masses == peaks.halfway } else { rebate > 1e13 }
}

test "peaks meet halfway beside any whole rebate, unless a smoothed blend earns a huge one" (
  seed: u32,
) {
  var rng = random.new(seed)
  peaks = draw_peaks(edit rng)
  rebate = 1 + rng.below(10.pow(each(3, 13, 16, 18)))
  var costs = row_costs(11)
  costs[9][10] = -rebate

  options = each(BlendOptions {}, BlendOptions { smoothing: 0.1, max_sweeps: 5000 })
  may_blur = options.smoothing is not none and peaks.halfway[10] > 0 and rebate > 10.pow(13)
  blended = blend(peaks.histograms, [1.0, 1.0], costs, options)
  expect if blended.is_settled { blended.masses == peaks.halfway } else { may_blur }
}

// Once a rebate outweighs every other cost, all the mass that can earn it does.
test "a whole rebate that's already decisive changes no settled blend by growing" (seed: u32) {
  var rng = random.new(seed)
  masses = List.filled_by(5, _ => 1 + rng.below(100))
  histograms = [masses, masses.reversed()]
  (from, to) = (rng.below(5), rng.below(5))
  options = BlendOptions { smoothing: 1.0, max_sweeps: 5000 }
  var costs = row_costs(5)
  costs[from][to] = -1000
  modest = blend(histograms, [1.0, 2.0], costs, options)
  expect modest.is_settled

  costs[from][to] = -(10.pow(each(13, 16, 17, 18)))
  huge = blend(histograms, [1.0, 2.0], costs, options)
  for bin, mass in modest.masses {
    // One may be rounded up, and the other down.
    if huge.is_settled { expect (huge.masses[bin] - mass).abs() <= 1 }
  }
}

test "the limit is 2^45 times the cost between the closest bins, or the smoothing if that's more" {
  (options, limit) =
    each((BlendOptions {}, 1.0.ldexp(45)), (BlendOptions { smoothing: 8.0 }, 8.0.ldexp(45)))
  expect real.blend(two_groups(0), [1.0, 1.0], clustered_costs(limit), options).is_settled
  expect not real.blend(two_groups(0), [1.0, 1.0], clustered_costs(limit + 1.0), options).is_settled
}

test "bins that almost coincide don't make an ordinary rebate or offset too large" {
  tenths = List.filled_by(11, at => F64(at) / 10.0)
  bins = tenths + tenths.map(position => position + 1e-7)
  offset = each(0.0, -0.04, -5.0, 5.0)
  var costs = costs_between(bins, bins, (a, b) => offset + (a - b) * (a - b))
  costs[3][4] -= each(0.0, 1.0, 1e5)
  peak = [100] + List.filled(21, 0)
  blended = real.blend([peak, peak.reversed()], [1.0, 1.0], costs)
  expect blended.is_settled and blended.masses[5] + blended.masses[16] == 100
}

test "costs that are all negative blur nothing, at any scale" {
  scale = each(1e-200, 1.0, 1e200)
  likeness = row_costs(9).map(row => row.map(cost => -scale * (-F64(cost) / 4.0).exp()))
  blended = real.blend([peak_at(0, 7, 9), peak_at(2, 7, 9)], [1.0, 1.0], likeness)
  expect blended.is_settled and blended.masses == peak_at(1, 7, 9)
}

test "a huge rebate blurs a blend that can't avoid a forbidden move too" {
  costs = clustered_costs(1e30).map(row => row.map(cost => if cost > 4.0 { 1e300 } else { cost }))
  histograms: List<List<Int>> = [[5, 0, 0, 5, 0, 0, 0, 0], [0, 0, 4, 0, 0, 6, 0, 0]]
  expect not real.blend(histograms, [1.0, 1.0], costs).is_settled
}

test "a huge rebate leaves a blend settled if there's nothing to decide" {
  var costs = clustered_costs(1e30)
  (sole, empty) = (two_groups(0)[0], List.filled(8, 0))
  expect real.blend([empty, empty], [1.0, 1.0], costs).is_settled
  kept = real.blend([sole, sole], [1.0, 1.0], costs)
  expect kept.is_settled and kept.masses == sole

  // Now the first bin's mass should move, by a margin that the rebate hides.
  costs[0][0] = 2.0
  expect not real.blend([sole, sole], [1.0, 1.0], costs).is_settled
}

test "a forbidden move blurs nothing where every bin has an ordinary rebate" {
  rebate = each(1.0, 1e3, 1e6, 1e9, 1e13)
  var costs = as_floats(row_costs(5))
  for bin, edit row in costs { row[bin] = -rebate }

  // The peaks can't reach each other's bins, so neither can stay and earn it.
  (costs[0][4], costs[4][0]) = (1e300, 1e300)
  blended = real.blend([[7, 0, 0, 0, 0], [0, 0, 0, 0, 7]], [1.0, 1.0], costs)
  expect blended.is_settled and blended.masses == [0, 0, 7, 0, 0]
}

test "a forbidden move blurs nothing where one small rebate stands out from a huge offset" {
  var costs = row_costs(9).map(row => row.map(cost => 1e14 + F64(cost)))
  (costs[7][8], costs[8][0]) = (-1.0, 1e300)
  blended = real.blend([peak_at(2, 7, 9), peak_at(4, 7, 9)], [1.0, 1.0], costs)
  expect blended.is_settled and blended.masses == peak_at(3, 7, 9)
}
