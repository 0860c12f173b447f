// What a blend says that it costs.

import random
import sinkhorn { Blend, BlendOptions, Problem, blend }
import sinkhorn/real
import ./helpers { as_floats, peak_at, row_costs, scatter }
import ./model { cheapest_by_trying }

fn ranges(blended: Blend) -> List<(i128, i128)> { blended.bounds.map(it => (it.lower, it.upper)) }

fn ends(mass: Int) -> List<List<Int>> { [[mass, 0, 0, 0, 0], [0, 0, 0, 0, mass]] }

test "each histogram has its bounds, in order, whatever its weight" {
  blended = blend(ends(2) + [[0, 0, 0, 2, 0]], [3.0, 1.0, 0.0], row_costs(5))
  expect blended.masses == [0, 2, 0, 0, 0] and ranges(blended) == [(2, 2), (18, 18), (8, 8)]
}

test "the histogram is the source, and the blend is the target" {
  blended = blend([[3, 0], [0, 3]], [1.0, 1.0], [[0, 1], [5, 0]])
  expect blended.masses == [0, 3] and ranges(blended) == [(3, 3), (0, 0)]
}

test "a forbidden move shows in the bounds of a settled blend" {
  costs = row_costs(5).map(row => row.map(cost => if cost > 1 { 1_000_000_000 } else { cost }))
  blended = blend(ends(1), [2.0, 1.0], costs)
  expect blended.masses == [1, 0, 0, 0, 0] and blended.is_settled
  expect ranges(blended)[0] == (0, 0)
  expect 999_001_000 <= blended.bounds[1].lower and blended.bounds[1].upper == 1_000_000_000
}

test "a forbidding float shows at its own cost, and not at its cap" {
  costs = row_costs(5).map(row => row.map(cost => if cost > 1 { 1e300 } else { F64(cost) }))
  blended = real.blend(ends(1), [2.0, 1.0], costs)
  expect blended.masses == [1, 0, 0, 0, 0] and blended.is_settled
  expect blended.bounds[0] == real.Bounds { lower: 0.0, upper: 0.0 }
  expect 0.999001e300 <= blended.bounds[1].lower <= 1e300 and blended.bounds[1].upper == 1e300
}

test "the smoothing doesn't enter into the cost" {
  blended = blend(ends(1000), [1.0, 1.0], row_costs(5), BlendOptions { smoothing: 1.0 })
  (lower, upper) = ranges(blended)[each(0, 1)]
  expect blended.masses == [10, 208, 564, 208, 10]
  expect lower <= 4496 <= upper and upper - lower <= 4
}

test "a blend with no sweeps has true bounds" {
  blended = blend(ends(1000), [1.0, 1.0], row_costs(5), BlendOptions { max_sweeps: 0 })
  (lower, upper) = ranges(blended)[each(0, 1)]
  expect blended.masses == [361, 132, 14, 132, 361]
  expect not blended.is_settled and blended.sweeps == 0 and lower <= 7152 <= upper
}

test "empty histograms have true bounds, as do those beside one that has all the weight" {
  expect ranges(blend([[], []], [1.0, 1.0], [])) == [(0, 0), (0, 0)]
  expect real.blend([[]], [1.0], []).bounds == [real.Bounds { lower: 0.0, upper: 0.0 }]
  expect ranges(blend([[0], [0]], [1.0, 1.0], [[3]])) == [(0, 0), (0, 0)]
  expect ranges(blend([[2, 0], [0, 2]], [1.0, 0.0], [[3, 4], [7, 5]])) == [(6, 6), (14, 14)]
}

test "float bounds are rounded outward, even past the largest float" {
  expect real.blend([[3]], [1.0], [[0.1]]).bounds
    == [real.Bounds { lower: 0.3, upper: 0.30000000000000004 }]
  expect real.blend([[2]], [1.0], [[F64.max_value()]]).bounds
    == [real.Bounds { lower: F64.max_value(), upper: F64.infinity() }]
}

test "the bounds enclose the cheapest plan, and are close if the blend is settled" (seed: u32) {
  var rng = random.new(seed)
  (bins, units) = (1 + rng.below(5), rng.below(6))
  histograms = List.filled_by(1 + rng.below(4), _ => scatter(edit rng, units, bins))

  weights = [1.0] + histograms[1..].map(_ => F64(rng.below(3)))
  costs = List.filled_by(bins, _ => {
    List.filled_by(bins, _ => if rng.below(4) == 0 { 10.pow(15) } else { rng.below(10_000) - 2000 })
  })

  options = each(
    BlendOptions {},
    BlendOptions { smoothing: 500.0, max_sweeps: 2000 },
    BlendOptions { max_sweeps: 1 },
  )
  whole = blend(histograms, weights, costs, options)
  float = real.blend(histograms, weights, as_floats(costs), options)
  for at, histogram in histograms {
    (lower, upper) = ranges(whole)[at]
    expect lower <= cheapest_by_trying(Problem(histogram, whole.masses, costs)) <= upper
    if whole.is_settled {
      expect 1000 * (upper - lower) <= min(lower.abs(), upper.abs())
    }

    (low, high) = (float.bounds[at].lower, float.bounds[at].upper)
    expect low <= F64(cheapest_by_trying(Problem(histogram, float.masses, costs))) <= high
    if float.is_settled { expect 1000.0 * (high - low) <= min(low.abs(), high.abs()) }
  }
}

// By squared distance on a line, the cheapest plan pairs units off in order.
fn cheapest_in_order(take supply: List<Int>, take demand: List<Int>) -> i128 {
  var cost: i128 = 0
  for from, edit left in supply {
    for to, edit wanted in demand {
      amount = min(left, wanted)
      left -= amount
      wanted -= amount
      cost += i128(amount) * (from - to).pow(2)
    }
  }

  cost
}

test "a total that only just fits in an Int has close bounds" (seed: u32) {
  var rng = random.new(seed)
  (total, unit) = (Int.max_value() - rng.below(2), 1 << each(0, 56))
  histograms = List.filled_by(2 + rng.below(2), _ => {
    cuts = [0] + List.filled_by(3, _ => rng.below(total) >> rng.below(8)).sorted() + [total]
    List.filled_by(4, bin => cuts[bin + 1] - cuts[bin])
  })

  weights = histograms.map(_ => F64(1 + rng.below(3)))
  costs = row_costs(4).map(row => row.map(cost => unit * cost))
  whole = blend(histograms, weights, costs)
  float = real.blend(histograms, weights, as_floats(costs))
  for at, histogram in histograms {
    (lower, upper) = ranges(whole)[at]
    expect lower
      <= unit * cheapest_in_order(histogram, whole.masses)
      <= upper
      <= lower + lower / 1000

    (low, high) = (float.bounds[at].lower, float.bounds[at].upper)
    expect low <= F64(unit * cheapest_in_order(histogram, float.masses)) <= high <= 1.001 * low
  }
}

test "the largest total has close bounds if it needs a finer grid than a forbidding cost allows" {
  most = Int.max_value()
  costs: List<List<F64>> = [[0.0, 0.25, 1e300], [0.25, 0.0, 0.25], [1e300, 0.25, 0.0]]
  bounds = real.blend([[most, 0, 0], [0, 0, most]], [1.0, 1.0], costs).bounds[each(0, 1)]
  expect bounds.lower <= 0.25 * F64(most) <= bounds.upper <= 1.001 * bounds.lower
}

test "the largest total is blended with costs of any size and sign" (seed: u32) {
  var rng = random.new(seed)
  var masses = List.filled_by(rng.below(5), _ => rng.below(1 << rng.below(61)))
  masses.push(Int.max_value() - masses.sum())
  histograms = List.filled_by(1 + rng.below(3), _ => {
    rng.shuffle(edit masses)
    copy masses
  })

  weights = [1.0] + histograms[1..].map(_ => F64(rng.below(3)))
  costs =
    masses.map(_ => masses.map(_ => (rng.below(3) - 1) * 10.pow(18 - rng.below(2) * rng.below(19))))
  floats =
    costs.map(row => row.map(cost => F64(cost).ldexp(rng.below(2) * (rng.below(2064) - 1100))))
  options =
    each(BlendOptions { max_sweeps: 2000 }, BlendOptions { smoothing: 1.0, max_sweeps: 2000 })
  expect blend(histograms, weights, costs, options).bounds.all(it => it.lower <= it.upper)
  expect real.blend(histograms, weights, floats, options).bounds.all(it => it.lower <= it.upper)
}

test "each of 150 histograms with float costs has its own bounds, sharp or smoothed" {
  histograms = List.filled_by(150, at => peak_at(at % 5, 1000, 5))
  (options, masses, costs) = each(
    (BlendOptions {}, [0, 0, 1000, 0, 0], [4000.0, 1000.0, 0.0, 1000.0, 4000.0]),
    (
      BlendOptions { smoothing: 1.0 },
      [10, 208, 564, 208, 10],
      [4496.0, 1496.0, 496.0, 1496.0, 4496.0],
    ),
  )

  blended = real.blend(histograms, [1.0; 150], as_floats(row_costs(5)), options)
  expect blended.masses == masses and blended.is_settled and blended.bounds.size == 150
  for at, bounds in blended.bounds { expect bounds.lower <= costs[at % 5] <= bounds.upper }
}
