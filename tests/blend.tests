import random
import sinkhorn { BlendOptions, Problem, blend }
import sinkhorn/real
import ./helpers { as_floats, row_costs }
import ./model { cheapest_by_flow, smoothed_blend }

// A small bump whose first bin is `start`.
fn bump(start: Size, scale: Int = 1) -> List<Int> {
  List.filled(start, 0) + [10 * scale, 30 * scale, 20 * scale] + List.filled(8 - start, 0)
}

test "a bump slides to where the weights put it, and keeps its shape" {
  (weights, start) = each(([1.0, 1.0], 4), ([3.0, 1.0], 2), ([0.0, 5.0], 8), ([1e308, 1e308], 4))
  blended = blend([bump(0), bump(8)], weights, row_costs(11))
  expect blended.masses == bump(start) and blended.is_settled
}

test "a bump that belongs halfway between bins is shared between them" {
  masses = blend([bump(0), bump(7)], [1.0, 1.0], row_costs(11)).masses
  expect masses == [0, 0, 0, 5, 20, 25, 10, 0, 0, 0, 0]
}

test "three bumps blend to one at their mean position" {
  expect blend([bump(0), bump(1), bump(8)], [1.0; 3], row_costs(11)).masses == bump(3)
}

test "a histogram blended with itself isn't blurred" {
  histogram = bump(2, each(1, 1_000_000, 1_000_000_000_000))
  expect blend([histogram, histogram], [1.0, 2.0], row_costs(11)).masses == histogram
}

test "more smoothing gives a softer blend" {
  masses =
    blend([bump(0), bump(8)], [1.0, 1.0], row_costs(11), BlendOptions { smoothing: 2.0 }).masses

  expect masses.sum() == 60 and masses[3] > 0 and masses[5] < 30 and masses[7] > 0
}

test "with a smoothing, each bin gets the textbook amount, rounded up or down" (seed: u32) {
  var rng = random.new(seed)
  (bins, most) = (2 + rng.below(5), 10.pow(1 + rng.below(9)))
  var masses = [1] + List.filled_by(bins - 1, _ => rng.below(most))
  histograms = List.filled_by(1 + rng.below(3), _ => {
    rng.shuffle(edit masses)
    copy masses
  })

  weights = histograms.map(_ => F64(1 + rng.below(4)))
  costs = List.filled_by(bins, _ => List.filled_by(bins, _ => rng.below(100) - 20))
  smoothing = F64(20 + rng.below(100))
  options = BlendOptions { smoothing }
  floats = as_floats(costs)
  amounts = smoothed_blend(histograms, weights, costs, smoothing)
  whole = blend(histograms, weights, costs, options)
  float = real.blend(histograms, weights, floats, options)
  expect whole.is_settled and float.is_settled
  for blended in [whole.masses, float.masses] {
    // A settled blend may still be out by one part in 10,000 of the mass.
    for bin, amount in amounts {
      expect (F64(blended[bin]) - amount).abs() < 1.0 + 1e-4 * F64(masses.sum())
    }
  }
}

test "huge costs that forbid some moves leave the others alone" {
  var costs = row_costs(22)
  for from, edit row in costs {
    for to, edit cost in row {
      if from / 11 != to / 11 { cost = 1_000_000_000_000_000_000 }
    }
  }

  blended = blend([bump(0) + bump(6, 2), bump(8) + bump(0, 2)], [1.0, 1.0], costs)
  expect blended.masses == bump(4) + bump(3, 2) and blended.is_settled
}

fn cost_of_reaching(masses: [Int], histograms: [List<Int>], weights: [Int]) -> i128 {
  var total: i128 = 0
  for at, histogram in histograms {
    problem = Problem(histogram, masses, row_costs(3)) catch _ { panic("totals differ") }
    total += weights[at] * cheapest_by_flow(problem)
  }

  total
}

test "with little or no smoothing, no other histogram is cheaper to reach" (seed: u32) {
  var rng = random.new(seed)
  histograms = List.filled_by(2, _ => {
    cuts = [rng.below(13), rng.below(13)].sorted()
    copy [cuts[0], cuts[1] - cuts[0], 12 - cuts[1]][..]
  })

  weights = [1 + rng.below(4), 1 + rng.below(4)]
  options = each(BlendOptions {}, BlendOptions { smoothing: 0.01 })
  blended = blend(histograms, weights.map(weight => F64(weight)), row_costs(3), options)
  cost = cost_of_reaching(blended.masses, histograms, weights)
  for first in 0..=12 {
    for second in 0..=12 - first {
      other = [first, second, 12 - first - second]
      expect cost <= cost_of_reaching(other, histograms, weights)
    }
  }
}

test "a blend that's cut short keeps its total, and says so" {
  max_sweeps = each(0, 3)
  blended = blend([bump(0), bump(8)], [1.0, 1.0], row_costs(11), BlendOptions { max_sweeps })
  expect not blended.is_settled and blended.sweeps == max_sweeps and blended.masses.sum() == 60
}

test "a blend is settled with just the sweeps that it needs, and not with one fewer" {
  (histograms, weights, costs) = ([bump(0), bump(7)], [1.0, 2.0], row_costs(11))
  options = each(BlendOptions {}, BlendOptions { smoothing: 0.5 })
  full = blend(histograms, weights, costs, options)
  exact = blend(histograms, weights, costs, BlendOptions { ..options, max_sweeps: full.sweeps })
  short = blend(histograms, weights, costs, BlendOptions { ..options, max_sweeps: full.sweeps - 1 })
  expect full.is_settled and exact == full
  expect not short.is_settled and short.sweeps == full.sweeps - 1
}

test "a sole histogram does move if that's cheaper than staying" {
  expect blend([[3, 4]], [1.0], [[5, 1], [9, 0]]).masses == [0, 7]
}

test "empty histograms, a single bin and the largest total are blended" {
  most = Int.max_value()
  expect blend([[], []], [1.0, 1.0], []).masses == []
  expect blend([[0], [0]], [1.0, 1.0], [[3]]).masses == [0]
  expect blend([[7], [7]], [1.0, 1.0], [[3]]).masses == [7]

  // The total is exact, while the shape only settles to one part in 10,000.
  masses = blend([[most, 0, 0], [0, 0, most]], [1.0, 1.0], row_costs(3)).masses
  expect masses.sum() == most and masses[1] >= most - most / 10_000
}

test "any smoothing keeps the total" {
  options = BlendOptions { smoothing: each(5e-324, 1e-20, F64.max_value()), max_sweeps: 3000 }
  masses = blend([bump(0), bump(7)], [1.0, 2.0], row_costs(11), options).masses
  expect masses.sum() == 60 and masses.all(mass => mass >= 0)
}

test "histograms that don't match, and bad weights, are refused" {
  costs = row_costs(2)
  expect blend([[1, 1], [1, 2]], [1.0, 1.0], costs) fails :unequal_totals(2, 3)
  expect blend([[1, 1], [3, -1]], [1.0, 1.0], costs) fails :negative_mass(-1)
  expect blend([[1, 1], [2]], [1.0, 1.0], costs) fails :wrong_shape
  expect blend([[2], [2]], [1.0, 1.0], costs) fails :wrong_shape
  expect blend([], [], costs) fails :bad_weights
  expect blend([[1, 1]], [1.0, 1.0], costs) fails :bad_weights
  expect blend(
    [[1, 1], [2, 0]],
    [0.0, each(0.0, -1.0, F64.nan(), F64.infinity())],
    costs,
  ) fails :bad_weights
}

test "masses, costs and weights of wildly different sizes keep their total" (seed: u32) {
  var rng = random.new(seed)
  bins = 1 + rng.below(5)
  masses = List.filled_by(bins, _ => rng.below(1 << rng.below(60)))
  costs = List.filled_by(bins, _ => {
    List.filled_by(bins, _ => (2 * rng.below(2) - 1) * rng.below(10.pow(rng.below(19)) + 1))
  })

  weights = [1.0, 1.0.ldexp(rng.below(200) - 100)]
  options = each(BlendOptions { max_sweeps: 2000 }, BlendOptions {})
  blended = blend([masses, masses.reversed()], weights, costs, options)
  expect blended.masses.sum() == masses.sum() and blended.masses.all(mass => mass >= 0)
}

test "a blend is refused first for its weights, then for its costs, and last for its masses" {
  histograms: List<List<Int>> = [[1, 1], [1, 2]]
  costs: List<List<Int>> = [[0, 10.pow(18) + 1], [1, 0]]
  floats = as_floats(costs)
  expect blend(histograms, [0.0, 0.0], costs) fails :bad_weights
  expect blend(histograms, [1.0, 1.0], costs) fails :cost_out_of_range
  expect real.blend(histograms, [1.0, 1.0], floats) fails :unequal_totals(2, 3)
}

test "a blend whose total doesn't fit in an Int is refused" {
  histograms = List<List<Int>>.filled(2, [Int.max_value(), 1])
  expect blend(histograms, [1.0, 1.0], [[0, 1], [1, 0]]) fails :too_much_mass
  expect real.blend(histograms, [1.0, 1.0], [[0.0, 1.0], [1.0, 0.0]]) fails :too_much_mass
}
