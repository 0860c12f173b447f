// How a blend of scattered units compares with the cheapest one. Costs are worked out by the model.

import random { Rng }
import sinkhorn { Problem, costs_between }
import sinkhorn/real
import ./helpers { CostKind, Point, Tables, peak_at, scatter, squared_distances }
import ./model { cheapest_by_flow }

fn cheapest_plan(supply: [Int], demand: [Int], costs: [List<Int>]) -> i128 {
  cheapest_by_flow(Problem(supply, demand, costs))
}

// What it costs to reach the histograms' blend from all of them, by weight.
fn cost_of_blend(
  kind: CostKind,
  histograms: [List<Int>],
  weights: [Int],
  costs: [List<Int>],
) -> i128 {
  shares = weights.map(weight => F64(weight))
  masses = kind.blend(histograms, shares, Tables(costs, 100.0)).masses
  var total: i128 = 0
  for at, histogram in histograms {
    total += weights[at] * cheapest_plan(histogram, masses, costs)
  }

  total
}

// The best blend of two histograms pairs their units off, and has each pair meet where that's
// cheapest.
fn best_for_two(histograms: [List<Int>], weights: [Int], costs: [List<Int>]) -> i128 {
  meeting = costs_between(costs, costs, (a, b) => {
    sums = List.filled_by(a.size, bin => weights[0] * a[bin] + weights[1] * b[bin])
    sums.min() else panic("there is a bin")
  })

  cheapest_plan(histograms[0], histograms[1], meeting)
}

const four_bins: List<Point> = [(8, 5), (3, 5), (0, 8), (6, 9)]

// Once these blended to [1, 1, 0, 0], for 45, where no unit could gain by moving alone.
const two_pairs: List<List<Int>> = [[0, 1, 0, 1], [1, 0, 0, 1]]

test "a blend of two pairs of units costs no more than either pair would" {
  scale = each(1, 1_000_000)
  histograms = two_pairs.map(histogram => histogram.map(mass => scale * mass))
  cost = cost_of_blend(each(CostKind.all), histograms, [1, 1], squared_distances(four_bins))
  expect cost == 25 * scale
}

test "two pairs of units blend as cheaply among more units than can change partners" {
  unmoved = List<Point>.filled_by(140, at => (100 + at / 12, at % 12))
  histograms = two_pairs.map(histogram => histogram + unmoved.map(_ => 1))
  expect cost_of_blend(:whole, histograms, [1, 1], squared_distances(four_bins + unmoved)) == 25
}

test "two pictures of 128 units blend to the very cheapest" {
  var rng = random.new(each(1, 2))
  costs = squared_distances(List<Point>.filled_by(144, at => (at / 12, at % 12)))
  histograms = List.filled_by(2, _ => scatter(edit rng, 128, 144))
  expect cost_of_blend(:whole, histograms, [1, 1], costs) == best_for_two(histograms, [1, 1], costs)
}

// Squared distances between pixels, with a huge cost for any move that's dearer than `limit`.
fn pixel_costs(side: Size, limit: Int) -> List<List<Int>> {
  distances = squared_distances(List<Point>.filled_by(side * side, at => (at / side, at % side)))
  distances.map(row => row.map(cost => if cost > limit { 500_000_000 } else { cost }))
}

test "two sparse pictures meet without a forbidden move if they can" {
  set_time_limit(120s)
  var rng = random.new(1)
  costs = pixel_costs(14, 2)
  histograms = List.filled_by(2, _ => scatter(edit rng, 200, 196))
  expect best_for_two(histograms, [1, 1], costs) < 500_000_000
  expect cost_of_blend(:whole, histograms, [1, 1], costs) < 500_000_000
}

test "two clouds of up to 128 units blend to the very cheapest" (seed: u32, kind: CostKind) {
  var rng = random.new(seed)
  bins = List<Point>.filled_by(2 + rng.below(20), _ => (rng.below(100), rng.below(100)))
  units = 1 + rng.below(2 << rng.below(7))
  histograms = List.filled_by(2, _ => scatter(edit rng, units, bins.size))
  (weights, costs) = (each([1, 1], [2, 3]), squared_distances(bins))
  expect cost_of_blend(kind, histograms, weights, costs) == best_for_two(histograms, weights, costs)
}

test "two pictures of any number of units blend to the cheapest, whichever moves are forbidden" (
  seed: u32,
  kind: CostKind,
) {
  set_time_limit(120s)
  var rng = random.new(seed)
  costs = pixel_costs(10, [1, 2, 4, 200][rng.below(4)])
  units = 200 << rng.below(5)
  histograms = List.filled_by(2, _ => scatter(edit rng, units, 100))
  weights = [1 + rng.below(3), 1 + rng.below(3)]
  expect cost_of_blend(kind, histograms, weights, costs) == best_for_two(histograms, weights, costs)
}

test "two histograms blend to the cheapest by costs that aren't distances, or that forbid moves" (
  seed: u32,
) {
  var rng = random.new(seed)
  (bins, units) = (2 + rng.below(8), 1 + rng.below(20))
  costs = List.filled_by(bins, _ => {
    List.filled_by(bins, _ => if rng.below(4) == 0 { 500_000_000 } else { rng.below(50) })
  })

  histograms = List.filled_by(2, _ => scatter(edit rng, units, bins))
  weights = [1 + rng.below(3), 1 + rng.below(3)]
  expect cost_of_blend(:whole, histograms, weights, costs)
    == best_for_two(histograms, weights, costs)
}

type FloatCosts = near_twins | log_spaced | steep | offset | mostly_forbidden

fn draw_float_costs(edit rng: Rng, shape: FloatCosts, size: Size) -> List<List<F64>> {
  (bins, scale) = (List.filled_by(size, at => F64(at)), 1.0.ldexp(rng.below(50)))
  match shape {
    :near_twins => {
      places = bins.map(at => (at / 2.0).floor() + rng.float() / scale)
      costs_between(places, places, (a, b) => (a - b).powi(2))
    }
    :log_spaced => costs_between(bins, bins, (a, b) => (a.exp() - b.exp()).powi(2))
    :steep => costs_between(bins, bins, (a, b) => (3.0 * (a - b).abs()).exp())
    :offset => costs_between(bins, bins, (a, b) => scale + (a - b).powi(2))
    :mostly_forbidden => costs_between(bins, bins, (a, b) => {
      if a == b or max(a, b) < 8.0 and (a - b).abs() <= 4.0 { (a - b).powi(2) } else { 1e300 }
    })
  }
}

test "two peaks meet in the cheapest bin, however float costs are spread" (
  seed: u32,
  shape: FloatCosts,
) {
  var rng = random.new(seed)
  costs = draw_float_costs(edit rng, shape, 40)
  (first, second) = (rng.below(4), rng.below(each(8, 40)))
  weights = [F64(1 + rng.below(3)), F64(1 + rng.below(3))]
  peaks = [first, second].map(peak => peak_at(peak, 9, 40))
  fares =
    List.filled_by(40, bin => weights[0] * costs[first][bin] + weights[1] * costs[second][bin])
  least = fares.min() else panic("there is a bin")
  for bin, mass in real.blend(peaks, weights, costs).masses {
    // The margin is for the rounding of this test's own sums.
    if mass > 0 { expect fares[bin] <= least * (1.0 + 2.0 * F64.epsilon()) }
  }
}
