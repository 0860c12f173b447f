// Where a blend puts its mass.

import math
import random
import sinkhorn { Options, Problem, blend, costs_between, solve }
import sinkhorn/real
import ./helpers {
  CostKind, Point, costs_within, mass_where, on_a_line, peak_at, scatter, settled_blend,
  squared_distance, squared_distance_in_tenths,
}

fn units_at(points: [Point], bins: [Point]) -> List<Int> {
  bins.map(bin => if points.has(bin) { 1 } else { 0 })
}

test "a unit stays at each end of a row, whatever order the bins are in" {
  var bins =
    on_a_line(each([0, 1, 2, 3, 4, 5, 6, 7, 8, 9, 10, 11], [0, 10, 1, 11, 2, 3, 4, 5, 6, 7, 8, 9]))
  var rng = random.new(1)
  for _ in 0..each(0..10) { rng.shuffle(edit bins) }
  histograms = [units_at(on_a_line([0, 10]), bins), units_at(on_a_line([1, 11]), bins)]
  masses = settled_blend(each(CostKind.all), bins, histograms, [1.0, 1.0])
  expect mass_where(masses, bins, bin => bin.0 <= 1) == 1
  expect mass_where(masses, bins, bin => bin.0 >= 10) == 1
}

test "units that are smoothed stay apart" {
  bins = on_a_line(List.filled_by(40, at => at))
  histograms = [[5, 15, 25, 35], [6, 16, 26, 36]].map(units => units_at(on_a_line(units), bins))
  masses = settled_blend(each(CostKind.all), bins, histograms, [1.0, 1.0], 1.0)
  for start in [4, 14, 24, 34] {
    expect mass_where(masses, bins, bin => start <= bin.0 <= start + 3) == 1
  }
}

test "a unit stays in each corner of a picture" {
  bins = List<Point>.filled_by(144, at => (at / 12, at % 12))
  corners = [(0, 0), (0, 10), (10, 0), (10, 10)]
  beside = corners.map(((row, column)) => (row, column + 1))
  histograms = [units_at(corners, bins), units_at(beside, bins)]
  masses = settled_blend(each(CostKind.all), bins, histograms, [1.0, 1.0])
  for at, corner in corners {
    expect mass_where(masses, bins, bin => bin == corner or bin == beside[at]) == 1
  }
}

// The bin of each unit, in order. On a line, the cheapest plan pairs units off in this order.
fn units_in_order(masses: [Int], bins: [Point]) -> List<Point> {
  List.filled_by(bins.size, at => at).flat_map(at => List.filled(masses[at], bins[at])).sorted()
}

// What it costs to reach a blend on a line, and what it costs to reach the best one.
fn cost_and_best(
  masses: [Int],
  bins: [Point],
  histograms: [List<Int>],
  weights: [Int],
) -> (Int, Int) {
  samples = histograms.map(histogram => units_in_order(histogram, bins))
  var cost = 0, best = 0
  for rank, placed in units_in_order(masses, bins) {
    pulls = List.filled_by(samples.size, at => (weights[at], samples[at][rank]))
    costs = bins.map(bin => pulls.sum(((weight, unit)) => weight * squared_distance(unit, bin)))
    cost += costs[bins.find(placed) else panic("it's in a bin")]
    best += costs.min() else panic("there is a bin")
  }

  (cost, best)
}

// Counts values with a mean of 128 and a deviation of 36 in 256 bins.
fn draw_bell_curve(edit rng: random.Rng, values: Size) -> List<Int> {
  var counts = List.filled(256, 0)
  for _ in 0..values {
    normal = (-2.0 * (1.0 - rng.float()).ln()).sqrt() * (math.tau * rng.float()).cos()
    counts[(128.0 + 36.0 * normal).round().to_int_clamped(0, 255)] += 1
  }

  counts
}

test "two samples of a bell curve blend to within 10% of the best" {
  set_time_limit(120s)
  var rng = random.new(each(1, 2, 3))
  values = each(30, 100, 1000)
  bins = on_a_line(List.filled_by(256, at => at))
  histograms = List.filled_by(2, _ => draw_bell_curve(edit rng, values))
  masses = settled_blend(:whole, bins, histograms, [1.0, 1.0], each(none, 1.0))
  (cost, best) = cost_and_best(masses, bins, histograms, [1, 1])
  expect 10 * cost <= 11 * best
}

const uneven = [0, 1, 2, 10, 20, 30, 40]

// A peak in one of the three crowded bins, and some mass in each of the others.
fn crowded_peak(bin: Size) -> List<Int> { peak_at(bin, 900, 3) + [100, 100, 100, 100] }

test "a histogram on uneven bins comes back unchanged" {
  (kind, bins, histogram) = (each(CostKind.all), on_a_line(uneven), crowded_peak(0))
  expect settled_blend(kind, bins, [histogram, histogram], [1.0, 1.0]) == histogram
  expect settled_blend(kind, bins, [histogram, histogram.reversed()], [1.0, 0.0]) == histogram
}

test "peaks in crowded bins blend to one peak between them" {
  (kind, bins) = (each(CostKind.all), on_a_line(uneven))
  expect settled_blend(kind, bins, [crowded_peak(0), crowded_peak(2)], [1.0; 2]) == crowded_peak(1)
  expect settled_blend(kind, bins, [crowded_peak(0), crowded_peak(2), crowded_peak(1)], [1.0; 3])
    == crowded_peak(1)
}

test "a histogram comes back unchanged for any float costs that favor staying" (seed: u32) {
  var rng = random.new(seed)
  histogram = List.filled_by(1 + rng.below(7), _ => rng.below(1 << rng.below(60)))
  costs = List.filled_by(histogram.size, from => {
    var row = histogram.map(_ => (rng.float() - 0.1).ldexp(rng.below(200) - 100))
    row[from] = (row.min() else 0.0).nextafter(-F64.infinity())
    row
  })

  blended =
    real.blend([histogram, histogram.reversed(), histogram], [1.0, 0.0, each(0.0, 3.0)], costs)
  expect blended.is_settled and blended.masses == histogram
}

test "on a line, the blend is the cheapest however the bins are spaced" (
  seed: u32,
  kind: CostKind,
) {
  var rng = random.new(seed)
  bins = on_a_line(List.filled_by(2 + rng.below(14), _ => rng.below(4 << rng.below(12))))
  total = 1 + rng.below(200)
  histograms = List.filled_by(2 + rng.below(3), _ => scatter(edit rng, total, bins.size))

  weights = histograms.map(_ => 1 + rng.below(4))
  masses = settled_blend(kind, bins, histograms, weights.map(weight => F64(weight)))
  (cost, best) = cost_and_best(masses, bins, histograms, weights)
  expect cost == best
}

test "a pattern slides unblurred across crowded bins among scattered ones" (
  seed: u32,
  kind: CostKind,
) {
  var rng = random.new(seed)
  far = 10.pow(2 + rng.below(5))
  crowded = List<Point>.filled_by(25, at => (at / 5, at % 5))
  scattered = List.filled_by(30, _ => (far + rng.below(far), rng.below(far)))
  pattern = List.filled_by(3, _ => List.filled_by(3, _ => rng.below(1000)))
  unmoved = scattered.map(_ => rng.below(1000))
  slid =
    [0, 2, 1].map(by => crowded.map(((x, y)) => pattern.get(x - by)?.get(y - by) else 0) + unmoved)
  bins = crowded + scattered
  masses = settled_blend(kind, bins, slid[..2], [1.0, 1.0])

  // Two scattered bins may be at the same point, and then either is as good.
  for point in bins {
    expect mass_where(masses, bins, bin => bin == point)
      == mass_where(slid[2], bins, bin => bin == point)
  }
}

fn cheapest_plan(supply: [Int], demand: [Int], costs: [List<Int>]) -> i128 {
  problem = Problem(supply, demand, costs) catch _ { panic("the totals are equal") }
  solve(problem, Options { tolerance: :absolute(0) }).upper
}

// The best blend of two histograms pairs their units off, and has each pair meet where that's
// cheapest.
test "two pictures blend to within 1% of the best, even if long moves are forbidden" {
  var rng = random.new(each(1, 2))
  bins = List<Point>.filled_by(100, at => (at / 10, at % 10))
  first = bins.map(_ => rng.below(200))
  second = first.reversed()
  costs = costs_within(each(5, 20), bins)
  meeting = costs_between(
    costs,
    costs,
    (a, b) => List.filled_by(100, bin => a[bin] + b[bin]).min() else panic("there is a bin"),
  )
  best = cheapest_plan(first, second, meeting.map(row => row.map(cost => min(cost, 10.pow(18)))))

  blended = blend([first, second], [1.0, 1.0], costs)
  cost = cheapest_plan(first, blended.masses, costs) + cheapest_plan(second, blended.masses, costs)
  expect blended.is_settled and 100 * cost <= 101 * best
}

test "two peaks meet halfway on two grids of bins that almost coincide" {
  tenths = List.filled_by(11, at => F64(at) / 10.0)
  bins = tenths + tenths.map(position => position + 1e-9)
  costs = costs_between(bins, bins, (a, b) => (a - b) * (a - b))
  peak = [100] + List.filled(21, 0)
  blended = real.blend([peak, peak.reversed()], [1.0, 1.0], costs)
  expect blended.is_settled
  expect blended.masses[5] + blended.masses[16] == 100
}

test "a huge float cost doesn't blur crowded bins" {
  bins = on_a_line([0, 1, 2, 10_000, 20_000, 30_000, 40_000])
  var costs = costs_between(bins, bins, squared_distance_in_tenths)
  costs[0][6] = 1e300
  expect real.blend([crowded_peak(0), crowded_peak(2)], [1.0, 1.0], costs).masses == crowded_peak(1)
}

test "forbidding a move that isn't needed changes no blend with float costs" (seed: u32) {
  var rng = random.new(seed)
  far = 10.pow(1 + rng.below(4))
  bins = on_a_line([0, 1, 2] + List.filled_by(3 + rng.below(6), at => far * (at + 1)))
  (crowded, sparse) = (1 + rng.below(1000), 1 + rng.below(1000))
  slid = [0, 2, 1].map(by => {
    List.filled_by(bins.size, at => if at == by {
      crowded
    } else if at == 3 + by {
      sparse
    } else {
      0
    })
  })

  var costs = costs_between(bins, bins, squared_distance_in_tenths)
  costs[rng.below(3)][bins.size - 1] = 1.0.ldexp(40 + rng.below(980))
  expect real.blend(slid[..2], [1.0, 1.0], costs).masses == slid[2]
}
