// Where a blend puts its mass.

import math
import random
import sinkhorn { BlendOptions, Options, Problem, blend, costs_between, solve }
import sinkhorn/real
import ./helpers {
  CostKind, Point, Tables, as_floats, as_whole, on_a_line, peak_at, scatter, squared_distance,
  squared_distances,
}

fn squared_distance_in_tenths(a: Point, b: Point) -> F64 {
  (F64(a.0) / 10.0 - F64(b.0) / 10.0).powi(2) + (F64(a.1) / 10.0 - F64(b.1) / 10.0).powi(2)
}

// Blends by squared distance. For float costs, every position is divided by 10.
fn settled_blend(
  kind: CostKind,
  bins: [Point],
  histograms: [List<Int>],
  weights: [F64],
  smoothing: F64? = none,
) -> List<Int> {
  var options = BlendOptions {}
  if smoothing is some(amount) { options.smoothing = amount }

  floats = costs_between(bins, bins, squared_distance_in_tenths)
  costs = Tables { whole: squared_distances(bins), floats, divisor: 100.0 }
  blended = kind.blend(histograms, weights, costs, options)
  if not blended.is_settled { panic("the blend should settle") }
  blended.masses
}

fn units_at(points: [Point], bins: [Point]) -> List<Int> {
  bins.map(bin => if points.has(bin) { 1 } else { 0 })
}

fn mass_where(masses: [Int], bins: [Point], is_counted: fn(Point) -> Bool) -> Int {
  List.filled_by(bins.size, at => if is_counted(bins[at]) { masses[at] } else { 0 }).sum()
}

test "a unit stays at each end of a row, whatever order the bins are in" {
  var bins =
    on_a_line(each([0, 1, 2, 3, 4, 5, 6, 7, 8, 9, 10, 11], [0, 10, 1, 11, 2, 3, 4, 5, 6, 7, 8, 9]))
  var rng = random.new(1)
  for _ in 0..each(0..10) { rng.shuffle(edit bins) }
  histograms = [units_at(on_a_line([0, 10]), bins), units_at(on_a_line([1, 11]), bins)]
  masses = settled_blend(each(CostKind.all), bins, histograms, [1.0, 1.0])
  expect mass_where(masses, bins, bin => bin.0 <= 1) == 1
  expect mass_where(masses, bins, bin => bin.0 >= 10) == 1
}

test "units that are smoothed stay apart too" {
  bins = on_a_line(List.filled_by(40, at => at))
  histograms = [[5, 15, 25, 35], [6, 16, 26, 36]].map(units => units_at(on_a_line(units), bins))
  masses = settled_blend(each(CostKind.all), bins, histograms, [1.0, 1.0], 1.0)
  for start in [4, 14, 24, 34] {
    expect mass_where(masses, bins, bin => start <= bin.0 <= start + 3) == 1
  }
}

test "a unit stays in each corner of a picture" {
  bins = List<Point>.filled_by(144, at => (at / 12, at % 12))
  corners = [(0, 0), (0, 10), (10, 0), (10, 10)]
  beside = corners.map(((row, column)) => (row, column + 1))
  histograms = [units_at(corners, bins), units_at(beside, bins)]
  masses = settled_blend(each(CostKind.all), bins, histograms, [1.0, 1.0])
  for at, corner in corners {
    expect mass_where(masses, bins, bin => bin == corner or bin == beside[at]) == 1
  }
}

// Half the time, some of the parts are far smaller than the others.
fn split_in_four(edit rng: random.Rng, amount: Int) -> List<Int> {
  skew = [1, 20][rng.below(2)]
  cuts = List.filled_by(3, _ => rng.below(amount + 1) >> rng.below(skew)).sorted()
  var parts: List<Int> = [cuts[0], cuts[1] - cuts[0], cuts[2] - cuts[1], amount - cuts[2]]
  rng.shuffle(edit parts)
  parts
}

// Every histogram has `amounts[at]` in the few bins beside `corners[at]`.
data Groups {
  corners: List<Point>,
  amounts: List<Int>,
  bins: List<Point>,
  histograms: List<List<Int>>,
}

// The groups have from no units to more than a float can count. There are empty bins between them,
// and the bins are in no order.
fn draw_groups(edit rng: random.Rng, gap: Int) -> Groups {
  per_row = 1 + rng.below(3)
  corners = List<Point>.filled_by(2 + rng.below(5), at => (at / per_row * gap, at % per_row * gap))
  bits = [2, 8, 59][rng.below(3)]
  amounts = corners.map(_ => rng.below(2 << rng.below(bits)))
  empty = List.filled_by(rng.below(20), _ => (rng.below(3 * gap), rng.below(per_row * gap)))
  bins = corners.flat_map(((x, y)) => List.filled_by(4, _ => (x + rng.below(3), y + rng.below(3))))
    + empty

  var order = List.filled_by(bins.size, at => at)
  rng.shuffle(edit order)
  histograms = List.filled_by(2 + rng.below(3), _ => {
    masses = amounts.flat_map(amount => split_in_four(edit rng, amount)) + empty.map(_ => 0)
    order.map(at => masses[at])
  })

  Groups { corners, amounts, bins: order.map(at => bins[at]), histograms }
}

fn Groups.amounts_in(self, masses: [Int], radius: Int = 15) -> List<Int> {
  @corners.map(
    corner => mass_where(masses, @bins, bin => squared_distance(bin, corner) < radius * radius)
  )
}

test "groups that are far apart keep their amounts" (seed: u32, kind: CostKind) {
  var rng = random.new(seed)
  groups = draw_groups(edit rng, each(30, 3000))
  weights = groups.histograms.map(_ => F64(1 + rng.below(3)))
  smoothing: F64? = each(none, 0.1, 1.0)
  masses = settled_blend(kind, groups.bins, groups.histograms, weights, smoothing)
  expect groups.amounts_in(masses) == groups.amounts
}

// The bin of each unit, in order. On a line, the cheapest plan pairs units off in this order.
fn units_in_order(masses: [Int], bins: [Point]) -> List<Point> {
  List.filled_by(bins.size, at => at).flat_map(at => List.filled(masses[at], bins[at])).sorted()
}

// What it costs to reach a blend on a line, and what it costs to reach the best one.
fn cost_and_best(
  masses: [Int],
  bins: [Point],
  histograms: [List<Int>],
  weights: [Int],
) -> (Int, Int) {
  samples = histograms.map(histogram => units_in_order(histogram, bins))
  var cost = 0, best = 0
  for rank, placed in units_in_order(masses, bins) {
    pulls = List.filled_by(samples.size, at => (weights[at], samples[at][rank]))
    costs = bins.map(bin => pulls.sum(((weight, unit)) => weight * squared_distance(unit, bin)))
    cost += costs[bins.find(placed) else panic("it's in a bin")]
    best += costs.min() else panic("there is a bin")
  }

  (cost, best)
}

// Counts values with a mean of 128 and a deviation of 36 in 256 bins.
fn draw_bell_curve(edit rng: random.Rng, values: Size) -> List<Int> {
  var counts = List.filled(256, 0)
  for _ in 0..values {
    normal = (-2.0 * (1.0 - rng.float()).ln()).sqrt() * (math.tau * rng.float()).cos()
    counts[(128.0 + 36.0 * normal).round().to_int_clamped(0, 255)] += 1
  }

  counts
}

test "two samples of a bell curve blend to within 10% of the best" {
  set_time_limit(120s)
  var rng = random.new(each(1, 2, 3))
  values = each(30, 100, 1000)
  bins = on_a_line(List.filled_by(256, at => at))
  histograms = List.filled_by(2, _ => draw_bell_curve(edit rng, values))
  masses = settled_blend(:whole, bins, histograms, [1.0, 1.0], each(none, 1.0))
  (cost, best) = cost_and_best(masses, bins, histograms, [1, 1])
  expect 10 * cost <= 11 * best
}

// Squared distances, with a huge cost that forbids any move that's longer than `reach`.
fn costs_within(reach: Int, bins: [Point]) -> List<List<Int>> {
  costs_between(bins, bins, (a, b) => {
    if squared_distance(a, b) > reach * reach { 10.pow(18) } else { squared_distance(a, b) }
  })
}

test "a lone unit stays put when long moves are forbidden" {
  costs = costs_within(30, on_a_line([0, 2, 30, 32, 60, 62]))
  histograms: List<List<Int>> = [[0, 1, 0, 2, 100_000, 0], [0, 1, 2, 0, 0, 100_000]]
  blended = blend(histograms, [1.0, 2.0], costs, BlendOptions { smoothing: 1.0 })
  expect blended.is_settled and blended.masses[..2] == [0, 1]
}

test "a lopsided group beside a huge one loses nothing to a far, empty bin" {
  lopsided: List<List<Int>> = [
    [3972, 4156035, 15341112, 1585974],
    [12610293, 3508026, 4946563, 22211],
    [3536483, 570277, 13768267, 3212066],
    [4574778, 2422643, 1488543, 12601129],
  ]

  huge = [81717023839526, 69610356460681, 205225407845706, 129330176987690]
  small: List<List<Int>> = [[6, 1, 2, 4], [10, 0, 2, 1], [1, 6, 5, 1], [2, 6, 2, 3]]
  empty: List<Point> = [
    (68, 21),
    (19, 13),
    (62, 15),
    (24, 26),
    (11, 21),
    (28, 8),
    (31, 13),
    (67, 8),
    (75, 22),
    (57, 20),
    (75, 11),
    (57, 3),
    (81, 3),
    (63, 8),
    (18, 12),
  ]
  bins =
    [(62, 2), (60, 1), (62, 1), (61, 0), (2, 1), (1, 0), (30, 0), (31, 1), (32, 2), (31, 0)] + empty
  histograms = List.filled_by(4, at => {
    lopsided[at] + [huge[at], 935843759182255 - huge[at]] + small[at] + empty.map(_ => 0)
  })

  options = BlendOptions { smoothing: 1.0 }
  blended = blend(histograms, [1.0, 2.0, 2.0, 1.0], costs_within(20, bins), options)
  expect blended.is_settled
  expect mass_where(blended.masses, bins, bin => squared_distance(bin, (61, 1)) < 5 * 5) == 21087093
}

test "groups keep their amounts when long moves are forbidden" (seed: u32) {
  var rng = random.new(seed)
  groups = draw_groups(edit rng, 30)
  weights = groups.histograms.map(_ => F64(1 + rng.below(3)))
  options = each(BlendOptions {}, BlendOptions { smoothing: 1.0 })
  blended = blend(groups.histograms, weights, costs_within(each(20, 30), groups.bins), options)
  expect blended.is_settled
  expect groups.amounts_in(blended.masses) == groups.amounts
}

test "so do they when a float cost forbids them" (seed: u32) {
  var rng = random.new(seed)
  groups = draw_groups(edit rng, 30)
  weights = groups.histograms.map(_ => F64(1 + rng.below(3)))
  huge = 1.0.ldexp(40 + rng.below(980))
  costs = costs_between(groups.bins, groups.bins, (a, b) => {
    if squared_distance(a, b) > 20 * 20 { huge } else { squared_distance_in_tenths(a, b) }
  })

  options = each(BlendOptions {}, BlendOptions { smoothing: 0.01 })
  blended = real.blend(groups.histograms, weights, costs, options)
  expect blended.is_settled
  expect groups.amounts_in(blended.masses) == groups.amounts
}

// Squared distances, but for a rebate on one move inside a group, and perhaps on the way back.
fn Groups.costs_with(self, edit rng: random.Rng, rebate: F64) -> List<List<F64>> {
  corner = @corners[rng.below(@corners.size)]
  inside =
    List.filled_by(@bins.size, at => at).filter(at => squared_distance(@bins[at], corner) <= 8)
  (from, to) = (inside[rng.below(inside.size)], inside[rng.below(inside.size)])
  var costs = costs_between(@bins, @bins, (a, b) => F64(squared_distance(a, b)))
  costs[from][to] = -rebate
  if rng.below(2) == 0 { costs[to][from] = -rebate }
  costs
}

test "beside a rebate within the limit, a blend is settled just if its groups keep their amounts" (
  seed: u32,
) {
  set_time_limit(120s)
  var rng = random.new(seed)
  groups = draw_groups(edit rng, each(30, 3000))
  weights = groups.histograms.map(_ => F64(1 + rng.below(3)))
  rebate = 10.0.powi(rng.below(14))
  costs = as_whole(groups.costs_with(edit rng, rebate))
  options = each(BlendOptions {}, BlendOptions { smoothing: 1.0 })
  blended = blend(groups.histograms, weights, costs, options)

  // Mass that has strayed to an empty bin near its group may count either way.
  radius = if blended.is_settled { 15 } else { 3 }
  expect blended.is_settled == (groups.amounts_in(blended.masses, radius) == groups.amounts)
}

test "groups keep their amounts in a settled blend, however negative a float cost is" (seed: u32) {
  set_time_limit(120s)
  var rng = random.new(seed)
  groups = draw_groups(edit rng, each(30, 3000))
  weights = groups.histograms.map(_ => F64(1 + rng.below(3)))
  rebate = 1.0.ldexp(rng.below([80, 1024][rng.below(2)]))
  options = each(BlendOptions {}, BlendOptions { smoothing: 1.0, max_sweeps: 5000 })
  blended = real.blend(groups.histograms, weights, groups.costs_with(edit rng, rebate), options)
  if blended.is_settled { expect groups.amounts_in(blended.masses) == groups.amounts }
}

test "nor does it matter what's added to every cost, or where the rebates are" (
  seed: u32,
  kind: CostKind,
) {
  set_time_limit(120s)
  var rng = random.new(seed)
  groups = draw_groups(edit rng, each(30, 3000))
  weights = groups.histograms.map(_ => F64(1 + rng.below(3)))
  rebate = 10.0.powi(3 + rng.below(10))
  var costs = groups.costs_with(edit rng, rebate)
  if rng.below(3) == 0 {
    for bin, edit row in costs { row[bin] = -rebate }
  }

  offset = [rebate, 10.0.powi(rng.below(15)), -(10.0.powi(rng.below(13)))][rng.below(3)]
  raised = costs.map(row => row.map(cost => cost + offset))
  options = each(BlendOptions {}, BlendOptions { smoothing: 1.0, max_sweeps: 5000 })
  tables = Tables { whole: as_whole(raised), floats: raised, divisor: 1.0 }
  blended = kind.blend(groups.histograms, weights, tables, options)
  if blended.is_settled { expect groups.amounts_in(blended.masses) == groups.amounts }
}

const uneven = [0, 1, 2, 10, 20, 30, 40]

// A peak in one of the three crowded bins, and some mass in each of the others.
fn crowded_peak(bin: Size) -> List<Int> { peak_at(bin, 900, 3) + [100, 100, 100, 100] }

test "a histogram on uneven bins comes back unchanged" {
  (kind, bins, histogram) = (each(CostKind.all), on_a_line(uneven), crowded_peak(0))
  expect settled_blend(kind, bins, [histogram, histogram], [1.0, 1.0]) == histogram
  expect settled_blend(kind, bins, [histogram, histogram.reversed()], [1.0, 0.0]) == histogram
}

test "peaks in crowded bins blend to one peak between them" {
  (kind, bins) = (each(CostKind.all), on_a_line(uneven))
  expect settled_blend(kind, bins, [crowded_peak(0), crowded_peak(2)], [1.0; 2]) == crowded_peak(1)
  expect settled_blend(kind, bins, [crowded_peak(0), crowded_peak(2), crowded_peak(1)], [1.0; 3])
    == crowded_peak(1)
}

test "a histogram comes back unchanged for any float costs that favor staying" (seed: u32) {
  var rng = random.new(seed)
  histogram = List.filled_by(1 + rng.below(7), _ => rng.below(1 << rng.below(60)))
  costs = List.filled_by(histogram.size, from => {
    var row = histogram.map(_ => (rng.float() - 0.1).ldexp(rng.below(200) - 100))
    row[from] = (row.min() else 0.0).nextafter(-F64.infinity())
    row
  })

  blended =
    real.blend([histogram, histogram.reversed(), histogram], [1.0, 0.0, each(0.0, 3.0)], costs)
  expect blended.is_settled and blended.masses == histogram
}

test "on a line, the blend is the cheapest however the bins are spaced" (
  seed: u32,
  kind: CostKind,
) {
  var rng = random.new(seed)
  bins = on_a_line(List.filled_by(2 + rng.below(14), _ => rng.below(4 << rng.below(12))))
  total = 1 + rng.below(200)
  histograms = List.filled_by(2 + rng.below(3), _ => scatter(edit rng, total, bins.size))

  weights = histograms.map(_ => 1 + rng.below(4))
  masses = settled_blend(kind, bins, histograms, weights.map(weight => F64(weight)))
  (cost, best) = cost_and_best(masses, bins, histograms, weights)
  expect cost == best
}

test "a pattern slides unblurred across crowded bins among scattered ones" (
  seed: u32,
  kind: CostKind,
) {
  var rng = random.new(seed)
  far = 10.pow(2 + rng.below(5))
  crowded = List<Point>.filled_by(25, at => (at / 5, at % 5))
  scattered = List.filled_by(30, _ => (far + rng.below(far), rng.below(far)))
  pattern = List.filled_by(3, _ => List.filled_by(3, _ => rng.below(1000)))
  unmoved = scattered.map(_ => rng.below(1000))
  slid =
    [0, 2, 1].map(by => crowded.map(((x, y)) => pattern.get(x - by)?.get(y - by) else 0) + unmoved)
  bins = crowded + scattered
  masses = settled_blend(kind, bins, slid[..2], [1.0, 1.0])

  // Two scattered bins may be at the same point, and then either is as good.
  for point in bins {
    expect mass_where(masses, bins, bin => bin == point)
      == mass_where(slid[2], bins, bin => bin == point)
  }
}

test "groups keep their amounts when most bins are much further apart" (seed: u32, kind: CostKind) {
  var rng = random.new(seed)
  var groups = draw_groups(edit rng, 30)
  groups.bins.extend(on_a_line(List.filled_by(50, at => 10_000 * (at + 1))))
  for edit histogram in groups.histograms { histogram.grow_by(50, 0) }
  masses = settled_blend(kind, groups.bins, groups.histograms, groups.histograms.map(_ => 1.0))
  expect groups.amounts_in(masses) == groups.amounts
}

fn cheapest_plan(supply: [Int], demand: [Int], costs: [List<Int>]) -> i128 {
  problem = Problem(supply, demand, costs) catch _ { panic("the totals are equal") }
  solve(problem, Options { tolerance: :absolute(0) }).upper
}

// The best blend of two histograms pairs their units off, and has each pair meet where that's
// cheapest.
test "two pictures blend to within 1% of the best, even if long moves are forbidden" {
  var rng = random.new(each(1, 2))
  bins = List<Point>.filled_by(100, at => (at / 10, at % 10))
  first = bins.map(_ => rng.below(200))
  second = first.reversed()
  costs = costs_within(each(5, 20), bins)
  meeting = costs_between(
    costs,
    costs,
    (a, b) => List.filled_by(100, bin => a[bin] + b[bin]).min() else panic("there is a bin"),
  )
  best = cheapest_plan(first, second, meeting.map(row => row.map(cost => min(cost, 10.pow(18)))))

  blended = blend([first, second], [1.0, 1.0], costs)
  cost = cheapest_plan(first, blended.masses, costs) + cheapest_plan(second, blended.masses, costs)
  expect blended.is_settled and 100 * cost <= 101 * best
}

test "two peaks meet halfway on two grids of bins that almost coincide" {
  tenths = List.filled_by(11, at => F64(at) / 10.0)
  bins = tenths + tenths.map(position => position + 1e-9)
  costs = costs_between(bins, bins, (a, b) => (a - b) * (a - b))
  peak = [100] + List.filled(21, 0)
  blended = real.blend([peak, peak.reversed()], [1.0, 1.0], costs)
  expect blended.is_settled
  expect blended.masses[5] + blended.masses[16] == 100
}

test "a huge float cost doesn't blur crowded bins" {
  bins = on_a_line([0, 1, 2, 10_000, 20_000, 30_000, 40_000])
  var costs = costs_between(bins, bins, squared_distance_in_tenths)
  costs[0][6] = 1e300
  expect real.blend([crowded_peak(0), crowded_peak(2)], [1.0, 1.0], costs).masses == crowded_peak(1)
}

test "forbidding a move that isn't needed changes no blend with float costs" (seed: u32) {
  var rng = random.new(seed)
  far = 10.pow(1 + rng.below(4))
  bins = on_a_line([0, 1, 2] + List.filled_by(3 + rng.below(6), at => far * (at + 1)))
  (crowded, sparse) = (1 + rng.below(1000), 1 + rng.below(1000))
  slid = [0, 2, 1].map(by => {
    List.filled_by(bins.size, at => if at == by {
      crowded
    } else if at == 3 + by {
      sparse
    } else {
      0
    })
  })

  var costs = costs_between(bins, bins, squared_distance_in_tenths)
  costs[rng.below(3)][bins.size - 1] = 1.0.ldexp(40 + rng.below(980))
  expect real.blend(slid[..2], [1.0, 1.0], costs).masses == slid[2]
}

test "a histogram with no weight has no say in which group holds the mass" {
  bins = on_a_line([0, 1, 2, 1000])
  costs = squared_distances(bins)
  histograms: List<List<Int>> = [[0, 0, 0, 6], [6, 0, 0, 0], [0, 0, 6, 0]]
  whole = blend(histograms, [0.0, 1.0, 1.0], costs)
  expect whole.masses == [0, 6, 0, 0] and whole.is_settled
  expect whole.bounds.map(it => (it.lower, it.upper)) == [(5_988_006, 5_988_006), (6, 6), (6, 6)]

  float = real.blend(histograms, [0.0, 1.0, 1.0], as_floats(costs))
  expect float.masses == [0, 6, 0, 0] and float.is_settled
  expect float.bounds == [5_988_006.0, 6.0, 6.0].map(it => real.Bounds { lower: it, upper: it })
}
