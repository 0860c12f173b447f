// Groups of bins that are far apart keep their amounts in a settled blend.

import random
import sinkhorn { BlendOptions, blend, costs_between }
import sinkhorn/real
import ./helpers {
  CostKind, Point, Tables, as_floats, as_whole, clustered_bins, clustered_costs, costs_within,
  mass_where, on_a_line, row_costs, settled_blend, squared_distance, squared_distance_in_tenths,
  squared_distances,
}

// Half the time, some of the parts are far smaller than the others.
fn split_in_four(edit rng: random.Rng, amount: Int) -> List<Int> {
  skew = [1, 20][rng.below(2)]
  cuts = List.filled_by(3, _ => rng.below(amount + 1) >> rng.below(skew)).sorted()
  var parts: List<Int> = [cuts[0], cuts[1] - cuts[0], cuts[2] - cuts[1], amount - cuts[2]]
  rng.shuffle(edit parts)
  parts
}

// Every histogram has `amounts[at]` in the few bins beside `corners[at]`.
data Groups {
  corners: List<Point>,
  amounts: List<Int>,
  bins: List<Point>,
  histograms: List<List<Int>>,
}

// The groups have from no units to more than a float can count. There are empty bins between them,
// and the bins are in no order.
fn draw_groups(edit rng: random.Rng, gap: Int) -> Groups {
  per_row = 1 + rng.below(3)
  corners = List<Point>.filled_by(2 + rng.below(5), at => (at / per_row * gap, at % per_row * gap))
  bits = [2, 8, 59][rng.below(3)]
  amounts = corners.map(_ => rng.below(2 << rng.below(bits)))
  empty = List.filled_by(rng.below(20), _ => (rng.below(3 * gap), rng.below(per_row * gap)))
  bins = corners.flat_map(((x, y)) => List.filled_by(4, _ => (x + rng.below(3), y + rng.below(3))))
    + empty

  var order = List.filled_by(bins.size, at => at)
  rng.shuffle(edit order)
  histograms = List.filled_by(2 + rng.below(3), _ => {
    masses = amounts.flat_map(amount => split_in_four(edit rng, amount)) + empty.map(_ => 0)
    order.map(at => masses[at])
  })

  Groups { corners, amounts, bins: order.map(at => bins[at]), histograms }
}

fn Groups.amounts_in(self, masses: [Int], radius: Int = 15) -> List<Int> {
  @corners.map(
    corner => mass_where(masses, @bins, bin => squared_distance(bin, corner) < radius * radius)
  )
}

test "groups that are far apart keep their amounts" (seed: u32, kind: CostKind) {
  var rng = random.new(seed)
  groups = draw_groups(edit rng, each(30, 3000))
  weights = groups.histograms.map(_ => F64(1 + rng.below(3)))
  smoothing: F64? = each(none, 0.1, 1.0)
  masses = settled_blend(kind, groups.bins, groups.histograms, weights, smoothing)
  expect groups.amounts_in(masses) == groups.amounts
}

test "groups keep their amounts when most bins are much further apart" (seed: u32, kind: CostKind) {
  var rng = random.new(seed)
  var groups = draw_groups(edit rng, 30)
  groups.bins.extend(on_a_line(List.filled_by(50, at => 10_000 * (at + 1))))
  for edit histogram in groups.histograms { histogram.grow_by(50, 0) }
  masses = settled_blend(kind, groups.bins, groups.histograms, groups.histograms.map(_ => 1.0))
  expect groups.amounts_in(masses) == groups.amounts
}

test "a histogram with no weight has no say in which group holds the mass" {
  bins = on_a_line([0, 1, 2, 1000])
  costs = squared_distances(bins)
  histograms: List<List<Int>> = [[0, 0, 0, 6], [6, 0, 0, 0], [0, 0, 6, 0]]
  whole = blend(histograms, [0.0, 1.0, 1.0], costs)
  expect whole.masses == [0, 6, 0, 0] and whole.is_settled
  expect whole.bounds.map(it => (it.lower, it.upper)) == [(5_988_006, 5_988_006), (6, 6), (6, 6)]

  float = real.blend(histograms, [0.0, 1.0, 1.0], as_floats(costs))
  expect float.masses == [0, 6, 0, 0] and float.is_settled
  expect float.bounds == [5_988_006.0, 6.0, 6.0].map(it => real.Bounds { lower: it, upper: it })
}

test "a lone unit stays put when long moves are forbidden" {
  costs = costs_within(30, on_a_line([0, 2, 30, 32, 60, 62]))
  histograms: List<List<Int>> = [[0, 1, 0, 2, 100_000, 0], [0, 1, 2, 0, 0, 100_000]]
  blended = blend(histograms, [1.0, 2.0], costs, BlendOptions { smoothing: 1.0 })
  expect blended.is_settled and blended.masses[..2] == [0, 1]
}

test "a lopsided group beside a huge one loses nothing to a far, empty bin" {
  lopsided: List<List<Int>> = [
    [3972, 4156035, 15341112, 1585974],
    [12610293, 3508026, 4946563, 22211],
    [3536483, 570277, 13768267, 3212066],
    [4574778, 2422643, 1488543, 12601129],
  ]

  huge = [81717023839526, 69610356460681, 205225407845706, 129330176987690]
  small: List<List<Int>> = [[6, 1, 2, 4], [10, 0, 2, 1], [1, 6, 5, 1], [2, 6, 2, 3]]
  empty: List<Point> = [
    (68, 21),
    (19, 13),
    (62, 15),
    (24, 26),
    (11, 21),
    (28, 8),
    (31, 13),
    (67, 8),
    (75, 22),
    (57, 20),
    (75, 11),
    (57, 3),
    (81, 3),
    (63, 8),
    (18, 12),
  ]
  bins =
    [(62, 2), (60, 1), (62, 1), (61, 0), (2, 1), (1, 0), (30, 0), (31, 1), (32, 2), (31, 0)] + empty
  histograms = List.filled_by(4, at => {
    lopsided[at] + [huge[at], 935843759182255 - huge[at]] + small[at] + empty.map(_ => 0)
  })

  options = BlendOptions { smoothing: 1.0 }
  blended = blend(histograms, [1.0, 2.0, 2.0, 1.0], costs_within(20, bins), options)
  expect blended.is_settled
  expect mass_where(blended.masses, bins, bin => squared_distance(bin, (61, 1)) < 5 * 5) == 21087093
}

test "groups keep their amounts when long moves are forbidden" (seed: u32) {
  var rng = random.new(seed)
  groups = draw_groups(edit rng, 30)
  weights = groups.histograms.map(_ => F64(1 + rng.below(3)))
  options = each(BlendOptions {}, BlendOptions { smoothing: 1.0 })
  blended = blend(groups.histograms, weights, costs_within(each(20, 30), groups.bins), options)
  expect blended.is_settled
  expect groups.amounts_in(blended.masses) == groups.amounts
}

test "groups keep their amounts when a float cost forbids long moves" (seed: u32) {
  var rng = random.new(seed)
  groups = draw_groups(edit rng, 30)
  weights = groups.histograms.map(_ => F64(1 + rng.below(3)))
  huge = 1.0.ldexp(40 + rng.below(980))
  costs = costs_between(groups.bins, groups.bins, (a, b) => {
    if squared_distance(a, b) > 20 * 20 { huge } else { squared_distance_in_tenths(a, b) }
  })

  options = each(BlendOptions {}, BlendOptions { smoothing: 0.01 })
  blended = real.blend(groups.histograms, weights, costs, options)
  expect blended.is_settled
  expect groups.amounts_in(blended.masses) == groups.amounts
}

// Squared distances, but for a rebate on one move inside a group, and perhaps on the way back.
fn Groups.costs_with(self, edit rng: random.Rng, rebate: F64) -> List<List<F64>> {
  corner = @corners[rng.below(@corners.size)]
  inside =
    List.filled_by(@bins.size, at => at).filter(at => squared_distance(@bins[at], corner) <= 8)
  (from, to) = (inside[rng.below(inside.size)], inside[rng.below(inside.size)])
  var costs = costs_between(@bins, @bins, (a, b) => F64(squared_distance(a, b)))
  costs[from][to] = -rebate
  if rng.below(2) == 0 { costs[to][from] = -rebate }
  costs
}

test "beside a rebate within the limit, a blend is settled just if its groups keep their amounts" (
  seed: u32,
) {
  set_time_limit(120s)
  var rng = random.new(seed)
  groups = draw_groups(edit rng, each(30, 3000))
  weights = groups.histograms.map(_ => F64(1 + rng.below(3)))
  rebate = 10.0.powi(rng.below(14))
  costs = as_whole(groups.costs_with(edit rng, rebate))
  options = each(BlendOptions {}, BlendOptions { smoothing: 1.0 })
  blended = blend(groups.histograms, weights, costs, options)

  // Mass that has strayed to an empty bin near its group may count either way.
  radius = if blended.is_settled { 15 } else { 3 }
  expect blended.is_settled == (groups.amounts_in(blended.masses, radius) == groups.amounts)
}

test "groups keep their amounts in a settled blend, however negative a float cost is" (seed: u32) {
  set_time_limit(120s)
  var rng = random.new(seed)
  groups = draw_groups(edit rng, each(30, 3000))
  weights = groups.histograms.map(_ => F64(1 + rng.below(3)))
  rebate = 1.0.ldexp(rng.below([80, 1024][rng.below(2)]))
  options = each(BlendOptions {}, BlendOptions { smoothing: 1.0, max_sweeps: 5000 })
  blended = real.blend(groups.histograms, weights, groups.costs_with(edit rng, rebate), options)
  if blended.is_settled { expect groups.amounts_in(blended.masses) == groups.amounts }
}

test "groups keep their amounts in a settled blend, whatever the offset and wherever the rebates" (
  seed: u32,
  kind: CostKind,
) {
  set_time_limit(120s)
  var rng = random.new(seed)
  groups = draw_groups(edit rng, each(30, 3000))
  weights = groups.histograms.map(_ => F64(1 + rng.below(3)))
  rebate = 10.0.powi(3 + rng.below(10))
  var costs = groups.costs_with(edit rng, rebate)
  if rng.below(3) == 0 {
    for bin, edit row in costs { row[bin] = -rebate }
  }

  offset = [rebate, 10.0.powi(rng.below(15)), -(10.0.powi(rng.below(13)))][rng.below(3)]
  raised = costs.map(row => row.map(cost => cost + offset))
  options = each(BlendOptions {}, BlendOptions { smoothing: 1.0, max_sweeps: 5000 })
  tables = Tables { whole: as_whole(raised), floats: raised, divisor: 1.0 }
  blended = kind.blend(groups.histograms, weights, tables, options)
  if blended.is_settled { expect groups.amounts_in(blended.masses) == groups.amounts }
}

// A unit earns just as much in either histogram's bin, so the distances decide among those.
test "a rebate for staying in any bin leaves each group its amount in a settled blend" (seed: u32) {
  var rng = random.new(seed), order = List.filled_by(8, bin => bin)
  rng.shuffle(edit order)
  rebate = 10.0.powi(rng.below(40))
  var costs = costs_between(order, order, (a, b) => {
    if a == b { -rebate } else { (clustered_bins[a] - clustered_bins[b]).powi(2) }
  })

  if rng.below(2) == 0 {
    costs = costs.map(row => row.map(cost => if cost > 1e7 { 1e300 } else { cost }))
  }

  histograms = [[3, 0, 0, 5, 0, 0, 0, 0], [0, 0, 3, 0, 0, 5, 0, 0]].map(
    masses => order.map(bin => masses[bin])
  )
  blended = real.blend(histograms, [1.0, 1.0], costs)
  in_first = List.filled_by(8, at => if order[at] < 3 { blended.masses[at] } else { 0 }).sum()
  expect if blended.is_settled { in_first == 3 } else { rebate > 1e13 }
}

// Only a blend with two units in the first group lets both histograms earn the rebate.
test "a rebate both ways doesn't draw a far group's mass into a settled blend" {
  var costs = clustered_costs(0.0)
  (costs[0][1], costs[1][0]) = (-1e9, -1e9)
  blended = real.blend([[1, 0, 0, 1, 0, 0, 0, 0], [0, 1, 0, 0, 0, 1, 0, 0]], [1.0, 1.0], costs)
  expect blended.masses[..3].sum() == 1 or not blended.is_settled
}

test "a lopsided group loses no mass in a settled, smoothed blend by earning a rebate" {
  bins = [0, 1, 2, 1000, 1001]
  var costs = costs_between(bins, bins, (a, b) => (a - b) * (a - b))
  costs[0][1] = -1_000_000_000
  histograms: List<List<Int>> = [
    [10_000_000, 0, 0, 100, 0],
    [4_260_000, 520_000, 5_220_000, 100, 0],
  ]
  blended = blend(histograms, [1.0, 1.0], costs, BlendOptions { smoothing: 1.0 })
  expect blended.masses[3..].sum() == 100 or not blended.is_settled
}

test "with an offset, a lopsided group loses no mass if settled, and settles with no rebate" {
  bins = [0, 1, 2, 1000, 1001]
  (offset, has_rebate) = (each(1_000_000, 1_000_000_000), each(true, false))
  var costs = costs_between(bins, bins, (a, b) => offset + (a - b) * (a - b))
  if has_rebate { costs[0][1] = offset - 1_000_000_000 }
  histograms: List<List<Int>> = [
    [10_000_000, 0, 0, 100, 0],
    [4_260_000, 520_000, 5_220_000, 100, 0],
  ]

  options = BlendOptions { smoothing: 1.0 }
  whole = blend(histograms, [1.0, 1.0], costs, options)
  expect if whole.is_settled { whole.masses[3..].sum() == 100 } else { has_rebate }

  float = real.blend(histograms, [1.0, 1.0], as_floats(costs), options)
  expect if float.is_settled { float.masses[3..].sum() == 100 } else { has_rebate }
}

test "rebates may draw mass from a group that isn't far, and the blend is settled" {
  var costs = row_costs(7)
  (costs[0][1], costs[1][0]) = (-1000, -1000)
  for (third, is_near) in [(5, true), (6, false)] {
    histograms = [0, 1].map(first => List.filled_by(7, bin => Int(bin == first or bin == third)))
    blended = blend(histograms, [1.0, 1.0], costs)
    expect blended.masses == [1, 1, 0, 0, 0, 0, 0] and blended.is_settled == is_near
  }
}
