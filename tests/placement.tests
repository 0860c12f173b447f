// Where a blend puts its mass.

import random
import sinkhorn { BlendOptions, blend, costs_between }
import sinkhorn/real

type Point = (Int, Int)
type CostKind = whole | float

fn on_a_line(positions: [Int]) -> List<Point> { positions.map(position => (position, 0)) }

fn squared_distance(a: Point, b: Point) -> Int { (a.0 - b.0).pow(2) + (a.1 - b.1).pow(2) }

fn squared_distance_in_tenths(a: Point, b: Point) -> F64 {
  (F64(a.0) / 10.0 - F64(b.0) / 10.0).powi(2) + (F64(a.1) / 10.0 - F64(b.1) / 10.0).powi(2)
}

// Blends by squared distance. For float costs, every position is divided by 10.
fn settled_blend(
  kind: CostKind,
  bins: [Point],
  histograms: [List<Int>],
  weights: [F64],
  smoothing: F64? = none,
) -> List<Int> {
  var options = BlendOptions {}
  if smoothing is some(amount) {
    options.smoothing = if kind is :float { amount / 100.0 } else { amount }
  }

  blended = match kind {
    :whole => blend(histograms, weights, costs_between(bins, bins, squared_distance), options)
    :float => real.blend(
      histograms,
      weights,
      costs_between(bins, bins, squared_distance_in_tenths),
      options,
    )
  }

  if not blended.is_settled { panic("the blend should settle") }
  blended.masses
}

fn units_at(points: [Point], bins: [Point]) -> List<Int> {
  bins.map(bin => if points.has(bin) { 1 } else { 0 })
}

fn mass_where(masses: [Int], bins: [Point], is_counted: fn(Point) -> Bool) -> Int {
  List.filled_by(bins.size, at => if is_counted(bins[at]) { masses[at] } else { 0 }).sum()
}

test "a unit stays at each end of a row, whatever order the bins are in" {
  var bins =
    on_a_line(each([0, 1, 2, 3, 4, 5, 6, 7, 8, 9, 10, 11], [0, 10, 1, 11, 2, 3, 4, 5, 6, 7, 8, 9]))
  var rng = random.new(1)
  for _ in 0..each(0..10) { rng.shuffle(edit bins) }
  histograms = [units_at(on_a_line([0, 10]), bins), units_at(on_a_line([1, 11]), bins)]
  masses = settled_blend(each(CostKind.all), bins, histograms, [1.0, 1.0])
  expect mass_where(masses, bins, bin => bin.0 <= 1) == 1
  expect mass_where(masses, bins, bin => bin.0 >= 10) == 1
}

test "units that are smoothed stay apart too" {
  bins = on_a_line(List.filled_by(40, at => at))
  histograms = [[5, 15, 25, 35], [6, 16, 26, 36]].map(units => units_at(on_a_line(units), bins))
  masses = settled_blend(each(CostKind.all), bins, histograms, [1.0, 1.0], 1.0)
  for start in [4, 14, 24, 34] {
    expect mass_where(masses, bins, bin => start <= bin.0 <= start + 3) == 1
  }
}

test "a unit stays in each corner of a picture" {
  bins = List<Point>.filled_by(144, at => (at / 12, at % 12))
  corners = [(0, 0), (0, 10), (10, 0), (10, 10)]
  beside = corners.map(((row, column)) => (row, column + 1))
  histograms = [units_at(corners, bins), units_at(beside, bins)]
  masses = settled_blend(each(CostKind.all), bins, histograms, [1.0, 1.0])
  for at, corner in corners {
    expect mass_where(masses, bins, bin => bin == corner or bin == beside[at]) == 1
  }
}
