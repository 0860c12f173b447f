// What several of the tests of blends need to make their input and compare their answers.

import random { Rng }
import sinkhorn { BlendOptions, costs_between }
import sinkhorn/real

pub type Point = (Int, Int)

pub fn on_a_line(positions: [Int]) -> List<Point> { positions.map(position => (position, 0)) }

pub fn squared_distance(a: Point, b: Point) -> Int { (a.0 - b.0).pow(2) + (a.1 - b.1).pow(2) }

pub fn squared_distances(bins: [Point]) -> List<List<Int>> {
  costs_between(bins, bins, squared_distance)
}

// Squared distances between bins at 0, 1, 2 and so on.
pub fn row_costs(bins: Size) -> List<List<Int>> {
  squared_distances(List<Point>.filled_by(bins, at => (at, 0)))
}

pub fn squared_distance_in_tenths(a: Point, b: Point) -> F64 {
  (F64(a.0) / 10.0 - F64(b.0) / 10.0).powi(2) + (F64(a.1) / 10.0 - F64(b.1) / 10.0).powi(2)
}

// Squared distances, with a huge cost that forbids any move that's longer than `reach`.
pub fn costs_within(reach: Int, bins: [Point]) -> List<List<Int>> {
  costs_between(bins, bins, (a, b) => {
    if squared_distance(a, b) > reach * reach { 10.pow(18) } else { squared_distance(a, b) }
  })
}

pub const clustered_bins = [0.0, 1.0, 2.0, 1000.0, 1001.0, 1002.0, 5000.0, 5001.0]

// Squared distances, except for a rebate on the move from 5000 to 5001.
pub fn clustered_costs(rebate: F64) -> List<List<F64>> {
  var costs = costs_between(clustered_bins, clustered_bins, (a, b) => (a - b) * (a - b))
  costs[6][7] = -rebate
  costs
}

pub fn as_floats(costs: [List<Int>]) -> List<List<F64>> {
  costs.map(row => row.map(cost => F64(cost)))
}

pub fn as_whole(costs: [List<F64>]) -> List<List<Int>> {
  costs.map(row => row.map(cost => cost.to_int() else panic("it's whole")))
}

// A histogram with all its units in one bin.
pub fn peak_at(peak: Int, units: Int, bins: Size) -> List<Int> {
  List.filled_by(bins, bin => if bin == peak { units } else { 0 })
}

// A histogram with each unit in a random bin.
pub fn scatter(edit rng: Rng, units: Int, bins: Size) -> List<Int> {
  var counts = List.filled(bins, 0)
  for _ in 0..units { counts[rng.below(bins)] += 1 }
  counts
}

pub fn mass_where(masses: [Int], bins: [Point], is_counted: fn(Point) -> Bool) -> Int {
  List.filled_by(bins.size, at => if is_counted(bins[at]) { masses[at] } else { 0 }).sum()
}

// The most that two blends differ by in any bin.
pub fn largest_difference(masses: [Int], others: [Int]) -> Int {
  gaps = List.filled_by(masses.size, bin => (masses[bin] - others[bin]).abs())
  gaps.max() else panic("there is a bin")
}

// One table as both kinds of cost. The floats are the whole costs over the divisor.
pub data Tables { whole: List<List<Int>>, floats: List<List<F64>>, divisor: F64 }

pub fn Tables.new(whole: [List<Int>], divisor: F64 = 1.0) -> Tables {
  Tables { whole, floats: whole.map(row => row.map(cost => F64(cost) / divisor)), divisor }
}

pub type CostKind = whole | float

// What both kinds of blend have in common.
pub data Placed { masses: List<Int>, is_settled: Bool }

// Blends by this kind of cost. Any smoothing is in units of the whole costs.
pub fn CostKind.blend(
  self,
  histograms: [List<Int>],
  weights: [F64],
  costs: Tables,
  options: BlendOptions = BlendOptions {},
) -> Placed {
  match self {
    :whole => {
      blended = sinkhorn.blend(histograms, weights, costs.whole, options)
      Placed { masses: blended.masses, is_settled: blended.is_settled }
    }
    :float => {
      smoothing = options.smoothing.map(amount => sinkhorn.Smoothing(amount / costs.divisor))
      blended = real.blend(histograms, weights, costs.floats, BlendOptions { ..options, smoothing })
      Placed { masses: blended.masses, is_settled: blended.is_settled }
    }
  }
}

// Blends by squared distance. For float costs, every position is divided by 10.
pub fn settled_blend(
  kind: CostKind,
  bins: [Point],
  histograms: [List<Int>],
  weights: [F64],
  smoothing: F64? = none,
) -> List<Int> {
  var options = BlendOptions {}
  if smoothing is some(amount) { options.smoothing = amount }

  floats = costs_between(bins, bins, squared_distance_in_tenths)
  costs = Tables { whole: squared_distances(bins), floats, divisor: 100.0 }
  blended = kind.blend(histograms, weights, costs, options)
  if not blended.is_settled { panic("the blend should settle") }
  blended.masses
}
