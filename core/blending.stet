// Weighted averages of histograms, which move mass between bins instead of fading it.

import math
import ./apportion { apportion }
import ./barycenter { Barycenter }
import ./groups { keeps_groups }
import ./problem { Refusal, are_costs, are_masses, cheapest_moves, check_costs, is_table, total_of }
import ./sharpening { sharpen }

pub type Smoothing = F64 where it > 0.0 and it.is_finite()

pub data BlendOptions {
  // The smoothing to end with, in units of cost. More gives a softer blend, and gives it sooner.
  // Without one, the blend is sharp however its bins are spaced.
  smoothing: Smoothing? = none,
  max_sweeps: Size = 100_000,
}

// Where a blend puts its mass, before its cost is known.
pub data Placement {
  masses: List<Int>,
  is_settled: Bool,
  sweeps: Int,
  // Whether the iteration ended with any mass on a move that has the table's dearest cost.
  uses_dearest_cost: Bool = false,
}

pub fn place(
  histograms: [List<Int>],
  weights: [F64],
  costs: [List<Int>],
  options: BlendOptions,
) -> Placement fails Refusal {
  claim succeeds == (can_blend(histograms, weights, costs) and are_costs(costs))
  claim if succeeds { is_blend_of(result.masses, histograms) }
  claim if succeeds and options.smoothing is none and is_staying_cheapest(costs) {
    keeps_sole_histogram(result.masses, histograms, weights)
  }

  fractions = fractions_of(weights, histograms.size)
  bins = costs.size
  check_costs(costs, bins, bins)
  total = common_total(histograms, bins)
  if total == 0 {
    return Placement { masses: List.filled(bins, 0), is_settled: true, sweeps: 0 }
  }

  if kept_histogram(histograms, weights, costs, options) is some(at) {
    return Placement { masses: histograms[at], is_settled: true, sweeps: 0 }
  }

  var barycenter = Barycenter(histograms, fractions, weights, costs)
  var is_settled = if options.smoothing is some(smoothing) {
    barycenter.run(smoothing, options.max_sweeps)
  } else {
    barycenter.approach(sharp_smoothing(costs, total), options.max_sweeps)
  }

  var masses = apportion(barycenter.shares(), total, costs)
  if is_settled and options.smoothing is none { sharpen(edit masses, barycenter.senders(), costs) }
  if is_settled {
    spread = (options.smoothing else 0.0) * negligible_tail(total)
    is_settled = keeps_groups(masses, histograms, fractions, costs, spread)
  }

  uses_dearest_cost = barycenter.uses_dearest_cost(costs)
  Placement { masses, is_settled, sweeps: barycenter.sweeps, uses_dearest_cost }
}

// All that a blend asks of its input, apart from each cost's being in range.
pub spec fn can_blend<Amount: Exact>(
  histograms: [List<Int>],
  weights: [F64],
  costs: [List<Amount>],
) -> Bool {
  are_weights(weights, histograms.size)
    and is_table(costs, costs.size, costs.size)
    and are_alike(histograms, costs.size)
}

spec fn are_weights(weights: [F64], count: Int) -> Bool {
  weights.size == count
    and (every weight in weights { 0.0 <= weight <= F64.max_value() })
    and any weight in weights { weight > 0.0 }
}

spec fn are_alike(histograms: [List<Int>], bins: Int) -> Bool {
  every histogram in histograms {
    histogram.size == bins
      and are_masses(histogram)
      and histogram.sum() == histograms[0].sum()
      and histogram.sum() <= Int.max_value()
  }
}

pub spec fn is_blend_of(masses: [Int], histograms: [List<Int>]) -> Bool {
  are_masses(masses) and every histogram in histograms {
    masses.size == histogram.size and masses.sum() == histogram.sum()
  }
}

// A tie counts, since float costs that differ can be equal on their grid.
pub spec fn is_staying_cheapest(costs: [List<Int>]) -> Bool {
  every from, row in costs {
    every cost in row { row[from] <= cost }
  }
}

// If every histogram that has any weight is the same one, the masses are that histogram.
pub spec fn keeps_sole_histogram(masses: [Int], histograms: [List<Int>], weights: [F64]) -> Bool {
  every sole in histograms {
    if has_all_the_weight(sole, histograms, weights) { masses == sole }
  }
}

spec fn has_all_the_weight(sole: [Int], histograms: [List<Int>], weights: [F64]) -> Bool {
  every at, weight in weights { weight == 0.0 or histograms[at] == sole }
}

// The position of a histogram that is the blend as it stands, so that nothing need be worked out.
pub fn kept_histogram<Amount: Ordered>(
  histograms: [List<Int>],
  weights: [F64],
  costs: [List<Amount>],
  options: BlendOptions,
) -> Size? {
  at = try sole_histogram(histograms, weights)
  if options.smoothing is none and favors_staying(costs, histograms[at]) { at } else { none }
}

// The position of the one histogram that has any weight, though it may be listed several times.
fn sole_histogram(histograms: [List<Int>], weights: [F64]) -> Size? {
  claim if weights.size == histograms.size and (any weight in weights { weight > 0.0 }) {
    every sole in histograms {
      if has_all_the_weight(sole, histograms, weights) {
        result is some(at) and at < histograms.size and histograms[at] == sole
      }
    }
  }

  first = try weights.find_where(weight => weight != 0.0)
  for at, weight in weights {
    if weight != 0.0 and histograms[at] != histograms[first] { return none }
  }

  first
}

// Whether none of the histogram's mass has a move that's cheaper than staying in its bin.
fn favors_staying<Amount: Ordered>(costs: [List<Amount>], histogram: [Int]) -> Bool {
  for from, row in costs {
    if histogram[from] > 0 and row.any(cost => cost < row[from]) { return false }
  }

  true
}

// How far below 0 the costs go, for the moves that any of the blended mass could make.
pub fn largest_rebate(histograms: [List<Int>], weights: [F64], costs: [List<Int>]) -> Int {
  cheapest = cheapest_moves(costs)
  var rebate = 0
  for at, histogram in histograms {
    for bin, mass in histogram {
      if weights[at] > 0.0 and mass > 0 { rebate = max(rebate, -cheapest[bin]) }
    }
  }

  rebate
}

fn common_total(histograms: [List<Int>], bins: Size) -> Int fails Refusal {
  require histograms.size > 0
  claim succeeds == are_alike(histograms, bins)
  claim if succeeds {
    every histogram in histograms { histogram.size == bins and histogram.sum() == result }
  }

  total = total_of(histograms[0])
  for histogram in histograms {
    if histogram.size != bins { fail :wrong_shape }
    other = total_of(histogram)
    if other != total { fail :unequal_totals(total, other) }
  }

  total
}

// Scales the weights so that they add up to 1.
fn fractions_of(weights: [F64], count: Size) -> List<F64> fails Refusal {
  claim succeeds == are_weights(weights, count)

  largest = weights.max() else 0.0
  are_valid = weights.all(weight => weight >= 0.0 and weight.is_finite())
  if weights.size != count or not are_valid or largest == 0.0 { fail :bad_weights }

  // They're divided by the largest first, since their plain sum could overflow.
  scaled = weights.map(weight => weight / largest)
  sum = math.sum(scaled)
  scaled.map(weight => weight / sum)
}

pub fn check_input(histograms: [List<Int>], weights: [F64], costs: [List<Int>]) fails Refusal {
  claim succeeds == (can_blend(histograms, weights, costs) and are_costs(costs))

  _ = fractions_of(weights, histograms.size)
  check_costs(costs, costs.size, costs.size)
  _ = common_total(histograms, costs.size)
}

// With this little smoothing, no unit strays to a neighbor even where the bins are most crowded.
fn sharp_smoothing(costs: [List<Int>], total: Int) -> F64 {
  smallest_step(costs, cost => F64(cost)) / negligible_tail(total)
}

// A move gets exp(-cost / smoothing) of a bin's mass. That's far below one unit if it costs this
// many times the smoothing.
fn negligible_tail(total: Int) -> F64 { F64(total).ln() + 8.0 }

// The least that any bin's second cheapest move costs beyond its cheapest, or 1 if no bin's moves
// differ.
pub fn smallest_step<Amount: Copy>(costs: [List<Amount>], to_float: fn(Amount) -> F64) -> F64 {
  var steps = List<F64>()
  for row in costs {
    floats = row.map(to_float)
    least = floats.min() else continue
    if floats.filter(cost => cost > least).min() is some(next) { steps.push(next - least) }
  }

  steps.min() else 1.0
}
