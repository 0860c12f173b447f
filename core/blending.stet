// Weighted averages of histograms, which move mass between bins instead of fading it.

import ./apportion { apportion }
import ./barycenter { Barycenter }
import ./blend_input { BlendInput }
import ./groups { keeps_groups }
import ./problem { are_costs, are_masses, cheapest_moves, smallest_step }
import ./sharpening { sharpen }

// Where a blend puts its mass, before its cost is known.
pub data Placement {
  masses: List<Int>,
  is_settled: Bool,
  sweeps: Int,
  // Whether the iteration ended with any mass on a move that has the table's dearest cost.
  uses_dearest_cost: Bool = false,
}

pub fn place(input: BlendInput<Int>) -> Placement {
  proved require are_costs(input.costs)
  claim is_blend_of(result.masses, input.histograms)
  claim if input.options.smoothing is none and is_staying_cheapest(input.costs) {
    keeps_sole_histogram(result.masses, input.histograms, input.weights)
  }

  (costs, options) = (input.costs, input.options)
  if input.total == 0 {
    return Placement { masses: List.filled(costs.size, 0), is_settled: true, sweeps: 0 }
  }

  if kept_histogram(input) is some(at) {
    return Placement { masses: input.histograms[at], is_settled: true, sweeps: 0 }
  }

  var barycenter = Barycenter(input)
  var is_settled = if options.smoothing is some(smoothing) {
    barycenter.run(smoothing, options.max_sweeps)
  } else {
    barycenter.approach(sharp_smoothing(input), options.max_sweeps)
  }

  var masses = apportion(barycenter.shares(), input.total, costs)
  if is_settled and options.smoothing is none { sharpen(edit masses, barycenter.senders(), costs) }
  if is_settled {
    is_settled = keeps_groups(masses, input, input.smoothing() * negligible_tail(input.total))
  }

  uses_dearest_cost = barycenter.uses_dearest_cost(costs)
  Placement { masses, is_settled, sweeps: barycenter.sweeps, uses_dearest_cost }
}

pub spec fn is_blend_of(masses: [Int], histograms: [List<Int>]) -> Bool {
  are_masses(masses) and every histogram in histograms {
    masses.size == histogram.size and masses.sum() == histogram.sum()
  }
}

// A tie counts, since float costs that differ can be equal on their grid.
pub spec fn is_staying_cheapest(costs: [List<Int>]) -> Bool {
  every from, row in costs {
    every cost in row { row[from] <= cost }
  }
}

// If every histogram that has any weight is the same one, the masses are that histogram.
pub spec fn keeps_sole_histogram(masses: [Int], histograms: [List<Int>], weights: [F64]) -> Bool {
  every sole in histograms {
    if has_all_the_weight(sole, histograms, weights) { masses == sole }
  }
}

spec fn has_all_the_weight(sole: [Int], histograms: [List<Int>], weights: [F64]) -> Bool {
  every at, weight in weights { weight == 0.0 or histograms[at] == sole }
}

// The position of a histogram that is the blend as it stands, so that nothing need be worked out.
pub fn kept_histogram<Amount: Copy + Ordered>(input: BlendInput<Amount>) -> Size? {
  at = try sole_histogram(input.histograms, input.weights)
  is_sharp = input.options.smoothing is none
  if is_sharp and favors_staying(input.costs, input.histograms[at]) { at } else { none }
}

// The position of the one histogram that has any weight, though it may be listed several times.
fn sole_histogram(histograms: [List<Int>], weights: [F64]) -> Size? {
  claim if weights.size == histograms.size and (any weight in weights { weight > 0.0 }) {
    every sole in histograms {
      if has_all_the_weight(sole, histograms, weights) {
        result is some(at) and at < histograms.size and histograms[at] == sole
      }
    }
  }

  first = try weights.find_where(weight => weight != 0.0)
  for at, weight in weights {
    if weight != 0.0 and histograms[at] != histograms[first] { return none }
  }

  first
}

// Whether none of the histogram's mass has a move that's cheaper than staying in its bin.
fn favors_staying<Amount: Ordered>(costs: [List<Amount>], histogram: [Int]) -> Bool {
  for from, row in costs {
    if histogram[from] > 0 and row.any(cost => cost < row[from]) { return false }
  }

  true
}

// How far below 0 the costs go, for the moves that any of the blended mass could make.
pub fn largest_rebate(input: BlendInput<Int>) -> Int {
  cheapest = cheapest_moves(input.costs)
  var rebate = 0
  for at, histogram in input.histograms {
    for bin, mass in histogram {
      if input.weights[at] > 0.0 and mass > 0 { rebate = max(rebate, -cheapest[bin]) }
    }
  }

  rebate
}

// With this little smoothing, no unit strays to a neighbor even where the bins are most crowded.
fn sharp_smoothing(input: BlendInput<Int>) -> F64 {
  smallest_step(input.costs, cost => F64(cost)) / negligible_tail(input.total)
}

// A move gets exp(-cost / smoothing) of a bin's mass. That's far below one unit if it costs this
// many times the smoothing.
fn negligible_tail(total: Int) -> F64 { F64(total).ln() + 8.0 }
