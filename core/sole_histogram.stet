// A histogram that is blended only with itself, or has all the weight, may be the blend as it
// stands.

import ./blend_input { BlendInput }

// A tie counts, since float costs that differ can be equal on their grid.
pub spec fn is_staying_cheapest(costs: [List<Int>]) -> Bool {
  every from, row in costs {
    every cost in row { row[from] <= cost }
  }
}

// If every histogram that has any weight is the same one, the masses are that histogram.
pub spec fn keeps_sole_histogram(masses: [Int], histograms: [List<Int>], weights: [F64]) -> Bool {
  every sole in histograms {
    if has_all_the_weight(sole, histograms, weights) { masses == sole }
  }
}

pub spec fn has_all_the_weight(sole: [Int], histograms: [List<Int>], weights: [F64]) -> Bool {
  every at, weight in weights { weight == 0.0 or histograms[at] == sole }
}

// The position of a histogram that is the blend as it stands, so that nothing need be worked out.
pub fn kept_histogram<Amount: Copy + Ordered>(input: BlendInput<Amount>) -> Size? {
  at = try sole_histogram(input.histograms, input.weights)
  is_sharp = input.options.smoothing is none
  if is_sharp and favors_staying(input.costs, input.histograms[at]) { at } else { none }
}

// The position of the one histogram that has any weight, though it may be listed several times.
fn sole_histogram(histograms: [List<Int>], weights: [F64]) -> Size? {
  claim if weights.size == histograms.size and (any weight in weights { weight > 0.0 }) {
    every sole in histograms {
      if has_all_the_weight(sole, histograms, weights) {
        result is some(at) and at < histograms.size and histograms[at] == sole
      }
    }
  }

  first = try weights.find_where(weight => weight != 0.0)
  for at, weight in weights {
    if weight != 0.0 and histograms[at] != histograms[first] { return none }
  }

  first
}

// Whether none of the histogram's mass has a move that's cheaper than staying in its bin.
fn favors_staying<Amount: Ordered>(costs: [List<Amount>], histogram: [Int]) -> Bool {
  for from, row in costs {
    if histogram[from] > 0 and row.any(cost => cost < row[from]) { return false }
  }

  true
}
