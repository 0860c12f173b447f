// Weighted averages of histograms, which move mass between bins instead of fading it.

import ./apportion { apportion }
import ./barycenter { Barycenter }
import ./blend_input { BlendInput }
import ./problem { are_costs, are_masses }
import ./schedules { run_sharp, run_smoothed, starting_smoothing }
import ./settling { Attempt, Doubt, Rounding, find_doubt }
import ./sharpening { sharpen }
import ./sole_histogram {
  has_all_the_weight, is_staying_cheapest, keeps_sole_histogram, kept_histogram,
}

// Where a blend puts its mass, before its cost is known. It's settled if there is no doubt.
pub data Placement { masses: List<Int>, doubt: Doubt?, sweeps: Int }

pub fn place(input: BlendInput<Int>, rounding: Rounding? = none) -> Placement {
  proved require are_costs(input.costs)
  claim is_blend_of(result.masses, input.histograms)
  claim if input.options.smoothing is none and is_staying_cheapest(input.costs) {
    keeps_sole_histogram(result.masses, input.histograms, input.weights)
  }

  (costs, options) = (input.costs, input.options)

  // With no mass there is nothing to decide, and so nothing to doubt.
  if input.total == 0 {
    return Placement { masses: List.filled(costs.size, 0), doubt: none, sweeps: 0 }
  }

  if kept_histogram(input) is some(at) {
    doubt = find_doubt(input, rounding, none)
    return Placement { masses: input.histograms[at], doubt, sweeps: 0 }
  }

  // A sole histogram would have been kept.
  prove if options.smoothing is none and is_staying_cheapest(costs) {
    every sole in input.histograms {
      not has_all_the_weight(sole, input.histograms, input.weights)
    }
  }

  var barycenter = Barycenter(input, starting_smoothing(input))
  is_finished = if options.smoothing is some(smoothing) {
    run_smoothed(edit barycenter, smoothing, options.max_sweeps)
  } else {
    run_sharp(edit barycenter, input)
  }

  var masses = apportion(barycenter.shares(), input.total, costs)
  if is_finished and options.smoothing is none { sharpen(edit masses, barycenter.senders(), costs) }
  doubt = find_doubt(input, rounding, Attempt { barycenter, is_finished, masses })
  Placement { masses, doubt, sweeps: barycenter.sweeps }
}

pub spec fn is_blend_of(masses: [Int], histograms: [List<Int>]) -> Bool {
  are_masses(masses) and every histogram in histograms {
    masses.size == histogram.size and masses.sum() == histogram.sum()
  }
}
