// Smoothed blends in which a histogram has very little of the weight.

import math
import random
import sinkhorn { BlendOptions, costs_between }
import sinkhorn/real
import ./helpers { CostKind, Tables, largest_difference, on_a_line, peak_at, squared_distances }

// Returns none if the blend isn't settled.
fn settled_masses(
  kind: CostKind,
  histograms: [List<Int>],
  weights: [F64],
  costs: [List<Int>],
) -> List<Int>? {
  options = BlendOptions { smoothing: 1.0, max_sweeps: 5000 }
  blended = kind.blend(histograms, weights, Tables(costs), options)
  if blended.is_settled { blended.masses } else { none }
}

// Squared distances between bins at 0, 1, … 10 and `far`.
fn costs_out_to(far: Int) -> List<List<Int>> {
  squared_distances(on_a_line(List.filled_by(11, bin => Int(bin)) + [far]))
}

const around_four = [0, 0, 10, 208, 564, 208, 10, 0, 0, 0, 0, 0]

test "a very light histogram that's very far away still pulls the blend" {
  (kind, parts) = (each(CostKind.all), each(10_000, 100_000))
  peaks = [peak_at(0, 1000, 12), peak_at(11, 1000, 12)]
  masses = settled_masses(kind, peaks, [F64(parts - 1), 1.0], costs_out_to(4 * parts))
  expect masses is some(settled) and largest_difference(settled, around_four) <= 1
}

// A peak's plan has no choices to make. So a bin's share of a blend of peaks goes by the
// exponential of its weighted cost.
test "a settled blend of peaks is the exact one, however light one of them is" (
  seed: u32,
  kind: CostKind,
) {
  var rng = random.new(seed)
  heavy = 1 + rng.below(10.pow(rng.below(9)))
  costs = costs_out_to(11 + rng.below(9 * heavy))
  near = List.filled_by(1 + rng.below(3), _ => rng.below(6))
  (peaks, weights) = (near + [11], near.map(_ => F64(heavy)) + [1.0])
  masses = settled_masses(kind, peaks.map(peak => peak_at(peak, 1_000_000, 12)), weights, costs)
  expect masses is not none or heavy > 1_000_000

  fares = List.filled_by(12, bin => {
    math.dot(weights, peaks.map(peak => F64(costs[peak][bin] - costs[peak][5]))) / math.sum(weights)
  })

  shares = fares.map(fare => (-fare).exp())
  for bin, mass in masses else [] {
    expect (F64(mass) - 1e6 * shares[bin] / math.sum(shares)).abs() <= 101.0
  }
}

test "a weight of 0, or next to it, has no say and doesn't unsettle a blend" {
  var costs = costs_out_to(400_000)
  costs[11][0] = 10.pow(18)

  // The light histogram could only follow the other into the first bin by a forbidden move.
  (kind, peaks) = (each(CostKind.all), [peak_at(0, 1000, 12), peak_at(11, 400, 12)])
  var light = copy peaks[1]
  light[1] = 600
  masses = settled_masses(kind, [peaks[0], light], [1.0, each(0.0, 1e-30)], costs)
  expect masses is some(settled) and largest_difference(settled[..4], [721, 266, 13, 0]) <= 1
}

test "with floats, a light histogram may be so far away that the blend can only be unsettled" {
  // Any further, and the floats themselves would no longer say where the blend belongs.
  parts = 10.0.powi(each(2..=12))
  bins = List.filled_by(11, bin => F64(bin)) + [4.0 * parts]
  var costs = costs_between(bins, bins, (a, b) => (a - b) * (a - b) / 10.0)
  if each(false, true) { costs[0][11] = 1e300 }

  peaks = [peak_at(0, 1000, 12), peak_at(11, 1000, 12)]
  options = BlendOptions { smoothing: 0.1, max_sweeps: 5000 }
  blended = real.blend(peaks, [parts - 1.0, 1.0], costs, options)
  expect if blended.is_settled {
    largest_difference(blended.masses, around_four) <= 1
  } else {
    parts > 1e6
  }
}
