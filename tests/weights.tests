// Smoothed blends in which a histogram has very little of the weight.

import math
import random
import sinkhorn { BlendOptions, blend, costs_between }
import sinkhorn/real
import ./forbidding { distance }

type CostKind = whole | float

// Returns none if the blend isn't settled.
fn settled_masses(
  kind: CostKind,
  histograms: [List<Int>],
  weights: [F64],
  costs: [List<Int>],
) -> List<Int>? {
  options = BlendOptions { smoothing: 1.0, max_sweeps: 5000 }
  match kind {
    :whole => {
      blended = blend(histograms, weights, costs, options)
      if blended.is_settled { blended.masses } else { none }
    }
    :float => {
      floats = costs.map(row => row.map(cost => F64(cost)))
      blended = real.blend(histograms, weights, floats, options)
      if blended.is_settled { blended.masses } else { none }
    }
  }
}

// Squared distances between bins at 0, 1, … 10 and `far`.
fn costs_out_to(far: Int) -> List<List<Int>> {
  bins = List.filled_by(11, bin => Int(bin)) + [far]
  costs_between(bins, bins, (a, b) => (a - b) * (a - b))
}

fn peak_at(peak: Int, units: Int) -> List<Int> {
  List.filled_by(12, bin => if bin == peak { units } else { 0 })
}

const around_four = [0, 0, 10, 208, 564, 208, 10, 0, 0, 0, 0, 0]

test "a very light histogram that's very far away still pulls the blend" {
  (kind, parts) = (each(CostKind.all), each(10_000, 100_000))
  peaks = [peak_at(0, 1000), peak_at(11, 1000)]
  masses = settled_masses(kind, peaks, [F64(parts - 1), 1.0], costs_out_to(4 * parts))
  expect masses is some(settled) and distance(settled, around_four) <= 1
}
