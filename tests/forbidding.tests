// Smoothed blends in which a huge cost forbids some moves.

import sinkhorn { BlendOptions, blend }
import sinkhorn/real

fn squared_distances(bins: Size) -> List<List<Int>> {
  List.filled_by(bins, from => List.filled_by(bins, to => (from - to) * (from - to)))
}

// The most that two blends differ by in any bin.
pub fn distance(masses: [Int], others: [Int]) -> Int {
  gaps = List.filled_by(masses.size, bin => (masses[bin] - others[bin]).abs())
  gaps.max() else panic("there is a bin")
}

test "forbidding the move between the end bins gives the same blend at any cost" {
  var costs = squared_distances(4)
  huge = 10.pow(each(4, 9, 17, 18))
  (costs[0][3], costs[3][0]) = (huge, huge)
  histograms: List<List<Int>> = [[3000, 0, 0, 0], [0, 0, 2000, 1000]]
  options = BlendOptions { smoothing: 1.0 }
  whole = blend(histograms, [1.0, 1.0], costs, options)
  expect whole.is_settled and distance(whole.masses, [508, 1577, 915, 0]) <= 1

  float = real.blend(histograms, [1.0, 1.0], costs.map(row => row.map(cost => F64(cost))), options)
  expect float.is_settled and distance(float.masses, [508, 1577, 915, 0]) <= 1
}
