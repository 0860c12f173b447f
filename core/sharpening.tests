// Sharpens a blend of two histograms on five bins in a row, starting with no plans.
fn sharpened(masses: [Int], first: [Int], second: [Int], first_weight: F64) -> List<Int> {
  costs = List.filled_by(5, from => List.filled_by(5, to => (from - to) * (from - to)))
  var blend = copy masses
  senders: List<Sender> = [
    Sender { weight: first_weight, histogram: first, moves: [] },
    Sender { weight: 1.0 - first_weight, histogram: second, moves: [] },
  ]

  sharpen(edit blend, senders, costs)
  blend
}

test sharpened {
  [1, 2, 3, 2, 1], [9, 0, 0, 0, 0], [0, 0, 0, 0, 9], 0.5  => [0, 0, 9, 0, 0]
  [1, 2, 3, 2, 1], [9, 0, 0, 0, 0], [0, 0, 0, 0, 9], 0.75 => [0, 9, 0, 0, 0]
  [0, 0, 9, 0, 0], [4, 0, 5, 0, 0], [0, 0, 4, 0, 5], 0.5  => [0, 4, 0, 5, 0]
  [4, 5, 0, 0, 0], [9, 0, 0, 0, 0], [0, 9, 0, 0, 0], 0.5  => [4, 5, 0, 0, 0]
}
