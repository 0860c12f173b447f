// Sharpens a blend of two histograms on five bins in a row, starting with no plans.
fn sharpened(masses: [Int], first: [Int], second: [Int], first_weight: F64) -> List<Int> {
  costs = List.filled_by(5, from => List.filled_by(5, to => (from - to) * (from - to)))
  var blend = copy masses
  senders: List<Sender> = [
    Sender { weight: first_weight, histogram: first, moves: [] },
    Sender { weight: 1.0 - first_weight, histogram: second, moves: [] },
  ]

  sharpen(edit blend, senders, costs)
  blend
}

test sharpened {
  [1, 2, 3, 2, 1], [9, 0, 0, 0, 0], [0, 0, 0, 0, 9], 0.5  => [0, 0, 9, 0, 0]
  [1, 2, 3, 2, 1], [9, 0, 0, 0, 0], [0, 0, 0, 0, 9], 0.75 => [0, 9, 0, 0, 0]
  [0, 0, 9, 0, 0], [4, 0, 5, 0, 0], [0, 0, 4, 0, 5], 0.5  => [0, 4, 0, 5, 0]
  [4, 5, 0, 0, 0], [9, 0, 0, 0, 0], [0, 9, 0, 0, 0], 0.5  => [4, 5, 0, 0, 0]
}

test "units meet even if two bins are in the same place" {
  places = [0, 1, 2, 2, 3, 4]
  costs = places.map(from => places.map(to => (from - to) * (from - to)))
  senders = [(2, 3), (3, 2)].map(((low, high)) => Sender {
    weight: 0.5,
    histogram: [1, 0, 0, 0, 0, 1],
    moves: [Move { from: 0, to: low, amount: 1 }, Move { from: 5, to: high, amount: 1 }],
  })

  var masses = [0, 0, 1, 1, 0, 0]
  sharpen(edit masses, senders, costs)
  expect masses == [1, 0, 0, 0, 0, 1]
}
