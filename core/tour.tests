import random

// The items that the links connect to this one.
fn side_of(item: Int, links: [(Int, Int)]) -> List<Int> {
  var side: List<Int> = [item]
  for _ in links {
    for (first, second) in links {
      if side.has(first) { side.push_unique(second) }
      if side.has(second) { side.push_unique(first) }
    }
  }

  side
}

test "moving a link shifts just the potentials on one side of it" (seed: u32) {
  var rng = random.new(seed)
  last = 1 + rng.below(12)
  var potentials = List.filled_by(last + 1, item => i128(item))
  var tour = Tour(copy potentials), links = List.filled_by(last, item => (Int(item), last))
  for _ in 0..60 {
    link = rng.below(last)
    ends = links.remove(link)
    var sides = [side_of(ends.0, links), side_of(ends.1, links)]
    rng.shuffle(edit sides)
    (near, far) = (sides[0][rng.below(sides[0].size)], sides[1][rng.below(sides[1].size)])
    links.insert(link, (near, far))

    shift = rng.below(1000) - 500
    for item in sides[0] { potentials[item] += shift }
    tour.move_link(link, near, far, shift)
    drift = tour.potential(0) - potentials[0]
    expect List.filled_by(last + 1, item => tour.potential(item) - drift) == potentials
  }
}
