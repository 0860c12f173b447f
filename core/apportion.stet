// Rounds a histogram to whole units, with an exact total, and keeps its mass near where it was.
//
// The bins are joined into a tree of near neighbors, and the units are handed down from its root so
// that every branch gets its share, rounded up or down. So less than one unit crosses any link, and
// none crosses to a branch whose share is whole.

import ./problem { are_masses, cheapest_moves }

// Shares are counted in fine parts, since a float can't count the units of a huge total.
pub const parts_per_unit = 1 << 50

// `order` starts at the root, and has each bin before its children. Empty bins are left out.
data Tree { order: List<Size>, children: List<List<Size>> }

// Restates amounts that add up to about `total` as parts that add up to exactly `total * parts`.
pub fn in_parts(amounts: [F64], total: Int, parts: Int) -> List<i128> {
  // An amount may have been rounded up past what an Int holds. The largest makes up for that too.
  var exact = amounts.map(amount => {
    i128(amount.floor().to_int_clamped()) * parts
      + (amount.floor_mod(1.0) * F64(parts)).to_int_clamped()
  })

  largest = exact.find_max_by(amount => amount) else panic("there is an amount")
  exact[largest] += i128(total) * parts - exact.sum()
  exact
}

// The shares should add up to the total, but the result adds up to it whatever they are.
pub fn apportion(shares: [i128], total: Int, costs: [List<Int>]) -> List<Int> {
  require total >= 0, shares.size > 0
  claim result.size == shares.size and are_masses(result) and result.sum() == total

  tree = join_neighbors(shares, costs)
  var branches = copy shares
  for bin in reverse tree.order {
    for child in tree.children[bin] { branches[bin] += branches[child] }
  }

  var masses = List.filled(shares.size, 0)
  masses[tree.order[0]] = total
  for bin in tree.order {
    children = tree.children[bin].sorted_by(child => -fraction(branches[child]))
    for child in children {
      move_up_to(edit masses, bin, child, whole_units(branches[child]))
    }

    // A branch is rounded to the nearest unit, unless that leaves this bin a whole unit out.
    (least, most) = (whole_units(shares[bin]), whole_units(shares[bin] + parts_per_unit - 1))
    for child in children {
      kept = if fraction(branches[child]) > parts_per_unit / 2 { least } else { most }
      if masses[bin] > kept { move_up_to(edit masses, bin, child, 1) }
    }
  }

  masses
}

fn whole_units(parts: i128) -> Int { Int(parts / parts_per_unit) }

fn fraction(parts: i128) -> Int { Int(parts % parts_per_unit) }

pub fn move_up_to(edit masses: [Int], from: Size, to: Size, amount: Int) {
  require from < masses.size, to < masses.size, amount >= 0
  claim masses.sum() == old masses.sum()
  claim if are_masses(old masses) { are_masses(masses) }

  moved = min(amount, masses[from])
  masses[from] -= moved
  masses[to] += moved
}

// A bin that isn't in the tree yet, and its shortest link to one that is.
data Candidate { bin: Size, parent: Size, length: F64 }

// A minimum spanning tree, by Prim's method. A link counts as longer if one of its bins has less
// than a unit, or else a trail of almost empty bins could join two groups before each is in one
// piece.
fn join_neighbors(shares: [i128], costs: [List<Int>]) -> Tree {
  cheapest = cheapest_moves(costs)
  fullness = shares.map(share => F64(min(share, parts_per_unit)))
  var newest = shares.find_max_by(share => share) else panic("there is a bin")
  var tree = Tree { order: [newest], children: List.filled(shares.size, []) }
  var waiting = List<Candidate>()
  for bin, share in shares {
    if share > 0 and bin != newest {
      waiting.push(Candidate { bin, parent: newest, length: F64.infinity() })
    }
  }

  loop {
    for edit candidate in waiting {
      bin = candidate.bin

      // Costs needn't be the same both ways, or 0 for staying.
      distance = min(costs[bin][newest] - cheapest[bin], costs[newest][bin] - cheapest[newest])
      length = F64(distance) / min(fullness[bin], fullness[newest])
      if length < candidate.length { candidate = Candidate { bin, parent: newest, length } }
    }

    nearest = waiting.find_min_by(candidate => candidate.length) else return tree
    joined = waiting.swap_remove(nearest)
    newest = joined.bin
    tree.order.push(newest)
    tree.children[joined.parent].push(newest)
  }
}
