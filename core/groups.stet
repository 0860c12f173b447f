// Checks that a blend has moved no mass between groups of bins that are far apart.
//
// A rebate gives it a way to. One that's earned makes the smoothing start so high that the groups
// mix, and several can pay for the trip between them. Adding to every cost can hide a rebate's
// sign, but changes no blend, so this goes by the differences between costs.

import graph { UnionFind }
import ./balanced { positions_with_mass }
import ./blend_input { BlendInput }
import ./meeting { greedy_moves }
import ./offsets { offset_for_groups }

// Groups are far apart if every move between them costs this many times the dearest within one,
// once any offset that the costs share is taken off.
const separation = 16

pub fn keeps_groups(masses: [Int], input: BlendInput<Int>) -> Bool {
  (moves, costs) = (greedy_moves(input), input.costs)
  var occupied = Set.of(positions_with_mass(masses))
  for move in moves { occupied.add(move.from) }
  bins = occupied.keys()

  // None of those moves leaves its group, so each histogram has the same amount in a group.
  stay = bins.map(bin => costs[bin][bin]).max() else panic("there is mass")
  needed = moves.map(move => costs[move.from][move.to]).max() else panic("there is mass")
  dearest = dearest_within(groups_within(max(stay, needed), bins, costs), costs)

  // This is the dearest move that the smoothing alone could make a unit take.
  spread = input.smoothing() * input.negligible_tail()
  near = dearest_near_move(stay, dearest, costs) + spread.to_int_clamped()

  first = input.fractions.find_where(fraction => fraction > 0.0) else panic("there is a weight")
  histogram = input.histograms[first]
  groups_within(near, bins, costs).all(group => {
    group.sum(bin => masses[bin]) == group.sum(bin => histogram[bin])
  })
}

// Two bins share a group if a move between them, either way, costs no more than the limit.
fn groups_within(limit: i128, bins: [Size], costs: [List<Int>]) -> List<List<Size>> {
  var joined = UnionFind()
  for from in bins {
    for to in bins {
      if costs[from][to] <= limit { _ = joined.union(from, to) }
    }
  }

  labels = joined.labels(costs.size)
  bins.group_by(bin => labels[bin]).values()
}

fn dearest_within(groups: [List<Size>], costs: [List<Int>]) -> Int {
  var dearest = Int.min_value()
  for group in groups {
    for from in group {
      for to in group { dearest = max(dearest, costs[from][to]) }
    }
  }

  dearest
}

// The most that a move between groups can cost without their being far apart, given the dearest
// cost of staying and the dearest move within a group.
fn dearest_near_move(stay: Int, dearest: Int, costs: [List<Int>]) -> i128 {
  (offset, next) = offset_for_groups(costs, stay, dearest) else return dearest

  // A group with only free moves and rebates counts as being as wide as the next cost.
  widest = max(dearest, next)

  // Groups are also far apart if they're so by the costs as they stand.
  width = if widest >= 0 { widest - max(offset, 0) } else { widest - offset }
  widest + i128(width) * (separation - 1)
}
