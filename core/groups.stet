// Checks that a blend has moved no mass between groups of bins that are far apart.
//
// Only a rebate gives it a way to. One that's earned makes the smoothing start so high that the
// groups mix, and several can pay for the trip between them.

import graph { UnionFind }
import ./balanced { positions_with_mass }
import ./barycenter { greedy_moves }

// Groups are far apart if every move between them costs this many times the dearest within one.
const separation = 16

// The spread is the dearest move that the smoothing alone could make a unit take.
pub fn keeps_groups(
  masses: [Int],
  histograms: [List<Int>],
  weights: [F64],
  costs: [List<Int>],
  spread: F64,
) -> Bool {
  moves = greedy_moves(histograms, weights, costs)
  var occupied = Set.of(positions_with_mass(masses))
  for move in moves { occupied.add(move.from) }
  bins = occupied.keys()

  // None of those moves leaves its group, so each histogram has the same amount in a group.
  needed = max(0, moves.map(move => costs[move.from][move.to]).max() else panic("there is mass"))
  width = widest(groups_within(needed, bins, costs), costs)
  near = i128(width) * separation + spread.to_int_clamped()

  histogram = histograms[weights.find_where(weight => weight > 0.0) else panic("there is a weight")]
  groups_within(near, bins, costs).all(group => {
    group.sum(bin => masses[bin]) == group.sum(bin => histogram[bin])
  })
}

// Two bins share a group if a move between them, either way, costs no more than the limit.
fn groups_within(limit: i128, bins: [Size], costs: [List<Int>]) -> List<List<Size>> {
  var joined = UnionFind()
  for from in bins {
    for to in bins {
      if costs[from][to] <= limit { _ = joined.union(from, to) }
    }
  }

  labels = joined.labels(costs.size)
  bins.group_by(bin => labels[bin]).values()
}

// The dearest move within any group. A group that has only free moves and rebates counts as being
// as wide as the least positive cost.
fn widest(groups: [List<Size>], costs: [List<Int>]) -> Int {
  var width = costs.filter_map(row => row.filter(cost => cost > 0).min()).min() else 0
  for group in groups {
    for from in group {
      for to in group { width = max(width, costs[from][to]) }
    }
  }

  width
}
