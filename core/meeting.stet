// How a blend's histograms could each meet the heaviest one. That shows how dear the moves are that
// the blend needs, before it has been worked out.

import ./blend_input { BlendInput }
import ./pairing { pair_off }
import ./plan { Move, settle_fully }
import ./sharpening { Sender }

// The moves that greedily reshape each histogram that takes part in the iteration into the
// heaviest. Like the iteration, this goes by the fractions.
pub fn greedy_moves(input: BlendInput<Int>) -> List<Move> {
  lineup = Lineup(input.histograms, input.fractions)
  lineup.weighted.flat_map(histogram => greedy_plan(histogram, lineup.heaviest, input.costs))
}

// Whether each histogram that has any weight can meet the heaviest by moves that cost no more than
// the limit beyond the offset. This goes by the user's weights, so even the lightest one counts.
pub fn can_meet(input: BlendInput<F64>, offset: F64, limit: F64) -> Bool {
  lineup = Lineup(input.histograms, input.weights)
  tolls = input.costs.map(row => row.map(cost => Int(cost - offset > limit)))
  lineup.weighted.all(histogram => can_meet_for_free(histogram, lineup.heaviest, tolls))
}

fn can_meet_for_free(first: [Int], second: [Int], tolls: [List<Int>]) -> Bool {
  var senders = [first, second].map(histogram => Sender {
    weight: 1.0,
    histogram,
    moves: greedy_plan(histogram, second, tolls),
  })

  pair_off(edit senders, tolls)
  senders.all(sender => sender.moves.all(move => tolls[move.from][move.to] == 0))
}

// The histograms that count at all, and the first of those that count the most.
data Lineup { weighted: List<[Int]>, heaviest: [Int] }

fn Lineup.new(histograms: [List<Int>], importance: [F64]) -> Lineup {
  from histograms

  var weighted = List<[Int]>()
  for at, histogram in histograms {
    if importance[at] > 0.0 { weighted.push(histogram) }
  }

  most = importance.find_max_by(amount => amount) else panic("there is a weight")
  Lineup { weighted, heaviest: histograms[most] }
}

// As much as possible stays in its bin, and the rest goes to the cheapest bins that still want
// some.
fn greedy_plan(histogram: [Int], goal: [Int], costs: [List<Int>]) -> List<Move> {
  stays = List.filled_by(goal.size, bin => Move { from: bin, to: bin, amount: goal[bin] })
  settle_fully(histogram, goal, costs, stays).moves
}
