// Makes a blend in whole units cheaper, where smoothing and rounding have left some of it astray.
//
// Each round finds a cheapest plan from each histogram to the blend. Units that meet in a bin, one
// from each histogram, are then sent to any other bin where it costs less for them to meet. Last,
// units change partners where that's cheaper still.
//
// Two histograms are first paired off in the cheapest way, which leaves the rounds only the details
// that were too fine for its grid.

import ./apportion { move_up_to }
import ./balanced { Balanced }
import ./optimum { improve_to_cheapest }
import ./pairing { pair_off }
import ./plan { Move, settle_fully }
import ./problem { are_masses }
import ./regrouping { regroup }

// Most blends stop changing after two to four rounds. With huge masses, others would go on shifting
// a few units in each.
const max_rounds = 10

// A histogram with its plan for reaching the blend, which may be only rough at first.
pub data Sender { weight: F64, histogram: List<Int>, moves: List<Move> }

pub fn sharpen(edit masses: [Int], take senders: List<Sender>, costs: [List<Int>]) {
  claim masses.sum() == old masses.sum()
  claim if are_masses(old masses) { are_masses(masses) }

  // Plans divide their units between twins at whim, which would keep the right ones from meeting.
  for bin in 0..masses.size {
    move_up_to(edit masses, bin, first_twin(bin, costs), masses[bin])
  }

  if senders.size == 2 {
    for edit sender in senders { sender.replan(masses, costs) }
    pair_off(edit senders, costs)
    refill(edit masses, senders[0].moves)
  }

  for _ in 0..max_rounds {
    for edit sender in senders { sender.replan(masses, costs) }

    before = copy masses
    for bin in 0..masses.size {
      while better_bin(senders, bin, costs) is some(better) {
        move_up_to(edit masses, bin, better, redirect(edit senders, bin, better, costs))
      }
    }

    if masses == before { break }
  }

  regroup(edit masses, senders, costs)
}

// Puts the mass where the moves deliver it. It all goes by way of the first bin, so none is lost.
fn refill(edit masses: [Int], moves: [Move]) {
  claim masses.sum() == old masses.sum()
  claim if are_masses(old masses) { are_masses(masses) }

  for bin in 0..masses.size { move_up_to(edit masses, bin, 0, masses[bin]) }
  for move in moves { move_up_to(edit masses, 0, move.to, move.amount) }
}

// The first bin that costs the same as this one to reach from everywhere.
fn first_twin(bin: Size, costs: [List<Int>]) -> Size {
  for other, cost in costs[bin][..bin] {
    if cost == costs[bin][bin] and costs.all(row => row[other] == row[bin]) { return other }
  }

  bin
}

fn Sender.replan(edit self, masses: [Int], costs: [List<Int>]) {
  problem = Balanced.between(@histogram, masses, costs)
  start = problem.restated_moves(settle_fully(@histogram, masses, costs, @moves).moves)
  @moves = problem.original_moves(improve_to_cheapest(problem.costs, start).moves)
}

// The bin where one of this bin's units would save the most, if it would save anything.
fn better_bin(senders: [Sender], bin: Size, costs: [List<Int>]) -> Size? {
  var savings = List.filled(costs.size, 0.0)
  for sender in senders {
    var most = List.filled(costs.size, Int.min_value())
    for move in sender.moves {
      if move.to != bin { continue }
      row = costs[move.from]
      for other, cost in row { most[other] = max(most[other], row[bin] - cost) }
    }

    for other, saving in most { savings[other] += sender.weight * F64(saving) }
  }

  best = try savings.find_max_by(saving => saving)
  if savings[best] > 0.0 { best } else { none }
}

// Takes each sender's move to `bin` that saves the most by going to `better`, and sends as much
// there as they all carry. Returns that amount.
fn redirect(edit senders: [Sender], bin: Size, better: Size, costs: [List<Int>]) -> Int {
  var chosen = List<Move>()
  for edit sender in senders {
    at = sender.moves.find_max_by(move => {
      (move.to == bin, costs[move.from][bin] - costs[move.from][better])
    })

    chosen.push(sender.moves.swap_remove(at else panic("the bin has mass")))
  }

  amount = chosen.map(move => move.amount).min() else panic("there is a sender")
  for at, move in chosen {
    senders[at].add(Move { from: move.from, to: better, amount })
    if move.amount > amount {
      senders[at].moves.push(Move { ..move, amount: move.amount - amount })
    }
  }

  amount
}

// A pair keeps one move, or each redirection would make all the later ones slower and smaller.
fn Sender.add(edit self, move: Move) {
  at = @moves.find_where(made => (made.from, made.to) == (move.from, move.to))
    else return @moves.push(move)
  @moves[at].amount += move.amount
}
