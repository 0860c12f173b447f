// Finds the cheapest way for two histograms to meet, which is a transport problem too.
//
// Each unit goes from its origin in the first histogram, through the bin where it meets, to an
// origin in the second. So the sources are the bins and then the first histogram's origins, and the
// targets are the bins and then the second's. Each bin has the whole total on both sides, and sends
// itself, for nothing, whatever doesn't pass through it.

import ./balanced { positions_with_mass }
import ./grid { Grid }
import ./optimum { improve_to_cheapest }
import ./plan { Move }
import ./regrouping { Fares }
import ./savings { adopt_savings }
import ./sharpening { Sender }

// The problem is solved again if that would be on a grid this many times finer, as it is once the
// forbidden moves are gone.
const refinement = 1024.0

// Gives the two senders the cheapest moves that deliver the same masses, as theirs have to already.
pub fn pair_off(edit senders: [Sender], costs: [List<Int>]) {
  require senders.size == 2

  fares = Fares(senders, costs)
  var reach = F64.infinity()
  loop {
    needed = prohibitive_fare(senders, fares)
    if not (0.0 < needed < reach / refinement) { return }
    reach = needed
    reroute(edit senders, fares, reach)
  }
}

// The cheapest plans make no move that's this dear. It costs more than the present plans do in all,
// or more than any cycle of their moves could save, which passes through no bin twice.
fn prohibitive_fare(senders: [Sender], fares: Fares) -> F64 {
  var total = 0.0, dearest = 0.0
  for at, sender in senders {
    for move in sender.moves {
      fare = fares.of(at, move.from, move.to)
      total += F64(move.amount) * fare
      dearest = max(dearest, fare)
    }
  }

  2.0 * min(total, 2.0 * F64(fares.costs.size) * dearest)
}

// Fares are capped at the reach, which is also the cost between any two items that aren't joined.
fn reroute(edit senders: [Sender], fares: Fares, reach: F64) {
  bins = fares.costs.size
  origins = senders.map(sender => positions_with_mass(sender.histogram))
  grid = Grid.reaching(reach)
  unjoined = List.filled(bins + origins[1].size, grid.steps_below(reach))
  var costs = List.filled(bins + origins[0].size, unjoined)
  for bin in 0..bins { costs[bin][bin] = 0 }
  for side in 0..2 {
    for at, origin in origins[side] {
      for bin in 0..bins {
        (from, to) = ends(side, bins + at, bin)
        costs[from][to] = grid.steps_below(min(fares.of(side, origin, bin), reach))
      }
    }
  }

  total = senders[0].histogram.sum()
  var start = List.filled_by(bins, bin => Move { from: bin, to: bin, amount: total })
  for move in senders[0].moves { start[move.to].amount -= move.amount }
  for side, edit sender in senders {
    for move in replace(edit sender.moves, []) {
      at = origins[side].partition_point(origin => origin < move.from)
      (from, to) = ends(side, bins + at, move.to)
      start.push(Move { ..move, from, to })
    }
  }

  for move in adopt_savings(costs, start, improve_to_cheapest(costs, start).moves) {
    match (move.from < bins, move.to < bins) {
      (false, true) => senders[0].moves.push(Move { ..move, from: origins[0][move.from - bins] })
      (true, false) => {
        senders[1].moves.push(Move { ..move, from: origins[1][move.to - bins], to: move.from })
      }
      (true, true) if move.from == move.to => {}
      else => panic("no mass passes between items that aren't joined")
    }
  }
}

// The source and the target that stand for a sender's move.
fn ends(side: Size, origin: Size, bin: Size) -> (Size, Size) {
  if side == 0 { (origin, bin) } else { (bin, origin) }
}
