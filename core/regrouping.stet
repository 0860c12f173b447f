// Makes a blend cheaper by changing which units meet.
//
// Every plan can be the cheapest for the blend, and every meeting in its best bin, while other
// partners would meet for far less in bins that the blend doesn't use. So each histogram in turn
// has its units dealt out afresh among the meetings, each of which then goes to its best bin.

import math
import ./apportion { move_up_to }
import ./grid { Grid }
import ./optimum { improve_to_cheapest }
import ./plan { Move }
import ./problem { are_masses, cheapest_moves }
import ./sharpening { Sender }

// Only the dearest meetings take part, since a deal tries every bin for every two of them.
const max_meetings = 128

// A round has a deal for each histogram. Later ones save little.
const max_rounds = 3

// Each deal and each meeting takes time for every histogram, so their numbers mustn't grow with the
// histograms too. Only the heaviest are dealt out, since one among so many seldom decides where a
// meeting belongs. Only the dearest meetings are listed, since the rest wouldn't get their turn.
const max_dealt = 64
const max_listed = 16 * max_meetings

// `amount` units of each sender come to `bin` from that sender's origin, at `cost` in all.
data Meeting { origins: List<Size>, bin: Size, amount: Int, cost: F64 }

// A move's fare is its weighted cost beyond its bin's cheapest. So none is negative, and an offset
// in the costs doesn't use up a float's precision.
pub data Fares { weights: List<F64>, costs: [List<Int>], cheapest: List<Int> }

// Each sender's moves have to deliver exactly the masses.
pub fn regroup(edit masses: [Int], senders: [Sender], costs: [List<Int>]) {
  claim masses.sum() == old masses.sum()
  claim if are_masses(old masses) { are_masses(masses) }

  fares = Fares(senders, costs)
  var meetings = meetings_of(senders, fares), unimproved = 0

  dealt = senders_to_deal(senders)
  turns = dealt.size
  for turn in 0..max_rounds * turns {
    meetings.sort_by(meeting => meeting.cost)
    var dearest = meetings.split_off(max(0, meetings.size - max_meetings))
    unimproved = if deal(edit masses, edit dearest, dealt[turn % turns], fares) {
      0
    } else {
      unimproved + 1
    }

    if unimproved == turns { return }
    meetings.append(dearest)
  }
}

fn senders_to_deal(senders: [Sender]) -> List<Size> {
  // Dealing out one of two histograms is the same as dealing out the other.
  if senders.size == 2 { return [0] }

  heaviest = List.filled_by(senders.size, at => Size(at)).sorted_by(at => -senders[at].weight)
  heaviest.first_items(max_dealt).sorted()
}

// A sender's units are numbered in order of the bins that they go to, from the last bin down, and
// those that have the same number meet. A move brings the ones from `start` on.
data Arrival { start: Int, move: Move }

// The units of one meeting, and what it costs in all.
data Span { start: Int, amount: Int, cost: F64 }

// Splits what arrives in each bin into meetings, and lists the dearest.
fn meetings_of(senders: [Sender], fares: Fares) -> List<Meeting> {
  arrivals = senders.map(arrivals_of)
  spans = spans_of(arrivals, fares).sorted_by(span => span.cost)
  spans.last_items(max_listed).sorted_by(span => span.start).map(span => {
    moves = arrivals.map(list => list[list.partition_point(it => it.start <= span.start) - 1].move)
    fares.meeting(moves.map(move => move.from), moves[0].to, span.amount)
  })
}

fn arrivals_of(sender: Sender) -> List<Arrival> {
  var arrivals = List<Arrival>(), start = 0
  for move in reverse sender.moves.sorted_by(move => move.to) {
    arrivals.push(Arrival { start, move })
    start += move.amount
  }

  arrivals
}

fn spans_of(arrivals: [List<Arrival>], fares: Fares) -> List<Span> {
  var changes = List<(Int, F64)>()
  for sender, list in arrivals {
    for Arrival { start, move } in list {
      fare = fares.of(sender, move.from, move.to)
      changes.extend([(start, fare), (start + move.amount, -fare)])
    }
  }

  // The sum is exact, so that a forbidden move's fare leaves no trace once it's taken off.
  var spans = List<Span>(), start = 0, sum = math.ExactSum()
  for (number, change) in changes.sorted_by(change => change.0) {
    amount = number - start
    if amount > 0 {
      spans.push(Span { start, amount, cost: F64(amount) * sum.value() })
    }

    start = number
    sum.add(change)
  }

  spans
}

// Deals one sender's units out among the meetings in the cheapest way. Returns false, and changes
// nothing, if that's no cheaper than they are.
fn deal(edit masses: [Int], edit meetings: List<Meeting>, sender: Size, fares: Fares) -> Bool {
  claim masses.sum() == old masses.sum()
  claim if are_masses(old masses) { are_masses(masses) }

  cost = total_cost(meetings)
  guests = meetings.map(meeting => fares.to_each_bin(meeting.origins, other => other == sender))
  hosts = meetings.map(meeting => fares.to_each_bin(meeting.origins, other => other != sender))

  // A pairing that's dearer than all the meetings together is no use, whatever it costs.
  pairings = guests.map(guest => hosts.map(host => min(least_sum(guest, host), 2.0 * cost)))
  moves = cheapest_deal(meetings.map(meeting => meeting.amount), pairings)
  dealt = moves.map(move => {
    var origins = copy meetings[move.to].origins
    origins[sender] = meetings[move.from].origins[sender]
    fares.meeting(origins, best_bin(guests[move.from], hosts[move.to]), move.amount)
  })

  // The margin keeps a rounding error from passing for a saving.
  if total_cost(dealt) >= cost * (1.0 - 1e-13) { return false }
  for at, move in moves {
    move_up_to(edit masses, meetings[move.to].bin, dealt[at].bin, move.amount)
  }

  meetings = dealt
  true
}

// How much of each meeting's guest should go to each meeting's hosts.
fn cheapest_deal(amounts: [Int], pairings: [List<F64>]) -> List<Move> {
  grid = Grid.reaching(pairings.filter_map(row => row.max()).max() else panic("there is a meeting"))
  costs = pairings.map(row => row.map(cost => grid.steps_below(cost)))
  stays = List.filled_by(amounts.size, at => Move { from: at, to: at, amount: amounts[at] })
  improve_to_cheapest(costs, stays).moves
}

fn total_cost(meetings: [Meeting]) -> F64 { math.sum(meetings.map(meeting => meeting.cost)) }

fn least_sum(guest: [F64], host: [F64]) -> F64 {
  require guest.size == host.size

  var least = F64.infinity()
  for bin, fare in guest {
    if fare + host[bin] < least { least = fare + host[bin] }
  }

  least
}

fn best_bin(guest: [F64], host: [F64]) -> Size {
  sums = List.filled_by(guest.size, bin => guest[bin] + host[bin])
  sums.find_min_by(sum => sum) else panic("there is a bin")
}

pub fn Fares.new(senders: [Sender], costs: [List<Int>]) -> Fares {
  from costs

  Fares { weights: senders.map(sender => sender.weight), costs, cheapest: cheapest_moves(costs) }
}

fn Fares.meeting(self, take origins: List<Size>, bin: Size, amount: Int) -> Meeting {
  var fare = 0.0
  for sender, origin in origins { fare += @of(sender, origin, bin) }
  Meeting { origins, bin, amount, cost: F64(amount) * fare }
}

// What it costs for a unit of each counted sender to get from its origin to each bin.
fn Fares.to_each_bin(self, origins: [Size], is_counted: fn(Size) -> Bool) -> List<F64> {
  var sums = List.filled(@costs.size, 0.0)
  for sender, origin in origins {
    if not is_counted(sender) { continue }
    for bin, edit sum in sums { sum += @of(sender, origin, bin) }
  }

  sums
}

pub fn Fares.of(self, sender: Size, origin: Size, bin: Size) -> F64 {
  @weights[sender] * F64(@costs[origin][bin] - @cheapest[origin])
}
