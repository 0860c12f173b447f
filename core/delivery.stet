// Moves as many units as the masses, routes and limits allow, whatever that costs.
//
// In each round, every surplus goes as far as it can toward the nearest shortage. A step may undo
// part of a route's load. Surpluses gather as they go, but then fill only the nearest shortages, so
// every so often the two change roles.

import ./network { Network }
import ./routes { Route }

// What can't be delivered may be left as a surplus at a target, or as a shortage at a source.
pub type Delivery { network: Network, loads: List<Int>, surpluses: List<Int> }

// What an item can be left with, and pass on.
table Remainder | sign: Int | opposite: Remainder {
  surplus       | 1         | :shortage
  shortage      | -1        | :surplus
}

// The items that could pass a remainder on to its opposite, with the nearest first, and how many
// steps each item is from one.
data Paths { items: List<Size>, steps: List<Int> }

const out_of_reach = Int.max_value()

// Starts from a load for each route, which has to be within its limit.
pub fn Delivery.fullest(
  supply: [Int],
  demand: [Int],
  routes: [Route<Int>],
  start: [Int],
) -> Delivery {
  network = Network(supply, demand, routes)
  loads = network.restated_loads(start)
  var delivery = Delivery { loads: loads.map(_ => 0), surpluses: network.surpluses, network }
  for edge, load in loads { delivery.add_load(edge, load) }

  // Within a turn, no item's steps ever fall. So a long enough turn ends the search, however large
  // the masses are.
  var moving: Remainder = :surplus, rounds = 1
  loop {
    for _ in 0..rounds {
      if not delivery.run_round(moving) { return delivery }
    }

    moving = moving.opposite
    rounds += 1
  }
}

// What each route carries. These only fit the masses if nothing is left behind.
pub fn Delivery.route_loads(self) -> List<Int> { @network.original_loads(@loads) }

pub fn Delivery.left_behind(self) -> Int { @surpluses.sum(surplus => max(surplus, 0)) }

// Whether a surplus could reach each item. The sources that it could are those that some fullest
// delivery leaves with mass in hand.
pub fn Delivery.could_have_surplus(self) -> List<Bool> {
  @paths(:shortage).steps.map(steps => steps != out_of_reach)
}

// Whether a shortage could reach each item. The targets that it could are those that some fullest
// delivery leaves short.
pub fn Delivery.could_be_short(self) -> List<Bool> {
  @paths(:surplus).steps.map(steps => steps != out_of_reach)
}

fn Delivery.paths(self, moving: Remainder) -> Paths {
  var items = List<Size>(), steps = @surpluses.map(_ => out_of_reach), done = 0
  for item in 0..steps.size {
    if @held(moving, item) >= 0 { continue }
    steps[item] = 0
    items.push(item)
  }

  while done < items.size {
    item = items[done]
    done += 1
    for edge in @network.edges_at[item] {
      other = @network.edges[edge].other_end(item)
      if steps[other] != out_of_reach or @room(moving, other, edge) == 0 { continue }
      steps[other] = steps[item] + 1
      items.push(other)
    }
  }

  Paths { items, steps }
}

// Returns false if nothing could move.
fn Delivery.run_round(edit self, moving: Remainder) -> Bool {
  Paths { items, steps } = @paths(moving)
  if items.all(item => @held(moving, item) <= 0) { return false }

  for item in reverse items {
    for at in 0..@network.edges_at[item].size {
      if @held(moving, item) <= 0 { break }
      edge = @network.edges_at[item][at]
      if steps[@network.edges[edge].other_end(item)] >= steps[item] { continue }
      amount = min(@held(moving, item), @room(moving, item, edge))
      @add_load(edge, if @adds_load(moving, item) { amount } else { -amount })
    }
  }

  true
}

fn Delivery.held(self, moving: Remainder, item: Size) -> Int { moving.sign * @surpluses[item] }

// A source passes on a surplus by sending more, and a target passes on a shortage by taking more.
fn Delivery.adds_load(self, moving: Remainder, item: Size) -> Bool {
  (item < @network.sources) == (moving == :surplus)
}

// How much an item could pass on along one of its edges.
fn Delivery.room(self, moving: Remainder, item: Size, edge: Size) -> Int {
  if @adds_load(moving, item) { @network.limits[edge] - @loads[edge] } else { @loads[edge] }
}

fn Delivery.add_load(edit self, edge: Size, amount: Int) {
  @loads[edge] += amount
  @surpluses[@network.edges[edge].from] -= amount
  @surpluses[@network.edges[edge].to] += amount
}
