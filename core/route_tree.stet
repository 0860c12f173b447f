// A plan along routes, as the network simplex method keeps it. Its links join all the items into
// one tree under the spare item, and any other edge is either empty or full.
//
// Every link has room to send more toward the spare item, which is what keeps the exchanges from
// going round in circles (Cunningham's strongly feasible trees).

import ./network { Edge, Network, no_limit }
import ./tour { Tour }

// Unmatched mass that has no price gets this one, which is more than any path of routes costs.
const prohibitive_price: i128 = i128(1) << 100

// `size` counts the items in this one's branch. These are apart from the rooms, so that a climb
// reads less memory.
data Place { parent: u32, size: u32 }

// How much more could go up an item's link to its parent, and how much could come down.
data Room { up: Int, down: Int }

fn Room.reversed(self) -> Room { Room { up: @down, down: @up } }

pub type Tree {
  // The network's edges, with the full ones turned round, since those can only give mass back.
  edges: List<Edge>,
  places: List<Place>,
  rooms: List<Room>,
  // The number of the link above each item, and each link's edge. The first links have none, and
  // hold the mass that's still unmatched.
  links: List<Size>,
  link_edges: List<Size?>,
  tour: Tour,
  // The items on the two sides of the latest cycle, from the bottom up.
  from_side: List<u32> = [],
  to_side: List<u32> = [],
}

// Starts with all the mass unmatched.
pub fn Tree.new(network: Network) -> Tree {
  spare = network.surpluses.size
  var potentials = network.surpluses.map(surplus => -surplus.sign() * prohibitive_price) + [0]
  for at in network.edges_at[spare] {
    edge = network.edges[at]
    potentials[edge.other_end(spare)] = if edge.to == spare { -edge.cost } else { edge.cost }
  }

  var places = List.filled(spare + 1, Place { parent: u32(spare), size: 1 })
  places[spare].size = u32(spare + 1)
  Tree {
    edges: network.edges,
    places,
    rooms: network.surpluses.map(surplus => {
      room = Room { up: no_limit - surplus.abs(), down: surplus.abs() }
      if surplus < 0 { room.reversed() } else { room }
    }),
    links: List.filled_by(spare, item => item),
    link_edges: List.filled(spare, none),
    tour: Tour(potentials),
  }
}

// What each unit saves by going along an edge and back through the tree.
pub inline fn Tree.saving(self, at: Size) -> i128 {
  edge = @edges[at]
  @tour.potential(edge.to) - @tour.potential(edge.from) - edge.cost
}

// Sends as much as possible around the cycle that an edge closes, and puts the edge in place of a
// link that has no room left. Returns an item at that link, or at the edge if that ran out first.
pub fn Tree.exchange(edit self, at: Size, limit: Int) -> Size {
  edge = @edges[at]
  climb(@places, edge, edit @from_side, edit @to_side)

  var down = no_limit, up = no_limit
  for item in @from_side { down = min(down, @rooms[item].down) }
  if down > 0 {
    for item in @to_side { up = min(up, @rooms[item].up) }
  }

  amount = min(limit, min(down, up))
  if amount > 0 {
    send_up(edit @rooms, @from_side, -amount)
    send_up(edit @rooms, @to_side, amount)
  }

  // Of those that have run out, it has to be the last on the way round from the cycle's top.
  (room, saving) = (Room { up: limit - amount, down: amount }, @saving(at))
  if amount == up {
    cut = @to_side.find_last_where(item => @rooms[item].up == 0) else panic("one ran out")
    swap(edit @from_side, edit @to_side)
    @rehang(cut, at, edge.from, room.reversed(), -saving)
  } else if amount == limit {
    @turn_edge(at, edge.to)
    edge.from
  } else {
    cut = @from_side.find_where(item => @rooms[item].down == 0) else panic("one ran out")
    @rehang(cut, at, edge.to, room, saving)
  }
}

pub fn Tree.latest_cycle_size(self) -> Int { @from_side.size + @to_side.size }

// Lists the items from each end of an edge up to where the two ways meet.
fn climb(places: [Place], edge: Edge, edit from_side: List<u32>, edit to_side: List<u32>) {
  from_side.clear()
  to_side.clear()
  var left = edge.from, right = edge.to
  while left != right {
    if places[left].size < places[right].size {
      from_side.push(left)
      left = places[left].parent
    } else {
      to_side.push(right)
      right = places[right].parent
    }
  }
}

fn send_up(edit rooms: [Room], items: [u32], amount: Int) {
  for item in items {
    edit room = rooms[item]
    room.up -= amount
    room.down += amount
  }
}

// Cuts the link above `from_side[cut]`, and hangs its branch from `parent` by the first item of
// that side. The branch's potentials rise by `shift`. Returns the item that was under the cut.
fn Tree.rehang(edit self, cut: Size, edge: Size, parent: u32, room: Room, shift: i128) -> Size {
  top = @from_side[cut]
  (branch, link) = (@places[top], @links[top])
  if replace(edit @link_edges[link], edge) is some(old_edge) {
    @turn_edge(old_edge, if @rooms[top].up > 0 { top } else { branch.parent })
  }

  for item in @from_side[cut + 1..] { @places[item].size -= branch.size }
  for item in @to_side { @places[item].size += branch.size }

  // Below the cut, each item becomes its parent's parent.
  var next_place = Place { parent, size: branch.size }, next_room = room, next_link = link
  for item in @from_side[..cut + 1] {
    place = replace(edit @places[item], next_place)
    next_place = Place { parent: item, size: branch.size - place.size }
    next_room = replace(edit @rooms[item], next_room).reversed()
    next_link = replace(edit @links[item], next_link)
  }

  if branch.size <= @places.size / 2 {
    @tour.move_link(link, @from_side[0], parent, shift)
  } else {
    @tour.move_link(link, parent, @from_side[0], -shift)
  }

  top
}

fn Tree.turn_edge(edit self, at: Size, start: u32) {
  edge = @edges[at]
  if edge.from != start {
    @edges[at] = Edge { from: edge.to, to: edge.from, cost: -edge.cost }
  }
}

// What each of the network's edges carries.
pub fn Tree.loads(self, network: Network) -> List<Int> {
  var loads = List.filled_by(@edges.size, at => {
    if @edges[at] == network.edges[at] { 0 } else { network.limits[at] }
  })

  for item, room in @rooms {
    at = @link_edges[@links[item]] else continue
    loads[at] = if network.edges[at].from == item { room.down } else { room.up }
  }

  loads
}

// What a unit costs to bring to an item from the spare one, through the tree.
pub fn Tree.potential(self, item: Size) -> i128 {
  @tour.potential(item) - @tour.potential(@rooms.size)
}
