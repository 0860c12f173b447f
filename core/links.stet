// What a tree's links carry, kept so that mass can be sent along a whole path at once. Where routes
// form a long chain or a ring, a path has thousands of links.
//
// This is Sleator and Tarjan's link-cut tree. The tree is split into paths that lead up, and the
// items and links of each are the nodes of a splay tree. A change is made to that one's root, and
// passed on to the other nodes when they're visited.

import ./network { no_limit }

// How much more could go up toward the last item, and how much could come down.
pub data Room { up: Int, down: Int }

fn Room.reversed(self) -> Room { Room { up: @down, down: @up } }

fn Room.after_sending(self, amount: Int) -> Room { Room { up: @up - amount, down: @down + amount } }

fn Room.narrowed(self, other: Room) -> Room {
  Room { up: min(@up, other.up), down: min(@down, other.down) }
}

// Node 0 stands for no node, and so for an empty path. The items come next, and then the links.
const nothing: u32 = 0

data Node {
  // A splay tree's root has the item that its path hangs from here.
  parent: u32 = nothing,
  higher: u32 = nothing,
  lower: u32 = nothing,
  room: Room = Room { up: no_limit, down: no_limit },
  leads_up: Bool = true,
  // These two cover the node's subtree.
  link_count: u32 = 0,
  least: Room = Room { up: no_limit, down: no_limit },
  // These two are still to be passed on to its children, in this order.
  owes_turn: Bool = false,
  owed_amount: Int = 0,
}

// A path, which is only good until the next call of `sides` or `rehang`.
pub type Side { root: u32 }

pub type Links { items: Size, nodes: List<Node>, trail: List<u32> = [] }

// Starts with a link between each item and a last one. It has that item's number, and carries its
// surplus up or its shortage down.
pub fn Links.new(surpluses: [Int]) -> Links {
  items = surpluses.size + 1
  var links = Links { items, nodes: List.filled(2 * items, Node {}) }
  for item, surplus in surpluses {
    links.nodes[item_node(item)].parent = links.link_node(item)
    links.attach(item, surpluses.size, surplus >= 0, surplus.abs(), no_limit)
  }

  links
}

fn item_node(item: Size) -> u32 { u32(1 + item) }

fn Links.link_node(self, link: Size) -> u32 { u32(1 + @items + link) }

// The paths from two items up to where they meet.
pub fn Links.sides(edit self, first: Size, second: Size) -> (Side, Side) {
  _ = @expose(item_node(first))
  top = @expose(item_node(second))
  @nodes[top].lower = nothing
  @recount(top)
  (@side_under(top, item_node(first)), @side_under(top, item_node(second)))
}

fn Links.side_under(edit self, top: u32, bottom: u32) -> Side {
  if bottom == top { return Side { root: nothing } }
  @splay(bottom)
  Side { root: bottom }
}

pub fn Links.room(self, side: Side) -> Room { @nodes[side.root].least }

pub fn Links.length(self, side: Side) -> Int { @nodes[side.root].link_count }

pub fn Links.send_up(edit self, side: Side, amount: Int) { @send(side.root, amount) }

// The highest link that has no room up. There has to be one.
pub fn Links.highest_blocked_up(edit self, side: Side) -> Size {
  @find(side, room => room.up == 0, node => (node.higher, node.lower))
}

// The lowest link that has no room down. There has to be one.
pub fn Links.lowest_blocked_down(edit self, side: Side) -> Size {
  @find(side, room => room.down == 0, node => (node.lower, node.higher))
}

fn Links.find(
  edit self,
  side: Side,
  is_blocked: fn(Room) -> Bool,
  order: fn(Node) -> (u32, u32),
) -> Size {
  var at = side.root
  while at != nothing {
    @pass_on(at)
    (earlier, later) = order(@nodes[at])
    if is_blocked(@nodes[earlier].least) {
      at = earlier
    } else if is_blocked(@nodes[at].room) {
      return at - @link_node(0)
    } else {
      at = later
    }
  }

  panic("no link is blocked")
}

pub fn Links.load(edit self, link: Size) -> Int {
  at = @link_node(link)
  @splay(at)
  if @nodes[at].leads_up { @nodes[at].room.down } else { @nodes[at].room.up }
}

// Takes a link out of one of the latest sides, and uses it to hang the bottom item of that side
// from `parent`. What was above that item, as far as the link, is then below it.
pub fn Links.rehang(edit self, link: Size, parent: Size, leads_up: Bool, load: Int, limit: Int) {
  at = @link_node(link)
  @splay(at)
  higher = replace(edit @nodes[at].higher, nothing)
  @nodes[higher].parent = @nodes[at].parent
  @turn(@nodes[at].lower)
  @attach(link, parent, leads_up, load, limit)
}

fn Links.attach(edit self, link: Size, parent: Size, leads_up: Bool, load: Int, limit: Int) {
  (at, room) = (@link_node(link), Room { up: limit - load, down: load })
  edit node = @nodes[at]
  (node.parent, node.leads_up) = (item_node(parent), leads_up)
  node.room = if leads_up { room } else { room.reversed() }
  @recount(at)
}

// Makes one path from the top of the tree down to a node. Returns where that leaves the path that
// began at the top before, which is then its root.
fn Links.expose(edit self, bottom: u32) -> u32 {
  var at = bottom, below = nothing
  while at != nothing {
    @splay(at)
    @nodes[at].lower = below
    @recount(at)
    (below, at) = (at, @nodes[at].parent)
  }

  below
}

// Makes a node the root of its splay tree.
fn Links.splay(edit self, at: u32) {
  var above = at
  while not @is_root(above) {
    @trail.push(above)
    above = @nodes[above].parent
  }

  @pass_on(above)
  while @trail.pop() is some(next) { @pass_on(next) }
  while not @is_root(at) {
    parent = @nodes[at].parent
    if not @is_root(parent) {
      @rotate(if @is_higher(at) == @is_higher(parent) { parent } else { at })
    }

    @rotate(at)
  }
}

inline fn Links.is_root(self, at: u32) -> Bool {
  not @is_higher(at) and @nodes[@nodes[at].parent].lower != at
}

inline fn Links.is_higher(self, at: u32) -> Bool { @nodes[@nodes[at].parent].higher == at }

// Puts a node in its parent's place.
fn Links.rotate(edit self, at: u32) {
  parent = @nodes[at].parent
  above = @nodes[parent].parent
  if @nodes[above].higher == parent { @nodes[above].higher = at }
  if @nodes[above].lower == parent { @nodes[above].lower = at }
  if @is_higher(at) {
    between = replace(edit @nodes[at].lower, parent)
    (@nodes[parent].higher, @nodes[between].parent) = (between, parent)
  } else {
    between = replace(edit @nodes[at].higher, parent)
    (@nodes[parent].lower, @nodes[between].parent) = (between, parent)
  }

  (@nodes[at].parent, @nodes[parent].parent) = (above, at)
  (@nodes[at].least, @nodes[at].link_count) = (@nodes[parent].least, @nodes[parent].link_count)
  @recount(parent)
}

inline fn Links.recount(edit self, at: u32) {
  (higher, lower) = (@nodes[at].higher, @nodes[at].lower)
  own: u32 = if at > @items { 1 } else { 0 }
  @nodes[at].least = @nodes[at].room.narrowed(@nodes[higher].least).narrowed(@nodes[lower].least)
  @nodes[at].link_count = own + @nodes[higher].link_count + @nodes[lower].link_count
}

inline fn Links.pass_on(edit self, at: u32) {
  children = [@nodes[at].higher, @nodes[at].lower]
  if replace(edit @nodes[at].owes_turn, false) {
    for child in children { @turn(child) }
  }

  amount = replace(edit @nodes[at].owed_amount, 0)
  if amount != 0 {
    for child in children { @send(child, amount) }
  }
}

// Turns a subtree's part of the path upside down.
fn Links.turn(edit self, at: u32) {
  edit node = @nodes[at]
  swap(edit node.higher, edit node.lower)
  (node.room, node.least) = (node.room.reversed(), node.least.reversed())
  (node.leads_up, node.owes_turn) = (not node.leads_up, not node.owes_turn)
  node.owed_amount = -node.owed_amount
}

// Sends mass up every link of a subtree.
fn Links.send(edit self, at: u32, amount: Int) {
  edit node = @nodes[at]
  if node.link_count == 0 { return }
  if at > @items { node.room = node.room.after_sending(amount) }
  node.least = node.least.after_sending(amount)
  node.owed_amount += amount
}
