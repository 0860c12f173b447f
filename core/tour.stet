// The potentials of a tree's items, kept so that a whole branch's can be shifted at once. Visiting
// each item of the branch would take most of the simplex method's time.
//
// A tour of the tree stops once at each item and twice at each link, so a branch is what lies
// between its link's two stops. The tour is a ring of pieces, and each piece has an offset that
// counts toward the potentials of all its items.

// A run of the tour's stops.
data Piece { start: Size, end: Size, next: Size, previous: Size, offset: i128 = 0 }

// The items are the first stops by number, and then come two for each link.
pub type Tour { bases: List<i128>, stops: List<u32>, pieces: List<Piece> = [], piece_of: List<u32> }

// Starts with a link from the last item to each of the others, which has that one's number.
pub fn Tour.new(take potentials: List<i128>) -> Tour {
  (items, last) = (potentials.size, potentials.size - 1)
  var stops: List<u32> = [u32(last)]
  for item in 0..last {
    stops.extend([u32(items + 2 * item), u32(item), u32(items + 2 * item + 1)])
  }

  var tour = Tour { bases: potentials, piece_of: stops.map(_ => u32(0)), stops }
  tour.cut_evenly()
  tour
}

pub inline fn Tour.potential(self, item: Size) -> i128 {
  @bases[item] + @pieces[@piece_of[item]].offset
}

// Takes out a link, which has to part `near` from `far`, and puts it back between those two. The
// potentials on the side of `near` rise by `shift`, or those on the other side fall by it.
pub fn Tour.move_link(edit self, link: Size, near: Size, far: Size, shift: i128) {
  stop = @bases.size + 2 * link
  first = @cut_before(stop)
  second = @cut_before(stop + 1)

  // This leaves four rings: the two sides of the link, and each of its stops by itself.
  @splice(first, second)
  @splice(first, @cut_after(stop))
  @splice(second, @cut_after(stop + 1))

  @splice(first, @cut_before(near))
  @splice(second, @cut_before(far))
  if @is_shorter(first, second) { @shift_ring(first, shift) } else { @shift_ring(second, -shift) }
  @splice(first, second)

  // Tidying visits every stop, so it waits until there are about eight times as many pieces.
  if @pieces.size * @pieces.size > 64 * @stops.size { @tidy() }
}

// Whether the first piece's ring has no more pieces than the second's.
fn Tour.is_shorter(self, first: Size, second: Size) -> Bool {
  var left = @pieces[first].next, right = @pieces[second].next
  while left != first and right != second {
    (left, right) = (@pieces[left].next, @pieces[right].next)
  }

  left == first
}

// The starting piece has only a link's stop, so it can be left out.
fn Tour.shift_ring(edit self, start: Size, shift: i128) {
  var at = @pieces[start].next
  while at != start {
    @pieces[at].offset += shift
    at = @pieces[at].next
  }
}

// These return the piece that follows the cut.
fn Tour.cut_before(edit self, stop: Size) -> Size { @cut(@piece_of[stop], @position(stop)) }

fn Tour.cut_after(edit self, stop: Size) -> Size { @cut(@piece_of[stop], @position(stop) + 1) }

fn Tour.position(self, stop: Size) -> Size {
  piece = @pieces[@piece_of[stop]]
  piece.start + (@stops[piece.start..piece.end].find(u32(stop)) else panic("it's in its piece"))
}

fn Tour.cut(edit self, at: Size, position: Size) -> Size {
  piece = @pieces[at]
  if position == piece.start { return at }
  if position == piece.end { return piece.next }

  rest = @pieces.size
  @pieces.push(Piece { ..piece, start: position, previous: at })
  (@pieces[at].end, @pieces[at].next) = (position, rest)
  @pieces[piece.next].previous = rest
  for stop in @stops[position..piece.end] { @piece_of[stop] = u32(rest) }
  rest
}

// Swaps what comes before two pieces. That splits their ring if they share one, and otherwise joins
// their rings.
fn Tour.splice(edit self, first: Size, second: Size) {
  (before_first, before_second) = (@pieces[first].previous, @pieces[second].previous)
  (@pieces[before_first].next, @pieces[second].previous) = (second, before_first)
  (@pieces[before_second].next, @pieces[first].previous) = (first, before_second)
}

fn Tour.tidy(edit self) {
  // Only differences matter, so this keeps the potentials from drifting out of range together.
  drift = @potential(@bases.size - 1)
  for item in 0..@bases.size { @bases[item] = @potential(item) - drift }

  var stops = List<u32>(), at: Size = 0
  stops.reserve(@stops.size)
  for _ in 0..@pieces.size {
    stops.extend(@stops[@pieces[at].start..@pieces[at].end])
    at = @pieces[at].next
  }

  @stops = stops
  @cut_evenly()
}

fn Tour.cut_evenly(edit self) {
  count = @stops.size.isqrt()
  @pieces.clear()
  for at in 0..count {
    (start, end) = (at * @stops.size / count, (at + 1) * @stops.size / count)
    @pieces.push(Piece { start, end, next: (at + 1) % count, previous: (at + count - 1) % count })
    for stop in @stops[start..end] { @piece_of[stop] = u32(at) }
  }
}
