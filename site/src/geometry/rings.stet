// Walks along the pieces to find the closed rings that go around regions.
import ./grid { Edge, Position }
import ./pieces { Piece, are_apart }
import ./proofs/span {
  Span, compare_ends, edge_as_span, edges_turn, line_of_edge, place_of, span_of, turns,
}
import ./vertex { Vertex, one_vertex_per_place }

part proofs/tracing

// One side of a piece: the piece as it's walked one way, with a region on the walker's right.
pub data Side { piece: Int, is_forward: Bool, from: Vertex, to: Vertex, line: Edge }

pub spec fn Side.span(self) -> Span {
  line = if @is_forward { @line } else { @line.reversed() }
  Span { from: @from.place(), to: @to.place(), line: span_of(line).line }
}

// A closed walk. It goes clockwise around the rim of a region, or else counterclockwise around an
// island, which is a connected part of the drawing as it's seen from outside.
pub data Ring { sides: List<Side>, leftmost: Vertex, is_rim: Bool }

// The ring takes the sharpest right turn at each vertex, among all of these sides, and comes back
// to its start. It's a rim if that's a turn to the right each time it's at its leftmost vertex.
pub spec fn is_ring(ring: Ring, sides: [Side]) -> Bool {
  is_closed_walk(ring.sides, sides)
    and is_leftmost(ring.leftmost, ring.sides)
    and ring.is_rim
      == every i in 0..ring.sides.size { not turns_away(ring.sides, i, ring.leftmost) }
}

pub spec fn is_closed_walk(walk: [Side], sides: [Side]) -> Bool {
  walk.size > 0 and every i, side in walk {
    sides.has(side) and follows(side, side_after(walk, i), sides)
  }
}

pub spec fn side_after(walk: [Side], i: Int) -> Side {
  require 0 <= i < walk.size

  walk[if i + 1 == walk.size { 0 } else { i + 1 }]
}

// `next` starts where `side` ends, and no other side leaves there in the angle between the two.
pub spec fn follows(side: Side, next: Side, sides: [Side]) -> Bool {
  opaque

  side.to == next.from and every other in sides {
    other.from != next.from or not is_in_angle(other.span(), next.span(), side.span().reversed())
  }
}

// Whether a clock's hand passes `span` on its way from `first` to `last`.
pub spec fn is_in_angle(span: Span, first: Span, last: Span) -> Bool {
  if is_earlier(first, last) {
    is_earlier(first, span) and is_earlier(span, last)
  } else {
    is_earlier(first, span) or is_earlier(span, last)
  }
}

pub spec fn is_earlier(a: Span, b: Span) -> Bool {
  if a.is_forward() != b.is_forward() { a.is_forward() } else { a.line.slope() < b.line.slope() }
}

pub spec fn is_leftmost(vertex: Vertex, walk: [Side]) -> Bool {
  (any side in walk { side.to == vertex })
    and every side in walk { vertex.rank() <= side.to.rank() }
}

// Whether the walk comes to the vertex by this side, and then does anything but turn right.
pub spec fn turns_away(walk: [Side], i: Int, vertex: Vertex) -> Bool {
  require 0 <= i < walk.size

  walk[i].to == vertex and walk[i].line.turn_to(side_after(walk, i).line) <= 0
}

// Both sides of every piece.
pub spec fn all_sides(pieces: [Piece]) -> [Side] {
  opaque

  require pieces.size <= 1 << 56
  claim result.size == 2 * pieces.size
    and every k, side in result { side == side_along(pieces[k / 2], k / 2, k % 2 == 0) }

  piece = pieces.last() else return []
  index = pieces.size - 1
  all_sides(pieces[..index]) + [side_along(piece, index, true), side_along(piece, index, false)]
}

pub fn side_along(piece: Piece, index: Int, is_forward: Bool) -> Side {
  (start, end, line) = (piece.start, piece.end, piece.line)
  if is_forward {
    return Side { piece: index, is_forward, from: start, to: end, line }
  }

  Side { piece: index, is_forward, from: end, to: start, line: line.reversed() }
}

pub fn trace_rings(pieces: [Piece]) -> List<Ring> {
  proved require are_proper(pieces)
  claim every ring in result { is_ring(ring, all_sides(pieces)) }

  // Every side of every piece is walked exactly once.
  claim every side in all_sides(pieces) { result.sum(ring => ring.sides.count_of(side)) == 1 }

  sides = sides_of(pieces)
  proof sides_are_paired(pieces)
  next = successors(sides)
  proof no_side_follows_two(sides, next)
  var is_walked = List.filled(sides.size, false), rings = List<Ring>()
  for first in 0..sides.size {
    invariant every k, side in sides {
      rings.sum(ring => ring.sides.count_of(side)) == Int(is_walked[k])
    }

    if not is_walked[first] {
      rings.push(ring_of(walk_from(first, sides, next, edit is_walked)))
    }
  }

  rings
}

fn walk_from(first: Size, sides: [Side], next: [Int], edit is_walked: List<Bool>) -> List<Side> {
  proved require are_successors(next, sides) and is_one_to_one(next) and are_distinct(sides)
  proved require has_whole_rings(is_walked, next) and first < sides.size and not is_walked[first]
  claim is_closed_walk(result, sides) and has_whole_rings(is_walked, next) and is_walked[first]
  claim every k, side in sides {
    Int(is_walked[k]) == Int((old is_walked)[k]) + result.count_of(side)
  }

  var walk: List<Side> = [sides[first]], at = next[first]
  is_walked[first] = true
  while not is_walked[at] {
    invariant 0 <= at < sides.size and is_walked.size == sides.size and is_walked[first]
    invariant if is_walked[at] { at == first }
    invariant every k, it in next {
      is_walked[k] == (it == at or (it != first and is_walked[it]))
    }

    invariant walk.size > 0 and walk[0] == sides[first] and every side in walk { sides.has(side) }
    invariant every i in 1..walk.size { follows(walk[i - 1], walk[i], sides) }
    invariant follows(walk[walk.size - 1], sides[at], sides)

    is_walked[at] = true
    walk.push(sides[at])
    at = next[at]
  }

  walk
}

// The two sides of a piece are neighbors in the list, so that `opposite` finds one from the other.
fn sides_of(pieces: [Piece]) -> List<Side> {
  claim result == all_sides(pieces)

  List.filled_by(2 * pieces.size, k => side_along(pieces[k / 2], k / 2, k % 2 == 0))
}

pub fn opposite(side: Size) -> Int {
  if side % 2 == 0 { side + 1 } else { side - 1 }
}

// For each side, the one that follows it. That's the sharpest turn to the right, so a walk keeps to
// its own region even where several touch at a corner.
fn successors(sides: [Side]) -> List<Int> {
  proved require are_paired(sides)
  claim are_successors(result, sides)

  fans = fans_of(sides)
  var next = List.filled(sides.size, 0)
  for _, fan in fans {
    invariant every k, side in sides { _rest.has(side.to) or is_successor(next[k], k, sides) }

    link_fan(edit next, in_clockwise_order(fan, sides), sides)
  }

  next
}

// The sides that leave each vertex.
fn fans_of(sides: [Side]) -> Map<Vertex, List<Int>> {
  claim every side in sides { result.has(side.from) }
  claim every vertex, fan in result { is_fan(fan, vertex, sides, sides.size) }

  var fans = Map<Vertex, List<Int>>()
  for index, side in sides {
    invariant every k in 0..index { fans.has(sides[k].from) }
    invariant every vertex, fan in fans { is_fan(fan, vertex, sides, index) }

    fans.get_or_insert(side.from, []).push(index)
  }

  fans
}

fn in_clockwise_order(take fan: List<Int>, sides: [Side]) -> List<Int> {
  proved require are_paired(sides) and is_whole_fan(fan, sides)
  claim is_whole_fan(result, sides) and sides[result[0]].from == sides[fan[0]].from
  claim is_clockwise(result, sides)

  fan.sort_with((a, b) => is_earlier_clockwise(sides[a], sides[b]))
  fan
}

// A walk that comes in along one side of a fan leaves by the one before it.
fn link_fan(edit next: List<Int>, fan: [Int], sides: [Side]) {
  proved require are_paired(sides) and next.size == sides.size
  proved require is_whole_fan(fan, sides) and is_clockwise(fan, sides)
  claim next.size == sides.size
  claim every k, side in sides {
    if side.to == sides[fan[0]].from {
      is_successor(next[k], k, sides)
    } else {
      next[k] == (old next)[k]
    }
  }

  for i, side in fan {
    invariant every j in 0..i {
      is_successor(next[opposite(fan[j])], opposite(fan[j]), sides)
    }

    invariant every k, it in sides { it.to == sides[fan[0]].from or next[k] == (old next)[k] }

    proof neighbor_follows(fan, i, sides)
    next[opposite(side)] = fan[if i == 0 { fan.size - 1 } else { i - 1 }]
  }

  prove every k, side in sides { side.to != sides[fan[0]].from or fan.has(opposite(k)) }
}

// Orders the sides that leave a vertex as a clock's hand would pass them. Those that run forward
// are all in the right half of its face.
fn is_earlier_clockwise(a: Side, b: Side) -> Bool {
  claim if is_proper(a) and is_proper(b) { result == is_earlier(a.span(), b.span()) }

  proof if is_proper(a) and is_proper(b) { sides_turn(a, b) }
  if a.is_forward != b.is_forward { a.is_forward } else { a.line.turn_to(b.line) > 0 }
}

// A rim turns right each time that it passes its leftmost vertex, and an island's ring doesn't.
// That tells them apart without an area, which rounding could get wrong for a sliver.
fn ring_of(take sides: List<Side>) -> Ring {
  proved require sides.size > 0
  claim result.sides == sides and is_leftmost(result.leftmost, sides)
  claim result.is_rim == every i in 0..sides.size { not turns_away(sides, i, result.leftmost) }

  var leftmost = sides[0].to
  for side in sides {
    if side.to.is_before(leftmost) { leftmost = side.to }
  }

  var is_rim = true
  for i, side in sides {
    invariant is_rim == every k in 0..i { not turns_away(sides, k, leftmost) }

    following = sides[if i + 1 == sides.size { 0 } else { i + 1 }]
    if side.to == leftmost and side.line.turn_to(following.line) <= 0 { is_rim = false }
  }

  Ring { sides, leftmost, is_rim }
}

pub spec fn chain_of(sides: [Side]) -> [Span] { sides.map(side => side.span()) }

// How many times the ring goes clockwise around a position, counted along a ray that runs up.
pub fn Ring.turns_around(self, position: Position) -> Int {
  claim if every side in @sides { is_proper(side) } {
    result == turns(chain_of(@sides), place_of(position))
  }

  var total = 0
  for done, side in @sides {
    invariant if every it in @sides { is_proper(it) } {
      total == turns(chain_of(@sides[..done]), place_of(position))
    }

    total += side.passes_over(position)
  }

  total
}

fn Side.passes_over(self, position: Position) -> Int {
  claim if is_proper(self) { result == @span().passes_over(place_of(position)) }

  proof edge_as_span(if @is_forward { @line } else { @line.reversed() }, position)
  starts_left = @from.is_left_of(position)
  if starts_left == @to.is_left_of(position) { return 0 }
  side = @line.side_of(position)
  if starts_left and side > 0 { 1 } else if not starts_left and side < 0 { -1 } else { 0 }
}
