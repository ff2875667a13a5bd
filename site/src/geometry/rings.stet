// Walks along the pieces to find the closed rings that go around regions.
import ./grid { Edge, Position }
import ./pieces { Piece }
import ./vertex { Vertex }

// One side of a piece: the piece as it's walked one way, with a region on the walker's right.
pub data Side { piece: Int, is_forward: Bool, from: Vertex, to: Vertex, line: Edge }

// A closed walk. It goes clockwise around the rim of a region, or else counterclockwise around an
// island, which is a connected part of the drawing as it's seen from outside.
pub data Ring { sides: List<Side>, leftmost: Vertex, is_rim: Bool }

// Every side of every piece is in exactly one of the rings.
pub fn trace_rings(pieces: [Piece]) -> List<Ring> {
  sides = sides_of(pieces)
  next = successors(sides)
  var is_walked = List.filled(sides.size, false), rings = List<Ring>()
  for first in 0..sides.size {
    var walk = List<Side>(), at = first
    while not is_walked[at] {
      is_walked[at] = true
      walk.push(sides[at])
      at = next[at]
    }

    if not walk.is_empty() { rings.push(ring_of(walk)) }
  }

  rings
}

// The two sides of a piece are neighbors in the list, so that `opposite` finds one from the other.
fn sides_of(pieces: [Piece]) -> List<Side> {
  var sides = List<Side>()
  for index, piece in pieces {
    (start, end, line) = (piece.start, piece.end, piece.line)
    sides.push(Side { piece: index, is_forward: true, from: start, to: end, line })
    sides.push(Side {
      piece: index,
      is_forward: false,
      from: end,
      to: start,
      line: line.reversed(),
    })
  }

  sides
}

fn opposite(side: Int) -> Int {
  if side % 2 == 0 { side + 1 } else { side - 1 }
}

// For each side, the one that follows it. That's the sharpest turn to the right, so a walk keeps to
// its own region even where several touch at a corner.
fn successors(sides: [Side]) -> List<Int> {
  var fans = Map<Vertex, List<Int>>()
  for index, side in sides { fans.get_or_insert(side.from, []).push(index) }

  var next = List.filled(sides.size, 0)
  for _, edit fan in fans {
    fan.sort_with((a, b) => is_earlier_clockwise(sides[a], sides[b]))
    for i, leaving in fan { next[opposite(fan[(i + 1) % fan.size])] = leaving }
  }

  next
}

// Orders the sides that leave a vertex as a clock's hand would pass them. Those that run forward
// are all in the right half of its face.
fn is_earlier_clockwise(a: Side, b: Side) -> Bool {
  if a.is_forward != b.is_forward { a.is_forward } else { a.line.turn_to(b.line) > 0 }
}

// A rim turns right each time that it passes its leftmost vertex, and an island's ring doesn't.
// That tells them apart without an area, which rounding could get wrong for a sliver.
fn ring_of(take sides: List<Side>) -> Ring {
  var leftmost = sides[0].to
  for side in sides {
    if side.to.is_before(leftmost) { leftmost = side.to }
  }

  var is_rim = true
  for i, side in sides {
    following = sides[(i + 1) % sides.size]
    if side.to == leftmost and side.line.turn_to(following.line) <= 0 { is_rim = false }
  }

  Ring { sides, leftmost, is_rim }
}

// Whether the ring goes around a position that isn't on it.
pub fn Ring.surrounds(self, position: Position) -> Bool {
  @sides.count(side => side.crosses_ray_from(position)) % 2 == 1
}

fn Side.crosses_ray_from(self, position: Position) -> Bool {
  starts_above = @from.is_above(position)
  starts_above != @to.is_above(position) and starts_above == (@line.side_of(position) > 0)
}
