// Lemmas that treat all of a face's rings as one closed chain, and find the face that a side is in.
import ../faces { Face, are_faces, is_face, turns_of }
import ../rings { Ring, Side, are_opposite, chain_of, do_part, is_ring, opposite, side_after }
import ../vertex { one_vertex_per_place }
import ./beside { beside, count_at_start, is_drawn, is_planar, runs_along }
import ./place { Place }
import ./span { Span, compare_ends, is_closed, joined_is_closed, loop_is_closed, turns }

pub spec fn chain_around(rings: [Ring]) -> [Span] {
  ring = rings.last() else return []
  chain_around(rings[..rings.size - 1]) + chain_of(ring.sides)
}

pub proof fn rings_are_drawn(rings: [Ring], sides: [Side]) {
  require is_planar(sides) and every ring in rings { is_ring(ring, sides) }
  claim is_drawn(chain_around(rings), sides)
  claim every span in chain_around(rings) {
    any side in sides { span == side.span() }
  }

  ring = rings.last() else return
  rings_are_drawn(rings[..rings.size - 1], sides)
  ring_is_closed(ring, sides)
  joined_is_closed(chain_around(rings[..rings.size - 1]), chain_of(ring.sides))
  prove every side in ring.sides { runs_along(side.span(), sides) } by {
    side_runs_along(side, sides)
  }
}

proof fn ring_is_closed(ring: Ring, sides: [Side]) {
  require is_ring(ring, sides)
  claim is_closed(chain_of(ring.sides))

  prove every i, side in ring.sides { side.to == side_after(ring.sides, i).from }

  loop_is_closed(chain_of(ring.sides))
}

proof fn side_runs_along(side: Side, sides: [Side]) {
  require is_planar(sides) and sides.has(side)
  claim runs_along(side.span(), sides)
}

pub proof fn rings_add_up(rings: [Ring], place: Place) {
  claim turns_of(rings, place) == turns(chain_around(rings), place)

  if rings.size > 0 { rings_add_up(rings[..rings.size - 1], place) }
}

// From one hand of a piece to the other, a face's count changes by the face's own sides there.
pub proof fn across_a_piece(rings: [Ring], sides: [Side], k: Int) {
  require is_planar(sides) and 0 <= k < sides.size and every ring in rings { is_ring(ring, sides) }

  spec (side, other) = (sides[k], sides[opposite(k)])
  claim beside(chain_around(rings), side.span()) - beside(chain_around(rings), other.span())
    == rings.sum(ring => ring.sides.count_of(side)) - rings.sum(ring => ring.sides.count_of(other))

  ring = rings.last() else return
  across_a_piece(rings[..rings.size - 1], sides, k)
  walk_across_a_piece(ring.sides, sides, k)
}

proof fn walk_across_a_piece(walk: [Side], sides: [Side], k: Int) {
  require is_planar(sides) and 0 <= k < sides.size and every it in walk { sides.has(it) }

  spec (side, other) = (sides[k], sides[opposite(k)])
  claim beside(chain_of(walk), side.span()) - beside(chain_of(walk), other.span())
    == walk.count_of(side) - walk.count_of(other)

  prove every it in walk {
    count_at_start(it.span(), side.span()) - count_at_start(it.span(), other.span())
      == Int(it == side) - Int(it == other)
  } by {
    side_across_a_piece(sides, sides.find(it) else 0, k)
  }

  (right, left) = (side.span(), other.span())
  differences_add_up(
    walk,
    side,
    other,
    span => count_at_start(span, right),
    span => count_at_start(span, left),
  )
}

proof fn differences_add_up(
  walk: [Side],
  a: Side,
  b: Side,
  f: fn(Span) -> Int,
  g: fn(Span) -> Int,
) {
  require every it in walk { f(it.span()) - g(it.span()) == Int(it == a) - Int(it == b) }
  claim chain_of(walk).sum(f) - chain_of(walk).sum(g) == walk.count_of(a) - walk.count_of(b)

  if walk.size > 0 { differences_add_up(walk[..walk.size - 1], a, b, f, g) }
}

proof fn side_across_a_piece(sides: [Side], j: Int, k: Int) {
  require is_planar(sides) and 0 <= j < sides.size and 0 <= k < sides.size

  spec (it, side, other) = (sides[j], sides[k], sides[opposite(k)])
  claim count_at_start(it.span(), side.span()) - count_at_start(it.span(), other.span())
    == Int(it == side) - Int(it == other)

  prove are_opposite(side, other) and are_opposite(it, sides[opposite(j)])
  compare_ends(it.span(), side.span())
  prove not it.span().is_cut_by(side.span()) and not side.span().is_cut_by(it.span())
  one_vertex_per_place(it.from, side.from)
  one_vertex_per_place(it.from, other.from)
  prove (j == k or do_part(it, side)) and (j == opposite(k) or do_part(it, other))
}

// Which ring of which face a side is in.
pub spec data Home { face: Int, ring: Int }

pub spec fn is_home(home: Home, faces: [Face], side: Side) -> Bool {
  0 <= home.face < faces.size
    and 0 <= home.ring < faces[home.face].rings.size
    and faces[home.face].rings[home.ring].sides.has(side)
}

pub spec fn home_of(faces: [Face], side: Side) -> Home {
  opaque

  claim if faces.sum(face => face.times_walked(side)) > 0 { is_home(result, faces, side) }

  face = faces.find_where(it => it.times_walked(side) > 0) else return Home { face: 0, ring: 0 }
  Home { face, ring: faces[face].rings.find_where(ring => ring.sides.count_of(side) > 0) else 0 }
}

pub proof fn has_one_home(faces: [Face], sides: [Side], home: Home, side: Side) {
  require are_faces(faces, sides) and is_home(home, faces, side)
  claim sides.has(side)
    and every j, face in faces { face.times_walked(side) == Int(j == home.face) }

  only_one(faces, home.face, face => face.times_walked(side))
}

pub proof fn only_one<T: Exact>(items: [T], at: Int, f: fn(T) -> Int) {
  require 0 <= at < items.size and items.sum(f) == 1 and f(items[at]) >= 1
  require every item in items { f(item) >= 0 }
  claim every i, item in items { f(item) == Int(i == at) }
}
