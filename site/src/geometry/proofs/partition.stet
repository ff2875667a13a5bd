// The proof that every place is in exactly one face, and that no loop of edges goes around some of
// a face and not the rest.
//
// It works from left to right. Say that a side is settled if the place just beside it is in its own
// face and no other. A side is settled if the rest of its ring is, or its opposite. So follow those
// leftward and upward as far as they go, which is to the leftmost vertex of an island. That's under
// a side that starts further left, or under none at all, and is in the face that hosts the island.
import ../faces { Face, are_faces, is_face, ring_starts_at_leftmost, turns_of }
import ../rings { Side, are_opposite, is_ring, opposite, side_after, sides_turn, turns_away }
import ../vertex { one_vertex_per_place }
import ./beside { beside, corner_is_clear, is_drawn, is_planar, same_around_a_ring }
import ./face_chains {
  Home, across_a_piece, chain_around, has_one_home, home_of, is_home, rings_add_up, rings_are_drawn,
}
import ./overhead { same_as_overhead, same_as_the_leftmost, side_over }
import ./place { Place, rank_and_slope_have_a_floor }
import ./span { Span, turns }

pub spec fn is_map(faces: [Face], sides: [Side]) -> Bool {
  is_planar(sides) and are_faces(faces, sides)
}

// The index of the face that has a place.
pub spec fn face_at(faces: [Face], sides: [Side], place: Place) -> Int {
  if side_over(sides, place) is some(side) { return home_of(faces, side).face }
  faces.find_where(face => face.is_outside()) else 0
}

pub proof fn is_in_one_face(faces: [Face], sides: [Side], place: Place) {
  require is_map(faces, sides)
  claim is_only_in(face_at(faces, sides, place), faces, place)

  if side_over(sides, place) is some(side) { settle(faces, sides, side) }
  is_in_the_face_overhead(faces, sides, place)
}

pub spec fn is_only_in(index: Int, faces: [Face], place: Place) -> Bool {
  0 <= index < faces.size and every j, face in faces {
    Int(face.is_outside()) + turns_of(face.rings, place) == Int(j == index)
  }
}

spec fn is_settled(side: Side, faces: [Face]) -> Bool {
  every face in faces {
    Int(face.is_outside()) + beside(chain_around(face.rings), side.span())
      == face.times_walked(side)
  }
}

proof fn is_in_the_face_overhead(faces: [Face], sides: [Side], place: Place) {
  require is_map(faces, sides)
    and if side_over(sides, place) is some(side) { is_settled(side, faces) }
  claim is_only_in(face_at(faces, sides, place), faces, place)

  prove every face in faces {
    turns_of(face.rings, place)
      == if side_over(sides, place) is some(side) {
        beside(chain_around(face.rings), side.span())
      } else {
        0
      }
  } by {
    face_is_drawn(face, sides)
    rings_add_up(face.rings, place)
    same_as_overhead(chain_around(face.rings), sides, place)
  }

  if side_over(sides, place) is some(side) {
    has_one_home(faces, sides, home_of(faces, side), side)
  }
}

pub proof fn face_is_drawn(face: Face, sides: [Side]) {
  require is_planar(sides) and is_face(face, sides)
  claim is_drawn(chain_around(face.rings), sides)

  rings_are_drawn(face.rings, sides)
}

proof fn settle(faces: [Face], sides: [Side], side: Side) {
  require is_map(faces, sides) and sides.has(side)
  decreases (
    side.span().low() + (1 << 800),
    side.span().line.slope() + (1 << 800),
    Int(side.is_forward),
  )
  claim is_settled(side, faces)

  rank_and_slope_have_a_floor(side.span().start(), side.span().line)
  if side.is_forward {
    k = sides.find(side) else 0
    prove are_opposite(side, sides[opposite(k)])
    settle(faces, sides, sides[opposite(k)])
    opposite_is_settled(faces, sides, k)
    return
  }

  home = home_of(faces, side)
  ring = faces[home.face].rings[home.ring]
  ring_starts_at_leftmost(ring, sides)
  i = ring.sides.find(side) else 0

  // Go to the ring's leftmost vertex, and on around it if that's a right turn. Else it's an island.
  if side.to != ring.leftmost {
    earlier = ring.sides[ring.sides.find_where(it => it.to == ring.leftmost) else 0]
    one_vertex_per_place(side.to, ring.leftmost)
    settle(faces, sides, earlier)
    ring_is_settled(faces, sides, home, earlier, side)
  } else if not turns_away(ring.sides, i, ring.leftmost) {
    next = side_after(ring.sides, i)
    corner_is_clear([], side, next, sides)
    sides_turn(side, next)
    rank_and_slope_have_a_floor(next.span().start(), next.span().line)
    settle(faces, sides, next)
    ring_is_settled(faces, sides, home, next, side)
  } else {
    if side_over(sides, ring.leftmost.place()) is some(over) { settle(faces, sides, over) }

    is_in_the_face_overhead(faces, sides, ring.leftmost.place())
    island_is_settled(faces, sides, home, i)
  }
}

proof fn opposite_is_settled(faces: [Face], sides: [Side], k: Int) {
  require is_map(faces, sides) and 0 <= k < sides.size and is_settled(sides[opposite(k)], faces)
  claim is_settled(sides[k], faces)

  prove every face in faces {
    beside(chain_around(face.rings), sides[k].span())
        - beside(chain_around(face.rings), sides[opposite(k)].span())
      == face.times_walked(sides[k]) - face.times_walked(sides[opposite(k)])
  } by {
    across_a_piece(face.rings, sides, k)
  }
}

proof fn ring_is_settled(faces: [Face], sides: [Side], home: Home, known: Side, side: Side) {
  require is_map(faces, sides) and is_home(home, faces, known) and is_home(home, faces, side)
  require is_settled(known, faces)
  claim is_settled(side, faces)

  has_one_home(faces, sides, home, known)
  has_one_home(faces, sides, home, side)
  ring = faces[home.face].rings[home.ring]
  prove every face in faces {
    beside(chain_around(face.rings), side.span()) == beside(chain_around(face.rings), known.span())
  } by {
    face_is_drawn(face, sides)
    same_around_a_ring(chain_around(face.rings), ring, sides)
  }
}

proof fn island_is_settled(faces: [Face], sides: [Side], home: Home, i: Int) {
  require is_map(faces, sides)
    and 0 <= home.face < faces.size
    and 0 <= home.ring < faces[home.face].rings.size

  spec ring = faces[home.face].rings[home.ring]

  require 0 <= i < ring.sides.size and turns_away(ring.sides, i, ring.leftmost)
  require is_only_in(face_at(faces, sides, ring.leftmost.place()), faces, ring.leftmost.place())

  claim is_settled(ring.sides[i], faces)

  prove is_face(faces[home.face], sides) and is_ring(ring, sides) and not ring.is_rim
  has_one_home(faces, sides, home, ring.sides[i])
  prove every face in faces {
    beside(chain_around(face.rings), ring.sides[i].span())
      == turns_of(face.rings, ring.leftmost.place())
  } by {
    face_is_drawn(face, sides)
    rings_add_up(face.rings, ring.leftmost.place())
    same_as_the_leftmost(chain_around(face.rings), ring, i, sides)
  }
}

// How many times a chain winds around a face, as it's counted at the face's rim.
pub spec fn turns_around(chain: [Span], face: Face) -> Int {
  rim = face.rings.first() else return 0
  if rim.is_rim and rim.sides.first() is some(side) { beside(chain, side.span()) } else { 0 }
}

pub proof fn same_all_over_a_face(chain: [Span], faces: [Face], sides: [Side], place: Place) {
  require is_map(faces, sides) and is_drawn(chain, sides)

  spec at = face_at(faces, sides, place)

  decreases place.rank() + (1 << 800)

  claim 0 <= at < faces.size and turns(chain, place) == turns_around(chain, faces[at])

  same_as_overhead(chain, sides, place)
  side = side_over(sides, place) else return
  home = home_of(faces, side)
  ring = faces[at].rings[home.ring]
  same_as_rim_or_leftmost(chain, faces, sides, home, side)
  if not ring.is_rim {
    ring_starts_at_leftmost(ring, sides)
    rank_and_slope_have_a_floor(ring.leftmost.place(), side.span().line)
    same_all_over_a_face(chain, faces, sides, ring.leftmost.place())
  }
}

pub proof fn same_beside_a_face(
  chain: [Span],
  faces: [Face],
  sides: [Side],
  home: Home,
  side: Side,
) {
  require is_map(faces, sides) and is_drawn(chain, sides) and is_home(home, faces, side)
  claim beside(chain, side.span()) == turns_around(chain, faces[home.face])

  same_as_rim_or_leftmost(chain, faces, sides, home, side)
  same_all_over_a_face(chain, faces, sides, faces[home.face].rings[home.ring].leftmost.place())
}

proof fn same_as_rim_or_leftmost(
  chain: [Span],
  faces: [Face],
  sides: [Side],
  home: Home,
  side: Side,
) {
  require is_map(faces, sides) and is_drawn(chain, sides) and is_home(home, faces, side)

  spec ring = faces[home.face].rings[home.ring]
  claim if ring.is_rim {
    beside(chain, side.span()) == turns_around(chain, faces[home.face])
  } else {
    beside(chain, side.span()) == turns(chain, ring.leftmost.place())
      and face_at(faces, sides, ring.leftmost.place()) == home.face
  }

  prove is_face(faces[home.face], sides) and is_ring(ring, sides)
  same_around_a_ring(chain, ring, sides)
  if ring.is_rim { return }
  is_in_one_face(faces, sides, ring.leftmost.place())
  prove every i in 0..ring.sides.size {
    if turns_away(ring.sides, i, ring.leftmost) {
      beside(chain, side.span()) == turns(chain, ring.leftmost.place())
    }
  } by {
    same_as_the_leftmost(chain, ring, i, sides)
  }
}
