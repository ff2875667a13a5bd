// The proof that adding an island to a face doesn't disturb those that start to the left of it.
part of faces

spec fn starts_by(face: Face, ring: Ring) -> Bool {
  every it in face.rings { it.leftmost.rank() <= ring.leftmost.rank() }
}

pub proof fn has_only_these_sides(face: Face, sides: [Side]) {
  require is_face(face, sides) and are_paired(sides)
  claim face.has_proper_sides()
}

proof fn island_is_hosted(before: Face, after: Face, island: Ring, sides: [Side]) {
  require is_face(before, sides)
    and starts_by(before, island)
    and before.has(island.leftmost.place())
  require is_ring(island, sides) and not island.is_rim and after.rings == before.rings + [island]
  claim is_face(after, sides) and after.is_outside() == before.is_outside()
  claim every side in sides {
    after.times_walked(side) == before.times_walked(side) + island.sides.count_of(side)
  }

  prove every ring in after.rings { ring.is_rim or after.has(ring.leftmost.place()) } by {
    nothing_before_ring(island, sides, ring.leftmost.place())
  }
}

pub proof fn ring_starts_at_leftmost(ring: Ring, sides: [Side]) {
  require is_ring(ring, sides)
  claim every i, side in ring.sides { ring.leftmost.rank() <= side.span().low() } by {
    before = if i == 0 { ring.sides.size - 1 } else { i - 1 }
    unfold follows(ring.sides[before], side_after(ring.sides, before), sides)
  }
}

proof fn nothing_before_ring(ring: Ring, sides: [Side], place: Place) {
  require is_ring(ring, sides) and place.rank() <= ring.leftmost.rank()
  claim turns(chain_of(ring.sides), place) == 0

  ring_starts_at_leftmost(ring, sides)
}

proof fn same_turns(rings: [Ring], a: Place, b: Place) {
  require a.rank() == b.rank()
  claim turns_of(rings, a) == turns_of(rings, b)

  prove every ring in rings {
    turns(chain_of(ring.sides), a) == turns(chain_of(ring.sides), b)
  } by {
    prove every span in chain_of(ring.sides) { span.passes_over(a) == span.passes_over(b) } by {
      same_place(span.line, a, b)
    }
  }
}
