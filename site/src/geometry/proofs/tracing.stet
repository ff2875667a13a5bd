// The proof that taking the sharpest right turn at each vertex walks every side once.
part of rings

pub spec fn are_proper(pieces: [Piece]) -> Bool {
  are_apart(pieces) and every piece in pieces {
    piece.span().is_forward() and piece.span().is_straight() and piece.line.from < piece.line.to
  }
}

pub spec fn is_proper(side: Side) -> Bool {
  span = side.span()
  span.is_straight()
    and span.low() < span.high()
    and span.is_forward() == side.is_forward
    and if side.is_forward { side.line.from < side.line.to } else { side.line.to < side.line.from }
}

// Each side has its opposite beside it in the list, and no two leave a vertex the same way.
pub spec fn are_paired(sides: [Side]) -> Bool {
  sides.size % 2 == 0
    and sides.size <= 1 << 56
    and (every k, side in sides { is_proper(side) and are_opposite(side, sides[opposite(k)]) })
    and every i, a in sides {
      every j, b in sides { i == j or do_part(a, b) }
    }
}

pub spec fn are_opposite(a: Side, b: Side) -> Bool {
  a.from == b.to and a.to == b.from and b.span() == a.span().reversed()
}

pub spec fn do_part(a: Side, b: Side) -> Bool {
  a.from != b.from or is_earlier(a.span(), b.span()) or is_earlier(b.span(), a.span())
}

spec fn are_distinct(sides: [Side]) -> Bool {
  every i, a in sides {
    every j, b in sides { i == j or a != b }
  }
}

pub proof fn sides_are_paired(pieces: [Piece]) {
  require are_proper(pieces) and pieces.size <= 1 << 55

  spec sides = all_sides(pieces)
  claim are_paired(sides)

  prove every k, side in sides { is_proper(side) and are_opposite(side, sides[opposite(k)]) }
  prove every i, a in sides {
    every j, b in sides { i == j or do_part(a, b) }
  } by {
    (first, second) = (pieces[i / 2], pieces[j / 2])
    compare_ends(first.span(), second.span())
    one_vertex_per_place(a.to, b.to)
    prove not first.span().is_cut_by(second.span()) and not second.span().is_cut_by(first.span())
  }
}

pub proof fn sides_turn(a: Side, b: Side) {
  require is_proper(a) and is_proper(b)

  spec (first, second) = (a.span().line.slope(), b.span().line.slope())
  claim (a.line.turn_to(b.line) > 0)
    == if a.is_forward == b.is_forward { first < second } else { second < first }

  edges_turn(a.line, b.line)
  line_of_edge(a.line.reversed())
  line_of_edge(b.line.reversed())
}

// The fan lists each of the first `count` sides that leaves the vertex, once.
spec fn is_fan(fan: [Int], vertex: Vertex, sides: [Side], count: Int) -> Bool {
  fan.size > 0
    and count <= sides.size
    and (every k in fan { 0 <= k < count and sides[k].from == vertex })
    and (every k in 0..count { sides[k].from != vertex or fan.has(k) })
    and every j in 0..fan.size {
      every i in 0..j { fan[i] != fan[j] }
    }
}

spec fn is_whole_fan(fan: [Int], sides: [Side]) -> Bool {
  fan.size > 0 and 0 <= fan[0] < sides.size and is_fan(fan, sides[fan[0]].from, sides, sides.size)
}

spec fn is_clockwise(fan: [Int], sides: [Side]) -> Bool {
  require every k in fan { 0 <= k < sides.size }

  every j in 0..fan.size {
    every i in 0..j { is_earlier(sides[fan[i]].span(), sides[fan[j]].span()) }
  }
}

spec fn is_successor(next: Int, k: Int, sides: [Side]) -> Bool {
  0 <= k < sides.size and 0 <= next < sides.size and follows(sides[k], sides[next], sides)
}

spec fn are_successors(next: [Int], sides: [Side]) -> Bool {
  next.size == sides.size and every k, it in next { is_successor(it, k, sides) }
}

proof fn neighbor_follows(fan: [Int], i: Int, sides: [Side]) {
  require are_paired(sides)
    and is_whole_fan(fan, sides)
    and is_clockwise(fan, sides)
    and 0 <= i < fan.size

  spec before = if i == 0 { fan.size - 1 } else { i - 1 }
  claim is_successor(fan[before], opposite(fan[i]), sides)

  (side, next) = (sides[opposite(fan[i])], sides[fan[before]])
  prove are_opposite(sides[fan[i]], side)
  prove every k in fan {
    not is_in_angle(sides[k].span(), next.span(), sides[fan[i]].span())
  }
}

spec fn is_one_to_one(next: [Int]) -> Bool {
  every i, a in next {
    every j, b in next { i == j or a != b }
  }
}

proof fn no_side_follows_two(sides: [Side], next: [Int]) {
  require are_paired(sides) and are_successors(next, sides)
  claim is_one_to_one(next) and are_distinct(sides)

  prove every i, a in next {
    every j, b in next { i == j or a != b }
  } by {
    unfold follows(sides[i], sides[a], sides)
    (one, other) = (sides[opposite(i)], sides[opposite(j)])
    prove are_opposite(sides[i], one) and are_opposite(sides[j], other) and do_part(one, other)
  }
}

// A side has been walked just if the one that follows it has.
spec fn has_whole_rings(is_walked: [Bool], next: [Int]) -> Bool {
  is_walked.size == next.size
    and every k, it in next { 0 <= it < next.size and is_walked[it] == is_walked[k] }
}
