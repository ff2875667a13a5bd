// The proof that a place has the same winding number as the underside of the nearest side over it.
import ../faces { ring_starts_at_leftmost }
import ../pieces { covers }
import ../rings { Ring, Side, is_ring, side_after, sides_turn, turns_away }
import ./beside {
  beside, corner_is_clear, count_at_start, count_before, is_corner, is_drawn, is_planar, keeps_out,
  runs_along, same_along_a_side,
}
import ./place { Place, compare_lines, same_place }
import ./span { Span, turns }

// The nearest of the sides that pass forward over a place, and so have it on their right hand.
pub spec fn side_over(sides: [Side], place: Place) -> Side? {
  opaque

  claim if result is some(it) { sides.has(it) and it.span().passes_over(place) == 1 }
  claim every side in sides {
    if side.span().passes_over(place) == 1 {
      result is some(it) and not is_lower(side.span(), it.span(), place)
    }
  }

  last = sides.last() else return none
  found = side_over(sides[..sides.size - 1], place)
  if last.span().passes_over(place) != 1 { return found }
  if found is some(it) and is_lower(it.span(), last.span(), place) { found } else { last }
}

// Which of two spans is lower, just before they pass over a place.
spec fn is_lower(a: Span, b: Span, place: Place) -> Bool {
  gap = a.line.depth(place) - b.line.depth(place)
  gap < 0 or (gap == 0 and a.line.slope() < b.line.slope())
}

pub proof fn same_as_overhead(chain: [Span], sides: [Side], place: Place) {
  require is_planar(sides) and is_drawn(chain, sides)
  claim turns(chain, place)
    == if side_over(sides, place) is some(side) { beside(chain, side.span()) } else { 0 }

  prove every span in chain { is_seen_alike(span, side_over(sides, place), place) } by {
    nothing_is_lower(span, sides, place)
  }

  if side_over(sides, place) is some(side) {
    sum_same(chain, span => span.passes_over(place), span => count_before(span, side.span(), place))
    same_along_a_side(chain, side.span(), place)
  }
}

spec fn is_seen_alike(span: Span, nearest: Side?, place: Place) -> Bool {
  span.passes_over(place)
    == if nearest is some(side) { count_before(span, side.span(), place) } else { 0 }
}

proof fn nothing_is_lower(span: Span, sides: [Side], place: Place) {
  require is_planar(sides) and runs_along(span, sides)
  claim is_seen_alike(span, side_over(sides, place), place)

  if span.passes_over(place) == 0 { return }
  if sides.first_where(it => it.is_forward and covers(it.span(), span, place.rank() - 1))
      is some(side) {
    compare_lines(side.span().line, span.line, place)
    prove side.span().passes_over(place) == 1
  }
}

// Where a ring doesn't turn right at its leftmost vertex, that vertex is as good as beside it.
pub proof fn same_as_the_leftmost(chain: [Span], ring: Ring, i: Int, sides: [Side]) {
  require is_planar(sides) and is_drawn(chain, sides) and is_ring(ring, sides)
  require 0 <= i < ring.sides.size and turns_away(ring.sides, i, ring.leftmost)
  claim beside(chain, ring.sides[i].span()) == turns(chain, ring.leftmost.place())

  (side, next) = (ring.sides[i], side_after(ring.sides, i))
  ring_starts_at_leftmost(ring, sides)
  corner_is_clear(chain, side, next, sides)
  sides_turn(side, next)
  prove not side.span().is_forward() and next.span().is_forward()
  prove every span in chain {
    count_at_start(span, side.span()) == span.passes_over(ring.leftmost.place())
  } by {
    span_at_the_leftmost(span, side.span(), next.span())
  }

  sum_same(
    chain,
    span => count_at_start(span, side.span()),
    span => span.passes_over(ring.leftmost.place()),
  )
}

proof fn span_at_the_leftmost(span: Span, arriving: Span, leaving: Span) {
  require is_corner(arriving, leaving) and span.is_straight() and keeps_out(span, arriving, leaving)
  require not arriving.is_forward()
    and leaving.is_forward()
    and arriving.line.slope() <= leaving.line.slope()
  claim count_at_start(span, arriving) == span.passes_over(arriving.to)

  same_place(span.line, span.from, arriving.to)
  same_place(span.line, span.to, arriving.to)
}
