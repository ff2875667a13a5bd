// The proof that a closed chain of edges or sides winds the same number of times around every place
// that's just beside a ring. Nothing cuts a side, and nothing comes between it and the next.
import ../pieces { covers }
import ../rings {
  Ring, Side, are_opposite, are_paired, follows, is_earlier, is_in_angle, is_ring, opposite,
}
import ../vertex { one_vertex_per_place }
import ./place { Place, compare_lines, same_place }
import ./span { Span, compare_ends, is_closed, rises_cancel }

pub spec fn is_planar(sides: [Side]) -> Bool {
  are_paired(sides) and every a in sides {
    every b in sides { not a.span().is_cut_by(b.span()) }
  }
}

// The chain joins up in loops, and runs only along whole sides.
pub spec fn is_drawn(chain: [Span], sides: [Side]) -> Bool {
  is_closed(chain) and every span in chain { runs_along(span, sides) }
}

pub spec fn runs_along(span: Span, sides: [Side]) -> Bool {
  span.is_straight()
    and (every side in sides { not side.span().is_cut_by(span) })
    and every rank in span.low()..span.high() {
      any side in sides { side.is_forward and covers(side.span(), span, rank) }
    }
}

// The chain's winding number on the right hand of a side, as close as can be to its start.
pub spec fn beside(chain: [Span], side: Span) -> Int {
  chain.sum(span => count_at_start(span, side))
}

// What a span adds to that. A side that runs forward has its right hand underneath.
pub spec fn count_at_start(span: Span, side: Span) -> Int {
  gap = span.line.depth(side.start()) - side.line.depth(side.start())
  (own, other) = (span.line.slope(), side.line.slope())
  is_over = if gap != 0 { gap > 0 } else if own != other { own < other } else { side.is_forward() }
  if span.low() <= side.low() < span.high() and is_over { span.direction() } else { 0 }
}

// The same count, taken just before the side passes over or under a place.
pub spec fn count_before(span: Span, side: Span, place: Place) -> Int {
  gap = span.line.depth(place) - side.line.depth(place)
  (own, other) = (span.line.slope(), side.line.slope())
  is_over = if gap != 0 { gap > 0 } else if own != other { own > other } else { side.is_forward() }
  if span.low() < place.rank() <= span.high() and is_over { span.direction() } else { 0 }
}

pub proof fn same_along_a_side(chain: [Span], side: Span, place: Place) {
  require is_closed(chain) and side.is_straight() and side.low() < place.rank() <= side.high()
  require every span in chain { span.is_straight() and not side.is_cut_by(span) }
  claim chain.sum(span => count_before(span, side, place)) == beside(chain, side)

  prove every span in chain {
    count_at_start(span, side) - count_before(span, side, place)
      == is_passed(span.to, side, place) - is_passed(span.from, side, place)
  } by {
    span_keeps_its_place(span, side, place)
  }

  rises_cancel(
    chain,
    span => count_at_start(span, side),
    span => count_before(span, side, place),
    it => is_passed(it, side, place),
  )
}

// 1 for a place that's over the side, between its start and `until`.
spec fn is_passed(place: Place, side: Span, until: Place) -> Int {
  Int(side.low() < place.rank() < until.rank() and side.line.depth(place) < 0)
}

proof fn span_keeps_its_place(span: Span, side: Span, place: Place) {
  require side.is_straight() and side.low() < place.rank() <= side.high()
  require span.is_straight() and not side.is_cut_by(span)
  claim count_at_start(span, side) - count_before(span, side, place)
    == is_passed(span.to, side, place) - is_passed(span.from, side, place)

  compare_ends(side, span)
  compare_lines(side.line, span.line, place)
}

pub proof fn same_around_a_ring(chain: [Span], ring: Ring, sides: [Side]) {
  require is_planar(sides) and is_drawn(chain, sides) and is_ring(ring, sides)
  claim every side in ring.sides {
    beside(chain, side.span()) == beside(chain, ring.sides[0].span())
  }

  prove every i in 0..ring.sides.size {
    beside(chain, ring.sides[i].span()) == beside(chain, ring.sides[0].span())
  } by {
    if i > 0 {
      same_around_a_corner(chain, ring.sides[i - 1], ring.sides[i], sides)
    }
  }
}

proof fn same_around_a_corner(chain: [Span], side: Side, next: Side, sides: [Side]) {
  require is_planar(sides) and is_drawn(chain, sides)
  require sides.has(side) and sides.has(next) and follows(side, next, sides)
  claim beside(chain, side.span()) == beside(chain, next.span())

  (arriving, leaving) = (side.span(), next.span())
  corner_is_clear(chain, side, next, sides)
  prove every span in chain {
    count_near(span, arriving, leaving.from) - count_near(span, leaving, leaving.from)
      == is_skirted(span.to, arriving, leaving) - is_skirted(span.from, arriving, leaving)
  } by {
    span_around_a_corner(span, arriving, leaving)
  }

  rises_cancel(
    chain,
    span => count_near(span, arriving, leaving.from),
    span => count_near(span, leaving, leaving.from),
    place => is_skirted(place, arriving, leaving),
  )
  same_near_an_end(chain, arriving, leaving.from)
  same_near_an_end(chain, leaving, leaving.from)
}

spec fn count_near(span: Span, side: Span, end: Place) -> Int {
  if end == side.start() { count_at_start(span, side) } else { count_before(span, side, end) }
}

proof fn same_near_an_end(chain: [Span], side: Span, end: Place) {
  require is_closed(chain)
    and side.is_straight()
    and side.low() < side.high()
    and (end == side.from or end == side.to)
  require every span in chain { span.is_straight() and not side.is_cut_by(span) }
  claim chain.sum(span => count_near(span, side, end)) == beside(chain, side)

  if end != side.start() { same_along_a_side(chain, side, end) }
}

// 1 for the corner itself, if the way around it passes underneath, so that the ray sweeps over it.
spec fn is_skirted(place: Place, arriving: Span, leaving: Span) -> Int {
  back = arriving.reversed()
  is_under = if leaving.is_forward() == back.is_forward() {
    not is_earlier(leaving, back)
  } else {
    leaving.is_forward()
  }

  Int(is_under and place.rank() == leaving.from.rank())
}

pub spec fn is_corner(arriving: Span, leaving: Span) -> Bool {
  arriving.to == leaving.from
    and arriving.is_straight()
    and leaving.is_straight()
    and arriving.low() < arriving.high()
    and leaving.low() < leaving.high()
}

// If the span is at the corner, it doesn't lead from there into the angle between the two sides.
pub spec fn keeps_out(span: Span, arriving: Span, leaving: Span) -> Bool {
  (at, back) = (leaving.from, arriving.reversed())
  forward = if span.is_forward() { span } else { span.reversed() }
  if span.has(at) {
    (at.rank() == span.high() or not is_in_angle(forward, leaving, back))
      and (at.rank() == span.low() or not is_in_angle(forward.reversed(), leaving, back))
  }
}

proof fn span_around_a_corner(span: Span, arriving: Span, leaving: Span) {
  require is_corner(arriving, leaving) and span.is_straight() and keeps_out(span, arriving, leaving)
  claim count_near(span, arriving, leaving.from) - count_near(span, leaving, leaving.from)
    == is_skirted(span.to, arriving, leaving) - is_skirted(span.from, arriving, leaving)

  same_place(span.line, span.from, leaving.from)
  same_place(span.line, span.to, leaving.from)
}

pub proof fn corner_is_clear(chain: [Span], side: Side, next: Side, sides: [Side]) {
  require is_planar(sides) and is_drawn(chain, sides)
  require sides.has(side) and sides.has(next) and follows(side, next, sides)
  claim is_corner(side.span(), next.span())
  claim every span in chain { keeps_out(span, side.span(), next.span()) }

  prove every span in chain { keeps_out(span, side.span(), next.span()) } by {
    at = next.from.rank()
    if at < span.high() { side_leaves_along(span, true, next, sides) }
    if at > span.low() { side_leaves_along(span, false, next, sides) }
  }
}

// Wherever a span leads from a vertex, a side does too.
proof fn side_leaves_along(span: Span, is_forward: Bool, next: Side, sides: [Side]) {
  spec rank = if is_forward { next.from.rank() } else { next.from.rank() - 1 }

  require is_planar(sides) and runs_along(span, sides) and sides.has(next)
  require span.has(next.from.place()) and span.low() <= rank < span.high()

  claim any side in sides {
    side.from == next.from
      and side.span().is_forward() == is_forward
      and side.span().line.slope() == span.line.slope()
  }

  k = sides.find_where(side => side.is_forward and covers(side.span(), span, rank)) else 0
  prove sides[k].is_forward and covers(sides[k].span(), span, rank)
  compare_lines(sides[k].span().line, span.line, next.from.place())
  compare_ends(sides[k].span(), next.span())
  prove not sides[k].span().is_cut_by(next.span())
  prove are_opposite(sides[k], sides[opposite(k)])
  found = if is_forward { sides[k] } else { sides[opposite(k)] }
  one_vertex_per_place(found.from, next.from)
  prove found.from == next.from
}
