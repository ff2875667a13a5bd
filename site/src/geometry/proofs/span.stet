// Straight stretches between exact places, and chains of them that join up in loops. An edge is
// one, and so is a piece or a side, so what's proved of spans holds for them all.
import ../grid { Edge, Point, Position, ticks_per_unit }
import ./place {
  Line, Place, compare_lines, crossing_rank, depth_is_side, is_ordered_at, ranks_order, same_place,
  sign, slopes_turn,
}

pub spec data Span { from: Place, to: Place, line: Line }

pub spec fn Span.is_forward(self) -> Bool { @from.rank() < @to.rank() }

pub spec fn Span.start(self) -> Place {
  if @is_forward() { @from } else { @to }
}

pub spec fn Span.end(self) -> Place {
  if @is_forward() { @to } else { @from }
}

pub spec fn Span.low(self) -> Int { min(@from.rank(), @to.rank()) }
pub spec fn Span.high(self) -> Int { max(@from.rank(), @to.rank()) }

pub spec fn Span.direction(self) -> Int {
  if @is_forward() { 1 } else { -1 }
}

pub spec fn Span.reversed(self) -> Span { Span { from: @to, to: @from, line: @line } }

pub spec fn Span.is_straight(self) -> Bool { @line.depth(@from) == 0 and @line.depth(@to) == 0 }

// Whether a place is on the span, counting its two ends.
pub spec fn Span.has(self, place: Place) -> Bool {
  @line.depth(place) == 0 and @low() <= place.rank() <= @high()
}

// 1 for a place on the right hand of someone who walks the span, -1 on their left, and 0 in line.
pub spec fn Span.hand_of(self, place: Place) -> Int {
  if @is_forward() { sign(@line.depth(place)) } else { -sign(@line.depth(place)) }
}

pub spec fn span_between(from: Place, to: Place) -> Span {
  Span { from, to, line: line_through(from, to) }
}

// If the two are one place, it's the level line through that.
pub spec fn line_through(a: Place, b: Place) -> Line {
  opaque

  (dx, dy) = (b.x * a.divisor - a.x * b.divisor, b.y * a.divisor - a.y * b.divisor)
  offset = a.x * b.y - a.y * b.x
  if dx == 0 and dy == 0 { return Line { dx: a.divisor, dy: 0, offset: -a.y } }
  if dx > 0 or (dx == 0 and dy > 0) {
    Line { dx, dy, offset }
  } else {
    Line { dx: -dx, dy: -dy, offset: -offset }
  }
}

pub proof fn hand_is_cross_product(a: Place, b: Place, place: Place) {
  spec dx = b.x * a.divisor - a.x * b.divisor
  spec dy = b.y * a.divisor - a.y * b.divisor
  claim a.rank() == b.rank()
    or span_between(a, b).hand_of(place)
      == sign(dx * place.y - dy * place.x + (a.x * b.y - a.y * b.x) * place.divisor)

  ranks_order(b, a)
  depth_is_side(line_through(a, b), place)
}

pub proof fn is_straight_between(a: Place, b: Place) {
  claim span_between(a, b).is_straight()

  depth_is_side(line_through(a, b), a)
  depth_is_side(line_through(a, b), b)
}

pub spec fn corner(point: Point) -> Place { Place { x: point.x, y: point.y, divisor: 1 } }

pub spec fn place_of(position: Position) -> Place {
  Place { x: position.x, y: position.y, divisor: ticks_per_unit }
}

pub spec fn span_of(edge: Edge) -> Span { span_between(corner(edge.from), corner(edge.to)) }

pub spec fn spans_of(edges: [Edge]) -> [Span] { edges.map(span_of) }

pub proof fn sum_of_spans(edges: [Edge], f: fn(Edge) -> Int, g: fn(Span) -> Int) {
  require every edge in edges { f(edge) == g(span_of(edge)) }
  claim edges.sum(f) == spans_of(edges).sum(g)
}

// A span's words mean what the code's exact tests do.
pub proof fn edge_as_span(edge: Edge, position: Position) {
  spec (span, place) = (span_of(edge), place_of(position))
  claim span.is_straight()
  claim span.is_forward() == (edge.from < edge.to)
  claim (span.low() == span.high()) == (edge.from == edge.to)
  claim edge.from == edge.to or span.hand_of(place) == sign(edge.side_of(position))
  claim span.has(place) == edge.touches(position)

  is_straight_between(span.from, span.to)
  hand_is_cross_product(span.from, span.to, place)
  ranks_order(span.from, span.to)
  ranks_order(span.from, place)
  ranks_order(span.to, place)
  same_place(span.line, span.from, place)
  if edge.side_of(position) == 0 {
    (x, y) = (position.x - edge.from.x * ticks_per_unit, position.y - edge.from.y * ticks_per_unit)
    (dx, dy) = (edge.to.x - edge.from.x, edge.to.y - edge.from.y)
    same_signs(dx, y, dy, x)
    same_signs(dx, y - dy * ticks_per_unit, dy, x - dx * ticks_per_unit)
  }
}

// Whether two spans that aren't parallel share a place, which may be an end of either.
pub spec fn meet_at_an_angle(a: Span, b: Span) -> Bool {
  rank = crossing_rank(a.line, b.line)
  a.low() < a.high()
    and b.low() < b.high()
    and a.line.slope() != b.line.slope()
    and a.low() <= rank <= a.high()
    and b.low() <= rank <= b.high()
}

// Whether the other span crosses or touches this one between its ends, or lies along it and stops
// there.
pub spec fn Span.is_cut_by(self, other: Span) -> Bool {
  if other.low() < other.high() and @line.is_same(other.line) {
    @low() < other.low() < @high() or @low() < other.high() < @high()
  } else {
    meet_at_an_angle(self, other) and @low() < crossing_rank(@line, other.line) < @high()
  }
}

pub spec fn Span.is_part_of(self, other: Span) -> Bool {
  @line == other.line and other.low() <= @low() and @high() <= other.high()
}

pub proof fn line_of_edge(edge: Edge) {
  spec span = span_of(edge)
  spec a = if edge.from < edge.to { edge.from } else { edge.to }
  spec b = if edge.from < edge.to { edge.to } else { edge.from }
  claim span.is_straight() and span.is_forward() == (edge.from < edge.to)
  claim (span.low() == span.high()) == (a == b)
  claim a == b or span.line == Line { dx: b.x - a.x, dy: b.y - a.y, offset: a.x * b.y - a.y * b.x }

  is_straight_between(span.from, span.to)
  ranks_order(span.from, span.to)
}

pub proof fn edges_turn(a: Edge, b: Edge) {
  spec (first, second) = (span_of(a), span_of(b))
  spec turn = sign(second.line.slope() - first.line.slope())
  claim sign(a.turn_to(b))
    == if first.low() == first.high() or second.low() == second.high() {
      0
    } else if first.is_forward() == second.is_forward() {
      turn
    } else {
      -turn
    }

  line_of_edge(a)
  line_of_edge(b)
  slopes_turn(first.line, second.line)
}

// The place that's `part / whole` of the way along an edge, or beyond it.
pub spec fn part_way(edge: Edge, part: Int, whole: Int) -> Place {
  require -1_000_000 <= part <= 1_000_000 and 1 <= whole <= 1_000_000

  Place {
    x: edge.from.x * whole + edge.dx() * part,
    y: edge.from.y * whole + edge.dy() * part,
    divisor: whole,
  }
}

pub proof fn is_part_way(edge: Edge, part: Int, whole: Int) {
  require -1_000_000 <= part <= 1_000_000 and 1 <= whole <= 1_000_000 and edge.from != edge.to

  spec (span, place) = (span_of(edge), part_way(edge, part, whole))
  claim span.line.depth(place) == 0 and span.has(place) == (0 <= part <= whole)

  line_of_edge(edge)
  depth_is_side(span.line, place)
  prove sign(place.rank() - span.from.rank())
      == if span.is_forward() { sign(part) } else { -sign(part) } by {
    moved_along(edge, place, span.from, part)
  }

  prove sign(span.to.rank() - place.rank())
      == if span.is_forward() { sign(whole - part) } else { -sign(whole - part) } by {
    moved_along(edge, span.to, place, whole - part)
  }
}

proof fn moved_along(edge: Edge, to: Place, from: Place, part: Int) {
  require edge.from != edge.to
  require to.x * from.divisor - from.x * to.divisor == edge.dx() * part
  require to.y * from.divisor - from.y * to.divisor == edge.dy() * part
  claim sign(to.rank() - from.rank()) == if edge.from < edge.to { sign(part) } else { -sign(part) }

  ranks_order(to, from)
}

proof fn same_signs(a: Int, b: Int, c: Int, d: Int) {
  require a * b == c * d
  claim sign(a) * sign(b) == sign(c) * sign(d)
}

// As many spans leave each place as arrive, so they join up in loops.
pub spec fn is_closed(chain: [Span]) -> Bool {
  is_permutation(chain.map(span => span.from), chain.map(span => span.to))
}

// Whatever level each place is given, a closed chain rises as far as it falls.
pub proof fn rises_cancel(
  chain: [Span],
  f: fn(Span) -> Int,
  g: fn(Span) -> Int,
  level: fn(Place) -> Int,
) {
  require is_closed(chain)
  require every span in chain { f(span) - g(span) == level(span.to) - level(span.from) }
  claim chain.sum(f) == chain.sum(g)

  permutation_sum(chain.map(span => span.from), chain.map(span => span.to), level)
  sums_balance(chain, f, g, level)
}

proof fn sums_balance(
  chain: [Span],
  f: fn(Span) -> Int,
  g: fn(Span) -> Int,
  level: fn(Place) -> Int,
) {
  require every span in chain { f(span) - g(span) == level(span.to) - level(span.from) }
  claim chain.sum(f) - chain.sum(g)
    == chain.sum(span => level(span.to)) - chain.sum(span => level(span.from))

  if chain.size > 0 { sums_balance(chain[1..], f, g, level) }
}

pub proof fn loop_is_closed(chain: [Span]) {
  require every i in 1..chain.size { chain[i - 1].to == chain[i].from }
  require chain.size == 0 or chain[chain.size - 1].to == chain[0].from
  claim is_closed(chain)

  if chain.size == 0 { return }
  (starts, ends) = (chain.map(span => span.from), chain.map(span => span.to))
  prove ends == starts[1..] + starts[..1]
}

pub proof fn joined_is_closed(a: [Span], b: [Span]) {
  require is_closed(a) and is_closed(b)
  claim is_closed(a + b)

  map_join(a, b, span => span.from)
}

// What a span adds to the winding number of a place, when that's counted along a ray that runs up.
pub spec fn Span.passes_over(self, place: Place) -> Int {
  if @low() < place.rank() <= @high() and @line.depth(place) > 0 { @direction() } else { 0 }
}

pub spec fn turns(chain: [Span], place: Place) -> Int { chain.sum(span => span.passes_over(place)) }

// Compares two spans' lines at each of their four ends.
pub proof fn compare_ends(a: Span, b: Span) {
  claim is_ordered_at(a.line, b.line, a.from) and is_ordered_at(a.line, b.line, a.to)
  claim is_ordered_at(a.line, b.line, b.from) and is_ordered_at(a.line, b.line, b.to)

  // It's the same fact at the other three.
  compare_lines(a.line, b.line, a.from)
}
