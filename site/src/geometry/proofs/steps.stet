// The proof that a straight step, in any direction, changes the winding number by the edges that it
// crosses. Those may be level, overlap, or meet right on the step.
import ../constancy { side_follows_quadrants }
import ../curve { Steps }
import ../grid { Edge, Point, Position, ticks_per_unit }
import ../path { Path, flatten, is_unbroken }
import ../winding { crossing, is_on_path, winding_number }
import ./place { Place, ranks_order }
import ./span {
  Span, compare_ends, corner, edge_as_span, hand_is_cross_product, is_closed, is_straight_between,
  joined_is_closed, loop_is_closed, place_of, rises_cancel, span_between, span_of, spans_of,
  sum_of_spans, turns,
}

pub proof fn changes_by_the_edges_crossed(paths: [Path], steps: Steps, a: Position, b: Position) {
  spec edges = flatten(paths, steps)

  require not is_on_path(edges, a) and not is_on_path(edges, b)

  claim winding_number(edges, b)
    == winding_number(edges, a) + edges.sum(edge => change_across(edge, a, b))

  (chain, step) = (spans_of(edges), span_between(place_of(a), place_of(b)))
  flattened_is_closed(paths, steps)

  // The step's start can be counted along a ray that runs up, and so can its end.
  either_ray_will_do(edges, a)
  prove every edge in edges {
    is_ready(span_of(edge), step) and crossed_by(span_of(edge), step) == change_across(edge, a, b)
  } by {
    step_as_span(edge, a, b)
  }

  is_straight_between(step.from, step.to)
  turns_after_step(chain, step)
  sum_of_spans(edges, edge => change_across(edge, a, b), span => crossed_by(span, step))
}

// 1 if the step from `a` to `b` crosses the edge from its left hand to its right, and -1 if it
// crosses the other way. An end that's right on the step counts as being to the left of it.
pub spec fn change_across(edge: Edge, a: Position, b: Position) -> Int {
  if is_right_of(edge.from, a, b) == is_right_of(edge.to, a, b) { return 0 }
  (before, after) = (edge.side_of(a), edge.side_of(b))
  if before < 0 < after { 1 } else if after < 0 < before { -1 } else { 0 }
}

spec fn is_right_of(point: Point, a: Position, b: Position) -> Bool {
  (b.x - a.x) * (point.y * ticks_per_unit - a.y) > (b.y - a.y) * (point.x * ticks_per_unit - a.x)
}

// The same for spans.
pub spec fn crossed_by(span: Span, step: Span) -> Int {
  if (step.hand_of(span.from) > 0) == (step.hand_of(span.to) > 0) { return 0 }
  (before, after) = (span.hand_of(step.from), span.hand_of(step.to))
  if before < 0 < after { 1 } else if after < 0 < before { -1 } else { 0 }
}

// The span is straight, and the step neither starts nor stops on it.
pub spec fn is_ready(span: Span, step: Span) -> Bool {
  span.is_straight() and not span.has(step.from) and not span.has(step.to)
}

pub proof fn step_as_span(edge: Edge, a: Position, b: Position) {
  spec step = span_between(place_of(a), place_of(b))

  require not edge.touches(a) and not edge.touches(b)

  claim is_ready(span_of(edge), step)
  claim crossed_by(span_of(edge), step) == change_across(edge, a, b)

  edge_as_span(edge, a)
  edge_as_span(edge, b)
  if a == b or edge.from == edge.to { return }
  hand_of_corner(edge.from, a, b)
  hand_of_corner(edge.to, a, b)
}

proof fn hand_of_corner(point: Point, a: Position, b: Position) {
  require a != b
  claim (span_between(place_of(a), place_of(b)).hand_of(corner(point)) > 0)
    == is_right_of(point, a, b)

  ranks_order(place_of(a), place_of(b))
  hand_is_cross_product(place_of(a), place_of(b), corner(point))
}

pub proof fn turns_after_step(chain: [Span], step: Span) {
  require is_closed(chain) and step.is_straight()
  require every span in chain { is_ready(span, step) }
  claim turns(chain, step.to) == turns(chain, step.from) + chain.sum(span => crossed_by(span, step))

  // A span's count also changes as the ray sweeps past its end, but its neighbor undoes that.
  prove every span in chain {
    span.passes_over(step.to) - (span.passes_over(step.from) + crossed_by(span, step))
      == swept(span.to, step) - swept(span.from, step)
  } by {
    span_after_step(span, step)
  }

  rises_cancel(
    chain,
    span => span.passes_over(step.to),
    span => span.passes_over(step.from) + crossed_by(span, step),
    place => swept(place, step),
  )
}

// It's not 0 for a place that the ray sweeps past as it moves along the step.
pub spec fn swept(place: Place, step: Span) -> Int {
  if not (step.low() <= place.rank() < step.high()) { return 0 }
  if step.is_forward() {
    -Int(step.line.depth(place) <= 0)
  } else {
    Int(step.line.depth(place) < 0)
  }
}

pub proof fn span_after_step(span: Span, step: Span) {
  require step.is_straight() and is_ready(span, step)
  claim span.passes_over(step.to) - span.passes_over(step.from) - crossed_by(span, step)
    == swept(span.to, step) - swept(span.from, step)

  compare_ends(span, step)
}

// The code counts winding numbers along a ray that runs right, and `turns` along one that runs up.
pub proof fn either_ray_will_do(edges: [Edge], position: Position) {
  require is_closed(spans_of(edges)) and not is_on_path(edges, position)
  claim winding_number(edges, position) == turns(spans_of(edges), place_of(position))

  prove every edge in edges {
    crossing(edge, position) == rightward(span_of(edge), position)
  } by {
    edge_between_rays(edge, position)
  }

  sum_of_spans(edges, edge => crossing(edge, position), span => rightward(span, position))
  rises_cancel(
    spans_of(edges),
    span => span.passes_over(place_of(position)),
    span => rightward(span, position),
    place => between_rays(place, position),
  )
}

// The two rays count the same for a span, unless it enters or leaves the quadrant between them.
spec fn rightward(span: Span, position: Position) -> Int {
  span.passes_over(place_of(position))
    - between_rays(span.to, position)
    + between_rays(span.from, position)
}

spec fn between_rays(corner: Place, position: Position) -> Int {
  Int(corner.x * ticks_per_unit > position.x and corner.y * ticks_per_unit <= position.y)
}

proof fn edge_between_rays(edge: Edge, position: Position) {
  require not edge.touches(position)
  claim crossing(edge, position) == rightward(span_of(edge), position)

  edge_as_span(edge, position)
  ranks_order(corner(edge.from), place_of(position))
  ranks_order(corner(edge.to), place_of(position))
  side_follows_quadrants(edge, position)
}

pub proof fn flattened_is_closed(paths: [Path], steps: Steps) {
  claim is_closed(spans_of(paths.flat_map(path => path.edges(steps))))

  path = paths.last() else return
  others = paths[..paths.size - 1]
  flattened_is_closed(others, steps)
  is_unbroken(path, steps)
  loop_is_closed(spans_of(path.edges(steps)))
  joined_is_closed(spans_of(others.flat_map(it => it.edges(steps))), spans_of(path.edges(steps)))
}
