// The proof that counting a ray's crossings behaves as a winding number must: it's zero off the
// grid, and changes by one across an edge and nowhere else. So one probe can answer for its whole
// region.
import ./curve { Curve, Steps }
import ./grid { Edge, Point, Position, ticks_per_unit }
import ./path { Path, flatten }
import ./sums { sum_of_parts, telescopes }
import ./winding { crossing, winding_number }

// Nothing winds around a position that's to the left of the grid, though its ray crosses it all.
pub proof fn zero_outside(paths: [Path], steps: Steps, position: Position) {
  require position.x < 0
  claim winding_number(flatten(paths, steps), position) == 0

  // From out there, every edge that changes level counts, and a loop comes back up as it went down.
  edges = flatten(paths, steps)
  prove every edge in edges {
    crossing(edge, position) == below(edge.to, position) - below(edge.from, position)
  }

  drawing_is_closed(paths, steps, point => below(point, position))
}

// A step across or down the screen that meets no edge doesn't change the winding number.
pub proof fn constant_between_edges(paths: [Path], steps: Steps, a: Position, b: Position) {
  require (a.y == b.y and a.x <= b.x) or (a.x == b.x and a.y <= b.y)
  require every edge in flatten(paths, steps) { misses(edge, a, b) }
  claim winding_number(flatten(paths, steps), a) == winding_number(flatten(paths, steps), b)

  // An edge's count changes only if the ray sweeps past one of its ends, and its neighbor undoes
  // that.
  edges = flatten(paths, steps)
  prove every edge in edges {
    crossing(edge, a) - crossing(edge, b) == swept(edge.to, a, b) - swept(edge.from, a, b)
  } by {
    crossing_after_step(edge, a, b)
  }

  drawing_is_closed(paths, steps, point => swept(point, a, b))
  sum_of_differences(
    edges,
    edge => crossing(edge, a),
    edge => crossing(edge, b),
    edge => swept(edge.to, a, b) - swept(edge.from, a, b),
  )
}

// A level step across just one edge, from its right hand to its left, lowers the number by one.
pub proof fn one_less_across_an_edge(edges: [Edge], crossed: Size, a: Position, b: Position) {
  require crossed < edges.size and a.y == b.y
  require edges[crossed].side_of(a) > 0 and edges[crossed].side_of(b) < 0
  require below(edges[crossed].from, a) != below(edges[crossed].to, a)
  require every i, edge in edges {
    i == crossed or if a.x <= b.x { misses(edge, a, b) } else { misses(edge, b, a) }
  }

  claim winding_number(edges, b) == winding_number(edges, a) - 1

  prove every i, edge in edges { i == crossed or crossing(edge, a) == crossing(edge, b) } by {
    if i != crossed {
      if a.x <= b.x { crossing_after_step(edge, a, b) } else { crossing_after_step(edge, b, a) }
    }
  }
}

// Whether an edge misses the step from `a` to `b`. It does if the whole step is on one side of its
// line, or if the whole edge is above, below, left or right of the step.
pub spec fn misses(edge: Edge, a: Position, b: Position) -> Bool {
  (start, end) = (edge.from.position(), edge.to.position())
  (edge.side_of(a) > 0 and edge.side_of(b) > 0)
    or (edge.side_of(a) < 0 and edge.side_of(b) < 0)
    or max(start.x, end.x) < a.x
    or min(start.x, end.x) > b.x
    or max(start.y, end.y) < a.y
    or min(start.y, end.y) > b.y
}

pub spec fn below(point: Point, position: Position) -> Int {
  if point.y * ticks_per_unit > position.y { 1 } else { 0 }
}

// 1 for a point that the ray passes over as it moves from `a` to `b`.
spec fn swept(point: Point, a: Position, b: Position) -> Int {
  if point.x * ticks_per_unit > a.x { below(point, a) - below(point, b) } else { 0 }
}

proof fn crossing_after_step(edge: Edge, a: Position, b: Position) {
  require (a.y == b.y and a.x <= b.x) or (a.x == b.x and a.y <= b.y)
  require misses(edge, a, b)
  claim crossing(edge, a) - crossing(edge, b) == swept(edge.to, a, b) - swept(edge.from, a, b)

  side_follows_quadrants(edge, a)
  side_follows_quadrants(edge, b)
}

// The side that a position is on can often be told from which way the edge's ends lie from it.
pub proof fn side_follows_quadrants(edge: Edge, position: Position) {
  spec from_x = edge.from.x * ticks_per_unit - position.x
  spec from_y = edge.from.y * ticks_per_unit - position.y
  spec to_x = edge.to.x * ticks_per_unit - position.x
  spec to_y = edge.to.y * ticks_per_unit - position.y
  spec lean = sign(from_x) * sign(to_y) - sign(from_y) * sign(to_x)
  claim if lean != 0 or from_x == 0 or to_y == 0 { sign(edge.side_of(position)) == sign(lean) }

  sign_of_product(from_x, to_y)
  sign_of_product(from_y, to_x)
}

spec fn sign(value: Int) -> Int {
  if value > 0 { 1 } else if value < 0 { -1 } else { 0 }
}

pub proof fn sign_of_product(a: Int, b: Int) { claim sign(a * b) == sign(a) * sign(b) }

proof fn sum_of_differences(
  edges: [Edge],
  f: fn(Edge) -> Int,
  g: fn(Edge) -> Int,
  difference: fn(Edge) -> Int,
) {
  require every edge in edges { f(edge) - g(edge) == difference(edge) }
  claim edges.sum(f) - edges.sum(g) == edges.sum(difference)

  if edges.size > 0 { sum_of_differences(edges[1..], f, g, difference) }
}

// The edges join up in loops. So whatever level each point is given, they rise as far as they fall.
proof fn drawing_is_closed(paths: [Path], steps: Steps, level: fn(Point) -> Int) {
  claim flatten(paths, steps).sum(edge => level(edge.to) - level(edge.from)) == 0

  prove every path in paths {
    path.edges(steps).sum(edge => level(edge.to) - level(edge.from)) == 0
  } by {
    path_is_closed(path, steps, level)
  }

  sum_of_parts(paths, path => path.edges(steps), edge => level(edge.to) - level(edge.from))
}

proof fn path_is_closed(path: Path, steps: Steps, level: fn(Point) -> Int) {
  claim path.edges(steps).sum(edge => level(edge.to) - level(edge.from)) == 0

  curves = path.curves()
  sum_of_parts(curves, curve => curve.edges(steps), edge => level(edge.to) - level(edge.from))
  if curves.is_empty() { return }
  prove every curve in curves {
    curve.edges(steps).sum(edge => level(edge.to) - level(edge.from))
      == level(curve.end) - level(curve.start)
  } by {
    curve_is_unbroken(curve, steps, level)
  }

  telescopes(
    curves,
    curve => level(curve.start),
    curve => level(curve.end),
    curve => curve.edges(steps).sum(edge => level(edge.to) - level(edge.from)),
  )
}

proof fn curve_is_unbroken(curve: Curve, steps: Steps, level: fn(Point) -> Int) {
  claim curve.edges(steps).sum(edge => level(edge.to) - level(edge.from))
    == level(curve.end) - level(curve.start)

  telescopes(
    curve.edges(steps),
    edge => level(edge.from),
    edge => level(edge.to),
    edge => level(edge.to) - level(edge.from),
  )
}
