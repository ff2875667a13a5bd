// How many times a set of edges winds around a position. Clockwise on the screen is positive.
import ./grid { Edge, Position, ticks_per_unit }

// What an edge adds to the winding number of a position. That's 1 if it crosses the ray that runs
// right from there on its way down, and -1 if on its way up. An end that's level with the ray
// counts as above it, so a ray through a corner counts the path once or not at all.
pub fn crossing(edge: Edge, position: Position) -> Int {
  claim -1 <= result <= 1

  starts_above = edge.from.y * ticks_per_unit <= position.y
  ends_above = edge.to.y * ticks_per_unit <= position.y
  if starts_above == ends_above { return 0 }
  side = edge.side_of(position)
  if starts_above and side > 0 { 1 } else if ends_above and side < 0 { -1 } else { 0 }
}

pub fn winding_number(edges: [Edge], position: Position) -> Int {
  edges.sum(edge => crossing(edge, position))
}

pub fn is_on_path(edges: [Edge], position: Position) -> Bool {
  edges.any(edge => edge.touches(position))
}

pub proof fn reversed_edge_crosses_back(edge: Edge, position: Position) {
  claim crossing(edge.reversed(), position) == -crossing(edge, position)
}

// `is_on_path` misses nothing: it's true of a position that's any fraction of the way along an
// edge.
pub proof fn is_on_path_all_along(
  edges: [Edge],
  index: Size,
  position: Position,
  part: Int,
  whole: Int,
) {
  require index < edges.size and 0 <= part <= whole and whole > 0

  spec edge = edges[index]

  require whole * (position.x - edge.from.x * ticks_per_unit)
    == part * (edge.to.x - edge.from.x) * ticks_per_unit
  require whole * (position.y - edge.from.y * ticks_per_unit)
    == part * (edge.to.y - edge.from.y) * ticks_per_unit

  claim is_on_path(edges, position)

  prove edge.touches(position)
}
