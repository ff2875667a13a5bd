// The pixels whose paint can be checked. No edge touches them, so antialiasing is no excuse.
import ./constancy { constant_between_edges, misses }
import ./curve { Steps }
import ./grid { Edge, Position, max_ticks, ticks_per_unit }
import ./path { Path, flatten }
import ./winding { is_on_path, winding_number }

const reach = max_ticks / ticks_per_unit
type Units = Int where -reach <= it <= reach

// A unit square, by its top left corner. It may be off the grid.
data Pixel { x: Units, y: Units }

fn Pixel.around(position: Position) -> Pixel {
  Pixel { x: position.x.floor_div(ticks_per_unit), y: position.y.floor_div(ticks_per_unit) }
}

// Its sides and corners count, and so does an edge that has no length.
fn Pixel.is_touched_by(self, edge: Edge) -> Bool {
  claim result == meets(edge, @x, @y)

  (from, to) = (edge.from, edge.to)
  if max(from.x, to.x) < @x or min(from.x, to.x) > @x + 1 { return false }
  if max(from.y, to.y) < @y or min(from.y, to.y) > @y + 1 { return false }

  // An edge that comes this near only misses if it has all four corners on one hand.
  (dx, dy) = (edge.dx(), edge.dy())
  top_left = dx * (@y - from.y) - dy * (@x - from.x)
  is_touched = top_left + min(dx, 0) + min(-dy, 0) <= 0 <= top_left + max(dx, 0) + max(-dy, 0)

  // So no place along one that misses is in the pixel.
  prove every part: Int {
    every whole: Int { is_touched or not meets_at(edge, @x, @y, part, whole) }
  } by {
    if meets_at(edge, @x, @y, part, whole) { corners_straddle(edge, @x, @y, part, whole) }
  }

  // One that doesn't miss starts in the pixel, or comes in by one of the two sides that face it.
  prove if is_touched {
    meets_at(edge, @x, @y, 0, 1)
      or meets_at(edge, @x, @y, if dx > 0 { @x - from.x } else { from.x - @x - 1 }, dx.abs())
      or meets_at(edge, @x, @y, if dy > 0 { @y - from.y } else { from.y - @y - 1 }, dy.abs())
  }

  is_touched
}

// Whether the position is the middle of a pixel that no edge touches.
pub fn is_pixel_probe(position: Position, edges: [Edge]) -> Bool {
  claim result == is_clear_middle(position, edges)

  pixel = Pixel.around(position)
  is_middle(position) and not edges.any(edge => pixel.is_touched_by(edge))
}

pub fn is_middle(position: Position) -> Bool { is_halfway(position.x) and is_halfway(position.y) }

fn is_halfway(ticks: Int) -> Bool { ticks.floor_mod(ticks_per_unit) == ticks_per_unit / 2 }

pub spec fn is_clear_middle(position: Position, edges: [Edge]) -> Bool {
  (left, top) = (position.x.floor_div(ticks_per_unit), position.y.floor_div(ticks_per_unit))
  2 * position.x == (2 * left + 1) * ticks_per_unit
    and 2 * position.y == (2 * top + 1) * ticks_per_unit
    and every edge in edges { not meets(edge, left, top) }
}

// Whether a place that's any fraction of the way along the edge is in the square, or on its rim.
pub spec fn meets(edge: Edge, left: Int, top: Int) -> Bool {
  any part: Int {
    any whole: Int { meets_at(edge, left, top, part, whole) }
  }
}

pub spec fn meets_at(edge: Edge, left: Int, top: Int, part: Int, whole: Int) -> Bool {
  (from, to) = (edge.from, edge.to)
  whole > 0
    and 0 <= part <= whole
    and (left - from.x) * whole <= (to.x - from.x) * part <= (left + 1 - from.x) * whole
    and (top - from.y) * whole <= (to.y - from.y) * part <= (top + 1 - from.y) * whole
}

pub spec fn is_in_pixel(position: Position, middle: Position) -> Bool {
  2 * (position.x - middle.x).abs() <= ticks_per_unit
    and 2 * (position.y - middle.y).abs() <= ticks_per_unit
}

// So a browser that fills rightly paints all of the pixel or none of it, wherever it takes samples.
pub proof fn is_alike_all_over(paths: [Path], steps: Steps, middle: Position, position: Position) {
  spec edges = flatten(paths, steps)

  require is_clear_middle(middle, edges) and is_in_pixel(position, middle)

  claim not is_on_path(edges, position)
  claim winding_number(edges, position) == winding_number(edges, middle)

  // The way from one to the other is a step across, and then a step down or up.
  turn = Position { x: position.x, y: middle.y }
  (west, east) = if middle.x <= turn.x { (middle, turn) } else { (turn, middle) }
  (north, south) = if turn.y <= position.y { (turn, position) } else { (position, turn) }
  prove every edge in edges {
    misses(edge, west, east) and misses(edge, north, south) and not edge.touches(position)
  } by {
    // This step stays in the pixel, and so do the other one and the place where they end.
    misses_within(edge, middle, west, east)
  }

  constant_between_edges(paths, steps, west, east)
  constant_between_edges(paths, steps, north, south)
}

proof fn misses_within(edge: Edge, middle: Position, a: Position, b: Position) {
  require is_clear_middle(middle, [edge]) and is_in_pixel(a, middle) and is_in_pixel(b, middle)
  claim misses(edge, a, b)

  pixel = Pixel.around(middle)
  prove not pixel.is_touched_by(edge)
  (left, top) = (pixel.x * ticks_per_unit, pixel.y * ticks_per_unit)
  between_corners(edge, a.x - left, a.y - top, ticks_per_unit)
  between_corners(edge, b.x - left, b.y - top, ticks_per_unit)
}

proof fn corners_straddle(edge: Edge, left: Units, top: Units, part: Int, whole: Int) {
  spec (dx, dy) = (edge.dx(), edge.dy())
  spec top_left = dx * (top - edge.from.y) - dy * (left - edge.from.x)

  require meets_at(edge, left, top, part, whole)

  // The place where they meet is on neither hand, and it lies between the corners.
  claim top_left + min(dx, 0) + min(-dy, 0) <= 0 <= top_left + max(dx, 0) + max(-dy, 0)
}

// No place in a square is further to either hand of an edge than one of the square's corners is.
proof fn between_corners(edge: Edge, across: Int, down: Int, size: Int) {
  spec (dx, dy) = (edge.dx(), edge.dy())

  require 0 <= across <= size and 0 <= down <= size

  claim (min(dx, 0) + min(-dy, 0)) * size
    <= dx * down - dy * across
    <= (max(dx, 0) + max(-dy, 0)) * size
}
