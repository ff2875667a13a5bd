// The pixels whose paint can be checked. No edge touches them, so antialiasing is no excuse.
import ./grid { Edge, Position, max_ticks, ticks_per_unit }

const reach = max_ticks / ticks_per_unit
type Units = Int where -reach <= it <= reach

// A unit square, by its top left corner. It may be off the grid.
pub data Pixel { x: Units, y: Units }

pub fn Pixel.around(position: Position) -> Pixel {
  Pixel { x: position.x.floor_div(ticks_per_unit), y: position.y.floor_div(ticks_per_unit) }
}

// Its sides and corners count, and so does an edge that has no length.
fn Pixel.is_touched_by(self, edge: Edge) -> Bool {
  (from, to) = (edge.from, edge.to)
  if max(from.x, to.x) < @x or min(from.x, to.x) > @x + 1 { return false }
  if max(from.y, to.y) < @y or min(from.y, to.y) > @y + 1 { return false }

  // An edge that comes this near only misses if it has all four corners on one hand.
  (dx, dy) = (edge.dx(), edge.dy())
  top_left = dx * (@y - from.y) - dy * (@x - from.x)
  top_left + min(dx, 0) + min(-dy, 0) <= 0 <= top_left + max(dx, 0) + max(-dy, 0)
}

// Whether the position is the middle of a pixel that no edge touches.
pub fn is_pixel_probe(position: Position, edges: [Edge]) -> Bool {
  pixel = Pixel.around(position)
  is_halfway(position.x)
    and is_halfway(position.y)
    and not edges.any(edge => pixel.is_touched_by(edge))
}

fn is_halfway(ticks: Int) -> Bool { ticks.floor_mod(ticks_per_unit) == ticks_per_unit / 2 }
