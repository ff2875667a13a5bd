// A place in floats, for the pointer, for drawing and for guesses.
import ./grid { Point, Position, max_ticks, ticks_per_unit }

pub data Spot { x: F64, y: F64 }

pub fn Spot.of(point: Point) -> Spot { Spot { x: F64(point.x), y: F64(point.y) } }

// This loses nothing, since a position has at most 43 bits.
pub fn Spot.at(position: Position) -> Spot {
  Spot { x: F64(position.x) / F64(ticks_per_unit), y: F64(position.y) / F64(ticks_per_unit) }
}

// The spot that's a fraction of the way to another, or beyond it for a fraction over 1.
pub fn Spot.toward(self, other: Spot, fraction: F64) -> Spot {
  Spot { x: @x + (other.x - @x) * fraction, y: @y + (other.y - @y) * fraction }
}

pub fn Spot.distance_to(self, other: Spot) -> F64 { (other.x - @x).hypot(other.y - @y) }

pub fn Spot.nearest_point(self) -> Point { Point.nearest(@x, @y) }

pub fn Spot.nearest_position(self) -> Position {
  ticks = F64(ticks_per_unit)
  Position {
    x: (@x * ticks).round().to_int_clamped(-max_ticks, max_ticks),
    y: (@y * ticks).round().to_int_clamped(-max_ticks, max_ticks),
  }
}

pub data Segment { from: Spot, to: Spot }

// How far along the segment it comes closest to a spot, from 0 to 1.
pub fn Segment.fraction_nearest(self, spot: Spot) -> F64 {
  (dx, dy) = (@to.x - @from.x, @to.y - @from.y)
  if dx == 0.0 and dy == 0.0 { return 0.0 }
  (((spot.x - @from.x) * dx + (spot.y - @from.y) * dy) / (dx * dx + dy * dy)).clamp(0.0, 1.0)
}

pub fn Segment.squared_distance(self, spot: Spot) -> F64 {
  nearest = @from.toward(@to, @fraction_nearest(spot))
  (dx, dy) = (spot.x - nearest.x, spot.y - nearest.y)
  dx * dx + dy * dy
}
