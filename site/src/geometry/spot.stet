// A place in floats, for the pointer, for drawing and for guesses.
import ./grid { Point, Position, ticks_per_unit }

pub data Spot { x: F64, y: F64 }

pub fn Spot.of(point: Point) -> Spot { Spot { x: F64(point.x), y: F64(point.y) } }

// This loses nothing, since a position has at most 43 bits.
pub fn Spot.at(position: Position) -> Spot {
  Spot { x: F64(position.x) / F64(ticks_per_unit), y: F64(position.y) / F64(ticks_per_unit) }
}

// The spot that's a fraction of the way to another, or beyond it for a fraction over 1.
pub fn Spot.toward(self, other: Spot, fraction: F64) -> Spot {
  Spot { x: @x + (other.x - @x) * fraction, y: @y + (other.y - @y) * fraction }
}
