// The integer grid that paths are flattened onto, and the exact tests that everything else uses.
// As in SVG and on a canvas, y grows downward.

pub const width = 640
pub const height = 480

pub type Column = Int where 0 <= it <= width
pub type Row = Int where 0 <= it <= height

pub data Point { x: Column, y: Row }
Point is Ordered

// The point of the grid that's nearest to a position, which may be off it.
pub fn Point.nearest(x: F64, y: F64) -> Point {
  Point { x: x.round().to_int_clamped(0, width), y: y.round().to_int_clamped(0, height) }
}

// A straight step of a flattened path.
pub data Edge { from: Point, to: Point }

pub fn Edge.reversed(self) -> Edge { Edge { from: @to, to: @from } }
pub fn Edge.dx(self) -> Int { @to.x - @from.x }
pub fn Edge.dy(self) -> Int { @to.y - @from.y }

// Positive if `other` heads clockwise of this edge on the screen, and zero if they're parallel.
pub fn Edge.turn_to(self, other: Edge) -> Int { @dx() * other.dy() - @dy() * other.dx() }

// Three edges can enclose a sliver that's only a billionth of a grid unit across, so a position
// inside a region is counted in much finer ticks. A power of two keeps it exact as a double.
pub const ticks_per_unit = 1 << 32

// Positions reach a little past the grid, so that there's always room outside a shape.
pub const max_ticks = 1024 * ticks_per_unit
pub type Ticks = Int where -max_ticks <= it <= max_ticks

pub data Position { x: Ticks, y: Ticks }

pub fn Point.position(self) -> Position {
  Position { x: @x * ticks_per_unit, y: @y * ticks_per_unit }
}

// Positive if the position is on the right hand of someone who walks along the edge, negative if
// it's on their left, and zero if it's in line with the edge.
pub fn Edge.side_of(self, position: Position) -> Int {
  start = @from.position()
  @dx() * (position.y - start.y) - @dy() * (position.x - start.x)
}

// Whether the position lies on the edge, counting its two ends.
pub fn Edge.touches(self, position: Position) -> Bool {
  (start, end) = (@from.position(), @to.position())
  is_between(position.y, start.y, end.y)
    and is_between(position.x, start.x, end.x)
    and @side_of(position) == 0
}

// Whether the position is between the edge's ends, and within a tick of it, across and down. A
// point on the edge may be that far off it once it's rounded to a position.
pub fn Edge.grazes(self, position: Position) -> Bool {
  claim if @touches(position) { result }

  (start, end) = (@from.position(), @to.position())
  is_between(position.y, start.y, end.y)
    and is_between(position.x, start.x, end.x)
    and @side_of(position).abs() <= @dx().abs() + @dy().abs()
}

fn is_between(value: Int, a: Int, b: Int) -> Bool { a <= value <= b or b <= value <= a }
