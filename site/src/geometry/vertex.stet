// The exact places where edges end or cross. A crossing is seldom on the grid, and rounding it
// would bend the edges, which can make or lose a region. So it's kept as a fraction.
import ./grid { Edge, Point, Position, ticks_per_unit }

const max_divisor = 2 * grid.width * grid.height
type Divisor = Int where 1 <= it <= max_divisor
type Numerator = Int where 0 <= it <= grid.width * max_divisor

// The place (x / divisor, y / divisor). It's in its lowest terms, so `==` means the same place.
pub type Vertex { x: Numerator, y: Numerator, divisor: Divisor }

pub fn Vertex.of(point: Point) -> Vertex { Vertex { x: point.x, y: point.y, divisor: 1 } }

// Orders vertices from left to right, and then from top to bottom.
pub fn Vertex.is_before(self, other: Vertex) -> Bool {
  across = @x * other.divisor - other.x * @divisor
  across < 0 or (across == 0 and @y * other.divisor < other.y * @divisor)
}

// A vertex that's level with the position counts as above it, as it does for `winding.crossing`.
pub fn Vertex.is_above(self, position: Position) -> Bool {
  @y * ticks_per_unit <= position.y * @divisor
}

pub fn Vertex.grid_point(self) -> Point? {
  if @divisor == 1 { Point { x: @x, y: @y } } else { none }
}

// These two are rounded, so they're for drawing and for guesses, and never decide anything.
pub fn Vertex.rough_x(self) -> F64 { F64(@x) / F64(@divisor) }
pub fn Vertex.rough_y(self) -> F64 { F64(@y) / F64(@divisor) }

// The one place that two edges share, or none if they miss each other or are parallel.
pub fn meeting_of(a: Edge, b: Edge) -> Vertex? {
  turn = a.turn_to(b)
  if turn == 0 { return none }

  // They meet `along_a / whole` of the way along a, and `along_b / whole` of the way along b.
  gap = Edge { from: a.from, to: b.from }
  (whole, along_a, along_b) =
    (turn.abs(), gap.turn_to(b) * turn.sign(), gap.turn_to(a) * turn.sign())
  if not (0 <= along_a <= whole and 0 <= along_b <= whole) { return none }

  (x, y) = (a.from.x * whole + a.dx() * along_a, a.from.y * whole + a.dy() * along_a)
  common = x.gcd(y).gcd(whole)
  Vertex { x: x / common, y: y / common, divisor: whole / common }
}
