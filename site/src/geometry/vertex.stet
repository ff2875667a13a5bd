// The exact places where edges end or cross. A crossing is seldom on the grid, and rounding it
// would bend the edges, which can make or lose a region. So it's kept as a fraction.
import ./grid { Edge, Point, Position, ticks_per_unit }
import ./proofs/place { Place, compare_lines, ranks_order, same_place }
import ./proofs/span {
  corner, edges_turn, is_part_way, meet_at_an_angle, part_way, place_of, span_of,
}

part proofs/lowest_terms

const max_divisor = 2 * grid.width * grid.height
type Divisor = Int where 1 <= it <= max_divisor
type Numerator = Int where 0 <= it <= grid.width * max_divisor

// The place (x / divisor, y / divisor). It's in its lowest terms, so `==` means the same place.
pub type Vertex { x: Numerator, y: Numerator, divisor: Divisor }
  claim is_in_lowest_terms(@x, @y, @divisor)

spec fn is_in_lowest_terms(x: Int, y: Int, divisor: Int) -> Bool {
  every d in 2..=divisor { x % d != 0 or y % d != 0 or divisor % d != 0 }
}

pub spec fn Vertex.place(self) -> Place { Place { x: @x, y: @y, divisor: @divisor } }
pub spec fn Vertex.rank(self) -> Int { @place().rank() }

pub fn Vertex.of(point: Point) -> Vertex {
  claim result.place() == corner(point)

  Vertex { x: point.x, y: point.y, divisor: 1 }
}

// Orders vertices from left to right, and then from top to bottom.
pub fn Vertex.is_before(self, other: Vertex) -> Bool {
  claim result == (@rank() < other.rank())

  proof ranks_order(@place(), other.place())
  across = @x * other.divisor - other.x * @divisor
  across < 0 or (across == 0 and @y * other.divisor < other.y * @divisor)
}

// The same order, for a position.
pub fn Vertex.is_left_of(self, position: Position) -> Bool {
  claim result == (@rank() < place_of(position).rank())

  proof ranks_order(@place(), place_of(position))
  (own, other) = (@x * ticks_per_unit, position.x * @divisor)
  own < other or (own == other and @y * ticks_per_unit < position.y * @divisor)
}

pub fn Vertex.grid_point(self) -> Point? {
  claim if result is some(point) { @place() == corner(point) }

  if @divisor == 1 { Point { x: @x, y: @y } } else { none }
}

// These two are rounded, so they're for drawing and for guesses, and never decide anything.
pub fn Vertex.rough_x(self) -> F64 { F64(@x) / F64(@divisor) }
pub fn Vertex.rough_y(self) -> F64 { F64(@y) / F64(@divisor) }

// The one place that two edges share, or none if they miss each other or are parallel.
pub fn meeting_of(a: Edge, b: Edge) -> Vertex? {
  claim (result is not none) == meet_at_an_angle(span_of(a), span_of(b))
  claim if result is some(it) { span_of(a).has(it.place()) and span_of(b).has(it.place()) }

  proof edges_turn(a, b)
  turn = a.turn_to(b)
  if turn == 0 { return none }

  // They meet `along_a / whole` of the way along a, and `along_b / whole` of the way along b.
  gap = Edge { from: a.from, to: b.from }
  (whole, along_a, along_b) =
    (turn.abs(), gap.turn_to(b) * turn.sign(), gap.turn_to(a) * turn.sign())
  spec place = part_way(a, along_a, whole)
  proof {
    prove place == part_way(b, along_b, whole)
    is_part_way(a, along_a, whole)
    is_part_way(b, along_b, whole)
    compare_lines(span_of(a).line, span_of(b).line, place)
  }

  if not (0 <= along_a <= whole and 0 <= along_b <= whole) { return none }

  vertex = reduced(a.from.x * whole + a.dx() * along_a, a.from.y * whole + a.dy() * along_a, whole)
  proof same_place(span_of(a).line, vertex.place(), place)
  proof same_place(span_of(b).line, vertex.place(), place)
  vertex
}

fn reduced(x: Numerator, y: Numerator, divisor: Divisor) -> Vertex {
  claim result.rank() == Place { x, y, divisor }.rank()

  common = x.gcd(y).gcd(divisor)
  proof gcd_leaves_lowest_terms(x, y, divisor)
  vertex = Vertex { x: x / common, y: y / common, divisor: divisor / common }
  proof multiple_has_same_rank(Place { x, y, divisor }, vertex.place(), common)
  vertex
}
