// Exact places and lines, for claims. All the algebra of the proofs about regions is here. It gives
// each place and line a few whole numbers, and the other proofs only compare those.

const limit = 1 << 62

// The place (x / divisor, y / divisor), in grid units.
pub spec data Place { x: Int, y: Int, divisor: Int }
  where -limit <= x <= limit and -limit <= y <= limit and 1 <= divisor <= limit

// A line heads right, or else straight down. It has the places where `side_of` is 0.
pub spec data Line { dx: Int, dy: Int, offset: Int }
  where (dx > 0 or (dx == 0 and dy > 0)) and dx <= 1 << 125 and -(1 << 125) <= dy <= 1 << 125

pub spec fn Line.side_of(self, place: Place) -> Int {
  @dx * place.y - @dy * place.x + @offset * place.divisor
}

pub spec fn Line.turn_to(self, other: Line) -> Int { @dx * other.dy - @dy * other.dx }

pub spec fn sign(value: Int) -> Int {
  if value > 0 { 1 } else if value < 0 { -1 } else { 0 }
}

// A distance along an axis that's tilted very slightly from the x axis, so that no two places tie
// and no line is upright. "Left", "right", "over" and "under" go by that axis.
spec fn tilted(x: Int, y: Int) -> Int { x * (1 << 130) + y }

// A fraction as a whole number, so finely that any two fractions keep their order.
spec fn scaled(top: Int, bottom: Int) -> Int {
  opaque

  require bottom > 0

  (top * (1 << 600)).floor_div(bottom)
}

// It orders places from left to right, and then from top to bottom.
pub spec fn Place.rank(self) -> Int {
  opaque

  scaled(tilted(@x, @y), @divisor)
}

// It's greater for a line that heads further clockwise.
pub spec fn Line.slope(self) -> Int {
  opaque

  scaled(@dy, tilted(@dx, @dy))
}

// How far a place is under the line. It's 0 on the line, and negative over it.
pub spec fn Line.depth(self, place: Place) -> Int {
  opaque

  scaled(@side_of(place), tilted(@dx, @dy))
}

// It's greater for the higher of two parallel lines.
pub spec fn Line.height(self) -> Int {
  opaque

  scaled(@offset, tilted(@dx, @dy))
}

pub spec fn Line.is_same(self, other: Line) -> Bool {
  @slope() == other.slope() and @height() == other.height()
}

// The rank of the place where two lines cross, if they do.
pub spec fn crossing_rank(a: Line, b: Line) -> Int {
  opaque

  (turn, lead) = (a.turn_to(b), lead_of(a, b))
  if turn > 0 { scaled(-lead, turn) } else if turn < 0 { scaled(lead, -turn) } else { 0 }
}

spec fn lead_of(a: Line, b: Line) -> Int {
  a.offset * tilted(b.dx, b.dy) - b.offset * tilted(a.dx, a.dy)
}

// Which of two lines is higher at a place. They change over just where they cross.
pub spec fn is_ordered_at(a: Line, b: Line, place: Place) -> Bool {
  sign(a.depth(place) - b.depth(place))
    == if a.slope() == b.slope() {
      sign(a.height() - b.height())
    } else if a.slope() < b.slope() {
      sign(place.rank() - crossing_rank(a, b))
    } else {
      sign(crossing_rank(a, b) - place.rank())
    }
}

pub proof fn compare_lines(a: Line, b: Line, place: Place) {
  claim is_ordered_at(a, b, place)

  (run_a, run_b) = (tilted(a.dx, a.dy), tilted(b.dx, b.dy))
  (turn, lead, along) = (a.turn_to(b), lead_of(a, b), tilted(place.x, place.y))

  // The gap between two lines grows steadily along the axis, as fast as they turn apart.
  prove a.side_of(place) * run_b - b.side_of(place) * run_a == turn * along + lead * place.divisor
  slopes_turn(a, b)
  scaling_keeps_order(a.side_of(place), run_a, b.side_of(place), run_b)
  prove sign(a.depth(place) - b.depth(place)) == sign(turn * along + lead * place.divisor)
  product_is_bounded(a.dx, b.dy, 1 << 125)
  product_is_bounded(a.dy, b.dx, 1 << 125)
  if turn > 0 {
    scaling_keeps_order(along, place.divisor, -lead, turn)
  } else if turn < 0 {
    scaling_keeps_order(along, place.divisor, lead, -turn)
  } else {
    scaling_keeps_order(a.offset, run_a, b.offset, run_b)
  }
}

pub proof fn crossing_is_mutual(a: Line, b: Line) {
  claim crossing_rank(a, b) == crossing_rank(b, a)
}

pub proof fn ranks_order(a: Place, b: Place) {
  spec across = a.x * b.divisor - b.x * a.divisor
  spec down = a.y * b.divisor - b.y * a.divisor
  claim sign(a.rank() - b.rank()) == if across != 0 { sign(across) } else { sign(down) }

  scaling_keeps_order(tilted(a.x, a.y), a.divisor, tilted(b.x, b.y), b.divisor)
  product_is_bounded(a.y, b.divisor, limit)
  product_is_bounded(b.y, a.divisor, limit)
}

pub proof fn slopes_turn(a: Line, b: Line) {
  claim sign(b.slope() - a.slope()) == sign(a.turn_to(b))

  scaling_keeps_order(b.dy, tilted(b.dx, b.dy), a.dy, tilted(a.dx, a.dy))
}

pub proof fn depth_is_side(line: Line, place: Place) {
  claim sign(line.depth(place)) == sign(line.side_of(place))
}

// Two places of the same rank are one place, though they may be written differently.
pub proof fn same_place(line: Line, a: Place, b: Place) {
  claim if a.rank() == b.rank() { sign(line.depth(a)) == sign(line.depth(b)) }

  if a.rank() != b.rank() { return }
  ranks_order(a, b)
  depth_is_side(line, a)
  depth_is_side(line, b)
  prove line.side_of(a) * b.divisor - line.side_of(b) * a.divisor
    == line.dx * (a.y * b.divisor - b.y * a.divisor) - line.dy * (a.x * b.divisor - b.x * a.divisor)
}

// So a proof that keeps moving left, or turning counterclockwise, has to end.
pub proof fn rank_and_slope_have_a_floor(place: Place, line: Line) {
  claim place.rank() > -(1 << 800) and line.slope() > -(1 << 800)
}

proof fn scaling_keeps_order(a: Int, b: Int, c: Int, d: Int) {
  require 0 < b <= 1 << 290 and 0 < d <= 1 << 290
  claim sign(scaled(a, b) - scaled(c, d)) == sign(a * d - c * b)

  scaling_keeps_gap(a, b, c, d)
  scaling_keeps_gap(c, d, a, b)
}

proof fn scaling_keeps_gap(a: Int, b: Int, c: Int, d: Int) {
  require 0 < b <= 1 << 290 and 0 < d <= 1 << 290
  claim if a * d <= c * b { scaled(a, b) <= scaled(c, d) }
  claim if a * d < c * b { scaled(a, b) < scaled(c, d) }

  (low, high) = (scaled(a, b), scaled(c, d))

  // Two fractions differ by at least 1 / (b * d), which the scale makes more than a whole unit.
  mul_monotonic(low * b, a * (1 << 600), d)
  sign_of_multiple((high + 1) * d - c * (1 << 600), b)
  sign_of_multiple(high + 1 - low, b * d)
}

pub proof fn sign_of_multiple(value: Int, times: Int) {
  require times > 0
  claim sign(value * times) == sign(value)
}

pub proof fn product_is_bounded(a: Int, b: Int, bound: Int) {
  require -bound <= a <= bound and -bound <= b <= bound
  claim -(bound * bound) <= a * b <= bound * bound
}
