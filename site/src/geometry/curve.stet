// Cubic Bézier curves, and how they're flattened onto the grid.
import ./grid { Column, Edge, Point }

// How many straight edges stand for a curve.
pub const max_steps = 32
pub type Steps = Int where 1 <= it <= max_steps

pub data Curve { start: Point, first_control: Point, second_control: Point, end: Point }

pub fn Curve.reversed(self) -> Curve {
  Curve { start: @end, first_control: @second_control, second_control: @first_control, end: @start }
}

pub fn Curve.is_straight(self) -> Bool { @first_control == @start and @second_control == @end }

// A straight line stays one edge, since rounding points along it would only bend it.
pub fn Curve.edge_count(self, steps: Steps) -> Steps {
  if @is_straight() { 1 } else { steps }
}

pub fn Curve.edges(self, steps: Steps) -> List<Edge> {
  claim result.size == if @first_control == @start and @second_control == @end { 1 } else { steps }
  claim every step, edge in result {
    is_nearest(edge.from, self, step, result.size)
      and is_nearest(edge.to, self, step + 1, result.size)
  }

  count = @edge_count(steps)
  List.filled_by(count, step => @edge_at(step, count))
}

pub fn Curve.edge_at(self, step: Int, steps: Steps) -> Edge {
  require 0 <= step < steps

  Edge { from: @point_at(step, steps), to: @point_at(step + 1, steps) }
}

// The point of the grid that's nearest to the curve after `step` of `steps` equal steps. Floats
// could round a tie one way going forward and the other way going back, so this uses none.
pub fn Curve.point_at(self, step: Int, steps: Steps) -> Point {
  require 0 <= step <= steps
  claim is_nearest(result, self, step, steps)
  claim if step == 0 { result == @start }
  claim if step == steps { result == @end }
  claim never panics

  weights = Weights.at(step, steps)
  Point {
    x: weights.blend(@start.x, @first_control.x, @second_control.x, @end.x, grid.width),
    y: weights.blend(@start.y, @first_control.y, @second_control.y, @end.y, grid.height),
  }
}

// Whether a point is within half a unit of the curve at that step, both across and down.
pub spec fn is_nearest(point: Point, curve: Curve, step: Int, steps: Int) -> Bool {
  (a, b, c, d) = (curve.start, curve.first_control, curve.second_control, curve.end)
  scale = steps * steps * steps
  across = point.x * scale - scaled_coordinate(a.x, b.x, c.x, d.x, step, steps)
  down = point.y * scale - scaled_coordinate(a.y, b.y, c.y, d.y, step, steps)
  -scale <= 2 * across <= scale and -scale <= 2 * down <= scale
}

// De Casteljau's construction, which shares nothing with the weights that the code uses. Each of
// its three rounds leaves out a division by `steps`.
spec fn scaled_coordinate(a: Int, b: Int, c: Int, d: Int, step: Int, steps: Int) -> Int {
  (ab, bc, cd) = (mix(a, b, step, steps), mix(b, c, step, steps), mix(c, d, step, steps))
  mix(mix(ab, bc, step, steps), mix(bc, cd, step, steps), step, steps)
}

spec fn mix(from: Int, to: Int, step: Int, steps: Int) -> Int { from * steps + (to - from) * step }

// How hard each of a cubic's four points pulls on a point of the curve.
type Weight = Int where 0 <= it <= max_steps * max_steps * max_steps * 3
data Weights { a: Weight, b: Weight, c: Weight, d: Weight } where a + b + c + d > 0

fn Weights.at(step: Int, steps: Steps) -> Weights {
  require 0 <= step <= steps
  claim never panics

  left = steps - step
  Weights {
    a: left * left * left,
    b: 3 * left * left * step,
    c: 3 * left * step * step,
    d: step * step * step,
  }
}

// The weighted mean of four coordinates, rounded to the nearest whole number.
fn Weights.blend(self, a: Column, b: Column, c: Column, d: Column, limit: Column) -> Column {
  require a <= limit and b <= limit and c <= limit and d <= limit
  claim result <= limit
  claim if @b == 0 and @c == 0 and @d == 0 { result == a }
  claim if @a == 0 and @b == 0 and @c == 0 { result == d }
  claim never panics

  whole = @a + @b + @c + @d
  total = @a * a + @b * b + @c * c + @d * d
  (2 * total + whole) / (2 * whole)
}

// A curve that's drawn backward is flattened to the very same points.
pub proof fn flattens_the_same_backward(curve: Curve, step: Int, steps: Steps) {
  require 0 <= step <= steps
  claim curve.reversed().point_at(steps - step, steps) == curve.point_at(step, steps)
}
