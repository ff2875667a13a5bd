// Cubic Bézier curves, and how they're flattened onto the grid.
import ./grid { Column, Edge, Point }

// How many straight edges stand for a curve.
pub const max_steps = 32
pub type Steps = Int where 1 <= it <= max_steps

pub data Curve { start: Point, first_control: Point, second_control: Point, end: Point }

pub fn Curve.reversed(self) -> Curve {
  Curve { start: @end, first_control: @second_control, second_control: @first_control, end: @start }
}

pub fn Curve.is_straight(self) -> Bool { @first_control == @start and @second_control == @end }

// A straight line stays one edge, since rounding points along it would only bend it.
pub fn Curve.edge_count(self, steps: Steps) -> Steps {
  if @is_straight() { 1 } else { steps }
}

pub fn Curve.edges(self, steps: Steps) -> List<Edge> {
  count = @edge_count(steps)
  List.filled_by(count, step => @edge_at(step, count))
}

pub fn Curve.edge_at(self, step: Int, steps: Steps) -> Edge {
  require 0 <= step < steps

  Edge { from: @point_at(step, steps), to: @point_at(step + 1, steps) }
}

// The point of the grid that's nearest to the curve after `step` of `steps` equal steps. Floats
// could round a tie one way going forward and the other way going back, so this uses none.
pub fn Curve.point_at(self, step: Int, steps: Steps) -> Point {
  require 0 <= step <= steps
  claim if step == 0 { result == @start }
  claim if step == steps { result == @end }
  claim never panics

  weights = Weights.at(step, steps)
  Point {
    x: weights.blend(@start.x, @first_control.x, @second_control.x, @end.x, grid.width),
    y: weights.blend(@start.y, @first_control.y, @second_control.y, @end.y, grid.height),
  }
}

// How hard each of a cubic's four points pulls on a point of the curve.
type Weight = Int where 0 <= it <= max_steps * max_steps * max_steps * 3
data Weights { a: Weight, b: Weight, c: Weight, d: Weight } where a + b + c + d > 0

fn Weights.at(step: Int, steps: Steps) -> Weights {
  require 0 <= step <= steps
  claim never panics

  left = steps - step
  Weights {
    a: left * left * left,
    b: 3 * left * left * step,
    c: 3 * left * step * step,
    d: step * step * step,
  }
}

// The weighted mean of four coordinates, rounded to the nearest whole number.
fn Weights.blend(self, a: Column, b: Column, c: Column, d: Column, limit: Column) -> Column {
  require a <= limit and b <= limit and c <= limit and d <= limit
  claim result <= limit
  claim never panics

  whole = @a + @b + @c + @d
  total = @a * a + @b * b + @c * c + @d * d
  prove @a * a <= @a * limit
    and @b * b <= @b * limit
    and @c * c <= @c * limit
    and @d * d <= @d * limit
  (2 * total + whole) / (2 * whole)
}

// A curve that's drawn backward is flattened to the very same points.
pub proof fn flattens_the_same_backward(curve: Curve, step: Int, steps: Steps) {
  require 0 <= step <= steps
  claim curve.reversed().point_at(steps - step, steps) == curve.point_at(step, steps)
}
