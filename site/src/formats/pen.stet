// Follows SVG's drawing commands in floats, and turns each into cubic curves.
import math { pi, tau }
import ../geometry/spot { Spot }

// A node that hasn't been put on the grid yet.
pub data LooseNode { at: Spot, before: Spot, after: Spot }

pub type Pen {
  pub readonly strokes: List<List<LooseNode>> = [],
  pub readonly at: Spot = Spot { x: 0.0, y: 0.0 },
  start: Spot = Spot { x: 0.0, y: 0.0 },
  is_down: Bool = false,
}

pub fn Pen.new() -> Pen { Pen {} }

pub fn Pen.move_to(edit self, spot: Spot) { (@at, @start, @is_down) = (spot, spot, false) }

pub fn Pen.close(edit self) { @move_to(copy @start) }

pub fn Pen.line_to(edit self, end: Spot) { @cubic_to(copy @at, end, end) }

pub fn Pen.cubic_to(edit self, first_control: Spot, second_control: Spot, end: Spot) {
  if not @is_down {
    @strokes.push([LooseNode { at: @at, before: @at, after: @at }])
  }

  edit stroke = @strokes[@strokes.size - 1]
  stroke[stroke.size - 1].after = first_control
  stroke.push(LooseNode { at: end, before: second_control, after: end })
  (@at, @is_down) = (end, true)
}

pub fn Pen.quadratic_to(edit self, control: Spot, end: Spot) {
  @cubic_to(@at.toward(control, 2.0 / 3.0), end.toward(control, 2.0 / 3.0), end)
}

pub data Arc { radius_x: F64, radius_y: F64, degrees: F64, is_large: Bool, is_clockwise: Bool }

// The ellipse is squeezed to a unit circle, where the arc is easy to find. Each quarter turn or
// less of it then becomes one cubic.
pub fn Pen.arc_to(edit self, arc: Arc, end: Spot) {
  if end == @at { return }
  if min(arc.radius_x.abs(), arc.radius_y.abs()) < 1.0e-9 { return @line_to(end) }

  // Radii that are too short to reach the end grow until they just do.
  var ellipse = Ellipse {
    radius_x: arc.radius_x.abs(),
    radius_y: arc.radius_y.abs(),
    tilt: arc.degrees * pi / 180.0,
  }

  chord = ellipse.squeeze(Spot { x: end.x - @at.x, y: end.y - @at.y })
  half_chord = chord.x.hypot(chord.y) / 2.0
  ellipse.radius_x *= max(half_chord, 1.0)
  ellipse.radius_y *= max(half_chord, 1.0)

  short_way = 2.0 * min(half_chord, 1.0).asin()
  turn = if arc.is_clockwise { 1.0 } else { -1.0 }
  sweep = turn * if arc.is_large { tau - short_way } else { short_way }
  first_angle = chord.y.atan2(chord.x) - turn * pi / 2.0 - sweep / 2.0
  parts = (sweep.abs() / (pi / 2.0) - 0.001).ceil().to_int_clamped(1, 4)
  step = sweep / F64(parts)
  handle = 4.0 / 3.0 * (step / 4.0).tan()
  for part in 0..parts {
    (from, to) = (first_angle + step * F64(part), first_angle + step * F64(part + 1))
    reached = if part + 1 == parts {
      end
    } else {
      ellipse.shift(@at, to.cos() - from.cos(), to.sin() - from.sin())
    }

    first_control = ellipse.shift(@at, -handle * from.sin(), handle * from.cos())
    @cubic_to(first_control, ellipse.shift(reached, handle * to.sin(), -handle * to.cos()), reached)
  }
}

data Ellipse { radius_x: F64, radius_y: F64, tilt: F64 }

// What a step on the screen becomes when the ellipse is squeezed to a unit circle.
fn Ellipse.squeeze(self, step: Spot) -> Spot {
  (sin, cos) = (@tilt.sin(), @tilt.cos())
  Spot {
    x: (step.x * cos + step.y * sin) / @radius_x,
    y: (step.y * cos - step.x * sin) / @radius_y,
  }
}

// Moves a spot on the screen by a step that's measured on the unit circle.
fn Ellipse.shift(self, spot: Spot, dx: F64, dy: F64) -> Spot {
  (sin, cos, x, y) = (@tilt.sin(), @tilt.cos(), dx * @radius_x, dy * @radius_y)
  Spot { x: spot.x + x * cos - y * sin, y: spot.y + x * sin + y * cos }
}
