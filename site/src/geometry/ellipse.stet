// SVG's elliptical arcs, in floats.
import math { pi, tau }
import ./bounds { BoxSide }
import ./spot { Spot }

// An arc as path data gives it.
pub data Arc { radius_x: F64, radius_y: F64, degrees: F64, is_large: Bool, is_clockwise: Bool }

// Where that arc lies. Its angles are on the unit circle that the ellipse is squeezed to.
pub data Sweep { from: Spot, to: Spot, ellipse: Ellipse, first_angle: F64, angle: F64 }

// Past this, measuring the arc could overflow.
const largest_radius = 1.0e300

// `step` goes from one end to the other, which floats may not tell apart. Neither that nor a radius
// may be 0. Returns none if a radius is too small for a double's digits, or grows too large.
pub fn Sweep.of(arc: Arc, from: Spot, to: Spot, step: Spot) -> Sweep? {
  (radius_x, radius_y) = (arc.radius_x.abs(), arc.radius_y.abs())
  if min(radius_x, radius_y) < F64.smallest_normal() { return none }

  // The ellipse is measured with a longer radius of 1, so that tiny radii can't overflow.
  longer = max(radius_x, radius_y)
  shape = Ellipse {
    radius_x: radius_x / longer,
    radius_y: radius_y / longer,
    sin: sine_of(arc.degrees),
    cos: sine_of(90.0 - arc.degrees.abs()),
  }

  // Radii that are too short to reach the end grow until they just do.
  chord = shape.squeeze(step)
  needed = chord.x.hypot(chord.y) / 2.0
  if needed > largest_radius { return none }
  size = max(longer, needed)

  short_way = 2.0 * (needed / size).asin()
  turn = if arc.is_clockwise { 1.0 } else { -1.0 }
  angle = turn * if arc.is_large { tau - short_way } else { short_way }
  first_angle = chord.y.atan2(chord.x) - turn * pi / 2.0 - angle / 2.0
  Sweep { from, to, ellipse: shape.scaled(size), first_angle, angle }
}

// A right angle's cosine has to be just 0, and 45° needs the same sine and cosine. Or else a thin
// ellipse would miss a chord that lies along it, and grow.
fn sine_of(degrees: F64) -> F64 {
  turned = degrees.abs().floor_mod(360.0)
  half_turned = turned.floor_mod(180.0)
  sine = min(half_turned, 180.0 - half_turned).to_radians().sin()
  if (degrees < 0.0) == (turned < 180.0) { -sine } else { sine }
}

// The spot that's a fraction of the way around. It's reached along a chord from the start, since
// the center of a nearly straight arc is too far off for floats to measure from.
pub fn Sweep.at(self, t: F64) -> Spot {
  half = @angle * t / 2.0
  (length, heading) = (2.0 * half.sin(), @first_angle + half)
  @ellipse.shift(@from, -length * heading.sin(), length * heading.cos())
}

// The fraction of the way around at which the ellipse is furthest toward a side. It's over 1 if the
// arc stops short of there.
pub fn Sweep.peak(self, side: BoxSide) -> F64 {
  origin = Spot { x: 0.0, y: 0.0 }
  (along, across) = (@ellipse.shift(origin, 1.0, 0.0), @ellipse.shift(origin, 0.0, 1.0))
  turn = side.reach(across).atan2(side.reach(along)) - @first_angle
  (turn * @angle.sign()).floor_mod(tau) / @angle.abs()
}

// `sin` and `cos` are those of its tilt.
pub data Ellipse { radius_x: F64, radius_y: F64, sin: F64, cos: F64 }

pub fn Ellipse.scaled(self, scale: F64) -> Ellipse {
  Ellipse { ..self, radius_x: @radius_x * scale, radius_y: @radius_y * scale }
}

// What a step on the screen becomes when the ellipse is squeezed to a unit circle.
fn Ellipse.squeeze(self, step: Spot) -> Spot {
  Spot {
    x: (step.x * @cos + step.y * @sin) / @radius_x,
    y: (step.y * @cos - step.x * @sin) / @radius_y,
  }
}

// Moves a spot on the screen by a step that's measured on the unit circle.
pub fn Ellipse.shift(self, spot: Spot, dx: F64, dy: F64) -> Spot {
  (x, y) = (dx * @radius_x, dy * @radius_y)
  Spot { x: spot.x + x * @cos - y * @sin, y: spot.y + x * @sin + y * @cos }
}
