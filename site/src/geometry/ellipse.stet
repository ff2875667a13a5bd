// SVG's elliptical arcs, in floats.
import math { pi, tau }
import ./bounds { Side }
import ./spot { Spot }

// An arc as path data gives it.
pub data Arc { radius_x: F64, radius_y: F64, degrees: F64, is_large: Bool, is_clockwise: Bool }

// Where that arc lies. Its angles are on the unit circle that the ellipse is squeezed to.
pub data Sweep { from: Spot, to: Spot, ellipse: Ellipse, first_angle: F64, angle: F64 }

// `step` goes from one end to the other, which floats may not tell apart. Neither that nor a radius
// may be 0.
pub fn Sweep.of(arc: Arc, from: Spot, to: Spot, step: Spot) -> Sweep {
  // Radii that are too short to reach the end grow until they just do.
  var ellipse = Ellipse {
    radius_x: arc.radius_x.abs(),
    radius_y: arc.radius_y.abs(),
    tilt: arc.degrees * pi / 180.0,
  }

  chord = ellipse.squeeze(step)
  half_chord = chord.x.hypot(chord.y) / 2.0
  ellipse.radius_x *= max(half_chord, 1.0)
  ellipse.radius_y *= max(half_chord, 1.0)

  short_way = 2.0 * min(half_chord, 1.0).asin()
  turn = if arc.is_clockwise { 1.0 } else { -1.0 }
  angle = turn * if arc.is_large { tau - short_way } else { short_way }
  first_angle = chord.y.atan2(chord.x) - turn * pi / 2.0 - angle / 2.0
  Sweep { from, to, ellipse, first_angle, angle }
}

// The spot that's a fraction of the way around. It's reached along a chord from the start, since
// the center of a nearly straight arc is too far off for floats to measure from.
pub fn Sweep.at(self, t: F64) -> Spot {
  half = @angle * t / 2.0
  (length, heading) = (2.0 * half.sin(), @first_angle + half)
  @ellipse.shift(@from, -length * heading.sin(), length * heading.cos())
}

// The fraction of the way around at which the ellipse is furthest toward a side. It's over 1 if the
// arc stops short of there.
pub fn Sweep.peak(self, side: Side) -> F64 {
  origin = Spot { x: 0.0, y: 0.0 }
  (along, across) = (@ellipse.shift(origin, 1.0, 0.0), @ellipse.shift(origin, 0.0, 1.0))
  turn = side.reach(across).atan2(side.reach(along)) - @first_angle
  (turn * @angle.sign()).floor_mod(tau) / @angle.abs()
}

pub data Ellipse { radius_x: F64, radius_y: F64, tilt: F64 }

pub fn Ellipse.scaled(self, scale: F64) -> Ellipse {
  Ellipse { ..self, radius_x: @radius_x * scale, radius_y: @radius_y * scale }
}

// What a step on the screen becomes when the ellipse is squeezed to a unit circle.
fn Ellipse.squeeze(self, step: Spot) -> Spot {
  (sin, cos) = (@tilt.sin(), @tilt.cos())
  Spot {
    x: (step.x * cos + step.y * sin) / @radius_x,
    y: (step.y * cos - step.x * sin) / @radius_y,
  }
}

// Moves a spot on the screen by a step that's measured on the unit circle.
pub fn Ellipse.shift(self, spot: Spot, dx: F64, dy: F64) -> Spot {
  (sin, cos, x, y) = (@tilt.sin(), @tilt.cos(), dx * @radius_x, dy * @radius_y)
  Spot { x: spot.x + x * cos - y * sin, y: spot.y + x * sin + y * cos }
}
