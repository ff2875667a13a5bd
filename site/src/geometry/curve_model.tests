// A slow model of curves as polygons of many corners, made from the formulas in SVG's own text.
import math { tau }
import ./spot { Spot }

const samples = 1500

pub fn sampled(at: fn(F64) -> Spot) -> List<Spot> {
  List.filled_by(samples, i => at(F64(i + 1) / F64(samples)))
}

pub fn on_cubic(a: F64, b: F64, c: F64, d: F64, t: F64) -> F64 {
  u = 1.0 - t
  u * u * u * a + 3.0 * u * u * t * b + 3.0 * u * t * t * c + t * t * t * d
}

pub fn on_quadratic(a: F64, b: F64, c: F64, t: F64) -> F64 {
  (1.0 - t) * (1.0 - t) * a + 2.0 * (1.0 - t) * t * b + t * t * c
}

pub fn along_arc(
  p: Spot,
  q: Spot,
  radii: Spot,
  degrees: F64,
  large: Int,
  sweep: Int,
) -> List<Spot> {
  (sin, cos) = (degrees.to_radians().sin(), degrees.to_radians().cos())
  x = (cos * (p.x - q.x) + sin * (p.y - q.y)) / 2.0
  y = (cos * (p.y - q.y) - sin * (p.x - q.x)) / 2.0
  growth = max((x / radii.x).hypot(y / radii.y), 1.0)
  (rx, ry) = (radii.x * growth, radii.y * growth)
  part = rx * rx * y * y + ry * ry * x * x
  root = (if large == sweep { -1.0 } else { 1.0 }) * max(rx * rx * ry * ry / part - 1.0, 0.0).sqrt()
  (cx, cy) = (root * rx * y / ry, -root * ry * x / rx)
  first = ((y - cy) / ry).atan2((x - cx) / rx)
  clockwise = (((-y - cy) / ry).atan2((-x - cx) / rx) - first).floor_mod(tau)
  sampled(t => {
    angle = first + t * if sweep == 1 { clockwise } else { clockwise - tau }
    (u, v) = (cx + rx * angle.cos(), cy + ry * angle.sin())
    Spot { x: cos * u - sin * v + (p.x + q.x) / 2.0, y: sin * u + cos * v + (p.y + q.y) / 2.0 }
  })
}
