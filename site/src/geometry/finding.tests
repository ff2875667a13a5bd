import math { pi, tau }
import random
import ../formats/helpers { parted_arc, read_curves }
import ./curve_model { along_arc, on_cubic, on_quadratic, sampled }

fn found(text: Str, x: F64, y: F64) -> Finding { Finding.at(Spot { x, y }, read_curves(text)) }

test "a finding goes by the distance to a true circle, on either side of it" {
  (gap, outside, inside) = each(
    (0.045, Finding.too_close, Finding.too_close),
    (0.055, Finding.near(0), Finding.near(1)),
    (1.249, Finding.near(0), Finding.near(1)),
    (1.255, Finding.clear(0), Finding.clear(1)),
  )

  circle = "M0 -240 A240 240 0 0 1 0 240 A240 240 0 0 1 0 -240"
  angle = F64(each(0..20)) * tau / 20.0
  expect found(circle, (240.0 + gap) * angle.cos(), (240.0 + gap) * angle.sin()) == outside
  expect found(circle, (240.0 - gap) * angle.cos(), (240.0 - gap) * angle.sin()) == inside
}

test "a ray through a corner, along an edge or past the top of a curve is counted rightly" {
  expect found("M10 0 L20 10 L10 20 L0 10", each(-5.0, 25.0), each(0.0, 10.0, 20.0)) == :clear(0)
  expect found("M10 0 L20 10 L10 20 L0 10", 10.0, 10.0) == :clear(1)
  expect found("M0 0 H20 V10 H40 V20 H0", 10.0, 10.0) == :clear(1)
  expect found("M0 20 Q20 -20 40 20", 0.0, 0.0) == :clear(0)
}

test "a spot that's exactly 1.25 from a line isn't clear, and a lone point counts" {
  expect found("M0 0.25 H9 V9 H0", 4.5, 1.5) == :near(1)
  expect found("M0 0 H9 V9 H0 M4 4 Z", 4.5, 4.5) == :near(1)
  expect found("", 0.0, 0.0) == :clear(0)
}

// The winding number as a sum of angles, with no ray, and the distance to the polygon.
fn modeled(corners: [Spot], spot: Spot) -> (Int, F64) {
  var turned = 0.0, distance = F64.infinity()
  for i, from in corners {
    to = corners[(i + 1) % corners.size]
    turn = (to.y - spot.y).atan2(to.x - spot.x) - (from.y - spot.y).atan2(from.x - spot.x)
    turned += (turn + pi).floor_mod(tau) - pi
    distance = min(distance, Segment { from, to }.squared_distance(spot).sqrt())
  }

  ((turned / tau).round().to_int() else panic("no winding number"), distance)
}

test "findings match a slow model, far from the curves and right beside them" (seed: u32) {
  var rng = random.new(seed)
  var text = "M300.5 200.5", corners: List<Spot> = [Spot { x: 300.5, y: 200.5 }]
  for _ in 0..3 {
    p = copy corners[corners.size - 1]
    [a, b, q] = List.filled_by(3, _ => Spot { x: 640.0 * rng.float(), y: 480.0 * rng.float() })
      else panic("three spots")
    match rng.below(4) {
      0 => text.add(" L")
      1 => {
        text.add(" Q{a.x} {a.y}")
        corners.append(sampled(t => Spot {
          x: on_quadratic(p.x, a.x, q.x, t),
          y: on_quadratic(p.y, a.y, q.y, t),
        }))
      }
      2 => {
        text.add(" C{a.x} {a.y} {b.x} {b.y}")
        corners.append(sampled(t => Spot {
          x: on_cubic(p.x, a.x, b.x, q.x, t),
          y: on_cubic(p.y, a.y, b.y, q.y, t),
        }))
      }
      else => {
        radii = Spot { x: 100.0 + a.x / 2.0, y: 100.0 + a.y / 2.0 }
        (large, sweep) = (Int(rng.below(2)), Int(rng.below(2)))
        text.add(" A{radii.x} {radii.y} {b.x} {large} {sweep}")
        corners.append(along_arc(p, q, radii, b.x, large, sweep))
      }
    }

    text.add(" {q.x} {q.y}")
    corners.push(q)
  }

  for reach in [0.2, 0.2, 3.0, 3.0, 300.0] {
    corner = corners[rng.below(corners.size)]
    spot = Spot {
      x: corner.x + reach * (rng.float() - 0.5),
      y: corner.y + reach * (rng.float() - 0.5),
    }

    (winding, distance) = modeled(corners, spot)
    match Finding.at(spot, read_curves(text)) {
      :too_close => expect distance <= 0.06
      :near(number) => expect number == winding and 0.04 < distance <= 1.26
      :clear(number) => expect number == winding and distance > 1.24
    }
  }
}

test "an original has no circle where an arc ends as it starts" {
  expect found(parted_arc, 17.05, -4994.32) == :clear(0)
}
