// The curves of path data as SVG defines them, with nothing rounded or flattened.
import ./bounds { BoxSide }
import ./ellipse { Sweep }
import ./spot { Segment, Spot }

pub type TrueCurve = line(Segment) | cubic(Spot, Spot, Spot, Spot) | arc(Sweep)

pub fn TrueCurve.chord(self) -> Segment {
  match self {
    :line(segment) => segment
    :cubic(from, _, _, to) => Segment { from, to }
    :arc(sweep) => Segment { from: sweep.from, to: sweep.to }
  }
}

// The spot at `t`, which runs from 0 to 1.
pub fn TrueCurve.at(self, t: F64) -> Spot {
  match self {
    :line(segment) => segment.from.toward(segment.to, t)
    :cubic(a, b, c, d) => {
      middle = b.toward(c, t)
      a.toward(b, t).toward(middle, t).toward(middle.toward(c.toward(d, t), t), t)
    }
    :arc(sweep) => sweep.at(t)
  }
}

// The `t` at which it turns back from a side, if it does so between its ends.
pub fn TrueCurve.peak(self, side: BoxSide) -> F64? {
  t = match self {
    :line(_) => return none
    :cubic(a, b, c, d) => try peak_of(side.reach(a), side.reach(b), side.reach(c), side.reach(d))
    :arc(sweep) => sweep.peak(side)
  }

  if 0.0 < t < 1.0 { t } else { none }
}

// A cubic's slope is 3(pt² + 2qt + r), and this is the root where that falls. Each of its two forms
// loses its digits where the other doesn't.
fn peak_of(a: F64, b: F64, c: F64, d: F64) -> F64? {
  (p, q, r) = ((d - a) - 3.0 * (c - b), (c - b) - (b - a), b - a)
  if q * q <= p * r { return none }
  root = (q * q - p * r).sqrt()
  if q < 0.0 { r / (root - q) } else { -(q + root) / p }
}

// The most that it can stray from its chord, which is an eighth of its largest second derivative.
// So a part that takes 1/n of `t` strays from its own chord by at most 1/n² of this.
pub fn TrueCurve.slack(self) -> F64 {
  match self {
    :line(_) => 0.0
    :cubic(a, b, c, d) =>
      1.5 * max(b.distance_to(a.toward(c, 0.5)), c.distance_to(b.toward(d, 0.5)))
    :arc(sweep) =>
      max(sweep.ellipse.radius_x, sweep.ellipse.radius_y) * sweep.angle * sweep.angle / 8.0
  }
}
