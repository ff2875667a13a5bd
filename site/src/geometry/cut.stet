// Cuts a cubic curve in two without changing its shape, in floats.
import ./spot { Spot }

// The new point with its two handles, and the shorter handles that the curve's ends get.
pub data Cut { after_start: Spot, before: Spot, at: Spot, after: Spot, before_end: Spot }

// The curve runs from `a` to `d`, with the handles `b` and `c`. It's cut at `t`, from 0 to 1.
pub fn Cut.of(a: Spot, b: Spot, c: Spot, d: Spot, t: F64) -> Cut {
  (after_start, middle, before_end) = (a.toward(b, t), b.toward(c, t), c.toward(d, t))
  (before, after) = (after_start.toward(middle, t), middle.toward(before_end, t))
  Cut { after_start, before, at: before.toward(after, t), after, before_end }
}
