// The winding number of true curves at a spot, and whether they come too near it to rely on that.
import ./spot { Segment, Spot }
import ./true_curve { TrueCurve }

// A number that's `near` is right, but only one that's `clear` is fair to ask of a browser.
pub type Finding = too_close | near(Int) | clear(Int)

const too_close_distance = 0.05
pub const clear_distance = 1.25

// A part of a curve that's this near its chord isn't halved again.
const least_slack = 0.002

// The curves have to make closed loops, and each one's slack has to be finite.
pub fn Finding.at(spot: Spot, curves: [TrueCurve]) -> Finding {
  var tally = Tally { spot }
  for curve in curves { tally.add(curve, curve.chord(), 0.0, 1.0, curve.slack()) }
  if tally.distance <= too_close_distance { return :too_close }
  if tally.distance <= clear_distance { :near(tally.winding) } else { :clear(tally.winding) }
}

pub fn Finding.winding(self) -> Int? {
  match self {
    :too_close => none
    :near(winding) | :clear(winding) => winding
  }
}

// The curves come no nearer to the spot than `distance`.
data Tally { spot: Spot, winding: Int = 0, distance: F64 = F64.infinity() }

// Adds the part of a curve from `start` to `end`. If the spot is further from the part's chord than
// its slack, it can be pulled straight without passing over the spot, so the chord counts the same.
fn Tally.add(edit self, curve: TrueCurve, chord: Segment, start: F64, end: F64, slack: F64) {
  distance = chord.squared_distance(@spot).sqrt() - slack
  if distance > clear_distance or slack <= least_slack {
    @winding += crossing(chord, @spot)
    @distance = min(@distance, distance)
    return
  }

  halfway = (start + end) / 2.0
  middle = curve.at(halfway)
  @add(curve, Segment { from: chord.from, to: middle }, start, halfway, slack / 4.0)
  @add(curve, Segment { from: middle, to: chord.to }, halfway, end, slack / 4.0)
}

// This follows the rule of `winding.crossing`, for ends that aren't on the grid.
fn crossing(chord: Segment, spot: Spot) -> Int {
  (from, to) = (chord.from, chord.to)
  (starts_above, ends_above) = (from.y <= spot.y, to.y <= spot.y)
  if starts_above == ends_above { return 0 }
  side = (to.x - from.x) * (spot.y - from.y) - (to.y - from.y) * (spot.x - from.x)
  if starts_above and side > 0.0 { 1 } else if ends_above and side < 0.0 { -1 } else { 0 }
}
