// The original as a line over the board. It's written from the true curves and in grid units, so
// that open subpaths are closed, and no browser's reading of the data comes into it.
import ../geometry/spot { Spot }
import ../geometry/true_curve { TrueCurve }

// An arc is drawn as edges that stray from it by half a pixel at the closest zoom.
const arc_slack = 0.002
const most_arc_edges = 2000

pub fn trace_curves(curves: [TrueCurve]) -> Text { curves.map(trace).join("") }

fn trace(curve: TrueCurve) -> Text {
  rest = match curve {
    :line(line) => "L{pair(line.to)}"
    :cubic(_, b, c, d) => "C{pair(b)} {pair(c)} {pair(d)}"
    :arc(sweep) => {
      count = (curve.slack() / arc_slack).sqrt().ceil().to_int_clamped(1, most_arc_edges)
      List.filled_by(count, i => "L{pair(sweep.at(F64(i + 1) / F64(count)))}").join("")
    }
  }

  "M{pair(curve.chord().from)}{rest}"
}

fn pair(spot: Spot) -> Text { "{spot.x.round_to(4)},{spot.y.round_to(4)}" }
