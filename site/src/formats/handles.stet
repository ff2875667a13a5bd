// Rule 4 of fitting. A drawing's handles have to be on the grid. But those that stand for an arc,
// or that an S or a T mirrors, may be off it where the curve isn't. Such a curve is cut into
// shorter ones.
import ../geometry/bounds { BoxSide }
import ../geometry/cut { Cut }
import ../geometry/grid
import ../geometry/spot { Spot }
import ../geometry/true_curve { TrueCurve }
import ./pen { LooseNode }

// The same stroke, with more nodes where it needs them. It has to be in the grid's coordinates.
pub fn with_handles_on_grid(stroke: [LooseNode]) -> List<LooseNode> {
  var nodes: List<LooseNode> = [stroke[0]]
  for node in stroke[1..] { add_curve(edit nodes, node) }
  nodes
}

fn add_curve(edit nodes: List<LooseNode>, to: LooseNode) {
  edit from = nodes[nodes.size - 1]
  (a, b, c, d) = (from.at, from.after, to.before, to.at)
  side = BoxSide.all.first_where(it => sticks_out(it, a, b, c, d)) else return nodes.push(to)

  // Where a curve comes nearest to a side, its handles run along that side.
  peak = TrueCurve.cubic(a, b, c, d).peak(side) else 0.0
  cut = Cut.of(a, b, c, d, if 0.001 < peak < 0.999 { peak } else { 0.5 })
  from.after = cut.after_start
  add_curve(edit nodes, LooseNode { at: cut.at, before: cut.before, after: cut.after })
  add_curve(edit nodes, LooseNode { ..to, before: cut.before_end })
}

// Whether a handle is past the side by more than rounding takes back. It has to be that far past
// the curve's ends too, since no cut would help those, and so the cutting comes to an end.
fn sticks_out(side: BoxSide, a: Spot, b: Spot, c: Spot, d: Spot) -> Bool {
  limit = max(side.reach(Spot { x: F64(grid.width), y: F64(grid.height) }), 0.0)
  max(side.reach(b), side.reach(c)) > max(limit, max(side.reach(a), side.reach(d))) + 0.5
}
