// Reads the text of an SVG `d` attribute as paths on the grid. The pen draws it, fitting.stet says
// where it goes, and it's rounded here.
import ../geometry/grid { Point }
import ../geometry/path { Node, Path, max_nodes, node_count }
import ../geometry/spot { Spot }
import ./fitting { Fit, Footprint, Placement, settled }
import ./handles { with_handles_on_grid }
import ./pen { Figure, LooseNode, follow, spots_in }
import ./scanner { BadPathData }

// What had to be done to path data to put it on the grid.
pub data Adjustment { placement: Placement = :kept, is_rounded: Bool = false }

pub data Reading { paths: List<Path>, adjustment: Adjustment, fit: Fit = Fit {} }

// A subpath that's left open is closed, as it is when it's filled.
pub fn read(text: Str) -> Reading {
  figure = follow(text)
  footprint = Footprint.of(figure) else return Reading { paths: [], adjustment: Adjustment {} }
  var reading = on_grid(figure, footprint.fit_by_outline())

  // There may be no room for the nodes that were added to keep its handles on the grid.
  if node_count(reading.paths) > max_nodes { reading = on_grid(figure, footprint.fit_by_handles()) }

  if node_count(reading.paths) > max_nodes {
    fail BadPathData {
      message: "That has {node_count(reading.paths)} points, and the most is {max_nodes}.",
    }
  }

  reading
}

fn on_grid(figure: Figure, fit: Fit) -> Reading {
  strokes =
    figure.strokes.map(stroke => with_handles_on_grid(stroke.map(node => fitted_node(node, fit))))
  is_rounded = spots_in(strokes).any(spot => is_shifted_by_rounding(spot, fit))
    or is_lost(spots_in(figure.strokes), fit)
  Reading {
    paths: strokes.map(stroke => closed_path(stroke.map(rounded_node))),
    adjustment: Adjustment { placement: fit.placement(), is_rounded },
    fit,
  }
}

fn fitted_node(node: LooseNode, fit: Fit) -> LooseNode {
  LooseNode { at: fit.place(node.at), before: fit.place(node.before), after: fit.place(node.after) }
}

// It has to be by more than a float's last digits, which are worth more the further off the data
// lay. `settled` drops too much: 300.00001 may be a sliver's far side.
fn is_shifted_by_rounding(spot: Spot, fit: Fit) -> Bool {
  last_digits = min(1.0e-12 * (F64(grid.width) + fit.dx.abs() + fit.dy.abs()), 1.0e-4)
  spot.distance_to(Spot.of(point_for(spot))) > last_digits
}

// Whether it's a shape that was too small to enlarge, and so becomes one point.
fn is_lost(spots: [Spot], fit: Fit) -> Bool {
  spots.any(spot => spot != spots[0])
    and spots.all(spot => point_for(fit.place(spot)) == point_for(fit.place(spots[0])))
}

fn closed_path(take nodes: List<Node>) -> Path {
  last = nodes[nodes.size - 1]
  if last.at == nodes[0].at {
    nodes[0].before = last.before
    nodes.truncate(nodes.size - 1)
  }

  Path { nodes }
}

fn rounded_node(node: LooseNode) -> Node {
  Node { at: point_for(node.at), before: point_for(node.before), after: point_for(node.after) }
}

fn point_for(spot: Spot) -> Point { Point.nearest(settled(spot.x), settled(spot.y)) }
