// Turns paths into the text of an SVG `d` attribute, and back.
import ../geometry/curve { Steps }
import ../geometry/grid { Edge, Point }
import ../geometry/path { Node, Path, flatten, is_loop, is_unbroken, max_nodes, node_count }
import ../geometry/spot { Spot }
import ./fitting { Fit, Footprint, Placement, settled }
import ./handles { with_handles_on_grid }
import ./pen { Figure, LooseNode, follow, spots_in }
import ./plot { Plot, edges_drawn_by, plot_of, point_in, words_of }
import ./scanner { BadPathData }

// One line for each path, with its curves.
pub fn write(paths: [Path]) -> Text { paths.map(write_path).join("\n") }

pub fn write_path(path: Path) -> Text {
  first = path.nodes.first() else return ""
  var text = "M{pair(first.at)}"
  for index, curve in path.curves() {
    // Z draws the last line. But a reader would merge two nodes in one place, unless it's written.
    is_implied = index + 1 == path.nodes.size and curve.start != curve.end
    if not curve.is_straight() {
      text.add(" C{pair(curve.first_control)} {pair(curve.second_control)} {pair(curve.end)}")
    } else if not is_implied {
      text.add(" L{pair(curve.end)}")
    }
  }

  "{text} Z"
}

// The same paths once they're flattened, with only straight lines.
pub fn write_flattened(paths: [Path], steps: Steps) -> Text {
  claim edges_drawn_by(result) == some(flatten(paths, steps))

  var text = ""
  for done, path in paths {
    invariant edges_drawn_by(text) == some(paths[..done].flat_map(it => it.edges(steps)))

    proof is_unbroken(path, steps)
    add_loop(edit text, path.edges(steps))
  }

  text
}

// A path with no nodes is left out, since a browser would stop reading at a bare "M".
fn add_loop(edit text: Text, edges: [Edge]) {
  spec drawn = edges_drawn_by(old text) else []
  proved require edges_drawn_by(text) is not none and is_loop(edges)
  claim edges_drawn_by(text) == some(drawn + edges)

  first = edges.first() else return
  add_word(edit text, "M{pair(first.from)}")
  for i in 1..edges.size {
    invariant plot_of(words_of(text))
      == some(Plot { edges: drawn + edges[..i - 1], open: (first.from, edges[i - 1].from) })

    add_word(edit text, "L{pair(edges[i].from)}")
  }

  add_word(edit text, "Z")
}

fn add_word(edit text: Text, word: Str) {
  proved require word.size > 0 and not word.bytes.has(' ')
  claim words_of(text) == words_of(old text) + [word.bytes]

  if not text.is_empty() { text.add(" ") }
  text.add(word)
}

fn pair(point: Point) -> Text {
  claim point_in(result) == point and not result.bytes.has(' ')

  "{point.x},{point.y}"
}

// What had to be done to path data to put it on the grid.
pub data Adjustment { placement: Placement = :kept, is_rounded: Bool = false }

pub data Reading { paths: List<Path>, adjustment: Adjustment, fit: Fit = Fit {} }

// A subpath that's left open is closed, as it is when it's filled.
pub fn read(text: Str) -> Reading {
  figure = follow(text)
  footprint = Footprint.of(figure) else return Reading { paths: [], adjustment: Adjustment {} }
  var reading = on_grid(figure, footprint.fit_by_outline())

  // There may be no room for the nodes that were added to keep its handles on the grid.
  if node_count(reading.paths) > max_nodes { reading = on_grid(figure, footprint.fit_by_handles()) }

  if node_count(reading.paths) > max_nodes {
    fail BadPathData {
      message: "That has {node_count(reading.paths)} points, and the most is {max_nodes}.",
    }
  }

  reading
}

fn on_grid(figure: Figure, fit: Fit) -> Reading {
  strokes =
    figure.strokes.map(stroke => with_handles_on_grid(stroke.map(node => fitted_node(node, fit))))
  is_rounded = spots_in(strokes).any(spot => is_shifted_by_rounding(spot, fit))
    or is_lost(spots_in(figure.strokes), fit)
  Reading {
    paths: strokes.map(stroke => closed_path(stroke.map(rounded_node))),
    adjustment: Adjustment { placement: fit.placement(), is_rounded },
    fit,
  }
}

fn fitted_node(node: LooseNode, fit: Fit) -> LooseNode {
  LooseNode { at: fit.place(node.at), before: fit.place(node.before), after: fit.place(node.after) }
}

// It has to be by more than a float's last digits, which are worth more the further off the data
// lay. `settled` drops too much: 300.00001 may be a sliver's far side.
fn is_shifted_by_rounding(spot: Spot, fit: Fit) -> Bool {
  last_digits = min(1.0e-12 * (F64(grid.width) + fit.dx.abs() + fit.dy.abs()), 1.0e-4)
  spot.distance_to(Spot.of(point_for(spot))) > last_digits
}

// Whether it's a shape that was too small to enlarge, and so becomes one point.
fn is_lost(spots: [Spot], fit: Fit) -> Bool {
  spots.any(spot => spot != spots[0])
    and spots.all(spot => point_for(fit.place(spot)) == point_for(fit.place(spots[0])))
}

fn closed_path(take nodes: List<Node>) -> Path {
  last = nodes[nodes.size - 1]
  if last.at == nodes[0].at {
    nodes[0].before = last.before
    nodes.truncate(nodes.size - 1)
  }

  Path { nodes }
}

fn rounded_node(node: LooseNode) -> Node {
  Node { at: point_for(node.at), before: point_for(node.before), after: point_for(node.after) }
}

fn point_for(spot: Spot) -> Point { Point.nearest(settled(spot.x), settled(spot.y)) }
