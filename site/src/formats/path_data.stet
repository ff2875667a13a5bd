// Turns paths into the text of an SVG `d` attribute, and back.
import ../geometry/curve { Steps }
import ../geometry/grid { Edge, Point }
import ../geometry/path { Node, Path, flatten, is_loop, is_unbroken, max_nodes, node_count }
import ../geometry/spot { Spot }
import ./commands { read_strokes }
import ./pen { LooseNode }
import ./plot { Plot, edges_drawn_by, plot_of, point_in, words_of }
import ./scanner { BadPathData }

// One line for each path, with its curves.
pub fn write(paths: [Path]) -> Text { paths.map(write_path).join("\n") }

pub fn write_path(path: Path) -> Text {
  first = path.nodes.first() else return ""
  var text = "M{pair(first.at)}"
  for index, curve in path.curves() {
    // Z draws the last line. But a reader would merge two nodes in one place, unless it's written.
    is_implied = index + 1 == path.nodes.size and curve.start != curve.end
    if not curve.is_straight() {
      text.add(" C{pair(curve.first_control)} {pair(curve.second_control)} {pair(curve.end)}")
    } else if not is_implied {
      text.add(" L{pair(curve.end)}")
    }
  }

  "{text} Z"
}

// The same paths once they're flattened, with only straight lines.
pub fn write_flattened(paths: [Path], steps: Steps) -> Text {
  claim edges_drawn_by(result) == some(flatten(paths, steps))

  var text = ""
  for done, path in paths {
    invariant edges_drawn_by(text) == some(paths[..done].flat_map(it => it.edges(steps)))

    proof is_unbroken(path, steps)
    add_loop(edit text, path.edges(steps))
  }

  text
}

// A path with no nodes is left out, since a browser would stop reading at a bare "M".
fn add_loop(edit text: Text, edges: [Edge]) {
  spec drawn = edges_drawn_by(old text) else []
  proved require edges_drawn_by(text) is not none and is_loop(edges)
  claim edges_drawn_by(text) == some(drawn + edges)

  first = edges.first() else return
  add_word(edit text, "M{pair(first.from)}")
  for i in 1..edges.size {
    invariant plot_of(words_of(text))
      == some(Plot { edges: drawn + edges[..i - 1], open: (first.from, edges[i - 1].from) })

    add_word(edit text, "L{pair(edges[i].from)}")
  }

  add_word(edit text, "Z")
}

fn add_word(edit text: Text, word: Str) {
  proved require word.size > 0 and not word.bytes.has(' ')
  claim words_of(text) == words_of(old text) + [word.bytes]

  if not text.is_empty() { text.add(" ") }
  text.add(word)
}

fn pair(point: Point) -> Text {
  claim point_in(result) == point and not result.bytes.has(' ')

  "{point.x},{point.y}"
}

pub type Placement = kept | moved | scaled

// What had to be done to path data to put it on the grid.
pub data Adjustment { placement: Placement = :kept, is_rounded: Bool = false }

pub data Reading { paths: List<Path>, adjustment: Adjustment }

// A subpath that's left open is closed, as it is when it's filled.
pub fn read(text: Str) -> Reading {
  strokes = read_strokes(text)
  spots = spots_in(strokes)
  fit = fit_for(spots)
  paths = strokes.map(stroke => closed_path(stroke.map(node => fit.node(node))))
  if node_count(paths) > max_nodes {
    fail BadPathData {
      message: "That has {node_count(paths)} points, and the most is {max_nodes}.",
    }
  }

  is_rounded = spots.any(spot => fit.rounds(spot))
  Reading { paths, adjustment: Adjustment { placement: fit.placement(), is_rounded } }
}

// How `read` moves and scales this data.
pub fn fit_of(text: Str) -> Fit { fit_for(spots_in(read_strokes(text))) }

fn spots_in(strokes: [List<LooseNode>]) -> List<Spot> {
  strokes.flat_map(stroke => stroke.flat_map(node => [node.at, node.before, node.after]))
}

fn closed_path(take nodes: List<Node>) -> Path {
  last = nodes[nodes.size - 1]
  if last.at == nodes[0].at {
    nodes[0].before = last.before
    nodes.truncate(nodes.size - 1)
  }

  Path { nodes }
}

pub data Fit { scale: F64 = 1.0, dx: F64 = 0.0, dy: F64 = 0.0 }

fn Fit.node(self, node: LooseNode) -> Node {
  Node { at: @point(node.at), before: @point(node.before), after: @point(node.after) }
}

pub fn Fit.place(self, spot: Spot) -> Spot {
  Spot { x: spot.x * @scale + @dx, y: spot.y * @scale + @dy }
}

fn Fit.point(self, spot: Spot) -> Point {
  placed = @place(spot)
  Point.nearest(settled(placed.x), settled(placed.y))
}

fn Fit.placement(self) -> Placement {
  if @scale != 1.0 { :scaled } else if @dx != 0.0 or @dy != 0.0 { :moved } else { :kept }
}

// Whether rounding shifts the spot by more than a float's last digits, which are worth more the
// further off the data lies. `settled` drops too much: 300.00001 may be a sliver's far side.
fn Fit.rounds(self, spot: Spot) -> Bool {
  last_digits = min(1.0e-12 * (F64(grid.width) + @dx.abs() + @dy.abs()), 1.0e-4)
  @place(spot).distance_to(Spot.of(@point(spot))) > last_digits
}

// Relative commands and arcs leave errors in a number's last digits. This drops them, so that they
// can't decide which way a half is rounded, or which side of a limit a number is on.
fn settled(number: F64) -> F64 { (number * 16384.0).round() / 16384.0 }

// Rounding would wreck a drawing that's smaller than this, such as an icon, so that's enlarged.
const smallest_to_round = 100.0
const fit_margin = 20.0

fn fit_for(spots: [Spot]) -> Fit {
  if spots.all(spot => Spot.of(Point.nearest(spot.x, spot.y)) == spot) { return Fit {} }

  var low = spots[0], high = spots[0]
  for spot in spots {
    low = Spot { x: min(low.x, spot.x), y: min(low.y, spot.y) }
    high = Spot { x: max(high.x, spot.x), y: max(high.y, spot.y) }
  }

  (across, down) = (high.x - low.x, high.y - low.y)
  is_on_grid = settled(min(low.x, low.y)) >= 0.0 and fits(high.x, high.y)
  if is_on_grid and settled(max(across, down)) >= smallest_to_round { return Fit {} }

  // It's moved by whole units, for the same reason that it's enlarged by a whole number.
  scale = scale_for(across, down)
  middle = low.toward(high, 0.5)
  dx = settled(F64(grid.width) / 2.0 - middle.x * scale).round()
  dy = settled(F64(grid.height) / 2.0 - middle.y * scale).round()
  Fit { scale, dx, dy }
}

fn fits(across: F64, down: F64) -> Bool {
  settled(across) <= F64(grid.width) and settled(down) <= F64(grid.height)
}

// This is a whole number unless the drawing has to shrink. Then whole coordinates need no rounding,
// which could open a sliver between edges that overlap.
fn scale_for(across: F64, down: F64) -> F64 {
  (width, height) = (F64(grid.width), F64(grid.height))
  shrink = max(across / (width - 2.0 * fit_margin), down / (height - 2.0 * fit_margin))
  if not fits(across, down) { return 1.0 / shrink }
  if shrink > 1.0e-12 { max((1.0 / shrink).floor(), 1.0) } else { 1.0 }
}
