// Turns paths into the text of an SVG `d` attribute, and back.
import ../geometry/bounds { Bounds, BoxSide }
import ../geometry/curve { Steps }
import ../geometry/grid { Edge, Point }
import ../geometry/path { Node, Path, flatten, is_loop, is_unbroken, max_nodes, node_count }
import ../geometry/spot { Spot }
import ./handles { with_handles_on_grid }
import ./pen { Figure, LooseNode, follow }
import ./plot { Plot, edges_drawn_by, plot_of, point_in, words_of }
import ./scanner { BadPathData }

// One line for each path, with its curves.
pub fn write(paths: [Path]) -> Text { paths.map(write_path).join("\n") }

pub fn write_path(path: Path) -> Text {
  first = path.nodes.first() else return ""
  var text = "M{pair(first.at)}"
  for index, curve in path.curves() {
    // Z draws the last line. But a reader would merge two nodes in one place, unless it's written.
    is_implied = index + 1 == path.nodes.size and curve.start != curve.end
    if not curve.is_straight() {
      text.add(" C{pair(curve.first_control)} {pair(curve.second_control)} {pair(curve.end)}")
    } else if not is_implied {
      text.add(" L{pair(curve.end)}")
    }
  }

  "{text} Z"
}

// The same paths once they're flattened, with only straight lines.
pub fn write_flattened(paths: [Path], steps: Steps) -> Text {
  claim edges_drawn_by(result) == some(flatten(paths, steps))

  var text = ""
  for done, path in paths {
    invariant edges_drawn_by(text) == some(paths[..done].flat_map(it => it.edges(steps)))

    proof is_unbroken(path, steps)
    add_loop(edit text, path.edges(steps))
  }

  text
}

// A path with no nodes is left out, since a browser would stop reading at a bare "M".
fn add_loop(edit text: Text, edges: [Edge]) {
  spec drawn = edges_drawn_by(old text) else []
  proved require edges_drawn_by(text) is not none and is_loop(edges)
  claim edges_drawn_by(text) == some(drawn + edges)

  first = edges.first() else return
  add_word(edit text, "M{pair(first.from)}")
  for i in 1..edges.size {
    invariant plot_of(words_of(text))
      == some(Plot { edges: drawn + edges[..i - 1], open: (first.from, edges[i - 1].from) })

    add_word(edit text, "L{pair(edges[i].from)}")
  }

  add_word(edit text, "Z")
}

fn add_word(edit text: Text, word: Str) {
  proved require word.size > 0 and not word.bytes.has(' ')
  claim words_of(text) == words_of(old text) + [word.bytes]

  if not text.is_empty() { text.add(" ") }
  text.add(word)
}

fn pair(point: Point) -> Text {
  claim point_in(result) == point and not result.bytes.has(' ')

  "{point.x},{point.y}"
}

pub type Placement = kept | moved | scaled

// What had to be done to path data to put it on the grid.
pub data Adjustment { placement: Placement = :kept, is_rounded: Bool = false }

pub data Reading { paths: List<Path>, adjustment: Adjustment, fit: Fit = Fit {} }

// A subpath that's left open is closed, as it is when it's filled.
pub fn read(text: Str) -> Reading {
  figure = follow(text)
  var reading = placed(figure, fit_for(figure, extent_of(figure)))

  // If there's no room for the nodes that keep its handles on the grid, those are fitted too.
  if node_count(reading.paths) > max_nodes {
    reading = placed(figure, fit_for(figure, spots_in(figure.strokes)))
  }

  if node_count(reading.paths) > max_nodes {
    fail BadPathData {
      message: "That has {node_count(reading.paths)} points, and the most is {max_nodes}.",
    }
  }

  reading
}

// How `read` moves and scales this data.
pub fn fit_of(text: Str) -> Fit { read(text).fit }

fn placed(figure: Figure, fit: Fit) -> Reading {
  strokes = figure.strokes.map(stroke => with_handles_on_grid(stroke.map(node => fit.node(node))))
  is_rounded =
    spots_in(strokes).any(spot => fit.rounds(spot)) or is_lost(spots_in(figure.strokes), fit)
  Reading {
    paths: strokes.map(stroke => closed_path(stroke.map(rounded_node))),
    adjustment: Adjustment { placement: fit.placement(), is_rounded },
    fit,
  }
}

// Whether it's a shape that was too small to enlarge, and so becomes one point.
fn is_lost(spots: [Spot], fit: Fit) -> Bool {
  spots.any(spot => spot != spots[0])
    and spots.all(spot => point_for(fit.place(spot)) == point_for(fit.place(spots[0])))
}

fn spots_in(strokes: [List<LooseNode>]) -> List<Spot> {
  strokes.flat_map(stroke => stroke.flat_map(node => [node.at, node.before, node.after]))
}

fn closed_path(take nodes: List<Node>) -> Path {
  last = nodes[nodes.size - 1]
  if last.at == nodes[0].at {
    nodes[0].before = last.before
    nodes.truncate(nodes.size - 1)
  }

  Path { nodes }
}

fn rounded_node(node: LooseNode) -> Node {
  Node { at: point_for(node.at), before: point_for(node.before), after: point_for(node.after) }
}

fn point_for(spot: Spot) -> Point { Point.nearest(settled(spot.x), settled(spot.y)) }

pub data Fit { scale: F64 = 1.0, dx: F64 = 0.0, dy: F64 = 0.0 }

fn Fit.node(self, node: LooseNode) -> LooseNode {
  LooseNode { at: @place(node.at), before: @place(node.before), after: @place(node.after) }
}

pub fn Fit.place(self, spot: Spot) -> Spot {
  Spot { x: spot.x * @scale + @dx, y: spot.y * @scale + @dy }
}

pub fn Fit.unplace(self, on_grid: Spot) -> Spot {
  Spot { x: (on_grid.x - @dx) / @scale, y: (on_grid.y - @dy) / @scale }
}

fn Fit.placement(self) -> Placement {
  if @scale != 1.0 { :scaled } else if @dx != 0.0 or @dy != 0.0 { :moved } else { :kept }
}

// Whether rounding shifts a placed spot by more than a float's last digits, which are worth more
// the further off the data lies. `settled` drops too much: 300.00001 may be a sliver's far side.
fn Fit.rounds(self, spot: Spot) -> Bool {
  last_digits = min(1.0e-12 * (F64(grid.width) + @dx.abs() + @dy.abs()), 1.0e-4)
  spot.distance_to(Spot.of(point_for(spot))) > last_digits
}

// Scaling and arcs leave errors in a number's last digits. This drops them, so that they can't
// decide which way a half is rounded, or which side of a limit a number is on.
fn settled(number: F64) -> F64 { (number * 16384.0).round() / 16384.0 }

// Rounding would wreck a drawing that's smaller than this, such as an icon, so that's enlarged.
const smallest_to_round = 100.0
const fit_margin = 20.0

// `extent` is what has to be on the grid.
fn fit_for(figure: Figure, extent: [Spot]) -> Fit {
  if extent.is_empty() { return Fit {} }

  spots = spots_in(figure.strokes)
  (needed, with_handles) = (Bounds.of(extent), Bounds.of(spots))
  is_whole = spots.all(spot => Spot.of(spot.nearest_point()) == spot)
  must_grow = has_arc_or_quadratic(figure) and is_small(needed)
  if not must_grow and (is_whole or can_stay(needed) or can_stay(with_handles)) { return Fit {} }

  // The handles get room too, so that no curve has to be cut, unless that would shrink the data.
  bounds = if fits(needed) and not fits(with_handles) { needed } else { with_handles }

  // It's moved by whole units, for the same reason that it's enlarged by a whole number.
  (scale, middle) = (scale_for(bounds), bounds.middle())
  dx = settled(F64(grid.width) / 2.0 - middle.x * scale).round()
  dy = settled(F64(grid.height) / 2.0 - middle.y * scale).round()
  Fit { scale, dx, dy }
}

fn is_small(bounds: Bounds) -> Bool {
  settled(max(bounds.across(), bounds.down())) < smallest_to_round
}

fn can_stay(bounds: Bounds) -> Bool {
  settled(min(bounds.low.x, bounds.low.y)) >= 0.0
    and fits(Bounds { ..bounds, low: Spot { x: 0.0, y: 0.0 } })
    and not is_small(bounds)
}

fn fits(bounds: Bounds) -> Bool {
  settled(bounds.across()) <= F64(grid.width) and settled(bounds.down()) <= F64(grid.height)
}

// This is a whole number unless the drawing has to shrink. Then whole coordinates need no rounding,
// which could open a sliver between edges that overlap.
fn scale_for(bounds: Bounds) -> F64 {
  (width, height) = (F64(grid.width) - 2.0 * fit_margin, F64(grid.height) - 2.0 * fit_margin)
  shrink = max(bounds.across() / width, bounds.down() / height)
  if not fits(bounds) { return 1.0 / shrink }
  if shrink > 1.0e-12 { max((1.0 / shrink).floor(), 1.0) } else { 1.0 }
}

// Spots that reach just as far as the outline and the written points do, toward every side.
fn extent_of(figure: Figure) -> List<Spot> {
  var spots = figure.strokes.flat_map(stroke => stroke.map(node => node.at))
  for command in figure.commands {
    if command is :cubic(first, _, _) | :quadratic(first, _) and first.is_written {
      spots.push(first.spot)
    }

    if command is :cubic(_, second, _) { spots.push(second) }
  }

  for curve in figure.curves {
    spots.append(BoxSide.all.filter_map(side => curve.at(try curve.peak(side))))
  }

  spots
}

// An arc that's left out or straight doesn't count.
fn has_arc_or_quadratic(figure: Figure) -> Bool {
  figure.curves.any(curve => curve is :arc(_))
    or figure.commands.any(command => command is :quadratic(_, _))
}
