// The ways that a node or a path can be changed. Whatever is asked, they stay on the grid.
import ../geometry/cut { Cut }
import ../geometry/grid { Edge, Point }
import ../geometry/path { Node, Path }
import ../geometry/spot { Spot }

pub type Hand = before | after

pub fn handle_of(node: Node, hand: Hand) -> Point {
  if hand == :before { node.before } else { node.after }
}

fn shifted(point: Point, dx: Int, dy: Int) -> Point {
  Point { x: (point.x + dx).clamp(0, grid.width), y: (point.y + dy).clamp(0, grid.height) }
}

// Moves a node, and its handles with it.
pub fn move_node(edit node: Node, to: Point) {
  (dx, dy) = (to.x - node.at.x, to.y - node.at.y)
  node = Node { at: to, before: shifted(node.before, dx, dy), after: shifted(node.after, dx, dy) }
}

pub fn nudge(edit node: Node, dx: Int, dy: Int) { move_node(edit node, shifted(node.at, dx, dy)) }

// If the path runs smoothly through the node, the other handle turns too, unless `is_alone`.
pub fn move_handle(edit node: Node, hand: Hand, to: Point, is_alone: Bool = false) {
  if hand == :before {
    node = node.reversed()
    move_handle(edit node, :after, to, is_alone: is_alone)
    node = node.reversed()
    return
  }

  at = Spot.of(node.at)
  if is_smooth(node) and not is_alone and to != node.at {
    ratio = at.distance_to(Spot.of(node.before)) / at.distance_to(Spot.of(to))
    node.before = at.toward(Spot.of(to), -ratio).nearest_point()
  }

  node.after = to
}

// Handles are on the grid, so they're seldom exactly in line. This allows for that rounding.
fn is_smooth(node: Node) -> Bool {
  (into, out) = (Edge { from: node.before, to: node.at }, Edge { from: node.at, to: node.after })
  lengths = Spot.of(node.before).distance_to(Spot.of(node.after))
  into.dx() * out.dx() + into.dy() * out.dy() > 0 and F64(into.turn_to(out).abs()) <= 1.5 * lengths
}

// Slides a path as far as it can go toward that offset without any of it leaving the grid.
pub fn move_path(edit path: Path, dx: Int, dy: Int) {
  var across = dx, down = dy
  for node in path.nodes {
    for point in [node.at, node.before, node.after] {
      across = across.clamp(-point.x, grid.width - point.x)
      down = down.clamp(-point.y, grid.height - point.y)
    }
  }

  for edit node in path.nodes { nudge(edit node, across, down) }
}

// Pulls the curve that leaves a node, so that its point at `t` moves by (dx, dy).
pub fn bend(edit path: Path, index: Int, t: F64, dx: F64, dy: F64) {
  curve = path.curve(index)
  (start, end) = (Spot.of(curve.start), Spot.of(curve.end))
  (first, second) = if curve.is_straight() {
    (start.toward(end, 1.0 / 3.0), start.toward(end, 2.0 / 3.0))
  } else {
    (Spot.of(curve.first_control), Spot.of(curve.second_control))
  }

  // The handles have little pull near a curve's ends, and would have to fly off to follow there.
  along = t.clamp(0.15, 0.85)
  gain = 1.0 / (3.0 * along * (1.0 - along))
  next = path.index_after(index)
  move_handle(
    edit path.nodes[index],
    :after,
    Point.nearest(first.x + dx * gain, first.y + dy * gain),
    is_alone: next == index,
  )
  move_handle(
    edit path.nodes[next],
    :before,
    Point.nearest(second.x + dx * gain, second.y + dy * gain),
    is_alone: next == index,
  )
}

// Adds a node at `t` on the curve that leaves a node. Apart from rounding, the shape stays the
// same.
pub fn divide(edit path: Path, index: Int, t: F64) {
  curve = path.curve(index)
  (a, d) = (Spot.of(curve.start), Spot.of(curve.end))
  if curve.is_straight() {
    return path.nodes.insert(index + 1, Node.corner(a.toward(d, t).nearest_point()))
  }

  cut = Cut.of(a, Spot.of(curve.first_control), Spot.of(curve.second_control), d, t)
  next = path.index_after(index)
  path.nodes[index].after = cut.after_start.nearest_point()
  path.nodes[next].before = cut.before_end.nearest_point()
  path.nodes.insert(index + 1, Node {
    at: cut.at.nearest_point(),
    before: cut.before.nearest_point(),
    after: cut.after.nearest_point(),
  })
}

// Makes a corner smooth, with handles that point along its neighbors, or any other node a corner.
pub fn toggle_corner(edit path: Path, index: Int) {
  node = copy path.nodes[index]
  if not node.is_corner() {
    path.nodes[index] = Node.corner(node.at)
    return
  }

  previous = path.nodes[(index - 1).floor_mod(path.nodes.size)].at
  next = path.nodes[path.index_after(index)].at
  var dx = (next.x - previous.x) / 4, dy = (next.y - previous.y) / 4

  // Its neighbors give no direction if they're in one place, as in a path of one or two nodes.
  if dx == 0 and dy == 0 { (dx, dy) = (30, -30) }
  path.nodes[index] = Node {
    at: node.at,
    before: shifted(node.at, -dx, -dy),
    after: shifted(node.at, dx, dy),
  }
}
