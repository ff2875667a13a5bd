// What a drag does. It's always worked out from the drawing as it was at the press, so going past
// the edge of the grid and coming back loses nothing.
import ../geometry/grid { Point }
import ../geometry/path { Node }
import ../geometry/spot { Spot }
import ./drawing { Drawing }
import ./reshaping { bend, handle_of, move_handle, move_node, move_path }
import ./targets { Target }

// What was pressed: a part of a path, a whole path by one of its parts, or the place for a new
// node.
pub type Grip = part(Target) | path(Target) | pen(Point)

pub data Drag { grip: Grip, from: Spot, to: Spot, snap: Int = 1, is_alone: Bool = false }

// The nearest point whose coordinates are multiples of `snap`.
pub fn snapped(spot: Spot, snap: Int) -> Point {
  gap = F64(snap)
  Point.nearest((spot.x / gap).round() * gap, (spot.y / gap).round() * gap)
}

pub fn Drag.applied_to(self, take drawing: Drawing) -> Drawing {
  match @grip {
    :part(target) => @move_part(edit drawing, target)
    :pen(at) => @pull_out_node(edit drawing, at)
    :path(target) => {
      // The path moves by whole steps, so one that was on the coarser grid stays on it.
      id = target.node_id()
      move_path(edit drawing.paths[id.path], @in_steps(@to.x - @from.x), @in_steps(@to.y - @from.y))
    }
  }

  drawing
}

fn Drag.move_part(self, edit drawing: Drawing, target: Target) {
  id = target.node_id()
  node = copy drawing.node(id)
  match target {
    :node(_) => move_node(edit drawing.node(id), @carry(node.at))
    :handle(_, hand) =>
      move_handle(edit drawing.node(id), hand, @carry(handle_of(node, hand)), is_alone: @is_alone)
    :curve(_, t) => bend(edit drawing.paths[id.path], id.index, t, @to.x - @from.x, @to.y - @from.y)
  }
}

// A new node's handles are pulled out on both sides, so that the path runs smoothly through it.
fn Drag.pull_out_node(self, edit drawing: Drawing, at: Point) {
  if drawing.is_full() { return }
  drawing.add_corner(at)
  id = copy drawing.selected else return
  after = snapped(@to, @snap)
  drawing.node(id) = Node {
    at,
    before: Spot.of(after).toward(Spot.of(at), 2.0).nearest_point(),
    after,
  }
}

// A point moves as far as the pointer has, so it doesn't jump if it was pressed off its center.
fn Drag.carry(self, point: Point) -> Point {
  snapped(Spot { x: F64(point.x) + @to.x - @from.x, y: F64(point.y) + @to.y - @from.y }, @snap)
}

fn Drag.in_steps(self, distance: F64) -> Int {
  (distance / F64(@snap)).round().to_int_clamped(-grid.width, grid.width) * @snap
}
