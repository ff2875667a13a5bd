import ../formats/path_reader
import ../formats/path_writer
import ../geometry/helpers { point }

fn edited(text: Str, change: fn(edit Path)) -> Text {
  var path = copy path_reader.read(text).paths[0]
  change(edit path)
  path_writer.write_path(path)
}

const triangle = "M100,100 L220,100 L100,220 Z"
const drop = "M100,100 C160,100 200,200 100,200 C70,200 70,100 100,100 Z"

test "a node takes its handles along, as far as the grid goes" {
  expect edited(drop, it => move_node(edit it.nodes[0], point(10, 90)))
    == "M10,90 C70,90 200,200 100,200 C70,200 0,90 10,90 Z"
}

test "a smooth node's other handle turns, and keeps its length" {
  expect edited(drop, it => move_handle(edit it.nodes[0], :after, point(100, 20)))
    == "M100,100 C100,20 200,200 100,200 C70,200 100,130 100,100 Z"
  expect edited(drop, it => move_handle(edit it.nodes[0], :before, point(100, 20)))
    == "M100,100 C100,160 200,200 100,200 C70,200 100,20 100,100 Z"
  expect edited(drop, it => move_handle(edit it.nodes[0], :after, point(100, 20), is_alone: true))
    == "M100,100 C100,20 200,200 100,200 C70,200 70,100 100,100 Z"
}

test "a path stops at the grid's edge" {
  expect edited(triangle, it => move_path(edit it, -500, 7)) == "M0,107 L120,107 L0,227 Z"
}

test "moving a path never changes its shape" (path: Path, dx: i16, dy: i16) {
  first = path.nodes.first() else return
  var moved = copy path
  move_path(edit moved, dx, dy)
  before = points_of(path)
  for i, after in points_of(moved) {
    expect after.x - before[i].x == moved.nodes[0].at.x - first.at.x
    expect after.y - before[i].y == moved.nodes[0].at.y - first.at.y
  }
}

fn points_of(path: Path) -> List<Point> {
  path.nodes.flat_map(node => [node.at, node.before, node.after])
}

test "a bent line passes through the place that it's pulled to" {
  var path = copy path_reader.read(triangle).paths[0]
  bend(edit path, 0, 0.25, 9.0, -45.0)
  expect path.curve(0).point_at(1, 4) == point(139, 55)
}

test "a new node leaves the shape as it was" {
  expect edited(triangle, it => divide(edit it, 2, 0.25)) == "M100,100 L220,100 L100,220 L100,190 Z"
  expect edited("M0,80 C0,0 80,0 80,80 Z", it => divide(edit it, 0, 0.5))
    == "M0,80 C0,40 20,20 40,20 C60,20 80,40 80,80 Z"
}

test "a corner can be made smooth, and a corner again" {
  smooth = edited(triangle, it => toggle_corner(edit it, 0))
  expect smooth == "M100,100 C130,70 220,100 220,100 L100,220 C100,220 70,130 100,100 Z"
  expect edited(smooth, it => toggle_corner(edit it, 0)) == triangle
}
