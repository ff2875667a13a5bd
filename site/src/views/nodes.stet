// The parts that can be dragged, and the arrows that show which way each curve runs. They're drawn
// in pixels, so they stay the same size at any zoom.
import math { pi }
import ../editing/reshaping { Hand, handle_of }
import ../geometry/grid { Point }
import ../geometry/path { Node }
import ../geometry/spot { Spot }
import ../state/sketch
import ../state/viewing

fn on_screen(point: Point) -> Spot { viewing.camera.to_screen(Spot.of(point)) }

// A curve whose ends and middle are closer than this, in pixels, has no room for an arrow.
const arrow_room = 24.0

pub view Arrows() {
  for i, curve in sketch.drawing.paths.flat_map(path => path.curves()) key i {
    // The arrow sits on one of the flattened edges, which is what's really drawn.
    count = curve.edge_count(sketch.drawing.steps)
    edge = curve.edge_at(count / 2, count)
    (from, to) = (on_screen(edge.from), on_screen(edge.to))

    // It's past the middle, so that a line that's retraced shows both of its arrows.
    at = from.toward(to, 0.62)
    if edge.from == edge.to or at.distance_to(on_screen(curve.start)) < arrow_room { continue }
    degrees = F64(edge.dy()).atan2(F64(edge.dx())) * 180.0 / pi
    <path
      class="arrow"
      d="M6,0L-5,4.5L-3,0L-5,-4.5Z"
      transform="translate({at.x} {at.y}) rotate({degrees})"
    />
  }
}

pub view Nodes() {
  if sketch.drawing.selected is some(id) { <Handles node={sketch.drawing.node(id)}/> }
  for id in sketch.drawing.node_ids() key (id.path, id.index) {
    node = sketch.drawing.node(id)
    at = on_screen(node.at)
    <rect
      class="node"
      class.chosen={sketch.drawing.selected == id}
      x={at.x - 5.0}
      y={at.y - 5.0}
      width="10"
      height="10"
      rx={if node.is_corner() { 1.5 } else { 5.0 }}
    />
  }
}

view Handles(node: Node) {
  for hand in Hand.all {
    if handle_of(node, hand) == node.at { continue }
    (at, end) = (on_screen(node.at), on_screen(handle_of(node, hand)))
    <line class="stalk" x1={at.x} y1={at.y} x2={end.x} y2={end.y}/>
    <circle class="handle" cx={end.x} cy={end.y} r="4.5"/>
  }
}
