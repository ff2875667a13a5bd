// Closed paths as a person draws them, and the edges that they're flattened to.
import ./curve { Curve, Steps }
import ./grid { Edge, Point }

// A point that a path passes through. Its handles are the control points of the curves that come
// before and after it, and a handle that isn't pulled out is at the point itself.
pub data Node { at: Point, before: Point, after: Point }

pub fn Node.corner(at: Point) -> Node { Node { at, before: at, after: at } }
pub fn Node.is_corner(self) -> Bool { @before == @at and @after == @at }
pub fn Node.reversed(self) -> Node { Node { at: @at, before: @after, after: @before } }

// A path is always closed, by the curve from its last node to its first.
pub data Path { nodes: List<Node> }

pub fn Path.index_after(self, index: Int) -> Int {
  require 0 <= index < @nodes.size

  if index + 1 == @nodes.size { 0 } else { index + 1 }
}

// The curve that leaves this node.
pub fn Path.curve(self, index: Int) -> Curve {
  require 0 <= index < @nodes.size

  (from, to) = (@nodes[index], @nodes[@index_after(index)])
  Curve { start: from.at, first_control: from.after, second_control: to.before, end: to.at }
}

pub fn Path.curves(self) -> List<Curve> { List.filled_by(@nodes.size, index => @curve(index)) }

pub fn Path.edges(self, steps: Steps) -> List<Edge> {
  @curves().flat_map(curve => curve.edges(steps))
}

pub fn Path.reversed(self) -> Path {
  Path { nodes: @nodes.reversed().map(node => node.reversed()) }
}

pub fn reverse_all(paths: [Path]) -> List<Path> { paths.map(path => path.reversed()) }

pub fn flatten(paths: [Path], steps: Steps) -> List<Edge> {
  paths.flat_map(path => path.edges(steps))
}

// Each edge ends where the next one starts, and the last where the first does.
pub spec fn is_loop(edges: [Edge]) -> Bool {
  edges.size == 0 or (is_joined(edges) and edges[edges.size - 1].to == edges[0].from)
}

spec fn is_joined(edges: [Edge]) -> Bool {
  every i in 1..edges.size { edges[i - 1].to == edges[i].from }
}

// Flattening leaves no gap in a path.
pub proof fn is_unbroken(path: Path, steps: Steps) {
  claim is_loop(path.edges(steps))

  if path.nodes.size > 0 { curves_join_up(path.curves(), steps) }
}

proof fn curves_join_up(curves: [Curve], steps: Steps) {
  require curves.size > 0
  require every i in 1..curves.size { curves[i - 1].end == curves[i].start }

  spec edges = curves.flat_map(curve => curve.edges(steps))
  claim edges.size > 0 and is_joined(edges)
  claim edges[0].from == curves[0].start and edges[edges.size - 1].to == curves[curves.size - 1].end

  if curves.size > 1 { curves_join_up(curves[..curves.size - 1], steps) }
}

// The most nodes that a drawing may have. Regions grow with the square of this, and it keeps a
// wild scribble down to a few seconds.
pub const max_nodes = 200

pub fn node_count(paths: [Path]) -> Int { paths.sum(path => path.nodes.size) }
