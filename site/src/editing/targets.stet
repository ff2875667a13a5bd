// Finds what part of a drawing is under the pointer.
import ../geometry/spot { Segment, Spot }
import ./drawing { Drawing, NodeId }
import ./reshaping { Hand, handle_of }

// A curve is known by the node that it leaves, and `t` says how far along it was touched.
pub type Target = node(NodeId) | handle(NodeId, Hand) | curve(from: NodeId, t: F64)

pub fn Target.node_id(self) -> NodeId {
  match self {
    :node(id) | :handle(id, _) | :curve(id, _) => id
  }
}

// The nearest node or handle within `reach` of a spot, or else the nearest curve. Only the selected
// node shows its handles, and it wins a tie, so it can be pulled off another that it's on top of.
pub fn target_at(drawing: Drawing, spot: Spot, reach: F64) -> Target? {
  var nearest = Nearest { distance: reach }
  if drawing.selected is some(id) {
    node = drawing.node(id)
    nearest.offer(:node(id), spot.distance_to(Spot.of(node.at)))
    for hand in Hand.all {
      nearest.offer(:handle(id, hand), spot.distance_to(Spot.of(handle_of(node, hand))))
    }
  }

  for id in drawing.node_ids() {
    nearest.offer(:node(id), spot.distance_to(Spot.of(drawing.node(id).at)))
  }

  if nearest.target is not none { return nearest.target }

  for id in drawing.node_ids() {
    edges = drawing.paths[id.path].curve(id.index).edges(drawing.steps)
    for step, edge in edges {
      segment = Segment { from: Spot.of(edge.from), to: Spot.of(edge.to) }
      t = (F64(step) + segment.fraction_nearest(spot)) / F64(edges.size)
      nearest.offer(:curve(id, t), segment.squared_distance(spot).sqrt())
    }
  }

  nearest.target
}

data Nearest { distance: F64, target: Target? = none }

fn Nearest.offer(edit self, target: Target, distance: F64) {
  if distance < @distance { self = Nearest { distance, target } }
}
