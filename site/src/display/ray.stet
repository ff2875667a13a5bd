// The ray that a winding number is counted along, for showing a person the count.
import ../geometry/grid { Edge, Position }
import ../geometry/spot { Spot }
import ../geometry/winding { crossing, winding_number }

// An edge that the ray meets: where, and whether it adds 1 or -1.
pub data Hit { x: F64, sign: Int }

// The hits from left to right.
pub fn hits_from(edges: [Edge], position: Position) -> List<Hit> {
  claim result.sum(hit => hit.sign) == winding_number(edges, position)

  var hits = List<Hit>()
  for edge in edges {
    sign = crossing(edge, position)
    if sign != 0 { hits.push(Hit { x: x_at(edge, Spot.at(position).y), sign }) }
  }

  hits.sort_with((a, b) => a.x < b.x)
  hits
}

fn x_at(edge: Edge, y: F64) -> F64 {
  F64(edge.from.x) + F64(edge.dx()) * (y - F64(edge.from.y)) / F64(edge.dy())
}

pub data Mark { x: F64, down: Int = 0, up: Int = 0 }

// Hits that are less than `gap` apart share a mark, so that none is hidden behind another.
pub fn marks_for(hits: [Hit], gap: F64) -> List<Mark> {
  var marks = List<Mark>()
  for hit in hits {
    if marks.is_empty() or hit.x - marks[marks.size - 1].x >= gap { marks.push(Mark { x: hit.x }) }

    edit mark = marks[marks.size - 1]
    if hit.sign > 0 { mark.down += 1 } else { mark.up += 1 }
  }

  marks
}
