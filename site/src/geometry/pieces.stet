// Splits edges wherever they meet, and merges the parts that lie on top of each other.
import ./grid { Edge, Point }
import ./vertex { Vertex, meeting_of }

// A stretch of the drawing that nothing crosses or touches, except at its ends. It always has some
// length, and its start `is_before` its end. No other piece has the same two ends.
pub data Piece {
  start: Vertex,
  end: Vertex,
  line: Edge,  // An edge that it's part of, heading the same way, for exact tests in small numbers.
  forward: Int = 0,  // How many times the paths run along it from start to end.
  backward: Int = 0,
}

pub fn Piece.passes(self) -> Int { @forward + @backward }

// An edge, turned if need be to run from left to right, with the places where others meet it.
data Strand { line: Edge, is_forward: Bool, cuts: List<Vertex> }

pub fn split(edges: [Edge]) -> List<Piece> {
  var strands = edges.filter(edge => edge.from != edge.to).map(strand_of)
  strands.sort_by(strand => strand.line.from.x)
  mark_cuts(edit strands)

  var pieces = Map<(Vertex, Vertex), Piece>()
  for edit strand in strands {
    strand.cuts.sort_with((a, b) => a.is_before(b))
    for i in 1..strand.cuts.size {
      (start, end) = (strand.cuts[i - 1], strand.cuts[i])
      if start == end { continue }
      edit piece = pieces.get_or_insert((start, end), Piece { start, end, line: strand.line })
      if strand.is_forward { piece.forward += 1 } else { piece.backward += 1 }
    }
  }

  pieces.values()
}

fn strand_of(edge: Edge) -> Strand {
  is_forward = edge.from < edge.to
  line = if is_forward { edge } else { edge.reversed() }
  Strand { line, is_forward, cuts: [Vertex.of(line.from), Vertex.of(line.to)] }
}

// The strands are in order of their left ends, so each is tried only against those that start
// before it ends.
fn mark_cuts(edit strands: List<Strand>) {
  for i in 0..strands.size {
    a = strands[i].line
    for j in i + 1..strands.size {
      b = strands[j].line
      if b.from.x > a.to.x { break }
      if meeting_of(a, b) is some(vertex) {
        strands[i].cuts.push(vertex)
        strands[j].cuts.push(vertex)
      } else if a.turn_to(b) == 0 {
        strands[i].cut_at_ends_of(b)
        strands[j].cut_at_ends_of(a)
      }
    }
  }
}

// Parallel edges don't cross, but where they overlap each has to be cut at the other's ends.
fn Strand.cut_at_ends_of(edit self, other: Edge) {
  for end in [other.from, other.to] {
    if @line.touches(end.position()) { @cuts.push(Vertex.of(end)) }
  }
}
