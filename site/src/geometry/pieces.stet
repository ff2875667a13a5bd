// Splits edges wherever they meet, and merges the parts that lie on top of each other.
import ./grid { Edge, Point }
import ./proofs/place {
  Place, compare_lines, crossing_is_mutual, crossing_rank, ranks_order, same_place,
}
import ./proofs/span {
  Span, compare_ends, corner, edge_as_span, edges_turn, line_of_edge, meet_at_an_angle, place_of,
  span_of,
}
import ./vertex { Vertex, meeting_of, one_vertex_per_place }

part proofs/splitting

// A stretch of the drawing that nothing crosses or touches, except at its ends.
pub data Piece {
  start: Vertex,
  end: Vertex,
  line: Edge,  // An edge that it's part of, heading the same way, for exact tests in small numbers.
}

pub spec fn Piece.span(self) -> Span {
  Span { from: @start.place(), to: @end.place(), line: span_of(@line).line }
}

// The pieces cover just the edges, no piece cuts another, and no two have the same ends.
pub spec fn is_split(pieces: [Piece], edges: [Edge]) -> Bool {
  (every piece in pieces { is_piece(piece, edges) })
    and (every edge in edges { is_covered(span_of(edge), pieces) })
    and are_apart(pieces)
}

// It has some length, and is a part of an edge that no edge cuts.
pub spec fn is_piece(piece: Piece, edges: [Edge]) -> Bool {
  span = piece.span()
  span.is_forward()
    and span.is_straight()
    and piece.line.from < piece.line.to
    and (any edge in edges { span.is_part_of(span_of(edge)) })
    and every edge in edges { not span.is_cut_by(span_of(edge)) }
}

// There's a piece along every part of the span.
pub spec fn is_covered(span: Span, pieces: [Piece]) -> Bool {
  every rank in span.low()..span.high() {
    any piece in pieces { covers(piece.span(), span, rank) }
  }
}

pub spec fn covers(piece: Span, span: Span, rank: Int) -> Bool {
  piece.line.is_same(span.line) and piece.low() <= rank < piece.high()
}

pub spec fn are_apart(pieces: [Piece]) -> Bool {
  every i, a in pieces {
    every j, b in pieces {
      not a.span().is_cut_by(b.span()) and (i == j or a.start != b.start or a.end != b.end)
    }
  }
}

// So a place is on a piece just if it's on an edge that has some length.
pub proof fn pieces_cover_just_the_edges(pieces: [Piece], edges: [Edge], place: Place) {
  require is_split(pieces, edges)
  claim (any piece in pieces { piece.span().has(place) })
    == any edge in edges { edge.from != edge.to and span_of(edge).has(place) }

  prove every edge in edges {
    if edge.from != edge.to and span_of(edge).has(place) {
      any piece in pieces { piece.span().has(place) }
    }
  } by {
    line_of_edge(edge)
    piece_has_place(pieces, span_of(edge), place)
  }
}

// And if two pieces share a place, it's an end of each.
pub proof fn pieces_meet_only_at_their_ends(
  pieces: [Piece],
  edges: [Edge],
  i: Size,
  j: Size,
  place: Place,
) {
  require is_split(pieces, edges) and i < pieces.size and j < pieces.size and i != j
  require pieces[i].span().has(place) and pieces[j].span().has(place)
  claim place.rank() == pieces[i].start.rank() or place.rank() == pieces[i].end.rank()

  (a, b) = (pieces[i], pieces[j])
  compare_lines(a.span().line, b.span().line, place)
  one_vertex_per_place(a.start, b.start)
  one_vertex_per_place(a.end, b.end)
}

// An edge, turned if need be to run from left to right, with the places where others meet it.
data Strand { line: Edge, cuts: List<Vertex> }

pub fn split(edges: [Edge]) -> List<Piece> {
  claim is_split(result, edges)

  var strands = strands_of(edges)
  spec lines = lines_of(strands)
  mark_cuts(edit strands)
  sort_cuts(edit strands)
  pieces = merge(strands)
  proof merged_strands_are_split(pieces, strands)
  proof turning_changes_nothing(pieces, lines, edges)
  pieces
}

fn strands_of(edges: [Edge]) -> List<Strand> {
  claim are_turned(lines_of(result), edges) and are_in_order(result)
  claim every strand in result { is_uncut(strand) }

  var strands = edges.filter(edge => edge.from != edge.to).map(strand_of)
  strands.sort_by(strand => strand.line.from.x)
  strands
}

fn strand_of(edge: Edge) -> Strand {
  line = if edge.from < edge.to { edge } else { edge.reversed() }
  Strand { line, cuts: [Vertex.of(line.from), Vertex.of(line.to)] }
}

// The strands are in order of their left ends, so each is tried only against those that start
// before it ends.
fn mark_cuts(edit strands: List<Strand>) {
  spec lines = lines_of(old strands)
  proved require are_in_order(strands) and every strand in strands { is_uncut(strand) }
  claim has_lines(strands, lines)
  claim every strand in strands { is_marked(strand, lines) }

  prove every strand in strands {
    has_no_stray_cut(strand, lines) and knows(strand, strand.line)
  } by {
    uncut_is_sound(strand, lines)
  }

  for i in 0..strands.size {
    a = strands[i].line
    spec var tried = i + 1
    for j in i + 1..strands.size {
      // Every earlier pair has cut each other, and no strand has a cut that it shouldn't.
      invariant tried == j and are_marked_up_to(strands, lines, i, tried)

      if strands[j].line.from.x > a.to.x { break }
      spec before = strands
      mark_pair(edit strands, i, j)
      proof pair_is_marked(before, strands, lines, i, j)
      spec tried = j + 1
    }

    proof the_rest_are_apart(strands, lines, i, tried)
  }
}

fn mark_pair(edit strands: List<Strand>, i: Size, j: Size) {
  spec first = (old strands)[i]
  spec second = (old strands)[j]
  proved require i < j < strands.size
    and first.line.from < first.line.to
    and second.line.from < second.line.to
  claim strands.size == old strands.size
  claim every k, strand in strands { k == i or k == j or strand == (old strands)[k] }
  claim has_met(strands[i], first, second.line) and has_met(strands[j], second, first.line)

  (a, b) = (copy strands[i].line, copy strands[j].line)
  proof edges_turn(a, b)
  proof line_of_edge(a)
  proof line_of_edge(b)
  if meeting_of(a, b) is some(vertex) {
    strands[i].cuts.push(vertex)
    strands[j].cuts.push(vertex)
    proof crossing_is_mutual(span_of(a).line, span_of(b).line)
    proof meeting_is_met(strands[i], first, b, vertex)
  } else if a.turn_to(b) == 0 {
    strands[i].cut_at_ends_of(b)
    strands[j].cut_at_ends_of(a)
  }
}

// Parallel edges don't cross, but where they overlap each has to be cut at the other's ends.
fn Strand.cut_at_ends_of(edit self, other: Edge) {
  proved require other.from < other.to
    and span_of(other).line.slope() == span_of(@line).line.slope()
  claim has_met(self, old self, other)

  proof touches_corner(@line, other.from)
  proof touches_corner(@line, other.to)
  proof line_of_edge(other)
  proof compare_ends(span_of(@line), span_of(other))
  if @line.touches(other.from.position()) { @cuts.push(Vertex.of(other.from)) }
  if @line.touches(other.to.position()) { @cuts.push(Vertex.of(other.to)) }
}

fn sort_cuts(edit strands: List<Strand>) {
  spec lines = lines_of(old strands)
  proved require every strand in strands { is_marked(strand, lines) }
  claim has_lines(strands, lines)
  claim every strand in strands { is_marked(strand, lines) and is_sorted(strand.cuts) }

  for i in 0..strands.size {
    spec before = strands[i]
    strands[i].cuts.sort_with((a, b) => a.is_before(b))
    proof order_of_cuts_is_free(before, strands[i], lines)
  }
}

// Each two cuts in a row are the ends of a piece, which strands that overlap there share.
fn merge(strands: [Strand]) -> List<Piece> {
  claim every piece in result { is_between_cuts(piece, strands) }
  claim every strand in strands { has_pieces(strand, result) }
  claim every i, a in result {
    every j, b in result { i == j or a.start != b.start or a.end != b.end }
  }

  var pieces = Map<(Vertex, Vertex), Piece>()
  for done, strand in strands {
    for i in 1..strand.cuts.size {
      invariant is_keyed(pieces, strands) and has_keys(pieces, strand.cuts, i)
      invariant every k in 0..done { has_keys(pieces, strands[k].cuts, strands[k].cuts.size) }

      (start, end) = (strand.cuts[i - 1], strand.cuts[i])
      if start == end { continue }
      _ = pieces.get_or_insert((start, end), Piece { start, end, line: strand.line })
    }
  }

  pieces.values()
}
