// The proof that `split` cuts each edge at every place where another meets it, and nowhere else.
part of pieces

spec fn lines_of(strands: [Strand]) -> [Edge] { strands.map(strand => strand.line) }

spec fn has_lines(strands: [Strand], lines: [Edge]) -> Bool {
  strands.size == lines.size and every i, strand in strands { strand.line == lines[i] }
}

// The lines are the edges that have some length, each turned to run from left to right.
spec fn are_turned(lines: [Edge], edges: [Edge]) -> Bool {
  (every line in lines {
    any edge in edges { line == turned(edge) }
  }) and every edge in edges { edge.from == edge.to or lines.has(turned(edge)) }
}

spec fn turned(edge: Edge) -> Edge {
  if edge.from < edge.to { edge } else { edge.reversed() }
}

spec fn are_in_order(strands: [Strand]) -> Bool {
  every j in 0..strands.size {
    every i in 0..j { strands[i].line.from.x <= strands[j].line.from.x }
  }
}

spec fn is_uncut(strand: Strand) -> Bool {
  line = strand.line
  line.from < line.to and strand.cuts == [Vertex.of(line.from), Vertex.of(line.to)]
}

// Whether `other` meets the line at the vertex, either at an angle or with one of its ends.
spec fn cuts_at(other: Edge, line: Edge, vertex: Vertex) -> Bool {
  opaque

  (it, cut) = (span_of(other), span_of(line))
  it.is_forward()
    and it.has(vertex.place())
    and cut.has(vertex.place())
    and (it.line.slope() != cut.line.slope()
      or vertex.rank() == it.low()
      or vertex.rank() == it.high())
}

spec fn has_no_stray_cut(strand: Strand, lines: [Edge]) -> Bool {
  strand.line.from < strand.line.to and every vertex in strand.cuts {
    any other in lines { cuts_at(other, strand.line, vertex) }
  }
}

spec fn has_cut(strand: Strand, rank: Int) -> Bool {
  any vertex in strand.cuts { vertex.rank() == rank }
}

// The strand is cut wherever `other` meets it.
spec fn knows(strand: Strand, other: Edge) -> Bool {
  opaque

  (span, it) = (span_of(strand.line), span_of(other))
  if span.line.is_same(it.line) {
    (if span.low() <= it.low() <= span.high() { has_cut(strand, it.low()) })
      and if span.low() <= it.high() <= span.high() { has_cut(strand, it.high()) }
  } else {
    if meet_at_an_angle(span, it) { has_cut(strand, crossing_rank(span.line, it.line)) }
  }
}

spec fn is_marked(strand: Strand, lines: [Edge]) -> Bool {
  has_no_stray_cut(strand, lines) and every other in lines { knows(strand, other) }
}

// Every pair before the pair (i, j) has been tried.
spec fn are_marked_up_to(strands: [Strand], lines: [Edge], i: Int, j: Int) -> Bool {
  has_lines(strands, lines)
    and (every strand in strands { has_no_stray_cut(strand, lines) })
    and every p, strand in strands {
      every q, other in lines {
        if p == q or min(p, q) < i or (min(p, q) == i and max(p, q) < j) { knows(strand, other) }
      }
    }
}

// The strand has gained the cuts that `other` makes, and no more.
spec fn has_met(strand: Strand, before: Strand, other: Edge) -> Bool {
  strand.line == before.line
    and before.cuts.is_prefix_of(strand.cuts)
    and knows(strand, other)
    and every k in before.cuts.size..strand.cuts.size {
      cuts_at(other, strand.line, strand.cuts[k])
    }
}

proof fn uncut_is_sound(strand: Strand, lines: [Edge]) {
  require is_uncut(strand) and lines.has(strand.line)
  claim has_no_stray_cut(strand, lines) and knows(strand, strand.line)

  line_of_edge(strand.line)
}

proof fn meeting_is_met(strand: Strand, before: Strand, other: Edge, vertex: Vertex) {
  spec (span, it) = (span_of(strand.line), span_of(other))

  require strand.line == before.line and strand.cuts == before.cuts + [vertex]
  require it.is_forward() and span.line.slope() != it.line.slope()
  require span.has(vertex.place()) and it.has(vertex.place())

  claim has_met(strand, before, other)

  compare_lines(span.line, it.line, vertex.place())
  prove strand.cuts[before.cuts.size].rank() == crossing_rank(span.line, it.line)
}

proof fn touches_corner(edge: Edge, point: Point) {
  claim edge.touches(point.position()) == span_of(edge).has(corner(point))

  edge_as_span(edge, point.position())
  ranks_order(place_of(point.position()), corner(point))
  same_place(span_of(edge).line, place_of(point.position()), corner(point))
}

proof fn meeting_adds_to(before: Strand, after: Strand, met: Edge, lines: [Edge]) {
  require has_met(after, before, met) and lines.has(met) and has_no_stray_cut(before, lines)
  claim has_no_stray_cut(after, lines)
  claim every other in lines {
    if knows(before, other) { knows(after, other) }
  }
}

proof fn pair_is_marked(before: [Strand], after: [Strand], lines: [Edge], i: Int, j: Int) {
  require 0 <= i < j < before.size and after.size == before.size
  require are_marked_up_to(before, lines, i, j)
  require every k, strand in after { k == i or k == j or strand == before[k] }
  require has_met(after[i], before[i], lines[j]) and has_met(after[j], before[j], lines[i])
  claim are_marked_up_to(after, lines, i, j + 1)

  meeting_adds_to(before[i], after[i], lines[j], lines)
  meeting_adds_to(before[j], after[j], lines[i], lines)
}

proof fn the_rest_are_apart(strands: [Strand], lines: [Edge], i: Int, j: Int) {
  require 0 <= i < j and i < strands.size and are_marked_up_to(strands, lines, i, j)
  require every q in j..lines.size { lines[q].from.x > lines[i].to.x }
  claim are_marked_up_to(strands, lines, i + 1, i + 2)

  prove every q in j..lines.size {
    knows(strands[i], lines[q]) and knows(strands[q], lines[i])
  } by {
    apart_need_no_cuts(strands[i], strands[q])
  }
}

proof fn apart_need_no_cuts(a: Strand, b: Strand) {
  require a.line.from < a.line.to and b.line.from < b.line.to and b.line.from.x > a.line.to.x
  claim knows(a, b.line) and knows(b, a.line)

  line_of_edge(a.line)
  line_of_edge(b.line)
  ranks_order(corner(a.line.to), corner(b.line.from))
}

spec fn is_sorted(cuts: [Vertex]) -> Bool {
  every j in 0..cuts.size {
    every i in 0..j { cuts[i].rank() <= cuts[j].rank() }
  }
}

proof fn order_of_cuts_is_free(before: Strand, after: Strand, lines: [Edge]) {
  require after.line == before.line and is_permutation(after.cuts, before.cuts)
  require is_marked(before, lines)
  claim is_marked(after, lines)
}

spec fn is_between_cuts(piece: Piece, strands: [Strand]) -> Bool {
  are_neighbors(piece.start, piece.end, piece.line, strands)
}

spec fn are_neighbors(start: Vertex, end: Vertex, line: Edge, strands: [Strand]) -> Bool {
  start != end and any strand in strands {
    strand.line == line
      and any i in 1..strand.cuts.size { strand.cuts[i - 1] == start and strand.cuts[i] == end }
  }
}

spec fn has_pieces(strand: Strand, pieces: [Piece]) -> Bool {
  every i in 1..strand.cuts.size {
    strand.cuts[i - 1] == strand.cuts[i] or any piece in pieces {
      piece.start == strand.cuts[i - 1] and piece.end == strand.cuts[i]
    }
  }
}

spec fn is_keyed(pieces: Map<(Vertex, Vertex), Piece>, strands: [Strand]) -> Bool {
  every ends, piece in pieces {
    ends == (piece.start, piece.end) and is_between_cuts(piece, strands)
  }
}

spec fn has_keys(pieces: Map<(Vertex, Vertex), Piece>, cuts: [Vertex], count: Int) -> Bool {
  every i in 1..min(count, cuts.size) {
    cuts[i - 1] == cuts[i] or pieces.has((cuts[i - 1], cuts[i]))
  }
}

proof fn merged_strands_are_split(pieces: [Piece], strands: [Strand]) {
  spec lines = lines_of(strands)

  require every strand in strands { is_marked(strand, lines) and is_sorted(strand.cuts) }
  require every strand in strands { has_pieces(strand, pieces) }
  require every piece in pieces { is_between_cuts(piece, strands) }
  require every i, a in pieces {
    every j, b in pieces { i == j or a.start != b.start or a.end != b.end }
  }

  claim is_split(pieces, lines)

  prove every piece in pieces { is_piece(piece, lines) and ends_at_cuts(piece, lines) } by {
    prove every strand in strands {
      every i in 1..strand.cuts.size {
        if strand.line == piece.line
            and strand.cuts[i - 1] == piece.start
            and strand.cuts[i] == piece.end {
          is_piece(piece, lines) and ends_at_cuts(piece, lines)
        }
      }
    } by {
      neighbors_make_a_piece(piece, strand, i, lines)
    }
  }

  prove every strand in strands { is_covered(span_of(strand.line), pieces) } by {
    strand_is_covered(strand, pieces, lines)
  }

  prove every a in pieces {
    every b in pieces { not a.span().is_cut_by(b.span()) }
  } by {
    pieces_leave_each_other_whole(a, b, lines)
  }
}

spec fn ends_at_cuts(piece: Piece, lines: [Edge]) -> Bool {
  (any other in lines { cuts_at(other, piece.line, piece.start) })
    and any other in lines { cuts_at(other, piece.line, piece.end) }
}

proof fn cuts_are_on_their_strand(strand: Strand, lines: [Edge]) {
  require has_no_stray_cut(strand, lines)
  claim every vertex in strand.cuts { span_of(strand.line).has(vertex.place()) }
}

proof fn neighbors_make_a_piece(piece: Piece, strand: Strand, i: Int, lines: [Edge]) {
  require is_marked(strand, lines) and is_sorted(strand.cuts) and lines.has(strand.line)
  require 1 <= i < strand.cuts.size and piece.line == strand.line and piece.start != piece.end
  require strand.cuts[i - 1] == piece.start and strand.cuts[i] == piece.end
  claim is_piece(piece, lines) and ends_at_cuts(piece, lines)

  span = piece.span()
  one_vertex_per_place(piece.start, piece.end)
  prove every other in lines { not span.is_cut_by(span_of(other)) } by {
    unfold knows(strand, other)
  }
}

proof fn strand_is_covered(strand: Strand, pieces: [Piece], lines: [Edge]) {
  spec span = span_of(strand.line)

  require is_marked(strand, lines) and lines.has(strand.line) and is_sorted(strand.cuts)
  require has_pieces(strand, pieces) and every piece in pieces { piece.span().is_straight() }

  claim is_covered(span, pieces)

  cuts_are_on_their_strand(strand, lines)
  unfold knows(strand, strand.line)
  prove every rank in span.low()..span.high() {
    any piece in pieces { covers(piece.span(), span, rank) }
  } by {
    i = strand.cuts.find_where(vertex => vertex.rank() > rank) else 0
    k = pieces.find_where(
      piece => piece.start == strand.cuts[i - 1] and piece.end == strand.cuts[i]
    ) else 0
    compare_ends(pieces[k].span(), span)
  }
}

// A piece ends only where some edge cuts its line, and that edge cuts whatever else is there.
proof fn pieces_leave_each_other_whole(a: Piece, b: Piece, lines: [Edge]) {
  require is_piece(a, lines) and is_piece(b, lines) and ends_at_cuts(b, lines)
  claim not a.span().is_cut_by(b.span())

  if not a.span().line.is_same(b.span().line) { return }
  prove every other in lines {
    not cuts_at(other, b.line, b.start) or not (a.span().low() < b.start.rank() < a.span().high())
  } by {
    cut_is_shared(a.span(), other, b.line, b.start)
  }

  prove every other in lines {
    not cuts_at(other, b.line, b.end) or not (a.span().low() < b.end.rank() < a.span().high())
  }
}

proof fn cut_is_shared(span: Span, other: Edge, line: Edge, vertex: Vertex) {
  require cuts_at(other, line, vertex) and span.line.is_same(span_of(line).line)
  require span.low() < vertex.rank() < span.high()
  claim span.is_cut_by(span_of(other))

  compare_lines(span.line, span_of(line).line, vertex.place())
  compare_lines(span.line, span_of(other).line, vertex.place())
}

proof fn turning_changes_nothing(pieces: [Piece], lines: [Edge], edges: [Edge]) {
  require is_split(pieces, lines) and are_turned(lines, edges)
  claim is_split(pieces, edges)

  prove every edge in edges { is_alike(span_of(edge), span_of(turned(edge))) }

  prove every edge in edges { is_covered(span_of(edge), pieces) }
}

spec fn is_alike(a: Span, b: Span) -> Bool {
  a.line == b.line and a.low() == b.low() and a.high() == b.high()
}

proof fn piece_has_place(pieces: [Piece], span: Span, place: Place) {
  require is_covered(span, pieces) and span.low() < span.high() and span.has(place)
  claim any piece in pieces { piece.span().has(place) }

  rank = min(place.rank(), span.high() - 1)
  if pieces.first_where(piece => covers(piece.span(), span, rank)) is some(piece) {
    compare_lines(piece.span().line, span.line, place)
  }
}
