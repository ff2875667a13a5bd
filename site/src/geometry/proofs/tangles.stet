// Lemmas that carry what's proved of faces and sides over to a tangle and its edges.
import ../curve { Steps }
import ../faces { has_only_these_sides }
import ../grid { Edge, Position }
import ../path { Path, flatten }
import ../pieces { Piece, covers, is_piece, is_split }
import ../rings { Side, all_sides, sides_are_paired }
import ../tangle { Tangle, faces_of, pieces_of }
import ../winding { is_on_path, winding_number }
import ./beside { is_drawn, is_planar, runs_along }
import ./face_chains { chain_around, rings_add_up, rings_are_drawn }
import ./partition { face_at, is_in_one_face, is_map, same_all_over_a_face, turns_around }
import ./span {
  Span, compare_ends, is_closed, is_straight_between, line_of_edge, place_of, span_between, span_of,
  spans_of, turns,
}
import ./steps {
  change_across, crossed_by, either_ray_will_do, flattened_is_closed, is_ready, step_as_span,
  turns_after_step,
}

pub spec fn sides_in(tangle: Tangle) -> [Side] { all_sides(pieces_of(tangle.borders)) }

pub spec fn index_at(tangle: Tangle, position: Position) -> Int {
  face_at(faces_of(tangle.regions), sides_in(tangle), place_of(position))
}

pub proof fn is_a_map(tangle: Tangle) {
  claim is_map(faces_of(tangle.regions), sides_in(tangle))

  sides_are_planar(pieces_of(tangle.borders), tangle.edges)
}

proof fn sides_are_planar(pieces: [Piece], edges: [Edge]) {
  require is_split(pieces, edges) and pieces.size <= 1 << 55

  spec sides = all_sides(pieces)
  claim is_planar(sides)

  sides_are_paired(pieces)
  prove every i, a in sides {
    every j, b in sides { not a.span().is_cut_by(b.span()) }
  } by {
    prove not pieces[i / 2].span().is_cut_by(pieces[j / 2].span())
  }
}

pub proof fn holds_just_there(tangle: Tangle, position: Position) {
  spec index = index_at(tangle, position)
  claim 0 <= index < tangle.regions.size
  claim every i, region in tangle.regions { region.face.holds(position) == (i == index) }

  is_a_map(tangle)
  is_in_one_face(faces_of(tangle.regions), sides_in(tangle), place_of(position))
  prove every i, region in tangle.regions { region.face.has_proper_sides() } by {
    has_only_these_sides(faces_of(tangle.regions)[i], sides_in(tangle))
  }
}

pub proof fn has_the_number_there(paths: [Path], steps: Steps, tangle: Tangle, position: Position) {
  spec index = index_at(tangle, position)

  require tangle.edges == flatten(paths, steps) and not is_on_path(tangle.edges, position)

  claim 0 <= index < tangle.regions.size
    and winding_number(tangle.edges, position) == tangle.regions[index].winding

  is_a_map(tangle)
  edges_are_drawn(paths, steps, tangle)
  same_all_over_a_face(
    spans_of(tangle.edges),
    faces_of(tangle.regions),
    sides_in(tangle),
    place_of(position),
  )
  either_ray_will_do(tangle.edges, position)
  probe_answers_for_face(tangle, index)
}

pub proof fn probe_answers_for_face(tangle: Tangle, index: Int) {
  spec chain = spans_of(tangle.edges)

  require is_drawn(chain, sides_in(tangle)) and 0 <= index < tangle.regions.size

  claim tangle.regions[index].winding == turns_around(chain, tangle.regions[index].face)

  probe = tangle.regions[index].probe.position
  is_a_map(tangle)
  holds_just_there(tangle, probe)
  either_ray_will_do(tangle.edges, probe)
  same_all_over_a_face(chain, faces_of(tangle.regions), sides_in(tangle), place_of(probe))
}

pub proof fn edges_are_drawn(paths: [Path], steps: Steps, tangle: Tangle) {
  require tangle.edges == flatten(paths, steps)
  claim is_drawn(spans_of(tangle.edges), sides_in(tangle))

  flattened_is_closed(paths, steps)
  prove every edge in tangle.edges { runs_along(span_of(edge), sides_in(tangle)) } by {
    edge_runs_along(edge, pieces_of(tangle.borders), tangle.edges)
  }
}

proof fn edge_runs_along(edge: Edge, pieces: [Piece], edges: [Edge]) {
  require is_split(pieces, edges) and edges.has(edge) and pieces.size <= 1 << 55

  spec (span, sides) = (span_of(edge), all_sides(pieces))
  claim runs_along(span, sides)

  line_of_edge(edge)
  prove every k, side in sides { not side.span().is_cut_by(span) } by {
    prove is_piece(pieces[k / 2], edges)
  }

  prove every rank in span.low()..span.high() {
    any side in sides { side.is_forward and covers(side.span(), span, rank) }
  } by {
    k = pieces.find_where(piece => covers(piece.span(), span, rank)) else 0
    prove sides[2 * k].is_forward and covers(sides[2 * k].span(), span, rank)
  }
}

pub proof fn step_stays_in_face(tangle: Tangle, a: Position, b: Position) {
  require not is_on_path(tangle.edges, a) and not is_on_path(tangle.edges, b)
  require every edge in tangle.edges { change_across(edge, a, b) == 0 }
  claim index_at(tangle, a) == index_at(tangle, b)

  (faces, sides) = (faces_of(tangle.regions), sides_in(tangle))
  step = span_between(place_of(a), place_of(b))
  is_a_map(tangle)
  is_in_one_face(faces, sides, step.from)
  is_straight_between(step.from, step.to)
  prove every edge in tangle.edges { is_missed(span_of(edge), step) } by {
    step_as_span(edge, a, b)
  }

  sides_are_missed(pieces_of(tangle.borders), tangle.edges, step)
  rings = faces[index_at(tangle, a)].rings
  rings_are_drawn(rings, sides)
  missed_chain_is_unchanged(chain_around(rings), step)
  rings_add_up(rings, step.from)
  rings_add_up(rings, step.to)
}

spec fn is_missed(span: Span, step: Span) -> Bool {
  is_ready(span, step) and crossed_by(span, step) == 0
}

proof fn missed_chain_is_unchanged(chain: [Span], step: Span) {
  require is_closed(chain) and step.is_straight() and every span in chain { is_missed(span, step) }
  claim turns(chain, step.from) == turns(chain, step.to)

  turns_after_step(chain, step)
}

proof fn sides_are_missed(pieces: [Piece], edges: [Edge], step: Span) {
  require is_split(pieces, edges) and pieces.size <= 1 << 55 and step.is_straight()
  require every edge in edges { is_missed(span_of(edge), step) }
  claim every k, side in all_sides(pieces) { is_missed(side.span(), step) } by {
    span = pieces[k / 2].span()
    whole = span_of(edges[edges.find_where(edge => span.is_part_of(span_of(edge))) else 0])
    part_is_missed(span, whole, step)
  }
}

proof fn part_is_missed(part: Span, whole: Span, step: Span) {
  require part.is_forward()
    and part.is_straight()
    and part.is_part_of(whole)
    and step.is_straight()
    and is_missed(whole, step)
  claim is_missed(part, step) and is_missed(part.reversed(), step)

  compare_ends(part, step)
  compare_ends(whole, step)
}
