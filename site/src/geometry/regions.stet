// What's proved of a tangle's regions, for any drawing. The working is in proofs/.
import ./curve { Steps }
import ./grid { Position }
import ./path { Path, flatten }
import ./pieces { is_piece }
import ./proofs/beside { is_drawn }
import ./proofs/borders { label_is_the_number_beside, same_as_the_side_in_sight }
import ./proofs/partition { same_all_over_a_face }
import ./proofs/place { Place }
import ./proofs/span { Span, edge_as_span, place_of, span_between, span_of, spans_of, turns }
import ./proofs/steps { change_across, crossed_by, either_ray_will_do }
import ./proofs/tangles {
  edges_are_drawn, has_the_number_there, holds_just_there, is_a_map, sides_in, step_stays_in_face,
}
import ./rings { side_along }
import ./tangle { Tangle, faces_of, pieces_of }
import ./winding { is_on_path, winding_number }

// The regions leave no gap, and don't overlap.
pub proof fn is_in_exactly_one_region(tangle: Tangle, position: Position) {
  claim any index in 0..tangle.regions.size {
    every i, region in tangle.regions { region.face.holds(position) == (i == index) }
  }

  holds_just_there(tangle, position)
}

// A region's number is the winding number of every position in it, and not only of its probe.
pub proof fn has_its_regions_number(
  paths: [Path],
  steps: Steps,
  tangle: Tangle,
  index: Size,
  position: Position,
) {
  require tangle.edges == flatten(paths, steps) and not is_on_path(tangle.edges, position)
  require index < tangle.regions.size and tangle.regions[index].face.holds(position)
  claim winding_number(tangle.edges, position) == tangle.regions[index].winding

  holds_just_there(tangle, position)
  has_the_number_there(paths, steps, tangle, position)
}

// No region is a phantom. Each has a probe of its own, and no two are parts of one connected area,
// since a straight step that crosses no edge ends in the region where it starts.
pub proof fn only_an_edge_parts_regions(tangle: Tangle, a: Position, b: Position) {
  require not is_on_path(tangle.edges, a) and not is_on_path(tangle.edges, b)
  require every edge in tangle.edges { change_across(edge, a, b) == 0 }
  claim every region in tangle.regions { region.face.holds(a) == region.face.holds(b) }

  holds_just_there(tangle, a)
  holds_just_there(tangle, b)
  step_stays_in_face(tangle, a, b)
}

// No region is missed by being taken for part of another. Whatever closed route is taken along the
// pieces, it goes the same number of times around any two positions of one region.
pub proof fn no_loop_parts_a_region(
  tangle: Tangle,
  index: Size,
  a: Position,
  b: Position,
  route: [Span],
) {
  require index < tangle.regions.size and is_drawn(route, sides_in(tangle))
  require tangle.regions[index].face.holds(a) and tangle.regions[index].face.holds(b)
  claim turns(route, place_of(a)) == turns(route, place_of(b))

  is_a_map(tangle)
  holds_just_there(tangle, a)
  holds_just_there(tangle, b)

  // `a` has the count that's found at the region's rim, and `b` has it for the same reason.
  same_all_over_a_face(route, faces_of(tangle.regions), sides_in(tangle), place_of(a))
}

// A border's two numbers are right. If a position can see a place part way along the border, with
// no edge in between, its winding number is the one that the border has on that hand.
pub proof fn border_has_the_number_beside_it(
  paths: [Path],
  steps: Steps,
  tangle: Tangle,
  index: Size,
  position: Position,
  seen: Place,
) {
  require tangle.edges == flatten(paths, steps) and not is_on_path(tangle.edges, position)
  require index < tangle.borders.size

  spec border = tangle.borders[index]
  spec (span, hand) = (border.piece.span(), border.piece.line.side_of(position))

  require span.has(seen) and span.low() < seen.rank() < span.high() and hand != 0
  require every edge in tangle.edges {
    crossed_by(span_of(edge), span_between(place_of(position), seen)) == 0
  }

  claim winding_number(tangle.edges, position) == if hand > 0 { border.right } else { border.left }

  (chain, side) = (spans_of(tangle.edges), side_along(border.piece, index, hand > 0))
  edges_are_drawn(paths, steps, tangle)
  prove side == sides_in(tangle)[2 * index + Int(hand < 0)]
  prove is_piece(pieces_of(tangle.borders)[index], tangle.edges)
  edge_as_span(border.piece.line, position)
  prove every edge in tangle.edges { not span_of(edge).has(place_of(position)) } by {
    edge_as_span(edge, position)
  }

  same_as_the_side_in_sight(chain, side.span(), place_of(position), seen)
  label_is_the_number_beside(tangle, 2 * index + Int(hand < 0))
  either_ray_will_do(tangle.edges, position)
}
