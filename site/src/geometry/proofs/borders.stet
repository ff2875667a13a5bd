// The proof that a border's two numbers are the winding numbers on each hand of it.
import ../faces { Face, are_faces }
import ../pieces { Piece }
import ../rings { Side, all_sides }
import ../tangle { Border, Region, Tangle, are_labeled, faces_of, has_side }
import ./beside { beside, count_before, is_drawn, same_along_a_side }
import ./face_chains { Home, has_one_home, home_of }
import ./partition { same_beside_a_face }
import ./place { Place, compare_lines }
import ./span {
  Span, compare_ends, is_closed, is_straight_between, rises_cancel, span_between, spans_of, turns,
}
import ./steps { crossed_by, span_after_step, swept }
import ./tangles { is_a_map, probe_answers_for_face, sides_in }

// No two regions are on the same hand of a piece.
pub spec fn share_no_side(regions: [Region], count: Int) -> Bool {
  every i, a in regions {
    every j, b in regions {
      i == j or every k in 0..count {
        not (has_side(a.face.sides(), k, true) and has_side(b.face.sides(), k, true))
          and not (has_side(a.face.sides(), k, false) and has_side(b.face.sides(), k, false))
      }
    }
  }
}

pub spec fn is_relabeled(borders: [Border], before: [Border], sides: [Side], winding: Int) -> Bool {
  borders.size == before.size and every k, border in borders {
    border.piece == before[k].piece
      and border.right == (if has_side(sides, k, true) { winding } else { before[k].right })
      and border.left == if has_side(sides, k, false) { winding } else { before[k].left }
  }
}

pub proof fn sides_have_one_region(regions: [Region], pieces: [Piece]) {
  require are_faces(faces_of(regions), all_sides(pieces))
  claim share_no_side(regions, pieces.size)

  faces = faces_of(regions)
  prove every i, region in regions {
    every side in region.face.sides() { i == owner(faces, pieces, side.piece, side.is_forward) }
  } by {
    side_is_owned(faces, pieces, i, side)
  }
}

spec fn owner(faces: [Face], pieces: [Piece], piece: Int, is_forward: Bool) -> Int {
  side = all_sides(pieces).get(2 * piece + Int(not is_forward)) else return 0
  home_of(faces, side).face
}

proof fn side_is_owned(faces: [Face], pieces: [Piece], i: Int, side: Side) {
  require are_faces(faces, all_sides(pieces)) and 0 <= i < faces.size and faces[i].sides().has(side)
  claim i == owner(faces, pieces, side.piece, side.is_forward)

  sides = all_sides(pieces)
  ring = faces[i].rings.find_where(it => it.sides.has(side)) else 0
  has_one_home(faces, sides, Home { face: i, ring }, side)
  k = sides.find(side) else 0
  prove k == 2 * side.piece + Int(not side.is_forward)
}

pub proof fn label_is_the_number_beside(tangle: Tangle, k: Int) {
  spec (chain, sides) = (spans_of(tangle.edges), sides_in(tangle))

  require is_drawn(chain, sides) and 0 <= k < sides.size

  claim beside(chain, sides[k].span())
    == if k % 2 == 0 { tangle.borders[k / 2].right } else { tangle.borders[k / 2].left }

  faces = faces_of(tangle.regions)
  is_a_map(tangle)
  home = home_of(faces, sides[k])
  region = tangle.regions[home.face]
  prove are_labeled(tangle.borders, region)
  probe_answers_for_face(tangle, home.face)
  same_beside_a_face(chain, faces, sides, home, sides[k])
  prove beside(chain, sides[k].span()) == region.winding
  prove region.face.sides().has(sides[k])
  prove has_side(region.face.sides(), k / 2, k % 2 == 0)
}

pub proof fn same_as_the_side_in_sight(chain: [Span], side: Span, from: Place, seen: Place) {
  spec step = span_between(from, seen)

  require is_closed(chain) and is_in_sight(side, step)
  require every span in chain { is_out_of_the_way(span, side, step) }

  claim turns(chain, from) == beside(chain, side)

  is_straight_between(from, seen)
  sight = step
  prove every span in chain {
    count_before(span, side, seen) - span.passes_over(from)
      == swept(span.to, sight) - swept(span.from, sight)
  } by {
    span_on_the_way(span, side, sight)
  }

  rises_cancel(
    chain,
    span => count_before(span, side, seen),
    span => span.passes_over(from),
    place => swept(place, sight),
  )
  same_along_a_side(chain, side, seen)
}

// The step comes from the side's right hand, and stops part way along it.
pub spec fn is_in_sight(side: Span, step: Span) -> Bool {
  side.is_straight()
    and side.has(step.to)
    and side.low() < step.to.rank() < side.high()
    and side.hand_of(step.from) > 0
}

pub spec fn is_out_of_the_way(span: Span, side: Span, step: Span) -> Bool {
  span.is_straight()
    and not side.is_cut_by(span)
    and not span.has(step.from)
    and crossed_by(span, step) == 0
}

proof fn span_on_the_way(span: Span, side: Span, step: Span) {
  require step.is_straight() and is_in_sight(side, step) and is_out_of_the_way(span, side, step)
  claim count_before(span, side, step.to) - span.passes_over(step.from)
    == swept(span.to, step) - swept(span.from, step)

  if not span.has(step.to) {
    span_after_step(span, step)
    return
  }

  compare_ends(span, step)
  compare_lines(side.line, span.line, step.from)
  compare_lines(side.line, span.line, step.to)
}
