// Everything that the page knows about a flattened drawing: its regions, and the borders between.
import ./faces { Face, are_faces, find_faces }
import ./fill_rule { FillRule }
import ./grid { Edge, Position }
import ./outline { Outline }
import ./pieces { Piece, is_split, split }
import ./probe { Probe, find_probe }
import ./proofs/borders { is_relabeled, share_no_side, sides_have_one_region }
import ./regions { is_in_exactly_one_region }
import ./rings { Side, all_sides }
import ./winding { is_on_path, winding_number }

pub data Region { face: Face, probe: Probe, winding: Int, area: F64 }

pub fn Region.is_outside(self) -> Bool { @face.is_outside() }

// A piece, and the winding numbers on each hand of someone who walks it from its start.
pub data Border { piece: Piece, left: Int, right: Int }

// An edge is only part of the shape's boundary where there's paint on just one side of it.
pub fn Border.is_boundary(self, rule: FillRule) -> Bool { rule.fills(@left) != rule.fills(@right) }

pub type Tangle {
  pub readonly edges: List<Edge>,
  pub readonly regions: List<Region>,  // The outside, and then the others in reading order.
  pub readonly borders: List<Border>,
}
  claim every region in @regions { is_sound(region, @edges) }
  claim is_split(pieces_of(@borders), @edges)
  claim are_faces(faces_of(@regions), all_sides(pieces_of(@borders)))
  claim @regions.size > 0 and @regions[0].is_outside()
  claim every region in @regions { are_labeled(@borders, region) }

pub spec fn pieces_of(borders: [Border]) -> [Piece] { borders.map(border => border.piece) }
pub spec fn faces_of(regions: [Region]) -> [Face] { regions.map(region => region.face) }

// Each border of the region has the region's number on that hand.
pub spec fn are_labeled(borders: [Border], region: Region) -> Bool {
  every k, border in borders {
    (if has_side(region.face.sides(), k, true) { border.right == region.winding })
      and if has_side(region.face.sides(), k, false) { border.left == region.winding }
  }
}

pub spec fn has_side(sides: [Side], piece: Int, is_forward: Bool) -> Bool {
  any side in sides { side.piece == piece and side.is_forward == is_forward }
}

// A region's probe is inside it and on no edge, and its winding number is the one at that probe.
pub spec fn is_sound(region: Region, edges: [Edge]) -> Bool {
  at = region.probe.position
  region.face.holds(at)
    and not is_on_path(edges, at)
    and region.winding == winding_number(edges, at)
}

pub fn Tangle.of(edges: [Edge]) -> Tangle {
  claim result.edges == edges

  pieces = split(edges)
  regions = in_reading_order(regions_of(find_faces(pieces), edges))
  proof sides_have_one_region(regions, pieces)
  borders = borders_of(pieces, regions)
  Tangle { edges, borders, regions }
}

fn regions_of(take faces: List<Face>, edges: [Edge]) -> List<Region> {
  claim identical(faces_of(result), faces) and every region in result { is_sound(region, edges) }

  var regions = List<Region>()
  for face in take faces { regions.push(region_of(face, edges)) }
  regions
}

fn in_reading_order(take regions: List<Region>) -> List<Region> {
  claim is_permutation(result, regions) and is_permutation(faces_of(result), faces_of(regions))
  claim if regions.size > 0 and regions[0].is_outside() { result[0].is_outside() }

  regions.sort_by(it => (not it.is_outside(), it.probe.position.y, it.probe.position.x))
  regions
}

fn region_of(take face: Face, edges: [Edge]) -> Region {
  claim is_sound(result, edges) and result.face == face

  outline = Outline.of(face)
  probe = find_probe(face, outline, edges)
  area = if face.is_outside() { 0.0 } else { outline.area() }
  Region { face, probe, winding: winding_number(edges, probe.position), area }
}

fn borders_of(pieces: [Piece], regions: [Region]) -> List<Border> {
  proved require share_no_side(regions, pieces.size)
  claim pieces_of(result) == pieces and every region in regions { are_labeled(result, region) }

  var borders = pieces.map(piece => Border { piece, left: 0, right: 0 })
  for done, region in regions {
    invariant pieces_of(borders) == pieces
      and every i in 0..done { are_labeled(borders, regions[i]) }

    label(edit borders, region.face.rings.flat_map(ring => ring.sides), region.winding)
  }

  borders
}

fn label(edit borders: List<Border>, sides: [Side], winding: Int) {
  claim is_relabeled(borders, old borders, sides, winding)

  for side in sides {
    edit border = borders[side.piece]
    if side.is_forward { border.right = winding } else { border.left = winding }
  }
}

pub fn Tangle.enclosed(self) -> [Region] { @regions[1..] }

// The index of the region that holds a position, or none if that's on an edge.
pub fn Tangle.region_at(self, position: Position) -> Size? {
  claim (result is none) == is_on_path(@edges, position)
  claim if result is some(index) {
    index < @regions.size
      and every i, region in @regions { region.face.holds(position) == (i == index) }
  }

  proof is_in_exactly_one_region(self, position)
  if is_on_path(@edges, position) { return none }
  @regions.find_where(region => region.face.holds(position))
}
