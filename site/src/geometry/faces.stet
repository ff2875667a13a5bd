// Groups rings into faces, which are the connected areas that the drawing cuts the plane into.
import ./grid { Position }
import ./pieces { Piece }
import ./proofs/place { Place, ranks_order, same_place }
import ./proofs/span { corner, place_of, turns }
import ./rings {
  Ring, Side, all_sides, are_paired, are_proper, chain_of, follows, is_proper, is_ring, side_after,
  sides_are_paired, trace_rings,
}

part proofs/hosting

// The area inside a rim and outside some islands. The rim is the first of the rings, except that
// the face outside the drawing has none.
pub data Face { rings: List<Ring> }

pub fn Face.is_outside(self) -> Bool { not @rings.any(ring => ring.is_rim) }

pub spec fn Face.sides(self) -> [Side] { @rings.flat_map(ring => ring.sides) }

// Whether the face holds a position that's on no edge. Its rim goes once around that, and none of
// its islands undoes it by going around the other way.
pub fn Face.holds(self, position: Position) -> Bool {
  claim if @has_proper_sides() { result == @has(place_of(position)) }

  var total = Int(@is_outside())
  for done, ring in @rings {
    invariant if @has_proper_sides() {
      total == Int(@is_outside()) + turns_of(@rings[..done], place_of(position))
    }

    total += ring.turns_around(position)
  }

  total == 1
}

pub spec fn Face.has(self, place: Place) -> Bool {
  Int(@is_outside()) + turns_of(@rings, place) == 1
}

pub spec fn turns_of(rings: [Ring], place: Place) -> Int {
  rings.sum(ring => turns(chain_of(ring.sides), place))
}

pub spec fn Face.has_proper_sides(self) -> Bool {
  every ring in @rings {
    every side in ring.sides { is_proper(side) }
  }
}

// One face is the outside, and every side is in just one face.
pub spec fn are_faces(faces: [Face], sides: [Side]) -> Bool {
  faces.count(face => face.is_outside()) == 1
    and (every face in faces { is_face(face, sides) })
    and every side in sides { faces.sum(face => face.times_walked(side)) == 1 }
}

// Only its first ring may be a rim, and it has the place where each of its islands starts.
pub spec fn is_face(face: Face, sides: [Side]) -> Bool {
  every k, ring in face.rings {
    is_ring(ring, sides) and if ring.is_rim { k == 0 } else { face.has(ring.leftmost.place()) }
  }
}

pub spec fn Face.times_walked(self, side: Side) -> Int {
  @rings.sum(ring => ring.sides.count_of(side))
}

// The first face is the one outside the drawing.
pub fn find_faces(pieces: [Piece]) -> List<Face> {
  spec sides = all_sides(pieces)
  proved require are_proper(pieces)
  claim are_faces(result, sides) and result[0].is_outside()

  proof sides_are_paired(pieces)
  var rings = trace_rings(pieces)
  rings.sort_with((a, b) => a.leftmost.is_before(b.leftmost))
  spec sorted = rings
  var faces: List<Face> = [Face { rings: [] }]
  for done, ring in take rings {
    invariant faces.size > 0
      and faces[0].is_outside()
      and faces.count(face => face.is_outside()) == 1
    invariant every face in faces { is_face(face, sides) }
    invariant done == sorted.size or every face in faces { starts_by(face, sorted[done]) }
    invariant every side in sides {
      faces.sum(face => face.times_walked(side))
        == sorted[..done].sum(it => it.sides.count_of(side))
    }

    if ring.is_rim {
      faces.push(Face { rings: [ring] })
    } else {
      host = host_of(ring, faces)
      spec before = faces[host]
      proof has_only_these_sides(before, sides)
      faces[host].rings.push(ring)
      proof island_is_hosted(before, faces[host], sorted[done], sides)
    }
  }

  faces
}

// Every ring that goes around an island starts to the left of it, so it's in a face already.
fn host_of(island: Ring, faces: [Face]) -> Size {
  claim result < faces.size
  claim if faces[result].has_proper_sides() { faces[result].has(island.leftmost.place()) }

  point = island.leftmost.grid_point() else panic("a drawing's leftmost point is an edge's end")
  host =
    faces.find_last_where(face => face.holds(point.position())) else panic("faces leave no gap")
  proof same_turns(faces[host].rings, place_of(point.position()), corner(point))
  host
}
