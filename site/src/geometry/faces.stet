// Groups rings into faces, which are the connected areas that the drawing cuts the plane into.
import ./grid { Position }
import ./pieces { Piece }
import ./rings { Ring, are_proper, trace_rings }

// The area inside a rim and outside some islands. The rim is the first of the rings, except that
// the face outside the drawing has none.
pub data Face { rings: List<Ring> }

pub fn Face.is_outside(self) -> Bool { not @rings.any(ring => ring.is_rim) }

// Whether the face holds a position that's on no edge.
pub fn Face.holds(self, position: Position) -> Bool {
  @rings.all(ring => ring.surrounds(position) == ring.is_rim)
}

// The first face is the one outside the drawing.
pub fn find_faces(pieces: [Piece]) -> List<Face> {
  proved require are_proper(pieces)

  var faces: List<Face> = [Face { rings: [] }], islands = List<Ring>()
  var rings = trace_rings(pieces)
  rings.sort_with((a, b) => a.leftmost.is_before(b.leftmost))
  for ring in take rings {
    if ring.is_rim { faces.push(Face { rings: [ring] }) } else { islands.push(ring) }
  }

  for island in take islands {
    host = host_of(island, faces)
    faces[host].rings.push(island)
  }

  faces
}

// The rims around an island are nested, so the innermost is the one that starts furthest right.
// None of the island's own rims starts before the island does.
fn host_of(island: Ring, faces: [Face]) -> Int {
  corner = island.leftmost.grid_point() else panic("a drawing's leftmost point is an edge's end")
  for index in reverse 1..faces.size {
    rim = faces[index].rings[0]
    if rim.leftmost.is_before(island.leftmost) and rim.surrounds(corner.position()) { return index }
  }

  0
}
