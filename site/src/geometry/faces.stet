// Groups rings into faces, which are the connected areas that the drawing cuts the plane into.
import ./grid { Position }
import ./pieces { Piece }
import ./rings { Ring, trace_rings }

// The area inside a rim and outside its islands. Only the face outside the drawing has no rim.
pub data Face { rim: Ring?, islands: List<Ring> = [] }

// The first face is the one outside the drawing.
pub fn find_faces(pieces: [Piece]) -> List<Face> {
  var faces: List<Face> = [Face { rim: none }], islands = List<Ring>()
  var rings = trace_rings(pieces)
  rings.sort_with((a, b) => a.leftmost.is_before(b.leftmost))
  for ring in take rings {
    if ring.is_rim { faces.push(Face { rim: ring }) } else { islands.push(ring) }
  }

  for island in take islands {
    host = host_of(island, faces)
    faces[host].islands.push(island)
  }

  faces
}

// The rims around an island are nested, so the innermost is the one that starts furthest right.
// None of the island's own rims starts before the island does.
fn host_of(island: Ring, faces: [Face]) -> Int {
  corner = island.leftmost.grid_point() else panic("a drawing's leftmost point is an edge's end")
  host = faces.find_last_where(face => {
    face.rim is some(rim)
      and rim.leftmost.is_before(island.leftmost)
      and rim.surrounds(corner.position())
  })

  host else 0
}

// Whether the face holds a position that's on no edge.
pub fn Face.holds(self, position: Position) -> Bool {
  is_within_rim = if @rim is some(rim) { rim.surrounds(position) } else { true }
  is_within_rim and not @islands.any(island => island.surrounds(position))
}
