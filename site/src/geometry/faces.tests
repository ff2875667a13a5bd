import ./grid { Edge }
import ./helpers { Small, polygon, position, small_polygons, square }
import ./pieces { split }
import ./winding { is_on_path }

fn enclosed_count(edges: [Edge]) -> Int { find_faces(split(edges)).size - 1 }

test "a square encloses one face, a bow tie two and a pentagram six" {
  expect enclosed_count([]) == 0
  expect enclosed_count(square(0, 0, 4)) == 1
  expect enclosed_count(polygon([(0, 0), (3, 1), (3, 0), (0, 1)])) == 2
  expect enclosed_count(polygon([(50, 0), (79, 90), (2, 35), (98, 35), (21, 90)])) == 6
}

test "overlapping edges make no face between them" {
  expect enclosed_count(square(0, 0, 4) + square(0, 0, 4)) == 1
  expect enclosed_count(square(0, 0, 4) + square(4, 1, 2)) == 2
  expect enclosed_count(polygon([(0, 0), (6, 3), (2, 1), (4, 2)])) == 0
  expect enclosed_count(polygon([(0, 0), (4, 0), (9, 0), (4, 0), (4, 4)])) == 1
}

test "touching corners make no face between them" {
  expect enclosed_count(square(0, 0, 2) + square(2, 2, 2)) == 2
  expect enclosed_count(square(0, 0, 4) + polygon([(0, 2), (2, 1), (2, 3)])) == 2

  // These three edges cross at (2/3, 2/3), which no float can hold.
  spokes = polygon([(0, 0), (2, 2)]) + polygon([(0, 1), (2, 0)]) + polygon([(1, 0), (0, 2)])
  expect enclosed_count(spokes) == 0
}

test "an island belongs to the innermost face around it" {
  faces = find_faces(split(square(4, 4, 2) + square(0, 0, 20) + square(2, 2, 6) + square(12, 4, 2)))
  expect faces.map(face => face.rings.count(ring => not ring.is_rim)) == [1, 2, 1, 0, 0]
  expect faces.find_where(face => face.holds(position(3.0, 5.0))) == 2
}

test "a position off the path is in exactly one face" (polygons: List<List<(Small, Small)>>) {
  edges = small_polygons(polygons)
  faces = find_faces(split(edges))
  for across in -1..=13 {
    for down in -1..=9 {
      at = position(F64(across) / 3.0, F64(down) / 2.0)
      if not is_on_path(edges, at) { expect faces.count(face => face.holds(at)) == 1 }
    }
  }
}
