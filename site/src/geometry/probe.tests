import ./faces { find_faces }
import ./helpers { polygon, position, square }
import ./pieces { split }

fn probes(edges: [Edge]) -> List<Probe> {
  find_faces(split(edges)).map(face => find_probe(face, Outline.of(face), edges))
}

test "a roomy face is probed at the middle of a pixel near its own middle" {
  [outside, inside] = probes(square(100, 100, 41)) else panic("two faces")
  expect inside == Probe { position: position(120.5, 120.5), clearance: 20.5 }
  expect outside == Probe { position: position(80.5, 120.5), clearance: 19.5 }
}

test "the middle of a pixel isn't chosen if an edge runs through it" {
  halves = square(0, 0, 1) + polygon([(0, 0), (1, 1)])
  expect probes(halves)[1..].map(probe => probe.position)
    == [position(0.75, 0.25), position(0.25, 0.75)]
}

test "a face with an island in its middle is probed beside the island" {
  spot = probes(square(0, 0, 100) + square(10, 10, 80))[1].spot()
  expect max((spot.x - 50.0).abs(), (spot.y - 50.0).abs()) > 42.0
}

test "an empty drawing has a probe too" { expect probes([]).size == 1 }

// Each row is three long edges that all but meet at one point. They came from a search for the
// smallest triangles that the grid allows, and the widest circle in each is 11 ticks across.
const near_misses = [
  [(9, 16), (616, 460), (13, 470), (611, 29), (0, 67), (640, 420)],
  [(9, 8), (633, 475), (27, 460), (626, 7), (0, 258), (640, 221)],
  [(31, 15), (640, 452), (25, 459), (617, 38), (0, 13), (640, 434)],
  [(21, 21), (602, 453), (34, 478), (613, 5), (0, 92), (640, 395)],
  [(5, 28), (618, 454), (19, 459), (620, 11), (0, 149), (640, 338)],
]

test "even the thinnest sliver gets a probe" {
  ends = near_misses[each(0..near_misses.size)]
  [_, sliver] =
    probes(polygon(ends[0..2]) + polygon(ends[2..4]) + polygon(ends[4..6])) else panic("two faces")
  expect 0.0 < sliver.clearance < 0.000000002
}
