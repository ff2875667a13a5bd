import ./faces { find_faces }
import ./helpers { near_misses, polygon, position, square }
import ./pieces { split }

fn probes(edges: [Edge]) -> List<Probe> {
  find_faces(split(edges)).map(face => find_probe(face, Outline.of(face), edges))
}

test "a roomy face is probed at the middle of a pixel near its own middle" {
  [outside, inside] = probes(square(100, 100, 41)) else panic("two faces")
  expect inside == Probe { position: position(120.5, 120.5), clearance: 20.5 }
  expect outside == Probe { position: position(80.5, 120.5), clearance: 19.5 }
}

test "the middle of a pixel isn't chosen if an edge runs through it" {
  halves = square(0, 0, 1) + polygon([(0, 0), (1, 1)])
  expect probes(halves)[1..].map(probe => probe.position)
    == [position(0.75, 0.25), position(0.25, 0.75)]
}

test "a face with an island in its middle is probed beside the island" {
  spot = probes(square(0, 0, 100) + square(10, 10, 80))[1].spot()
  expect max((spot.x - 50.0).abs(), (spot.y - 50.0).abs()) > 42.0
}

test "an empty drawing has a probe too" { expect probes([]).size == 1 }

test "even the thinnest sliver gets a probe" {
  ends = near_misses[each(0..near_misses.size)]
  [_, sliver] =
    probes(polygon(ends[0..2]) + polygon(ends[2..4]) + polygon(ends[4..6])) else panic("two faces")
  expect 0.0 < sliver.clearance < 0.000000002
}
