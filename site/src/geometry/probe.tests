import ./faces { find_faces }
import ./grid { Point }
import ./helpers { near_misses, polygon, position, square }
import ./pieces { split }

fn probes(edges: [Edge]) -> List<Probe> {
  find_faces(split(edges)).map(face => find_probe(face, Outline.of(face), edges))
}

test "a roomy face is probed at the middle of a pixel near its own middle" {
  [outside, inside] = probes(square(100, 100, 41)) else panic("two faces")
  expect inside == Probe { position: position(120.5, 120.5), clearance: 20.5 }
  expect outside == Probe { position: position(80.5, 120.5), clearance: 19.5 }
}

test "the middle of a pixel isn't chosen if an edge runs through it" {
  halves = square(0, 0, 1) + polygon([(0, 0), (1, 1)])
  expect probes(halves)[1..].map(probe => probe.position)
    == [position(0.75, 0.25), position(0.25, 0.75)]
}

test "a face with an island in its middle is probed beside the island" {
  spot = probes(square(0, 0, 100) + square(10, 10, 80))[1].spot()
  expect max((spot.x - 50.0).abs(), (spot.y - 50.0).abs()) > 42.0
}

test "an empty drawing has a probe too" { expect probes([]).size == 1 }

test "even the thinnest sliver gets a probe" {
  ends = near_misses[each(0..near_misses.size)]
  [_, sliver] =
    probes(polygon(ends[0..2]) + polygon(ends[2..4]) + polygon(ends[4..6])) else panic("two faces")
  expect 0.0 < sliver.clearance < 0.000000002
}

// The distance to an edge's line if the spot is alongside it, and else to its nearer end.
fn distance_between(spot: Spot, edge: Edge) -> F64 {
  (from, to) = (Spot.of(edge.from), Spot.of(edge.to))
  (dx, dy, length) = (to.x - from.x, to.y - from.y, from.distance_to(to))
  along = ((spot.x - from.x) * dx + (spot.y - from.y) * dy) / length
  if not (0.0 < along < length) { return min(spot.distance_to(from), spot.distance_to(to)) }
  ((spot.y - from.y) * dx - (spot.x - from.x) * dy).abs() / length
}

type Corners = List<Point> where it.size <= 12

// A delicate probe is skipped by the exported pages, so a wrong mark would hide a renderer's bug.
test "a probe is delicate just if it's within 0.01 of some edge" (corners: Corners) {
  edges = polygon(corners.map(it => (Int(it.x), Int(it.y))))
  for probe in probes(edges) {
    var nearest = 1000.0
    for edge in edges.filter(it => it.from != it.to) {
      nearest = min(nearest, distance_between(probe.spot(), edge))
    }

    expect (probe.clearance - nearest).abs() < 0.000001
    expect probe.is_delicate() == (probe.clearance < 0.01)
  }
}

test "a wide bar with a long hair is probed in the bar" {
  bar = polygon([(20, 10), (620, 10), (620, 40), (101, 40), (530, 470), (100, 39), (20, 40)])
  probe = probes(bar)[1]
  expect not probe.is_delicate() and probe.clearance > 10.0
}
