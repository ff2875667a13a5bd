import random
import ./faces { find_faces }
import ./grid { Point }
import ./helpers { near_misses, polygon, position, square }
import ./pieces { split }

fn probes(edges: [Edge]) -> List<Probe> {
  find_faces(split(edges)).map(face => find_probe(face, Outline.of(face), edges))
}

test "a roomy face is probed at the middle of a pixel near its own middle" {
  [outside, inside] = probes(square(100, 100, 41)) else panic("two faces")
  expect inside == Probe { position: position(120.5, 120.5), clearance: 20.5 }
  expect outside == Probe { position: position(80.5, 120.5), clearance: 19.5 }
}

test "the middle of a pixel isn't chosen if an edge runs through it" {
  halves = square(0, 0, 1) + polygon([(0, 0), (1, 1)])
  expect probes(halves)[1..].map(probe => probe.position)
    == [position(0.75, 0.25), position(0.25, 0.75)]
}

test "a face with an island in its middle is probed beside the island" {
  spot = probes(square(0, 0, 100) + square(10, 10, 80))[1].spot()
  expect max((spot.x - 50.0).abs(), (spot.y - 50.0).abs()) > 42.0
}

test "an empty drawing has a probe too" { expect probes([]).size == 1 }

test "even the thinnest sliver gets a probe" {
  ends = near_misses[each(0..near_misses.size)]
  [_, sliver] =
    probes(polygon(ends[0..2]) + polygon(ends[2..4]) + polygon(ends[4..6])) else panic("two faces")
  expect 0.0 < sliver.clearance < 0.000000002
}

// The distance to an edge's line if the spot is alongside it, and else to its nearer end.
fn distance_between(spot: Spot, edge: Edge) -> F64 {
  (from, to) = (Spot.of(edge.from), Spot.of(edge.to))
  (dx, dy, length) = (to.x - from.x, to.y - from.y, from.distance_to(to))
  along = ((spot.x - from.x) * dx + (spot.y - from.y) * dy) / length
  if not (0.0 < along < length) { return min(spot.distance_to(from), spot.distance_to(to)) }
  ((spot.y - from.y) * dx - (spot.x - from.x) * dy).abs() / length
}

fn room_at(spot: Spot, edges: [Edge]) -> F64 {
  var nearest = 1000.0
  for edge in edges.filter(it => it.from != it.to) {
    nearest = min(nearest, distance_between(spot, edge))
  }

  nearest
}

type Corners = List<Point> where it.size <= 12

// A delicate probe is skipped by the exported pages, so a wrong mark would hide a renderer's bug.
test "a probe is delicate just if it's within 0.01 of some edge" (corners: Corners) {
  edges = polygon(corners.map(it => (Int(it.x), Int(it.y))))
  for probe in probes(edges) {
    expect (probe.clearance - room_at(probe.spot(), edges)).abs() < 0.000001
    expect probe.is_delicate() == (probe.clearance < 0.01)
  }
}

test "a wide bar with a long hair is probed in the bar" {
  bar = polygon([(20, 10), (620, 10), (620, 40), (101, 40), (530, 470), (100, 39), (20, 40)])
  probe = probes(bar)[1]
  expect not probe.is_delicate() and probe.clearance > 10.0
}

// A box with long thin spikes on two of its sides and at the corner between, and the middle of the
// box. It may be upside down, or turned on its side.
fn spiky_box(seed: u32) -> (List<Edge>, Spot) {
  var rng = random.new(seed)
  (width, height) = (2 + rng.below([4, 30, 200][rng.below(3)]), 2 + rng.below(40))
  (gap, reach) = (1 + rng.below(12), 50 + rng.below(180))
  var corners: List<(Int, Int)> = [(0, 0)]
  for y in 0..height by gap {
    corners.push((width, y))
    if rng.below(4) > 0 { corners.extend([(width + reach, y), (width, y + 1)]) }
  }

  corners.push((width, height))
  if rng.below(2) == 0 {
    corners.extend([(width + 2 * reach / 3, height + 2 * reach / 3 + 1), (width - 1, height - 1)])
  }

  for x in reverse 1..width {
    if x % gap == 0 and rng.below(4) > 0 {
      corners.extend([(x, height), (x, height + 200), (x - 1, height)])
    }
  }

  corners.push((0, height))
  (is_mirrored, is_turned) = (rng.below(2) == 0, rng.below(2) == 0)
  placed = (corners + [(width / 2, height / 2)])
    .map(((x, y)) => if is_mirrored { (480 - x, 480 - y) } else { (x, y) })
    .map(((x, y)) => if is_turned { (y, x) } else { (x, y) })
  middle = placed[corners.size]
  (polygon(placed[..corners.size]), Spot { x: F64(middle.0), y: F64(middle.1) })
}

// A probe has about half the room of any spot in its region, or more, less the 0.71 that it may
// move to reach the middle of a pixel.
fn expect_a_fair_probe(edges: [Edge], spots: [Spot]) {
  faces = find_faces(split(edges)).filter(face => not face.is_outside())
  found = faces.map(face => find_probe(face, Outline.of(face), edges))
  for spot in spots {
    room = room_at(spot, edges)
    if room < 0.75 { continue }
    probe = found[faces.find_where(face => face.holds(spot.nearest_position())) else continue]
    expect not probe.is_delicate() and probe.clearance > room / 2.1 - 0.71
    if room >= 3.0 {
      expect [probe.position.x, probe.position.y].all(
        it => it % ticks_per_unit == ticks_per_unit / 2
      )
    }
  }
}

test "spikes never draw a probe away from where its region has room" (seed: u32) {
  (edges, middle) = spiky_box(seed)
  expect_a_fair_probe(edges, [middle])
}

test "no point of a region has far more room than its probe" (corners: Corners) {
  expect_a_fair_probe(
    polygon(corners.map(it => (Int(it.x), Int(it.y)))),
    List.filled_by(32 * 24, i => Spot { x: F64(i % 32 * 20 + 7), y: F64(i / 32 * 20 + 7) }),
  )
}
