import ../geometry/grid { Point }
import ../geometry/helpers { FewCorners }
import ../geometry/path { node_count }
import ./helpers as drawings {
  circle_around_triangles, fit_of, moved, reread, rounded, scaled, unchanged, wide_circle, windings,
}
import ./path_reader { read }
import ./shape_model { boxed, expect_board_to_show }

test "a drawing that's tiny or off the grid is scaled to fit" {
  expect reread("M0.5 0.5 h2 v2 z") == ("M100,20 L540,20 L540,460 Z", scaled)
  expect reread("M-3000 0 H3000 V1000 z") == ("M20,190 L620,190 L620,290 Z", scaled)
}

test "a drawing that's off the grid is only moved, if it can't be doubled and needn't shrink" {
  expect reread("M-5 -5 h0") == ("M320,240 L320,240 Z", moved)
  expect reread("M-320 -240 h640 v480 z") == ("M0,0 L640,0 L640,480 Z", moved)
}

test "a drawing that rounding alone brings onto the grid isn't said to have moved" {
  expect reread("M-0.3 100 H639.5 V380 Z") == ("M0,100 L640,100 L640,380 Z", rounded)
}

test "small whole numbers are enlarged if they have a quadratic, and not for a cubic" {
  expect fit_of("M10 10 Q20 0 30 10Z").scale == 30.0
  expect reread("M10 10 C15 0 25 0 30 10Z") == ("M10,10 C15,0 25,0 30,10 Z", unchanged)
}

test "whether small data is enlarged doesn't depend on its handles" {
  expect fit_of("M10 10 Q25 40 40 10Z").scale == 20.0
  expect fit_of("M73 64 A45 45 0 1 1 127 136 A45 45 0 1 1 73 64Z").scale == 4.0
  expect fit_of("M100 100 Q120 0 140 100Z") == Fit {}

  // An arc that's left out or straight is no curve.
  expect fit_of("M10 10 H30 A5 5 0 1 1 30 10 A0 5 0 0 1 20 30Z") == Fit {}
}

test "two triangles that share part of an edge get no region between them" {
  expect windings("M-30 -10 L30 10 L0 47 Z M-9 -3 L15 5 L10 -20 Z") == [-1, 1]
}

// A copy that's only moved and enlarged has the same overlaps, touches and regions.
test "whole numbers that would fit on the grid keep their exact shape, wherever they lie" (
  drawn: FewCorners,
  dx: i32,
  dy: i32,
) {
  smaller = each(1, 3, 10, 100)
  corners = drawn.map(it => (it.x / smaller + Int(dx), it.y / smaller + Int(dy)))
  start = "M{corners[0].0},{corners[0].1}"

  // The arc's handles are fractions, which mustn't disturb the other path.
  arc = if smaller > 1 { each("", "{start} a1,1 0 0 1 1,1") } else { "" }
  text = "{start} {corners.map(((x, y)) => "L{x},{y}").join(" ")} Z {arc}"
  if arc == "" { expect not read(text).adjustment.is_rounded }
  placed = read(text).paths[0].nodes[1..].map(it => (Int(it.at.x), Int(it.at.y)))
  (size, placed_size) = (extent(corners), extent(placed))
  expect placed_size >= size
  for i, (x, y) in placed {
    expect (x - placed[0].0) * size == (corners[i].0 - corners[0].0) * placed_size
    expect (y - placed[0].1) * size == (corners[i].1 - corners[0].1) * placed_size
  }
}

// How far the places reach from the first of them, across or down.
fn extent(places: [(Int, Int)]) -> Int {
  places.map(((x, y)) => max((x - places[0].0).abs(), (y - places[0].1).abs())).max() else 0
}

test "a circle that touches the side of the grid stays where it is" {
  circle = read("M150,0 A150,150 0 0 1 150,300 A150,150 0 0 1 150,0 Z")
  expect circle.adjustment == rounded and circle.paths[0].nodes[0].at == Point { x: 150, y: 0 }
}

test "a circle that fits in a corner of the grid is only rounded" {
  r = each(50..=240)
  (x, y) = each((r, r), (640 - r, 480 - r))
  (start, end) = each(("{x},{y - r}", "{x},{y + r}"), ("{x - r},{y}", "{x + r},{y}"))
  half = "A{r},{r} {each(0, 30)} 0 {each(0, 1)}"
  expect read("M{start} {half} {end} {half} {start} Z").adjustment == rounded
}

test "a circle on the grid stays there, and opens no sliver between the triangles inside it" {
  (dx, placement) = each((0, Placement.kept), (1000, Placement.moved))
  text = circle_around_triangles(dx: dx)
  expect fit_of(text) == Fit { dx: F64(-dx) } and read(text).adjustment.placement == placement
  expect windings(text) == [0, 1, 2]
}

test "a circle may touch the grid's sides wherever it starts" {
  (x, y) = each((144, 192), (-192, 144))
  half = "A240 240 0 1 {each(0, 1)}"
  text = "M{240 + x} {240 + y} {half} {240 - x} {240 - y} {half} {240 + x} {240 + y}Z"
  expect fit_of(text) == Fit {} and windings(text).size == 1
}

test "a curve gets another point only where a handle would be off the grid" {
  circle = wide_circle()
  expect read(circle).paths[0].nodes.map(it => (Int(it.at.x), Int(it.at.y)))
    == [(185, 60), (320, 15), (500, 105), (455, 420), (320, 465), (140, 375)]

  // Data that has no room for those points is shrunk, and not refused.
  expect fit_of("{circle} M300 200{" h1".repeat(193)}") == Fit {}
  full = read("{circle} M300 200{" h1".repeat(195)}")
  expect node_count(full.paths) == 200 and full.adjustment.placement == :scaled
}

// The commands that a generated shape may have.
const mixes = ["A", "CS", "QT", "LCSQTA"]

test "data that lies on the grid stays there, if it's at least 100 across" (seed: u32) {
  (width, height) = each((639.98, 479.98), (100.01, 100.01))
  shape = boxed(seed, mixes[each(0..4)], 0.01, 0.01, width, height)
  expect fit_of(shape.text) == Fit {}
  expect_board_to_show(shape)
}

test "data that would fit on the grid is never shrunk" (seed: u32, x: i16, y: i16) {
  shape = boxed(seed, mixes[each(0..4)], F64(x) / 4.0, F64(y) / 4.0, 639.98, 479.98)
  expect fit_of(shape.text).scale >= 1.0
  expect_board_to_show(shape)
}

test "data with an arc or a quadratic is enlarged if it's under 100 across" (seed: u32) {
  shape = boxed(seed, each("A", "QT"), 200.0, 200.0, 99.9, 99.9)
  expect fit_of(shape.text).scale >= 2.0
  expect_board_to_show(shape)
}

test "data that's too large is shrunk, and keeps its shape" (seed: u32) {
  expect_board_to_show(boxed(seed, mixes[each(0..4)], -50.0, 0.0, each(660.0, 9000.0), 9000.0))
}
