import random
import ../geometry/path { flatten }
import ../geometry/tangle { Tangle }
import ./helpers {
  box_with_no_arc, circle_around_triangles, fit_of, half_disc, odd_number, parted_arc,
  small_box_with_no_arc, wide_circle,
}
import ./path_writer

const unchanged = Adjustment {}
const rounded = Adjustment { is_rounded: true }
const moved = Adjustment { placement: :moved }
const scaled = Adjustment { placement: :scaled }

fn reread(text: Str) -> (Text, Adjustment) {
  reading = read(text)
  (path_writer.write(reading.paths), reading.adjustment)
}

test "whole numbers on the grid are kept, and an open subpath is closed" {
  expect reread("M0 0h4v4 m2 2 L9 9 6 9 6 6") == ("M0,0 L4,0 L4,4 Z\nM6,6 L9,9 L6,9 Z", unchanged)
  expect reread("M5 5 L5 5") == ("M5,5 L5,5 Z", unchanged)
  expect reread(" ") == ("", unchanged)
}

test "fractions are rounded in a large drawing" {
  expect reread("M0.4 0 H200.6 V99.5z") == ("M0,0 L201,0 L201,100 Z", rounded)
}

test "a drawing that's tiny or off the grid is scaled to fit" {
  expect reread("M0.5 0.5 h2 v2 z") == ("M100,20 L540,20 L540,460 Z", scaled)
  expect reread("M-3000 0 H3000 V1000 z") == ("M20,190 L620,190 L620,290 Z", scaled)
}

test "a drawing that's off the grid is only moved, if it can't be doubled and needn't shrink" {
  expect reread("M-5 -5 h0") == ("M320,240 L320,240 Z", moved)
  expect reread("M-320 -240 h640 v480 z") == ("M0,0 L640,0 L640,480 Z", moved)
}

test "a drawing that rounding alone brings onto the grid isn't said to have moved" {
  expect reread("M-0.3 100 H639.5 V380 Z") == ("M0,100 L640,100 L640,380 Z", rounded)
}

test "it counts as rounding if just one handle is shifted" {
  expect read(each("M0 0 C0 100.5 200 100 200 0", "M0 0 C0 100 200.5 100 200 0")).adjustment
    == rounded
  expect read("M0 0 Q100 100 300 0").adjustment == rounded
  expect read("M0 0 Q150 150 300 0").adjustment == unchanged
}

test "a float's last digits don't count as rounding" {
  expect read("M0 0 H200 m-199.9 0 m64.1 0 m36.8 0 v200 h50").adjustment == unchanged
  expect read("M0 0 H200.00000000000003 V200").adjustment == unchanged
  expect read("M0.1 0.1 h4.3 v4.4").adjustment == scaled
  expect read("M1000000002 0 h900 v300").adjustment == scaled
}

test "it counts as rounding if a tiny gap is closed, or a fraction is lost far from the grid" {
  expect read("M100 0 H300 V200 Z M300.000001 0 H400 V200 Z").adjustment == rounded
  expect read("M1e14 0 h400.25 v300").adjustment == Adjustment { ..moved, is_rounded: true }
}

// The first two corners make it too wide to enlarge, and it's moved by whole units or not at all.
test "data that isn't scaled is called rounded just if it has a fraction" (
  corners: Corners,
  dx: i16,
  seed: u32,
) {
  var rng = random.new(seed)
  var text = "M{dx},0 h400", last = (4000, 0), has_fraction = false
  for corner in corners {
    (x, y) = (10 * (corner.x / 2), 10 * (corner.y / 2))
    tenths = if rng.below(2 * corners.size) == 0 { Int(rng.below(10)) } else { 0 }
    next = if rng.below(2) == 0 { (x + tenths, y) } else { (x, y + tenths) }

    // The pen gets there by way of a fraction, which leaves an error in the last digits.
    text.add(" m{in_tenths(next.0 - last.0 - 7, next.1 - last.1 - 1)} m.7,.1 h0")
    (last, has_fraction) = (next, has_fraction or tenths > 0)
  }

  expect read(text).adjustment.is_rounded == has_fraction
}

fn windings(text: Str) -> List<Int> {
  Tangle.of(flatten(read(text).paths, 16)).enclosed().map(region => region.winding).sorted()
}

test "two triangles that share part of an edge get no region between them" {
  expect windings("M-30 -10 L30 10 L0 47 Z M-9 -3 L15 5 L10 -20 Z") == [-1, 1]
}

type Corners = List<Point> where 2 <= it.size <= 8

// A copy that's only moved and enlarged has the same overlaps, touches and regions.
test "whole numbers that would fit on the grid keep their exact shape, wherever they lie" (
  drawn: Corners,
  dx: i32,
  dy: i32,
) {
  smaller = each(1, 3, 10, 100)
  corners = drawn.map(it => (it.x / smaller + Int(dx), it.y / smaller + Int(dy)))
  start = "M{corners[0].0},{corners[0].1}"

  // The arc's handles are fractions, which mustn't disturb the other path.
  arc = if smaller > 1 { each("", "{start} a1,1 0 0 1 1,1") } else { "" }
  text = "{start} {corners.map(((x, y)) => "L{x},{y}").join(" ")} Z {arc}"
  if arc == "" { expect not read(text).adjustment.is_rounded }
  placed = read(text).paths[0].nodes[1..].map(it => (Int(it.at.x), Int(it.at.y)))
  (size, placed_size) = (extent(corners), extent(placed))
  expect placed_size >= size
  for i, (x, y) in placed {
    expect (x - placed[0].0) * size == (corners[i].0 - corners[0].0) * placed_size
    expect (y - placed[0].1) * size == (corners[i].1 - corners[0].1) * placed_size
  }
}

// How far the places reach from the first of them, across or down.
fn extent(places: [(Int, Int)]) -> Int {
  places.map(((x, y)) => max((x - places[0].0).abs(), (y - places[0].1).abs())).max() else 0
}

test "an edge that two boxes share stays shared, though one reaches it by adding decimals" {
  boxes = read("M.1 10 h64.1 h36.3 v200 H.1 z M100.5 10 h100 v200 h-100 z").paths
  expect boxes[0].nodes[2].at == boxes[1].nodes[0].at
}

test "a circle that touches the side of the grid stays where it is" {
  circle = read("M150,0 A150,150 0 0 1 150,300 A150,150 0 0 1 150,0 Z")
  expect circle.adjustment == rounded and circle.paths[0].nodes[0].at == Point { x: 150, y: 0 }
}

fn in_tenths(x: Int, y: Int) -> Text {
  "{(F64(x) / 10.0).to_fixed(1)},{(F64(y) / 10.0).to_fixed(1)}"
}

// Many of the corners are halfway between two lines of the grid, or on one of its sides.
test "a shape is read the same in relative commands as in absolute ones" (seed: u32) {
  var rng = random.new(seed)
  var absolute = "M0,0", relative = "M0,0", last = (0, 0)
  for _ in 0..30 {
    (x, y) = match rng.below(4) {
      0 => (6400 * Int(rng.below(2)), 4800 * Int(rng.below(2)))
      1 => (10 * Int(rng.below(640)) + 5, 10 * Int(rng.below(480)) + 5)
      else => (Int(rng.below(6401)), Int(rng.below(4801)))
    }

    absolute.add(" L{in_tenths(x, y)}")
    relative.add(" l{in_tenths(x - last.0, y - last.1)}")
    last = (x, y)
  }

  expect read(relative) == read(absolute)
}

test "a circle that fits in a corner of the grid is only rounded" {
  r = each(50..=240)
  (x, y) = each((r, r), (640 - r, 480 - r))
  (start, end) = each(("{x},{y - r}", "{x},{y + r}"), ("{x - r},{y}", "{x + r},{y}"))
  half = "A{r},{r} {each(0, 30)} 0 {each(0, 1)}"
  expect read("M{start} {half} {end} {half} {start} Z").adjustment == rounded
}

test "a drawing may have 200 points and no more" {
  expect node_count(read("M0 0" + " h1".repeat(199)).paths) == 200
  expect read("M0 0" + " h1".repeat(200)) fails BadPathData {
    message: "That has 201 points, and the most is 200.",
    ..,
  }
}

test "odd numbers in any command are read or refused" (commands: List<(u8, List<u8>)>) {
  var text = "M1 1"
  for (letter, numbers) in commands {
    text.push("LHVCSQTAaZm".bytes[letter % 11])
    text.add(numbers.map(n => odd_number(n)).join(" "))
  }

  reading = read(text) catch _ { return }
  expect reading.paths.all(path => not path.nodes.is_empty())
}

fn flattened(text: Str) -> Text { path_writer.write_flattened(read(text).paths, 16) }

test "an arc that ends where it starts is left out, though the pen got there by adding decimals" {
  (text, path, winding) = each(
    (box_with_no_arc, "M100,100 L300,100 L300,300 L100,300 Z", 1),
    (small_box_with_no_arc, "M298,20 L342,20 L342,460 L298,460 Z", 1),
    (parted_arc, "M620,90 L20,90 L20,390 Z", -1),
  )

  expect flattened(text) == path and windings(text) == [winding]
}

test "a circle on the grid stays there, and opens no sliver between the triangles inside it" {
  (dx, placement) = each((0, Placement.kept), (1000, Placement.moved))
  text = circle_around_triangles(dx: dx)
  expect fit_of(text) == Fit { dx: F64(-dx) } and read(text).adjustment.placement == placement
  expect windings(text) == [0, 1, 2]
}

test "small whole numbers are enlarged if they have a quadratic, and not for a cubic" {
  expect fit_of("M10 10 Q20 0 30 10Z").scale == 30.0
  expect reread("M10 10 C15 0 25 0 30 10Z") == ("M10,10 C15,0 25,0 30,10 Z", unchanged)
}

test "whether small data is enlarged doesn't depend on its handles" {
  expect fit_of("M10 10 Q25 40 40 10Z").scale == 20.0
  expect fit_of("M73 64 A45 45 0 1 1 127 136 A45 45 0 1 1 73 64Z").scale == 4.0
  expect fit_of("M100 100 Q120 0 140 100Z") == Fit {}

  // An arc that's left out or straight is no curve.
  expect fit_of("M10 10 H30 A5 5 0 1 1 30 10 A0 5 0 0 1 20 30Z") == Fit {}
}

test "a circle may touch the grid's sides wherever it starts" {
  (x, y) = each((144, 192), (-192, 144))
  half = "A240 240 0 1 {each(0, 1)}"
  text = "M{240 + x} {240 + y} {half} {240 - x} {240 - y} {half} {240 + x} {240 + y}Z"
  expect fit_of(text) == Fit {} and windings(text).size == 1
}

test "a curve gets another point only where a handle would be off the grid" {
  circle = wide_circle()
  expect read(circle).paths[0].nodes.map(it => (Int(it.at.x), Int(it.at.y)))
    == [(185, 60), (320, 15), (500, 105), (455, 420), (320, 465), (140, 375)]

  // Data that has no room for those points is shrunk, and not refused.
  expect fit_of("{circle} M300 200{" h1".repeat(193)}") == Fit {}
  full = read("{circle} M300 200{" h1".repeat(195)}")
  expect node_count(full.paths) == 200 and full.adjustment.placement == :scaled
}

test "a tiny radius grows to make a half disc, and only 0 makes a line" {
  expect windings(half_disc) == [1]
  expect flattened(half_disc) == flattened("M100 300 A100 100 0 0 1 300 300Z")
  expect flattened("M100 300 A{each("0 0", "1e-400 -0.0e9")} 0 0 1 300 300Z")
    == "M100,300 L300,300 Z"
}

test "a circle whose ends all but meet is a disc, whatever floats make of them" {
  expect windings("M300 100 a100 100 0 1 1 {each("-.00001", "-1e-200")} 0z") == [1]
}
