import random
import ../geometry/helpers { FewCorners }
import ./helpers as drawings { moved, odd_number, reread, rounded, scaled, unchanged }

test "whole numbers on the grid are kept, and an open subpath is closed" {
  expect reread("M0 0h4v4 m2 2 L9 9 6 9 6 6") == ("M0,0 L4,0 L4,4 Z\nM6,6 L9,9 L6,9 Z", unchanged)
  expect reread("M5 5 L5 5") == ("M5,5 L5,5 Z", unchanged)
  expect reread(" ") == ("", unchanged)
}

test "fractions are rounded in a large drawing" {
  expect reread("M0.4 0 H200.6 V99.5z") == ("M0,0 L201,0 L201,100 Z", rounded)
}

test "it counts as rounding if just one handle is shifted" {
  expect read(each("M0 0 C0 100.5 200 100 200 0", "M0 0 C0 100 200.5 100 200 0")).adjustment
    == rounded
  expect read("M0 0 Q100 100 300 0").adjustment == rounded
  expect read("M0 0 Q150 150 300 0").adjustment == unchanged
}

test "a float's last digits don't count as rounding" {
  expect read("M0 0 H200 m-199.9 0 m64.1 0 m36.8 0 v200 h50").adjustment == unchanged
  expect read("M0 0 H200.00000000000003 V200").adjustment == unchanged
  expect read("M0.1 0.1 h4.3 v4.4").adjustment == scaled
  expect read("M1000000002 0 h900 v300").adjustment == scaled
}

test "it counts as rounding if a tiny gap is closed, or a fraction is lost far from the grid" {
  expect read("M100 0 H300 V200 Z M300.000001 0 H400 V200 Z").adjustment == rounded
  expect read("M1e14 0 h400.25 v300").adjustment == Adjustment { ..moved, is_rounded: true }
}

// The first two corners make it too wide to enlarge, and it's moved by whole units or not at all.
test "data that isn't scaled is called rounded just if it has a fraction" (
  corners: FewCorners,
  dx: i16,
  seed: u32,
) {
  var rng = random.new(seed)
  var text = "M{dx},0 h400", last = (4000, 0), has_fraction = false
  for corner in corners {
    (x, y) = (10 * (corner.x / 2), 10 * (corner.y / 2))
    tenths = if rng.below(2 * corners.size) == 0 { Int(rng.below(10)) } else { 0 }
    next = if rng.below(2) == 0 { (x + tenths, y) } else { (x, y + tenths) }

    // The pen gets there by way of a fraction, which leaves an error in the last digits.
    text.add(" m{in_tenths(next.0 - last.0 - 7, next.1 - last.1 - 1)} m.7,.1 h0")
    (last, has_fraction) = (next, has_fraction or tenths > 0)
  }

  expect read(text).adjustment.is_rounded == has_fraction
}

test "an edge that two boxes share stays shared, though one reaches it by adding decimals" {
  boxes = read("M.1 10 h64.1 h36.3 v200 H.1 z M100.5 10 h100 v200 h-100 z").paths
  expect boxes[0].nodes[2].at == boxes[1].nodes[0].at
}

fn in_tenths(x: Int, y: Int) -> Text {
  "{(F64(x) / 10.0).to_fixed(1)},{(F64(y) / 10.0).to_fixed(1)}"
}

// Many of the corners are halfway between two lines of the grid, or on one of its sides.
test "a shape is read the same in relative commands as in absolute ones" (seed: u32) {
  var rng = random.new(seed)
  var absolute = "M0,0", relative = "M0,0", last = (0, 0)
  for _ in 0..30 {
    (x, y) = match rng.below(4) {
      0 => (6400 * Int(rng.below(2)), 4800 * Int(rng.below(2)))
      1 => (10 * Int(rng.below(640)) + 5, 10 * Int(rng.below(480)) + 5)
      else => (Int(rng.below(6401)), Int(rng.below(4801)))
    }

    absolute.add(" L{in_tenths(x, y)}")
    relative.add(" l{in_tenths(x - last.0, y - last.1)}")
    last = (x, y)
  }

  expect read(relative) == read(absolute)
}

test "a drawing may have 200 points and no more" {
  expect node_count(read("M0 0" + " h1".repeat(199)).paths) == 200
  expect read("M0 0" + " h1".repeat(200)) fails BadPathData {
    message: "That has 201 points, and the most is 200.",
    ..,
  }
}

test "odd numbers in any command are read or refused" (commands: List<(u8, List<u8>)>) {
  var text = "M1 1"
  for (letter, numbers) in commands {
    text.push("LHVCSQTAaZm".bytes[letter % 11])
    text.add(numbers.map(n => odd_number(n)).join(" "))
  }

  reading = read(text) catch _ { return }
  expect reading.paths.all(path => not path.nodes.is_empty())
}
