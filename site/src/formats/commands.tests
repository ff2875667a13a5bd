import ../geometry/spot { Segment }
import ./helpers { read_curves }
import ./pen { LooseNode, follow }
import ./scanner { BadPathData }

fn read_strokes(text: Str) -> List<List<LooseNode>> { follow(text).strokes }

// Each stroke's nodes, with any handles that are pulled out, rounded to whole numbers.
fn traced(text: Str) -> List<Text> {
  read_strokes(text).map(stroke => stroke.map(described).join(" "))
}

fn described(node: LooseNode) -> Text {
  before = if node.before == node.at { "" } else { "{place(node.before)}<" }
  after = if node.after == node.at { "" } else { ">{place(node.after)}" }
  "{before}{place(node.at)}{after}"
}

fn place(spot: Spot) -> Text {
  "{spot.x.round().to_int() else 0},{spot.y.round().to_int() else 0}"
}

test "lines may be absolute or relative, and repeat" {
  expect traced("M10 10 20 10 V30 h-5 l1 2 3 4") == ["10,10 20,10 20,30 15,30 16,32 19,36"]
  expect traced("m10 10 5 0 z l0 5 Z m1 1 H0") == ["10,10 15,10", "10,10 10,15", "11,11 0,11"]
  expect traced("") == [] and traced(" M1 1 M2 2 z") == []
}

test "numbers may be packed together" {
  expect traced("M1e1-2.2.9.9+3,4E+1 5.") fails BadPathData {
    message: "Expected a number at the end.",
    ..,
  }

  expect traced("M1e1-2.2.9.9+3,4E+1") == ["10,-2 1,1 3,40"]
}

test "S and T mirror the last control point of their own kind" {
  expect traced("M0 0C0 9 6 9 9 9S20 5 20 0") == ["0,0>0,9 6,9<9,9>12,9 20,5<20,0"]
  expect traced("M0 0Q9 9 18 0t18 0") == ["0,0>6,6 12,6<18,0>24,-6 30,-6<36,0"]
  expect traced("M0 0Q9 9 18 0S20 5 20 0") == ["0,0>6,6 12,6<18,0 20,5<20,0"]
}

test "an arc's flags choose among its four ways" {
  expect traced("M100 0A100 100 0 0 1 200 100") == ["100,0>155,0 200,45<200,100"]
  expect traced("M100 0A100 100 0 0 0 200 100") == ["100,0>100,55 145,100<200,100"]
  expect traced("M100 0a100 100 0 10100 100")
    == ["100,0>45,0 0,45<0,100>0,155 45,200<100,200>155,200 200,155<200,100"]
}

test "an arc may be tilted, too small or flat" {
  expect traced("M0 0A2 1 90 0 1 0 200") == ["0,0>28,0 50,45<50,100>50,155 28,200<0,200"]
  expect traced("M0 0A0 5 0 0 1 9 9A5 5 0 0 1 9 9") == ["0,0 9,9"]
}

test "a mistake is pointed out" {
  expect traced("L1 1") fails BadPathData { message: "Expected M at “L1 1”.", .. }
  expect traced("M1 1 L2 é") fails BadPathData { message: "Expected a number at “é”.", .. }
  expect traced("M1 1 L2 2 Z 3") fails BadPathData { message: "Expected a command at “3”.", .. }
  expect traced("M1 1 A1 1 0 2 0 3 3") fails BadPathData {
    message: "Expected 0 or 1 at “2 0 3 3”.",
    ..,
  }

  expect traced("M1 1 L1e99 0") fails BadPathData {
    message: "Expected a smaller number at “1e99 0”.",
    ..,
  }
}

test "of an arc that can't be drawn and a misspelling, the earlier is pointed out" {
  arc = "A1e-400 1e-400 0 0 1 300 300"
  expect traced("M100 300 {arc} x") fails BadPathData { is_undrawable: true, .. }
  expect traced("M100 300 x {arc}") fails BadPathData { is_undrawable: false, .. }
}

// The start, middle and end of each true curve.
fn followed(text: Str) -> List<Text> {
  read_curves(text).map(curve => [0.0, 0.5, 1.0].map(t => place(curve.at(t))).join(" "))
}

test "each subpath's true curves are closed, even if it's only a point" {
  expect followed("M0 0 Q10 20 20 0 M4 4 h2 z v2 M7 7 M9 9 Z") == [
    "0,0 10,10 20,0",
    "20,0 10,0 0,0",
    "4,4 5,4 6,4",
    "6,4 5,4 4,4",
    "4,4 4,5 4,6",
    "4,6 4,5 4,4",
    "9,9 9,9 9,9",
  ]
}

test "a true arc is on its circle all the way, where a cubic would stray" {
  [arc, _] = read_curves("M1000 0 A1000 1000 0 1 1 0 -1000") else panic("one arc and its chord")
  spot = arc.at(F64(each(0..=20)) / 20.0)
  expect spot.x.hypot(spot.y).is_near(1000.0, 1.0e-9)
}

test "only a radius of 0 makes a true arc a line, and a vast one loses no digits" {
  expect followed("M0 0 A0 5 0 0 1 200 0")[0] == "0,0 100,0 200,0"
  expect followed("M0 0 A1e-10 1e-10 0 0 1 200 0")[0] == "0,0 100,-100 200,0"
  middle = read_curves("M0 0 A1e15 1e15 0 0 1 300 400")[0].at(0.5)
  expect middle.distance_to(Spot { x: 150.0, y: 200.0 }) < 1.0e-9
}

test "no part of a true curve strays further from its chord than its slack allows" (
  numbers: [i8; 7],
  is_large: Bool,
) {
  (a, b) = (numbers[..3].map(n => "{n}").join(" "), numbers[3..].map(n => "{n}").join(" "))
  text = "M{numbers[6]} 1 C{a} {b} 7 7 7 7 7 A{a} {if is_large { 1 } else { 0 }} 1 50 {numbers[3]}"
  for curve in read_curves(text) {
    for parts in [1.0, 2.0, 8.0] {
      for t in [0.1, 0.3, 0.5, 0.8] {
        first = Segment { from: curve.chord().from, to: curve.at(1.0 / parts) }
        last = Segment { from: curve.at(1.0 - 1.0 / parts), to: curve.chord().to }
        most = curve.slack() / (parts * parts) + 1.0e-6
        expect first.squared_distance(curve.at(t / parts)).sqrt() <= most
        expect last.squared_distance(curve.at(1.0 - t / parts)).sqrt() <= most
      }
    }
  }
}

test "an arc that ends where it starts isn't a true circle, though adding decimals blurs that" {
  expect read_curves("M.1 10 h64.1 h36.3 A50 50 0 1 1 100.5 10").all(curve => curve is :line(_))
  expect followed("M100 10 a50 50 0 1 1 .0001 0")[0] == "100,10 100,-90 100,10"
}

// A count of units in the last decimal place, in one of the ways that it can be written.
fn spelled(parts: Int, places: Int, way: u8) -> Text {
  (sign, digits) = (if parts < 0 { "-" } else { "" }, parts.abs().zero_pad(places + 1))
  (whole, fraction) = (digits[..digits.size - places], digits[digits.size - places..])
  match way % 3 {
    0 => "{sign}{whole}.{fraction}"
    1 => "{parts}e-{places}"
    else => "{sign}.0{digits}00E+{whole.size + 1}"
  }
}

type Move = line | across | cubic | arc | close | move
type Walk = List<(Move, i32, i32, u8)> where it.size <= 8

// Path data in relative commands, and the place where it ends, which is added up in whole parts.
fn walked(walk: Walk, places: Int) -> (Text, Int, Int) {
  var text = "M0 0 h0", at = (0, 0), start = (0, 0)
  for (move, dx, dy, way) in walk {
    step = "{spelled(dx, places, way)} {spelled(dy, places, way / 3)}"
    text.add(match move {
      :line => " l{step}"
      :across => " h{spelled(dx, places, way)}"
      :cubic => " c1 2 3 4 {step}"
      :arc => " a9 9 0 0 1 {step}"
      :close => " z"
      :move => " m{step}"
    })

    at = match move {
      :across => (at.0 + dx, at.1)
      :close => start
      else => (at.0 + dx, at.1 + dy)
    }

    if move == :move { start = at }
  }

  (text, at.0, at.1)
}

test "an arc is drawn just if its ends differ as they're written, however the pen got there" (
  walk: Walk,
  way: u8,
) {
  places = each(1, 3, 7, 30)
  (text, x, y) = walked(walk, places)
  back = "{text} A50 50 0 1 1 {spelled(x, places, way)} {spelled(y, places, way / 3)}"
  expect read_strokes(back) == read_strokes(text) and read_curves(back) == read_curves(text)

  // The least step to the right makes a whole circle, whose top is above the step's middle.
  for (arc, halves) in [
    ("A50 50 0 1 1 {spelled(x + 1, places, way)} {spelled(y, places, way / 3)}", 1),
    ("a50 50 0 1 1 1e-{places + 20} 0", 0),
  ] {
    near = "{text} {arc}"
    (nodes, curves) = (read_strokes(near).flat_map(it => it), read_curves(near))
    middle = F64.from_decimal(2 * x + halves, -places) / 2.0
    top = Spot { x: middle, y: F64.from_decimal(y, -places) - 100.0 }
    expect nodes.size > 3 and nodes[nodes.size - 3].at.distance_to(top) < 0.001
    expect curves[curves.size - 2].at(0.5).distance_to(top) < 0.001
  }
}
