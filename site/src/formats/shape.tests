// The board shows the shape that was pasted. These draw path data with every kind of curve, and
// compare what's read with the slow model's outline.
import random
import ../geometry/curve_model { along_arc, on_cubic, on_quadratic, sampled }
import ../geometry/spot { Segment, Spot }
import ./fitting { Fit }
import ./helpers { fit_of }
import ./path_reader { read }
import ./scanner { BadPathData }

// `written` has the points that the text gives, with its control points.
data Shape { text: Text, written: List<Spot>, outline: List<Spot> }

// A seed gives the same shape at any size and place. Its points lie in a square of side `size`.
fn shape_of(seed: u32, letters: Str, size: F64 = 1.0, x: F64 = 0.0, y: F64 = 0.0) -> Shape {
  var rng = random.new(seed)
  start = Spot { x: x + size * rng.float(), y: y + size * rng.float() }
  var shape = Shape { text: "M{start.x} {start.y}", written: [start], outline: [start] }
  var (from, control, last) = (start, start, u8('M'))
  for _ in 0..1 + rng.below(4) {
    letter = letters[rng.below(letters.size)]
    [a, b, to] = List.filled_by(3, _ => Spot {
      x: x + size * rng.float(),
      y: y + size * rng.float(),
    }) else panic("three spots")

    is_mirrored = if letter == 'S' { last is 'C' | 'S' } else { last is 'Q' | 'T' }
    mirrored = if is_mirrored { control.toward(from, 2.0) } else { from }
    first = if letter is 'S' | 'T' { mirrored } else { a }
    shape.text.add(" {Char(letter)}")
    if letter == 'A' {
      radii = Spot { x: size * (0.2 + rng.float()), y: size * (0.2 + rng.float()) }
      (degrees, large, sweep) = (15.0 * F64(rng.below(48)), Int(rng.below(2)), Int(rng.below(2)))
      shape.text.add("{radii.x} {radii.y} {degrees} {large} {sweep}")
      shape.outline.append(along_arc(from, to, radii, degrees, large, sweep))
    } else if letter is 'C' | 'S' {
      shape.outline.append(sampled(t => Spot {
        x: on_cubic(from.x, first.x, b.x, to.x, t),
        y: on_cubic(from.y, first.y, b.y, to.y, t),
      }))
    } else if letter is 'Q' | 'T' {
      shape.outline.append(sampled(t => Spot {
        x: on_quadratic(from.x, first.x, to.x, t),
        y: on_quadratic(from.y, first.y, to.y, t),
      }))
    } else {
      shape.outline.push(to)
    }

    if letter is 'C' | 'Q' { shape.add_point(a) }
    if letter is 'C' | 'S' { shape.add_point(b) }
    shape.add_point(to)
    (from, control, last) = (to, if letter is 'C' | 'S' { b } else { first }, letter)
  }

  shape
}

fn Shape.add_point(edit self, spot: Spot) {
  @text.add(" {spot.x} {spot.y}")
  @written.push(spot)
}

// The corners of the box around its outline and its written points.
fn Shape.box(self) -> (Spot, Spot) {
  var low = @written[0], high = @written[0]
  for spot in @written + @outline {
    low = Spot { x: min(low.x, spot.x), y: min(low.y, spot.y) }
    high = Spot { x: max(high.x, spot.x), y: max(high.y, spot.y) }
  }

  (low, high)
}

// The shape as large as fits in a box, and in its top left corner.
fn boxed(seed: u32, letters: Str, x: F64, y: F64, width: F64, height: F64) -> Shape {
  (low, high) = shape_of(seed, letters).box()
  size = min(width / (high.x - low.x), height / (high.y - low.y))
  shape_of(seed, letters, size: size, x: x - low.x * size, y: y - low.y * size)
}

// Rounding shifts a curve by up to 0.71, and a cubic strays a little from its arc.
fn expect_board_to_show(shape: Shape) {
  fit = fit_of(shape.text)
  outline = shape.outline.map(spot => fit.place(spot))
  board = read(shape.text).paths[0].curves().flat_map(it => sampled(t => Spot {
    x: on_cubic(
      F64(it.start.x),
      F64(it.first_control.x),
      F64(it.second_control.x),
      F64(it.end.x),
      t,
    ),
    y: on_cubic(
      F64(it.start.y),
      F64(it.first_control.y),
      F64(it.second_control.y),
      F64(it.end.y),
      t,
    ),
  }))

  expect furthest_stray(outline, board) < 1.0 and furthest_stray(board, outline) < 1.0
}

fn furthest_stray(spots: [Spot], corners: [Spot]) -> F64 {
  var furthest = 0.0
  for i in 0..spots.size by 1 + spots.size / 40 {
    var least = F64.infinity()
    for j, from in corners {
      side = Segment { from, to: corners[(j + 1) % corners.size] }
      least = min(least, side.squared_distance(spots[i]))
    }

    furthest = max(furthest, least.sqrt())
  }

  furthest
}

const mixes = ["A", "CS", "QT", "LCSQTA"]

test "data that lies on the grid stays there, if it's at least 100 across" (seed: u32) {
  (width, height) = each((639.98, 479.98), (100.01, 100.01))
  shape = boxed(seed, mixes[each(0..4)], 0.01, 0.01, width, height)
  expect fit_of(shape.text) == Fit {}
  expect_board_to_show(shape)
}

test "data that would fit on the grid is never shrunk" (seed: u32, x: i16, y: i16) {
  shape = boxed(seed, mixes[each(0..4)], F64(x) / 4.0, F64(y) / 4.0, 639.98, 479.98)
  expect fit_of(shape.text).scale >= 1.0
  expect_board_to_show(shape)
}

test "data with an arc or a quadratic is enlarged if it's under 100 across" (seed: u32) {
  shape = boxed(seed, each("A", "QT"), 200.0, 200.0, 99.9, 99.9)
  expect fit_of(shape.text).scale >= 2.0
  expect_board_to_show(shape)
}

test "data that's too large is shrunk, and keeps its shape" (seed: u32) {
  expect_board_to_show(boxed(seed, mixes[each(0..4)], -50.0, 0.0, each(660.0, 9000.0), 9000.0))
}

type Radius = Int where 1 <= it <= 99
type Power = Int where 2 <= it <= 305

// Radii that are too short grow in proportion, so only their ratio matters.
test "radii grow as SVG says, however small they are" (
  radii: (Radius, Radius),
  power: Power,
  degrees: i16,
  end: (u8, u8),
) {
  (large, sweep) = each((0, 0), (0, 1), (1, 1))
  (from, to) = (Spot { x: 300.0, y: 300.0 }, Spot { x: F64(end.0), y: F64(end.1) })
  short = Spot { x: F64(radii.0) / 100.0, y: F64(radii.1) / 100.0 }
  expect_board_to_show(Shape {
    text: "M300 300 A{radii.0}e-{power} -{radii.1}e-{power} {degrees} {large} {sweep} {to.x} {to.y}",
    written: [from, to],
    outline: [from] + along_arc(from, to, short, F64(degrees), large, sweep),
  })
}

// Along the chord, the ellipse is no more than that chord. Across it, it's a needle of great
// height.
test "one tiny radius makes a needle that lies as the arc is tilted" (power: Power) {
  eighths = each(-8..=8)
  (x, y) = [(1, 0), (1, 1), (0, 1), (-1, 1)][eighths.floor_mod(4)]
  rest = "{45 * eighths} 0 1 {300 + 100 * x} {200 + 100 * y}"
  expect fit_of("M300 200 A1 1e-{power + 2} {rest}") == Fit {}
  if power < 290 {
    height = 50.0 * F64(x).hypot(F64(y)) * F64.from_decimal(1, power)
    expect 400.0 < fit_of("M300 200 A1e-{power} 1 {rest}").scale * height < 640.0
  }
}

test "an arc that floats can't draw is refused, and never drawn as something else" {
  radii = each("1e-400 1e-400", "5e-324 7e-324", "1 1e-99999999999999999999", "1e-300 1e15")
  expect read("M100 300 A{radii} 0 0 1 300 300Z") fails BadPathData { .. }
}

test "a shape of any smallness is shown, or else the page says that it was rounded" {
  side = "1e-{each(0..=20)}"
  reading = read(each("M0 0 h{side} v{side} z", "M0 0 a{side} {side} 0 0 1 {side} 0"))
  expect reading.adjustment.is_rounded or reading.paths[0].nodes.size == 3
}
