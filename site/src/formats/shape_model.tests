// Makes path data with every kind of curve, and checks that the board shows the slow model's
// outline of it.
import random
import ../geometry/curve_model { along_arc, on_cubic, on_quadratic, sampled }
import ../geometry/spot { Segment, Spot }
import ./helpers { fit_of }
import ./path_reader { read }

// `written` has the points that the text gives, with its control points.
pub data Shape { text: Text, written: List<Spot>, outline: List<Spot> }

// A seed gives the same shape at any size and place. Its points lie in a square of side `size`.
fn shape_of(seed: u32, letters: Str, size: F64 = 1.0, x: F64 = 0.0, y: F64 = 0.0) -> Shape {
  var rng = random.new(seed)
  start = Spot { x: x + size * rng.float(), y: y + size * rng.float() }
  var shape = Shape { text: "M{start.x} {start.y}", written: [start], outline: [start] }
  var (from, control, last) = (start, start, u8('M'))
  for _ in 0..1 + rng.below(4) {
    letter = letters[rng.below(letters.size)]
    [a, b, to] = List.filled_by(3, _ => Spot {
      x: x + size * rng.float(),
      y: y + size * rng.float(),
    }) else panic("three spots")

    is_mirrored = if letter == 'S' { last is 'C' | 'S' } else { last is 'Q' | 'T' }
    mirrored = if is_mirrored { control.toward(from, 2.0) } else { from }
    first = if letter is 'S' | 'T' { mirrored } else { a }
    shape.text.add(" {Char(letter)}")
    if letter == 'A' {
      radii = Spot { x: size * (0.2 + rng.float()), y: size * (0.2 + rng.float()) }
      (degrees, large, sweep) = (15.0 * F64(rng.below(48)), Int(rng.below(2)), Int(rng.below(2)))
      shape.text.add("{radii.x} {radii.y} {degrees} {large} {sweep}")
      shape.outline.append(along_arc(from, to, radii, degrees, large, sweep))
    } else if letter is 'C' | 'S' {
      shape.outline.append(sampled(t => Spot {
        x: on_cubic(from.x, first.x, b.x, to.x, t),
        y: on_cubic(from.y, first.y, b.y, to.y, t),
      }))
    } else if letter is 'Q' | 'T' {
      shape.outline.append(sampled(t => Spot {
        x: on_quadratic(from.x, first.x, to.x, t),
        y: on_quadratic(from.y, first.y, to.y, t),
      }))
    } else {
      shape.outline.push(to)
    }

    if letter is 'C' | 'Q' { shape.add_point(a) }
    if letter is 'C' | 'S' { shape.add_point(b) }
    shape.add_point(to)
    (from, control, last) = (to, if letter is 'C' | 'S' { b } else { first }, letter)
  }

  shape
}

fn Shape.add_point(edit self, spot: Spot) {
  @text.add(" {spot.x} {spot.y}")
  @written.push(spot)
}

// The corners of the box around its outline and its written points.
fn Shape.box(self) -> (Spot, Spot) {
  var low = @written[0], high = @written[0]
  for spot in @written + @outline {
    low = Spot { x: min(low.x, spot.x), y: min(low.y, spot.y) }
    high = Spot { x: max(high.x, spot.x), y: max(high.y, spot.y) }
  }

  (low, high)
}

// The shape as large as fits in a box, and in its top left corner.
pub fn boxed(seed: u32, letters: Str, x: F64, y: F64, width: F64, height: F64) -> Shape {
  (low, high) = shape_of(seed, letters).box()
  size = min(width / (high.x - low.x), height / (high.y - low.y))
  shape_of(seed, letters, size: size, x: x - low.x * size, y: y - low.y * size)
}

// Rounding shifts a curve by up to 0.71, and a cubic strays a little from its arc.
pub fn expect_board_to_show(shape: Shape) {
  fit = fit_of(shape.text)
  outline = shape.outline.map(spot => fit.place(spot))
  board = read(shape.text).paths[0].curves().flat_map(it => sampled(t => Spot {
    x: on_cubic(
      F64(it.start.x),
      F64(it.first_control.x),
      F64(it.second_control.x),
      F64(it.end.x),
      t,
    ),
    y: on_cubic(
      F64(it.start.y),
      F64(it.first_control.y),
      F64(it.second_control.y),
      F64(it.end.y),
      t,
    ),
  }))

  expect furthest_stray(outline, board) < 1.0 and furthest_stray(board, outline) < 1.0
}

fn furthest_stray(spots: [Spot], corners: [Spot]) -> F64 {
  var furthest = 0.0
  for i in 0..spots.size by 1 + spots.size / 40 {
    var least = F64.infinity()
    for j, from in corners {
      side = Segment { from, to: corners[(j + 1) % corners.size] }
      least = min(least, side.squared_distance(spots[i]))
    }

    furthest = max(furthest, least.sqrt())
  }

  furthest
}
