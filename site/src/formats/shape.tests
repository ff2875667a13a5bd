// The board shows the shape that was pasted, even if it's tiny or has odd arcs. Ordinary shapes are
// compared with the slow model in fitting.tests.
import ../geometry/curve_model { along_arc }
import ../geometry/spot { Spot }
import ./fitting { Fit }
import ./helpers { box_with_no_arc, fit_of, half_disc, parted_arc, small_box_with_no_arc, windings }
import ./path_reader { read }
import ./path_writer
import ./scanner { BadPathData }
import ./shape_model { Shape, expect_board_to_show }

type Radius = Int where 1 <= it <= 99
type Power = Int where 2 <= it <= 305

// Radii that are too short grow in proportion, so only their ratio matters.
test "radii grow as SVG says, however small they are" (
  radii: (Radius, Radius),
  power: Power,
  degrees: i16,
  end: (u8, u8),
) {
  (large, sweep) = each((0, 0), (0, 1), (1, 1))
  (from, to) = (Spot { x: 300.0, y: 300.0 }, Spot { x: F64(end.0), y: F64(end.1) })
  short = Spot { x: F64(radii.0) / 100.0, y: F64(radii.1) / 100.0 }
  expect_board_to_show(Shape {
    text: "M300 300 A{radii.0}e-{power} -{radii.1}e-{power} {degrees} {large} {sweep} {to.x} {to.y}",
    written: [from, to],
    outline: [from] + along_arc(from, to, short, F64(degrees), large, sweep),
  })
}

// Along the chord, the ellipse is no more than that chord. Across it, it's a needle of great
// height.
test "one tiny radius makes a needle that lies as the arc is tilted" (power: Power) {
  eighths = each(-8..=8)
  (x, y) = [(1, 0), (1, 1), (0, 1), (-1, 1)][eighths.floor_mod(4)]
  rest = "{45 * eighths} 0 1 {300 + 100 * x} {200 + 100 * y}"
  expect fit_of("M300 200 A1 1e-{power + 2} {rest}") == Fit {}
  if power < 290 {
    height = 50.0 * F64(x).hypot(F64(y)) * F64.from_decimal(1, power)
    expect 400.0 < fit_of("M300 200 A1e-{power} 1 {rest}").scale * height < 640.0
  }
}

test "an arc that floats can't draw is refused, and never drawn as something else" {
  radii = each("1e-400 1e-400", "5e-324 7e-324", "1 1e-99999999999999999999", "1e-300 1e15")
  expect read("M100 300 A{radii} 0 0 1 300 300Z") fails BadPathData { .. }
}

test "a shape of any smallness is shown, or else the page says that it was rounded" {
  side = "1e-{each(0..=20)}"
  reading = read(each("M0 0 h{side} v{side} z", "M0 0 a{side} {side} 0 0 1 {side} 0"))
  expect reading.adjustment.is_rounded or reading.paths[0].nodes.size == 3
}

fn flattened(text: Str) -> Text { path_writer.write_flattened(read(text).paths, 16) }

test "an arc that ends where it starts is left out, though the pen got there by adding decimals" {
  (text, path, winding) = each(
    (box_with_no_arc, "M100,100 L300,100 L300,300 L100,300 Z", 1),
    (small_box_with_no_arc, "M298,20 L342,20 L342,460 L298,460 Z", 1),
    (parted_arc, "M620,90 L20,90 L20,390 Z", -1),
  )

  expect flattened(text) == path and windings(text) == [winding]
}

test "a tiny radius grows to make a half disc, and only 0 makes a line" {
  expect windings(half_disc) == [1]
  expect flattened(half_disc) == flattened("M100 300 A100 100 0 0 1 300 300Z")
  expect flattened("M100 300 A{each("0 0", "1e-400 -0.0e9")} 0 0 1 300 300Z")
    == "M100,300 L300,300 Z"
}

test "a circle whose ends all but meet is a disc, whatever floats make of them" {
  expect windings("M300 100 a100 100 0 1 1 {each("-.00001", "-1e-200")} 0z") == [1]
}
