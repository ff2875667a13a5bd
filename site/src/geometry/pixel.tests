import ./grid { Point }
import ./helpers { is_untouched_middle, point, polygon, position, square }

test "only the very middle of a pixel is a pixel probe, on the grid or off it" {
  (x, y) = each((5.5, 7.5), (-19.5, 240.5), (-0.5, -0.5), (620.5, 480.5))
  expect is_pixel_probe(position(x, y), [])
  off = each(0.5, 0.25, -0.25, 1.0 / F64(ticks_per_unit))
  expect not is_pixel_probe(position(x + off, y), [])
    and not is_pixel_probe(position(x, y + off), [])
}

test "an edge along a pixel's side or at its corner touches it" {
  middle = position(10.5, 10.5)
  expect is_pixel_probe(middle, square(9, 9, 3))
  expect not is_pixel_probe(middle, each(square(10, 9, 3), square(9, 10, 3), square(8, 8, 3)))
  expect not is_pixel_probe(middle, each(square(11, 11, 3), polygon([(0, 20), (20, 0)])))
}

test "a path that's only a point touches the four pixels around it" {
  (x, y) = (each(8..12), each(8..12))
  expect is_pixel_probe(position(F64(x) + 0.5, F64(y) + 0.5), polygon([(10, 10)]))
    == not (x is 9 | 10 and y is 9 | 10)
}

test "an edge that passes 1/480 from a corner doesn't touch the pixel" {
  edge = polygon([(0, 0), (480, 479)])
  expect is_pixel_probe(position(0.5, 1.5), edge) and is_pixel_probe(position(479.5, 477.5), edge)
  expect not is_pixel_probe(each(position(1.5, 1.5), position(478.5, 477.5)), edge)
}

fn expect_as_modeled(edge: Edge, x: Int, y: Int) {
  (across, down) = (F64(x) + 0.5, F64(y) + 0.5)
  expect is_pixel_probe(position(across, down), [edge]) == is_untouched_middle(across, down, [edge])
}

test "every edge and pixel of a small grid agree with the slow model" {
  points = List.filled_by(25, i => point(i % 5, i / 5))
  for from in points {
    for to in points {
      for i in 0..64 { expect_as_modeled(Edge { from, to }, i % 8 - 2, i / 8 - 2) }
    }
  }
}

test "the pixels all along any edge agree with the slow model" (from: Point, to: Point) {
  for step in 0..=40 {
    (x, y) = (from.x + (to.x - from.x) * step / 40, from.y + (to.y - from.y) * step / 40)
    for i in 0..16 {
      expect_as_modeled(Edge { from, to }, x + i % 4 - 2, y + i / 4 - 2)
    }
  }
}
