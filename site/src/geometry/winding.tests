import math
import ./helpers { Small, polygon, position, small_polygons, square }

test "a clockwise square winds once around its inside, and not around its outside" {
  expect winding_number(square(0, 0, 4), position(2.0, 2.0)) == 1
  expect winding_number(square(0, 0, 4).map(edge => edge.reversed()), position(2.0, 2.0)) == -1
  expect winding_number(square(2, 0, 4), position(1.0, 2.0)) == 0
}

test "a ray through a corner or along an edge is counted once" {
  diamond = polygon([(4, 0), (6, 2), (4, 4), (2, 2)])
  expect winding_number(diamond, position(4.0, 2.0)) == 1
  expect winding_number(diamond, position(0.0, each(0.0, 2.0, 4.0))) == 0
  expect winding_number(square(2, 0, 4), position(0.0, each(0.0, 4.0))) == 0
}

test "a position is on the path only between an edge's ends" {
  triangle = polygon([(2, 2), (6, 4), (2, 4)])
  expect is_on_path(triangle, position(3.0, 2.5)) and is_on_path(triangle, position(6.0, 4.0))
  expect not is_on_path(triangle, position(8.0, 5.0))
  expect not is_on_path(triangle, position(3.0, 2.5 + 1.0 / F64(ticks_per_unit)))
}

// The textbook's definition, which casts no ray: the angle that the path sweeps, in whole turns.
fn turns_around(edges: [Edge], x: F64, y: F64) -> F64 {
  angle = math.sum_of(edges, edge => {
    (ax, ay) = (F64(edge.from.x) - x, F64(edge.from.y) - y)
    (bx, by) = (F64(edge.to.x) - x, F64(edge.to.y) - y)
    (ax * by - ay * bx).atan2(ax * bx + ay * by)
  })

  (angle / math.tau).round()
}

test "the winding number is the angle that's swept" (polygons: List<List<(Small, Small)>>) {
  edges = small_polygons(polygons)
  for across in -1..=9 {
    for down in -1..=9 {
      (x, y) = (F64(across) / 2.0, F64(down) / 2.0)
      if is_on_path(edges, position(x, y)) { continue }
      expect F64(winding_number(edges, position(x, y))) == turns_around(edges, x, y)
    }
  }
}

test "a step across level edges that overlap changes the number by each of them" {
  (over, under) = (position(1.0, 1.5), position(3.0, 2.5))
  twice = square(0, 2, 4) + square(1, 2, 3)
  expect winding_number(twice, under) - winding_number(twice, over) == 2
  shared = square(0, 2, 4) + polygon([(0, 0), (4, 0), (4, 2), (0, 2)])
  expect winding_number(shared, under) == 1 and winding_number(shared, over) == 1
}
