import ./grid { Edge, Point, Position, ticks_per_unit }

pub fn point(x: Int, y: Int) -> Point { Point { x, y } }

pub fn position(x: F64, y: F64) -> Position {
  ticks = F64(ticks_per_unit)
  Position { x: (x * ticks).to_int() else panic("x"), y: (y * ticks).to_int() else panic("y") }
}

// The edges of the closed polygon that has these corners.
pub fn polygon(corners: [(Int, Int)]) -> List<Edge> {
  points = corners.map(((x, y)) => point(x, y))
  List.filled_by(points.size, i => Edge { from: points[i], to: points[(i + 1) % points.size] })
}

// A clockwise square.
pub fn square(x: Int, y: Int, side: Int) -> List<Edge> {
  polygon([(x, y), (x + side, y), (x + side, y + side), (x, y + side)])
}

// So few points that generated edges often overlap, and meet at their ends.
pub type Small = Int where 0 <= it <= 4

pub fn small_polygons(polygons: [List<(Small, Small)>]) -> List<Edge> {
  polygons.flat_map(corners => polygon(corners.map(((x, y)) => (Int(x), Int(y)))))
}
