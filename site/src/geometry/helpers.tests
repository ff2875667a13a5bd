import ./grid { Edge, Point, Position, ticks_per_unit }
import ./pieces { Piece }
import ./vertex { Vertex }

pub fn point(x: Int, y: Int) -> Point { Point { x, y } }

pub fn position(x: F64, y: F64) -> Position {
  ticks = F64(ticks_per_unit)
  Position { x: (x * ticks).to_int() else panic("x"), y: (y * ticks).to_int() else panic("y") }
}

// The edges of the closed polygon that has these corners.
pub fn polygon(corners: [(Int, Int)]) -> List<Edge> {
  points = corners.map(((x, y)) => point(x, y))
  List.filled_by(points.size, i => Edge { from: points[i], to: points[(i + 1) % points.size] })
}

// A clockwise square.
pub fn square(x: Int, y: Int, side: Int) -> List<Edge> {
  polygon([(x, y), (x + side, y), (x + side, y + side), (x, y + side)])
}

pub type FewCorners = List<Point> where 2 <= it.size <= 8

// So few points that generated edges often overlap, and meet at their ends.
pub type Small = Int where 0 <= it <= 4

pub fn small_polygons(polygons: [List<(Small, Small)>]) -> List<Edge> {
  polygons.flat_map(corners => polygon(corners.map(((x, y)) => (Int(x), Int(y)))))
}

// Each row is three long edges that all but meet at one point. They came from a search for the
// smallest triangles that the grid allows, and the widest circle in each is 11 ticks across.
pub const near_misses = [
  [(9, 16), (616, 460), (13, 470), (611, 29), (0, 67), (640, 420)],
  [(9, 8), (633, 475), (27, 460), (626, 7), (0, 258), (640, 221)],
  [(31, 15), (640, 452), (25, 459), (617, 38), (0, 13), (640, 434)],
  [(21, 21), (602, 453), (34, 478), (613, 5), (0, 92), (640, 395)],
  [(5, 28), (618, 454), (19, 459), (620, 11), (0, 149), (640, 338)],
]

// The slow model of a pixel probe.
pub fn is_untouched_middle(x: F64, y: F64, edges: [Edge]) -> Bool {
  (left, top) = (x.floor().to_int() else panic("x"), y.floor().to_int() else panic("y"))
  x == F64(left) + 0.5 and y == F64(top) + 0.5 and not edges.any(edge => meets(edge, left, top))
}

// If an edge touches a square, it first does so where it starts, or where it reaches the line of
// one of the square's sides. So this tries each of those places, as exact fractions.
fn meets(edge: Edge, left: Int, top: Int) -> Bool {
  (x, y, dx, dy) = (edge.from.x, edge.from.y, edge.to.x - edge.from.x, edge.to.y - edge.from.y)
  [(0, 1), (left - x, dx), (left + 1 - x, dx), (top - y, dy), (top + 1 - y, dy)]
    .map(((part, whole)) => if whole < 0 { (-part, -whole) } else { (part, whole) })
    .any(((part, whole)) => {
      whole > 0
        and 0 <= part <= whole
        and left * whole <= x * whole + dx * part <= (left + 1) * whole
        and top * whole <= y * whole + dy * part <= (top + 1) * whole
    })
}

// How many times the edges run along a piece from its start to its end, and how many times back.
// The page never counts these, so they're an independent check of the borders' winding numbers.
pub data Passes { forward: Int, backward: Int }

pub fn passes_along(piece: Piece, edges: [Edge]) -> Passes {
  Passes {
    forward: edges.count(edge => runs_along(edge, piece)),
    backward: edges.count(edge => runs_along(edge.reversed(), piece)),
  }
}

fn runs_along(edge: Edge, piece: Piece) -> Bool {
  [edge.from, edge.to].all(end => piece.line.side_of(end.position()) == 0)
    and not piece.start.is_before(Vertex.of(edge.from))
    and not Vertex.of(edge.to).is_before(piece.end)
}
