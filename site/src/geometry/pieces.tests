import ./helpers { Small, polygon, small_polygons, square }

// Each piece as "start end +forward -backward", in order.
fn described(edges: [Edge]) -> List<Text> {
  split(edges)
    .map(piece => "{place(piece.start)} {place(piece.end)} +{piece.forward} -{piece.backward}")
    .sorted()
}

fn place(vertex: Vertex) -> Text {
  "{vertex.rough_x().to_fixed(1)},{vertex.rough_y().to_fixed(1)}"
}

test "a bow tie is split at its crossing" {
  expect described(polygon([(0, 0), (3, 1), (3, 0), (0, 1)])) == [
    "0.0,0.0 0.0,1.0 +0 -1",
    "0.0,0.0 1.5,0.5 +1 -0",
    "0.0,1.0 1.5,0.5 +0 -1",
    "1.5,0.5 3.0,0.0 +0 -1",
    "1.5,0.5 3.0,1.0 +1 -0",
    "3.0,0.0 3.0,1.0 +0 -1",
  ]
}

test "edges that overlap become one piece, which counts the passes each way" {
  expect described(polygon([(0, 0), (4, 0)]) + polygon([(2, 0), (6, 0)]))
    == ["0.0,0.0 2.0,0.0 +1 -1", "2.0,0.0 4.0,0.0 +2 -2", "4.0,0.0 6.0,0.0 +1 -1"]
  expect split(square(0, 0, 4) + square(0, 0, 4)).map(piece => piece.passes()) == [2, 2, 2, 2]
}

test "an edge with no length leaves no piece" {
  expect split(polygon([(3, 3)]) + polygon([(1, 1), (1, 1)])).is_empty()
}

test "pieces meet only at their ends" (polygons: List<List<(Small, Small)>>) {
  pieces = split(small_polygons(polygons))
  for piece in pieces {
    expect piece.start.is_before(piece.end)
    for other in pieces {
      vertex = meeting_of(piece.line, other.line) else continue
      expect not (piece.start.is_before(vertex) and vertex.is_before(piece.end))
    }
  }
}

test "as many passes leave each vertex as arrive" (polygons: List<List<(Small, Small)>>) {
  var surplus = Map<Vertex, Int>()
  for piece in split(small_polygons(polygons)) {
    surplus.get_or_insert(piece.start, 0) -= piece.forward - piece.backward
    surplus.get_or_insert(piece.end, 0) += piece.forward - piece.backward
  }

  expect surplus.all((_, passes) => passes == 0)
}
