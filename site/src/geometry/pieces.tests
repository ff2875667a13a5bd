import ./helpers { Small, passes_along, polygon, small_polygons, square }

// Each piece as "start end +forward -backward", in order.
fn described(edges: [Edge]) -> List<Text> {
  lines = split(edges).map(piece => {
    passes = passes_along(piece, edges)
    "{place(piece.start)} {place(piece.end)} +{passes.forward} -{passes.backward}"
  })

  lines.sorted()
}

fn place(vertex: Vertex) -> Text {
  "{vertex.rough_x().to_fixed(1)},{vertex.rough_y().to_fixed(1)}"
}

test "a bow tie is split at its crossing" {
  expect described(polygon([(0, 0), (3, 1), (3, 0), (0, 1)])) == [
    "0.0,0.0 0.0,1.0 +0 -1",
    "0.0,0.0 1.5,0.5 +1 -0",
    "0.0,1.0 1.5,0.5 +0 -1",
    "1.5,0.5 3.0,0.0 +0 -1",
    "1.5,0.5 3.0,1.0 +1 -0",
    "3.0,0.0 3.0,1.0 +0 -1",
  ]
}

test "edges that overlap become one piece, which each of them runs along" {
  expect described(polygon([(0, 0), (4, 0)]) + polygon([(2, 0), (6, 0)]))
    == ["0.0,0.0 2.0,0.0 +1 -1", "2.0,0.0 4.0,0.0 +2 -2", "4.0,0.0 6.0,0.0 +1 -1"]
  doubled = square(0, 0, 4) + square(0, 0, 4)
  passes = split(doubled).map(piece => passes_along(piece, doubled))
  expect passes.map(it => it.forward + it.backward) == [2, 2, 2, 2]
}

test "an edge with no length leaves no piece" {
  expect split(polygon([(3, 3)]) + polygon([(1, 1), (1, 1)])).is_empty()
}

test "pieces meet only at their ends" (polygons: List<List<(Small, Small)>>) {
  pieces = split(small_polygons(polygons))
  for piece in pieces {
    expect piece.start.is_before(piece.end)
    for other in pieces {
      vertex = meeting_of(piece.line, other.line) else continue
      expect not (piece.start.is_before(vertex) and vertex.is_before(piece.end))
    }
  }
}

test "as many passes leave each vertex as arrive" (polygons: List<List<(Small, Small)>>) {
  var surplus = Map<Vertex, Int>()
  edges = small_polygons(polygons)
  for piece in split(edges) {
    passes = passes_along(piece, edges)
    surplus.get_or_insert(piece.start, 0) -= passes.forward - passes.backward
    surplus.get_or_insert(piece.end, 0) += passes.forward - passes.backward
  }

  expect surplus.all((_, passes) => passes == 0)
}
