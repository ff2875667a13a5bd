import ./helpers { point }

fn edge(from_x: Int, from_y: Int, to_x: Int, to_y: Int) -> Edge {
  Edge { from: point(from_x, from_y), to: point(to_x, to_y) }
}

test "a crossing is an exact fraction, in its lowest terms" {
  expect meeting_of(edge(0, 0, 2, 2), edge(0, 1, 2, 0)) == Vertex { x: 2, y: 2, divisor: 3 }
  expect meeting_of(edge(0, 0, 640, 480), edge(640, 0, 0, 480)) == Vertex.of(point(320, 240))
}

test "edges meet at their ends, but not past them" {
  expect meeting_of(edge(0, 0, 4, 0), edge(2, 3, 2, 0)) == Vertex.of(point(2, 0))
  expect meeting_of(edge(0, 0, 4, 0), edge(2, 3, 2, 1)) is none
  expect meeting_of(edge(0, 0, 4, 0), edge(2, 0, 6, 0)) is none
}

test "a crossing is the same whichever way it's worked out" (a: Edge, b: Edge) {
  expect meeting_of(a, b) == meeting_of(b, a) == meeting_of(a.reversed(), b)
}
