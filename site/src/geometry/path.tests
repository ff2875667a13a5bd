import ./helpers { point, polygon }

const arch = Path {
  nodes: [
    Node {
      at: Point { x: 0, y: 100 },
      before: Point { x: 0, y: 100 },
      after: Point { x: 0, y: 0 },
    },
    Node {
      at: Point { x: 100, y: 100 },
      before: Point { x: 100, y: 0 },
      after: Point { x: 100, y: 100 },
    },
  ],
}

test "a curve is flattened to the nearest points of the grid, and a line stays one edge" {
  // A quarter of the way along, the curve is at (15.625, 43.75).
  expect flatten([arch], 4) == polygon([(0, 100), (16, 44), (50, 25), (84, 44), (100, 100)])
  expect flatten([arch], 1) == polygon([(0, 100), (100, 100)])
}

test "a path of one node is a loop" {
  node = Node { at: point(0, 0), before: point(0, 81), after: point(81, 0) }
  expect flatten([Path { nodes: [node] }], 3) == polygon([(0, 0), (36, 18), (18, 36)])
}

test "a reversed path has the same edges, backward" (path: Path, steps: Steps) {
  forward = path.edges(steps).map(edge => (edge.from, edge.to))
  backward = path.reversed().edges(steps).map(edge => (edge.to, edge.from))
  expect backward.sorted() == forward.sorted()
  expect path.reversed().reversed() == path
}
