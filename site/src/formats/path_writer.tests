import ../geometry/path { max_nodes, node_count }
import ./path_reader { Adjustment, Reading, read }

test "what's written reads back the same" (drawn: List<Path>) {
  paths = drawn.filter(path => not path.nodes.is_empty())
  if node_count(paths) > max_nodes { return }
  expect read(write(paths)) == Reading { paths, adjustment: Adjustment {} }
}

test "flattened path data has the very edges that are analyzed" (path: Path, steps: Steps) {
  if path.nodes.is_empty() or path.edges(steps).size > max_nodes { return }
  edges = flatten(read(write_flattened([path], steps)).paths, 1)
  expect edges.filter(it => it.from != it.to) == path.edges(steps).filter(it => it.from != it.to)
}

test "a path with no nodes is left out of flattened path data" {
  paths = [Path { nodes: [] }] + read("M1 2 3 4 5 0").paths
  expect write_flattened(paths, 4) == "M1,2 L3,4 L5,0 Z"
}
