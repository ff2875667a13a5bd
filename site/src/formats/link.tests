import ../examples { Example }
import ../geometry/path { Path }

test "a link that's cut where its first path ends isn't opened as that path alone" {
  rings = Example.rings.paths()
  first_path_size = write(Drawing { paths: rings[..1] }).size
  expect read(write(Drawing { paths: rings })[..first_path_size]) is none
}

type Drawn = Path where 1 <= it.nodes.size <= 4
type FewPaths = List<Drawn> where it.size <= 4

test "a whole link opens its drawing, and no part of one opens any path" (
  paths: FewPaths,
  steps: Steps,
) {
  drawing = Drawing { paths, steps }
  link = write(drawing)
  expect read(link) == (drawing, Adjustment {})
  for size in 0..link.size {
    if read(link[..size]) is some((opened, _)) { expect opened.paths.is_empty() }
  }
}
