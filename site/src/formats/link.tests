import ../examples { Example }
import ../geometry/path { Path }

test "a link that's cut where its first path ends isn't opened as that path alone" {
  rings = Example.rings.paths()
  first_path_size = write(Drawing { paths: rings[..1] }).size
  expect read(write(Drawing { paths: rings })[..first_path_size]) is none
}

type Drawn = Path where 1 <= it.nodes.size <= 4
type FewPaths = List<Drawn> where it.size <= 4

test "a whole link opens its drawing, and no part of one opens any path" (
  paths: FewPaths,
  steps: Steps,
) {
  drawing = Drawing { paths, steps }
  link = write(drawing)
  expect read(link) == (drawing, Adjustment {})
  for size in 0..link.size {
    if read(link[..size]) is some((opened, _)) { expect opened.paths.is_empty() }
  }
}

test "pasted data comes back from its link, and no part of that link opens" {
  text = each(
    "",
    "M100.2,100.2 h200 v200 h-200",
    "M0 0 L9 0 L9 9 Z",
    "M0,0 L9,0 L9,9 Z M1,1 L5,1 L5,5 Z",
    "m1e+2-.5 , 2e1 3a1 1 0 01.5.5zZ",
  )

  pasted = Pasted.read(text)
  drawing = Drawing.of(pasted, each(1, 32))
  link = write(drawing)
  expect read(link) == (drawing, pasted.adjustment)
  for size in 0..link.size { expect read(link[..size]) is none }
}

test "a link that was written by hand has its data for an original" {
  expect read("4_M.5,0__Q250_0_400_300_Z").map(it => it.0.original().text)
    == "M.5,0 Q250 0 400 300 Z"
  expect read("4_M0_0_H9_V9_Z").map(it => it.0.original().is_pasted) == true
}

test "a link from when each path had its Z still opens" {
  expect read("4_M0_0_L9_0_L9_9_Z_M1_1_L5_1_L5_5_Z").map(it => it.0.paths)
    == path_reader.read("M0 0 9 0 9 9 M1 1 5 1 5 5").paths
}
