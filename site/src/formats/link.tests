import ../examples { Example }

test "a link that's cut where its first path ends isn't opened as that path alone" {
  rings = Example.rings.paths()
  first_path_size = write(Drawing { paths: rings[..1] }).size
  expect read(write(Drawing { paths: rings })[..first_path_size]) is none
}
