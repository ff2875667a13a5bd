import ../examples { Example }
import ../geometry/grid { Point }
import ./helpers {
  arch, arch_and_square, box_with_no_arc, circle_around_triangles, compared, half_disc, icon,
  no_area, odd_number, sliver, small_box_with_no_arc,
}

// Each region's own number, and what was found of the original.
fn numbers(comparison: Comparison) -> List<(Int, Finding)> {
  comparison.checks.map(check => (check.flattened, check.finding))
}

test "curves that flatten well mark no region" {
  expect numbers(compared(arch)) == [(0, :clear(0)), (1, :clear(1))]
  expect numbers(compared(icon)) == [(0, :clear(0)), (-1, :clear(-1)), (0, :clear(0))]
  expect compared(each(arch, icon, arch_and_square)).marked() == []
}

test "the board and the original agree about arcs that are left out, grown or cut" {
  circle = circle_around_triangles()
  for (text, windings) in [
    (box_with_no_arc, [0, 1][..]),
    (small_box_with_no_arc, [0, 1][..]),
    (half_disc, [0, 1][..]),
    (circle[..], [0, 0, 2, 1][..]),
  ] {
    expect numbers(compared(text)) == windings.map(it => (it, Finding.clear(it)))
  }
}

test "a sliver that rounding opened is marked" {
  comparison = compared(sliver)
  expect comparison.marked() == [2] and numbers(comparison)[2] == (0, :near(1))
}

test "a region is marked once its curve is flattened away" {
  comparison = compared(arch_and_square, steps: 1)
  expect numbers(comparison) == [(0, :clear(0)), (1, :clear(2))] and comparison.marked() == [1]
}

test "the outside is marked if the original bulges over its probe" {
  expect compared("M300 100 C0 100 0 300 300 300 H400 V100 Z", steps: 1).marked() == [0]
}

test "of the regions that flattening makes from no area, two are too close to tell" {
  comparison = compared(no_area)
  expect comparison.marked() == [1, 2, 3, 4, 7, 8]
  expect comparison.checks.map(check => check.finding.winding())
    == [0, 0, 0, 0, 0, none, none, 0, 0]
}

test "a probe that lies on the original is too close to tell" {
  expect compared("M100 100.4 H300 V100.5 H100 Z").checks[1].finding == :too_close
}

test "the original is the flattened path only if nothing was rounded or flattened" {
  expect compared(each("", "M0 0 L1200 0 L1200 400", "M0.1 0.1 h4.3 v4.4")).is_flattened_path
  expect not compared(each(arch, sliver, "M0 0 H200.000001 V200")).is_flattened_path
  expect Example.all.filter(it => compared(Original.drawn(it.paths()).text).is_flattened_path)
    == [:pentagram, :overlaps, :corners, :sliver]
}

type Corners = List<Point> where 1 <= it.size <= 8

test "straight edges on the grid never differ from their own original" (corners: Corners) {
  text = "M{corners.map(it => "{it.x} {it.y}").join(" ")}"
  comparison = compared(text)
  expect comparison.is_flattened_path and comparison.marked() == []
}

test "an arc that grows vast is fitted to the grid, and so is compared like any other" {
  expect numbers(compared("M100 100 A{each("1e-10 1", "1e-280 1e15")} 0 0 1 300 300"))
    == [(0, :clear(0))]
}

type OddCommands = List<(u8, [u8; 6], Bool)> where it.size <= 4

test "odd numbers in any curve are compared or refused" (commands: OddCommands) {
  var text = "M1 1"
  for (kind, picks, flag) in commands {
    n = picks.map(pick => odd_number(pick))
    arc = "{n[..3].join(" ")} {if flag { 1 } else { 0 }} 1 {n[3..5].join(" ")}"
    text.add(["C{n.join(" ")}", "A{arc}", "a{arc}"][kind % 3])
  }

  comparison = compared(text, steps: 2) catch e {
    expect e.is_undrawable and text.contains("1e-300")
    return
  }

  expect comparison.checks.is_empty() == (comparison.obstacle is not none)
}
