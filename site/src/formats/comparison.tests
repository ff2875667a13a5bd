import ../examples { Example }
import ../geometry/grid { Point }
import ./helpers {
  arch, arch_and_square, box_with_no_arc, circle_around_triangles, compared, far_off, half_disc,
  icon, joined_arc, no_area, odd_number, parted_arc, sliver, small_box_with_no_arc,
}

// Each region's own number, and what was found of the original.
fn numbers(comparison: Comparison) -> List<(Int, Finding)> {
  comparison.checks.map(check => (check.flattened, check.finding))
}

test "curves that flatten well mark no region" {
  expect numbers(compared(arch)) == [(0, :clear(0)), (1, :clear(1))]
  expect numbers(compared(icon)) == [(0, :clear(0)), (-1, :clear(-1)), (0, :clear(0))]
  expect compared(each(arch, icon, arch_and_square)).marked() == []
}

test "the board and the original agree about arcs that are left out, grown or cut" {
  circle = circle_around_triangles()
  for (text, windings) in [
    (box_with_no_arc, [0, 1][..]),
    (small_box_with_no_arc, [0, 1][..]),
    (half_disc, [0, 1][..]),
    (circle[..], [0, 0, 2, 1][..]),
  ] {
    expect numbers(compared(text)) == windings.map(it => (it, Finding.clear(it)))
  }
}

test "a sliver that rounding opened is marked" {
  comparison = compared(sliver)
  expect comparison.marked() == [2] and numbers(comparison)[2] == (0, :near(1))
}

test "a region is marked once its curve is flattened away" {
  comparison = compared(arch_and_square, steps: 1)
  expect numbers(comparison) == [(0, :clear(0)), (1, :clear(2))] and comparison.marked() == [1]
}

test "the outside is marked if the original bulges over its probe" {
  expect compared("M300 100 C0 100 0 300 300 300 H400 V100 Z", steps: 1).marked() == [0]
}

test "of the regions that flattening makes from no area, two are too close to tell" {
  comparison = compared(no_area)
  expect comparison.marked() == [1, 2, 3, 4, 7, 8]
  expect comparison.checks.map(check => check.finding.winding())
    == [0, 0, 0, 0, 0, none, none, 0, 0]
}

test "a probe that lies on the original is too close to tell" {
  expect compared("M100 100.4 H300 V100.5 H100 Z").checks[1].finding == :too_close
}

test "the original is the flattened path only if nothing was rounded or flattened" {
  expect compared(each("", "M0 0 L1200 0 L1200 400", "M0.1 0.1 h4.3 v4.4")).is_flattened_path
  expect not compared(each(arch, sliver, "M0 0 H200.000001 V200")).is_flattened_path
  expect Example.all.filter(it => compared(Original.drawn(it.paths()).text).is_flattened_path)
    == [:pentagram, :overlaps, :corners, :sliver]
}

type Corners = List<Point> where 1 <= it.size <= 8

test "straight edges on the grid never differ from their own original" (corners: Corners) {
  text = "M{corners.map(it => "{it.x} {it.y}").join(" ")}"
  comparison = compared(text)
  expect comparison.is_flattened_path and comparison.marked() == []
}

test "nothing is compared if the data has to move more than 100,000" {
  for text in [far_off, "M100121 0 h400 v300", "M0 -99911 h400 v300", "M5000.5 0 h2 v2"] {
    expect compared(text).obstacle == :too_far and compared(text).checks == []
  }

  expect compared(each("M100120 0 h400 v300", "M0 -99910 h400 v300")).obstacle is none
}

test "an arc that grows vast is fitted to the grid, and so is compared like any other" {
  expect numbers(compared("M100 100 A{each("1e-10 1", "1e-280 1e15")} 0 0 1 300 300"))
    == [(0, :clear(0))]
}

test "nothing is compared if a browser would stop reading the data" {
  for text in [
    "M,1 1 h9v9", "M1, ,1 h9v9", "M1 1h9z,m1 1h9", "M1. 1 h9v9", "M1.e1 1h9", "M1 1h9.",
  ] {
    expect compared(text).obstacle == :misspelled
  }

  expect compared(each("M1 , 1 h9v9", "M1,1,h9,v9,", "M1.5.5-.5,9e1,3 3")).obstacle is none
}

type OddCommands = List<(u8, [u8; 6], Bool)> where it.size <= 4

test "odd numbers in any curve are compared or refused" (commands: OddCommands) {
  var text = "M1 1"
  for (kind, picks, flag) in commands {
    n = picks.map(pick => odd_number(pick))
    arc = "{n[..3].join(" ")} {if flag { 1 } else { 0 }} 1 {n[3..5].join(" ")}"
    text.add(["C{n.join(" ")}", "A{arc}", "a{arc}"][kind % 3])
  }

  comparison = compared(text, steps: 2) catch e {
    expect e.is_undrawable and text.contains("1e-300")
    return
  }

  expect comparison.checks.is_empty() == (comparison.obstacle is not none)
}

test "nothing is compared if a browser's floats would join or part a large arc's ends" {
  for (text, obstacle) in [
    (joined_arc, some(Obstacle.joined_ends)),
    ("M300 100 a100 100 0 1 1 -.0001 0z", none),
    ("M300 100 a100 100 0 1 1 -.00001 .0001z", none),
    (parted_arc, some(Obstacle.parted_ends)),
    ("M10000.1 0 H.1 A5000 5000 0 1 0 .1 0 V5000 Z", none),

    // Even an arc that's left out takes a browser's pen to its end.
    ("M10000.1 0 h-10000 A9 9 0 0 0 .1 0 A5000 5000 0 1 0 .1 0 V5000 Z", none),
  ] {
    expect compared(text).obstacle == obstacle
      and compared(text).checks.is_empty() == (obstacle is not none)
  }
}

type Strides = List<(i32, Bool)> where it.size <= 4
type Gap = Int where -3 <= it <= 3

// The pen moves along one axis, by hundred-thousandths. Those are added up exactly, and as floats.
test "an arc is an obstacle just if it's large, and floats differ on whether its ends are one" (
  strides: Strides,
  gap: Gap,
  is_relative: Bool,
  is_upright: Bool,
) {
  is_large = each(true, false)
  var text = "M0 0 h400 v400 z M{pair(30_010_000, is_upright)}"
  var (exact, float) = (30_010_000, float_of(30_010_000))
  for (stride, closes) in strides {
    if closes { (exact, float) = (30_010_000, float_of(30_010_000)) }
    text.add(" {if closes { "z" } else { "" }}l{pair(stride, is_upright)}")
    (exact, float) = (exact + stride, float + float_of(stride))
  }

  end = if is_relative {
    "a9 9 0 {if is_large { 1 } else { 0 }} 1 {pair(gap, is_upright)}"
  } else {
    "A9 9 0 {if is_large { 1 } else { 0 }} 1 {pair(exact + gap, is_upright)}"
  }

  float_end = if is_relative { float + float_of(gap) } else { float_of(exact + gap) }
  expect (compared("{text} {end}", steps: 1).obstacle is not none)
    == (is_large and (gap == 0) != (float_end == float))
}

fn pair(along: Int, is_upright: Bool) -> Text {
  if is_upright { "0 {along}e-5" } else { "{along}e-5 0" }
}

fn float_of(parts: Int) -> F32 { "{parts}e-5".to_f32() else panic("too large for a float") }

test "of two obstacles, distance comes first, then spelling, and then the earlier arc" {
  expect compared("M1000000,,0 h400 v300 z").obstacle == :too_far
  expect compared("M300,,100 a100 100 0 1 1 -.00001 0z").obstacle == :misspelled
  expect compared("{joined_arc} {parted_arc}").obstacle == :joined_ends
  expect compared("{parted_arc} {joined_arc}").obstacle == :parted_ends
}
