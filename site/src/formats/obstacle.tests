import ./helpers { compared, far_off, joined_arc, parted_arc }

test "nothing is compared if the data has to move more than 100,000" {
  for text in [far_off, "M100121 0 h400 v300", "M0 -99911 h400 v300", "M5000.5 0 h2 v2"] {
    expect compared(text).obstacle == :too_far and compared(text).checks == []
  }

  expect compared(each("M100120 0 h400 v300", "M0 -99910 h400 v300")).obstacle is none
}

test "nothing is compared if a browser would stop reading the data" {
  for text in [
    "M,1 1 h9v9", "M1, ,1 h9v9", "M1 1h9z,m1 1h9", "M1. 1 h9v9", "M1.e1 1h9", "M1 1h9.",
  ] {
    expect compared(text).obstacle == :misspelled
  }

  expect compared(each("M1 , 1 h9v9", "M1,1,h9,v9,", "M1.5.5-.5,9e1,3 3")).obstacle is none
}

test "nothing is compared if a browser's floats would join or part a large arc's ends" {
  for (text, obstacle) in [
    (joined_arc, some(Obstacle.joined_ends)),
    ("M300 100 a100 100 0 1 1 -.0001 0z", none),
    ("M300 100 a100 100 0 1 1 -.00001 .0001z", none),
    (parted_arc, some(Obstacle.parted_ends)),
    ("M10000.1 0 H.1 A5000 5000 0 1 0 .1 0 V5000 Z", none),

    // Even an arc that's left out takes a browser's pen to its end.
    ("M10000.1 0 h-10000 A9 9 0 0 0 .1 0 A5000 5000 0 1 0 .1 0 V5000 Z", none),
  ] {
    expect compared(text).obstacle == obstacle
      and compared(text).checks.is_empty() == (obstacle is not none)
  }
}

type Strides = List<(i32, Bool)> where it.size <= 4
type Gap = Int where -3 <= it <= 3

// The pen moves along one axis, by hundred-thousandths. Those are added up exactly, and as floats.
test "an arc is an obstacle just if it's large, and floats differ on whether its ends are one" (
  strides: Strides,
  gap: Gap,
  is_relative: Bool,
  is_upright: Bool,
) {
  is_large = each(true, false)
  var text = "M0 0 h400 v400 z M{pair(30_010_000, is_upright)}"
  var (exact, float) = (30_010_000, float_of(30_010_000))
  for (stride, closes) in strides {
    if closes { (exact, float) = (30_010_000, float_of(30_010_000)) }
    text.add(" {if closes { "z" } else { "" }}l{pair(stride, is_upright)}")
    (exact, float) = (exact + stride, float + float_of(stride))
  }

  end = if is_relative {
    "a9 9 0 {if is_large { 1 } else { 0 }} 1 {pair(gap, is_upright)}"
  } else {
    "A9 9 0 {if is_large { 1 } else { 0 }} 1 {pair(exact + gap, is_upright)}"
  }

  float_end = if is_relative { float + float_of(gap) } else { float_of(exact + gap) }
  expect (compared("{text} {end}", steps: 1).obstacle is not none)
    == (is_large and (gap == 0) != (float_end == float))
}

fn pair(along: Int, is_upright: Bool) -> Text {
  if is_upright { "0 {along}e-5" } else { "{along}e-5 0" }
}

fn float_of(parts: Int) -> F32 { "{parts}e-5".to_f32() else panic("too large for a float") }

test "of two obstacles, distance comes first, then spelling, and then the earlier arc" {
  expect compared("M1000000,,0 h400 v300 z").obstacle == :too_far
  expect compared("M300,,100 a100 100 0 1 1 -.00001 0z").obstacle == :misspelled
  expect compared("{joined_arc} {parted_arc}").obstacle == :joined_ends
  expect compared("{parted_arc} {joined_arc}").obstacle == :parted_ends
}
