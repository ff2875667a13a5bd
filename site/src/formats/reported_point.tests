import ./helpers { fit_of, icon, sliver }

fn on_grid(text: Str, drawing: Str = "") -> Spot {
  fit = fit_of(drawing)
  Spot.at(ReportedPoint.read(TypedPoint { text, fit }, fit).position)
}

test "a comma or spaces may part the numbers" {
  text = each("210,290", "210, 290", "210 290", " 210 ,\t290 ", "210    290", "+210.0 2.9e2")
  expect on_grid(text) == Spot { x: 210.0, y: 290.0 }
}

test "the numbers may have signs and fractions" {
  expect on_grid("-.5 -07.25") == Spot { x: -0.5, y: -7.25 }
}

test "text that isn't two numbers is refused" {
  for text in [
    "210", "210, 290, 5", "210 290 5", "210, 290 5", "here", "210,", ",290", "210,,290",
    "210, 290,", "210-290", "1.5.5", "12,5 4,5", "(210, 290)", "210px 290px", "- 5 5", "NaN 1",
    "1 inf", "0x10 1",
  ] {
    expect on_grid(text) fails Refusal.not_two_numbers
  }
}

test "a point may be 100 units past each side of the grid, and no more" {
  expect on_grid(each("-100 -100", "740 580", "-100 580", "740 -100")) succeeds
  for text in ["-100.001 10", "740.001 10", "10 -100.001", "10 580.001", "1e300 10", "10 -5000"] {
    expect on_grid(text) fails Refusal.off_the_grid
  }
}

test "the point is moved and scaled as the drawing was, before it's held to the grid" {
  expect on_grid("12,4", drawing: icon) == Spot { x: 320.0, y: 64.0 }
  expect on_grid("12.1, 4.3", drawing: icon).distance_to(Spot { x: 322.2, y: 70.6 }) < 1.0e-9
  expect on_grid("450 900", drawing: sliver) == Spot { x: 320.0, y: 460.0 }
  expect on_grid(each("32 4", "1.7e308 4"), drawing: icon) fails Refusal.off_the_grid
}

test "the point is placed to within a millionth in data that's moved by 10⁹" {
  placed = on_grid("1000000100.1 0.3", drawing: "M1000000000 0 h400 v300 z")
  expect placed.distance_to(Spot { x: 220.1, y: 90.3 }) < 1.0e-6
}

// The point is typed for one drawing, and read for another.
fn refusal(text: Str, from: Str, to: Str) -> Refusal? {
  (point, fit) = (TypedPoint { text, fit: fit_of(from) }, fit_of(to))
  _ = ReportedPoint.read(point, fit) catch why { return why }
  none
}

test "a point in other coordinates is refused, with the shortest text for the same place" {
  for (text, from, to, same_place) in [
    ("12,4", icon, "", "320, 64"),
    ("12.1, 4.3", icon, "", "322.2, 70.6"),
    ("320 64", icon, "", "7096, 1384"),
    ("322.2, 70.6", "", icon, "12.1, 4.3"),
    ("56 -46", "", icon, "0, -1"),
    ("450 900", sliver, "", "320, 460"),
    ("320, 460", "", sliver, "450, 900"),
  ] {
    expect refusal(text, from, to) == Refusal.outdated(same_place)
  }

  expect refusal("here", icon, "") == Refusal.not_two_numbers
  expect refusal("1.7e308 4", icon, "") == Refusal.off_the_grid
}
