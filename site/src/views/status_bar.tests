import test_tabs { css }
import ../page_helpers { click_at, drag, has_corner, open_example }

with test_tabs

test "a point's coordinates are shown, and can be typed" {
  tab = open_example("Pentagram")
  drag(tab, (320, 40), (301, 57))
  expect tab.value("x") == "301" and tab.value("y") == "57"
  tab.type("y", "12")
  tab.press("enter")
  expect has_corner(tab, 301, 12)
}

test "a coordinate that's off the grid or half typed moves nothing" {
  tab = open_example("Pentagram")
  click_at(tab, 320, 40)
  tab.type("y", each("481", "-1", "", "2.5"))
  tab.press("enter")
  expect has_corner(tab, 320, 40)
}

test "a coordinate that's left typed goes to its own point, and not the next one clicked" {
  tab = open_example("Pentagram")
  click_at(tab, 320, 40)
  tab.type("x", "300")
  click_at(tab, 110, 190)
  expect has_corner(tab, 300, 40) and has_corner(tab, 110, 190) and tab.value("x") == "110"
}

test "a point can be made smooth, and every point can be deleted" {
  tab = open_example("Pentagram")
  click_at(tab, 320, 40)
  tab.click("Make smooth")
  expect tab.count(css(".handle")) == 2
  tab.click("Make corner")
  expect tab.count(css(".handle")) == 0
  for left in reverse 0..5 {
    tab.click("Delete point")
    expect tab.count(css(".node")) == left
  }

  expect tab.is_disabled("Reverse all")
}
