import test_tabs { css }
import ../page_helpers { click_at, drawn, has_corner, labels, open_example, point_at, start_drag }

with test_tabs

test "a point can be chosen, moved and deleted by keys alone" {
  tab = open_example("Pentagram")
  for key in ["]", "]", "left", "shift+up"] { tab.press(key) }
  expect has_corner(tab, 449, 430)
  for key in ["[", "[", "s", "down"] { tab.press(key) }
  expect has_corner(tab, 190, 450)
  tab.press("delete")
  expect tab.count(css(".node")) == 4
  tab.press("control+z")
  expect has_corner(tab, 190, 450)
}

test "Escape or Undo in the middle of a drag ends it" {
  tab = open_example("Pentagram")
  tab.press("r")
  start_drag(tab, (320, 40), (300, 100))
  tab.press(each("escape", "control+z"))
  point_at(tab, 280, 120)
  tab.pointer_up()
  expect has_corner(tab, 320, 40)
}

test "a point that's deleted while it's dragged stays deleted" {
  tab = open_example("Pentagram")
  start_drag(tab, (190, 440), (100, 400))
  tab.press("delete")
  point_at(tab, 120, 420)
  tab.pointer_up()
  expect tab.count(css(".node")) == 4 and not has_corner(tab, 120, 420)
}

test "Enter or Escape finishes a path" {
  tab = open_example("Blank grid")
  for (x, y) in [(100, 100), (300, 100), (300, 300)] { click_at(tab, x, y) }
  tab.press(each("enter", "escape"))
  click_at(tab, 100, 300)
  expect labels(tab) == ["+1"] and tab.count(css(".node")) == 3
}

test "a digit chooses a lens, unless it's typed in a field" {
  tab = open_example("Pentagram")
  click_at(tab, 320, 40)
  tab.press("3")
  tab.press_in("x", "2")
  expect tab.is_visible("Filled: the number is odd")
}

test "the help lists the keys, and closes" {
  tab = open_example("Pentagram")
  tab.click("How it works")
  expect tab.is_visible("Next point")
  tab.click("Close")
  expect not tab.is_visible("Next point")
}

test "a letter that's typed in the menu only finds an example" {
  tab = open_example("Pentagram")
  tab.click("Examples")
  tab.press("r")
  expect tab.is_focused("Rosette") and labels(tab).has("+2")
}

test "the browser's key for Back doesn't move the selected point" {
  tab = open_example("Pentagram")
  click_at(tab, 320, 40)
  tab.press("alt+left")
  expect has_corner(tab, 320, 40)
}

test "none of the board's keys changes the drawing when it's part of a browser's shortcut" {
  tab = open_example("Pentagram")
  click_at(tab, 320, 40)
  before = drawn(tab, "edge")
  for modifier in ["control", "alt", "meta"] {
    for key in ["left", "right", "up", "down", "delete", "backspace", "enter"] {
      tab.press("{modifier}+{key}")
      expect drawn(tab, "edge") == before and tab.count(css(".node.chosen")) == 1
    }
  }
}
