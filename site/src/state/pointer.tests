import test_tabs { css }
import ../page_helpers {
  are_near, click_at, drag, drawn, has_corner, labels, open_example, open_page, pixel_of, places_of,
  point_at, start_drag, summaries,
}

with test_tabs

test "dragging a point changes the regions as it goes, and is one step to undo" {
  tab = open_example("Pentagram")
  start_drag(tab, (320, 40), (300, 100))
  point_at(tab, 320, 260)
  expect has_corner(tab, 320, 260) and summaries(tab)[0] == "4 regions"
  tab.pointer_up()
  expect has_corner(tab, 320, 260)
  tab.click("Undo")
  expect has_corner(tab, 320, 40) and summaries(tab)[0] == "6 regions"
  tab.click("Redo")
  expect has_corner(tab, 320, 260) and tab.is_disabled("Redo")
}

test "a click on a point moves nothing, and isn't a step" {
  tab = open_example("Pentagram")
  click_at(tab, 323, 42)
  expect has_corner(tab, 320, 40) and tab.count(css(".node.chosen")) == 1
  tab.click("Undo")
  expect tab.is_disabled("Undo")
}

test "a point snaps if that's asked for, and stops at the edge of the grid" {
  tab = open_example("Pentagram")
  tab.click("Snap")
  drag(tab, (320, 40), (347, 62))
  expect has_corner(tab, 350, 60)
  drag(tab, (350, 60), (350, -14))
  expect has_corner(tab, 350, 0)
}

test "a line that's dragged bends, and its handle can then be dragged" {
  tab = open_example("Pentagram")
  drag(tab, (320, 190), (320, 130))
  expect has_corner(tab, 320, 130)
  drag(tab, (250, 110), (250, 270))
  expect has_corner(tab, 320, 190) and tab.count(css(".handle")) == 1
}

test "a smooth point's other handle turns too, unless Alt is held" {
  tab = open_page("/#8_M300_200_C360_200_300_400_300_400_C300_400_260_200_300_200_Z")
  click_at(tab, 300, 200)
  drag(tab, (360, 200), (300, 120))
  expect are_near(places_of(tab, ".handle"), [(300, 120), (300, 240)])
  tab.key_down("alt")
  drag(tab, (300, 120), (380, 200))
  expect are_near(places_of(tab, ".handle"), [(380, 200), (300, 240)])
}

test "the Move tool moves a whole path" {
  tab = open_example("Pentagram")
  tab.click("Move")
  drag(tab, (150, 190), (100, 210))
  expect has_corner(tab, 270, 60) and has_corner(tab, 400, 460)
}

test "a double click adds a point to a line, and rounds a corner" {
  tab = open_example("Pentagram")
  for _ in 0..2 { click_at(tab, 200, 190) }
  expect tab.count(css(".node")) == 6 and has_corner(tab, 200, 190)
  for _ in 0..2 { click_at(tab, 320, 40) }
  expect tab.count(css(".handle")) == 2
}

test "reversing every path negates every number, and changes no fill" {
  tab = open_example("Two rings")
  expect labels(tab).sorted() == ["+1", "+1", "+2", "0"]
  before = summaries(tab)
  tab.click("Reverse all")
  expect labels(tab).sorted() == ["0", "−1", "−1", "−2"] and summaries(tab) == before
}

test "an arrow points the way that its line runs" {
  tab = open_example("Pentagram")

  // Only the pentagram's top line is level, and it runs to the right.
  expect tab.count(css(`.arrow[transform$="rotate(0)"]`)) == 1
  tab.click("Reverse all")
  expect tab.count(css(`.arrow[transform$="rotate(180)"]`)) == 1
}

test "a second finger or a canceled touch puts the point back" {
  tab = open_example("Pentagram")
  ((x, y), board) = (pixel_of(tab, 320, 40), css("#board"))
  tab.finger_down(board, x, y)
  tab.finger_move(board, x + 60.0, y + 60.0)
  expect not has_corner(tab, 320, 40)
  if each(true, false) {
    tab.cancel_touch()
  } else {
    tab.finger_down(board, x - 100.0, y + 100.0, finger: 2)
    tab.finger_move(board, x + 90.0, y + 60.0)
    tab.finger_up(finger: 2)
    tab.finger_up()
  }

  expect has_corner(tab, 320, 40)
}

test "after zooming and panning, a point still follows the pointer" {
  tab = open_example("Pentagram")
  width = tab.bounding_box(css(".paper")).width
  tab.click("Zoom in")
  expect (tab.bounding_box(css(".paper")).width - 2.0 * width).abs() < 2.0
  drag(tab, (320, 240), (320, 340))
  drag(tab, (320, 40), (333, 77))
  expect has_corner(tab, 333, 77)
}

test "a path is drawn by clicks, and finished at its first point" {
  tab = open_example("Blank grid")
  expect summaries(tab) == ["0 regions", "fills 0 of 0", "fills 0 of 0", "in 0 of 0"]
  for (x, y) in [(100, 100), (300, 300), (300, 100), (100, 300), (102, 101)] { click_at(tab, x, y) }
  expect labels(tab).sorted() == ["+1", "−1"] and tab.count(css(".node")) == 4
  click_at(tab, 500, 400)
  expect tab.count(css(".node")) == 4
}

test "a drag draws a smooth point, and Undo takes back one point at a time" {
  tab = open_example("Blank grid")
  click_at(tab, 100, 300)
  drag(tab, (300, 300), (300, 380))
  expect tab.count(css(".handle")) == 2 and labels(tab) == ["+1"]
  tab.click("Undo")
  for (x, y) in [(100, 400), (200, 400)] { click_at(tab, x, y) }
  expect labels(tab) == ["−1"] and tab.count(css(".node")) == 3
}

test "a new path can touch an old one exactly" {
  tab = open_example("Pentagram")
  click_at(tab, 110, 190)
  tab.click("Draw")
  for (x, y) in [(323, 38), (400, 20), (400, 80)] { click_at(tab, x, y) }
  tab.click("Finish path")
  expect drawn(tab, "edge").has("320,40L400,20") and summaries(tab)[0] == "7 regions"
}

test "a full drawing says why it takes no more points" {
  corners = List.filled_by(199, i => "_L{100 + i}_400").join("")
  tab = open_page("/#1_M100_100{corners}_Z")
  for _ in 0..2 { click_at(tab, 100, 250) }
  expect tab.count(css(".node")) == 200
    and tab.is_visible("A drawing can’t have more than 200 points.")
}

test "nothing covers a point in the grid's far corner" {
  tab = open_page("/#1_M640_480_L500_480_L640_300_Z")
  drag(tab, (640, 480), (600, 440))
  expect has_corner(tab, 600, 440)
}
