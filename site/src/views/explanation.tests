import test_tabs { BrowserTab, css }
import ../page_helpers { are_near, click_at, drag, open_example, places_of }

with test_tabs

fn explanation(tab: BrowserTab) -> List<Text> {
  tab.texts(css(".explanation :is(b, .verdict, .count)"))
}

fn column(tab: BrowserTab, number: Int) -> List<Text> {
  tab.texts(css(".regions td:nth-child({number})"))
}

test "a region that's clicked is explained by the edges that its ray crosses" {
  tab = open_example("Two rings")
  click_at(tab, 165, 240)
  expect explanation(tab) == [
    "+2",
    "Only nonzero fills it.",
    "A ray to the right from its probe crosses 4 edges going down and 2 going up: 4 − 2 = +2.",
  ]
  expect tab.texts(css(".ray text")) == ["+1", "+1", "−1", "+1", "−1", "+1"]
  click_at(tab, 475, 240)
  expect explanation(tab)[..2] == ["0", "Neither rule fills it."]
  click_at(tab, 320, 30)
  expect explanation(tab) == [] and tab.count(css(".ray")) == 0
}

test "edges that overlap share a mark on the ray" {
  tab = open_example("Overlapping edges")
  click_at(tab, 100, 140)
  expect tab.texts(css(".ray text")) == ["+1", "−1", "+1", "−1", "−1", "+1", "+1"]
  expect are_near(places_of(tab, ".ray .probe"), [(110, 140)])
  expect are_near(places_of(tab, ".inspected"), [(110, 140)])
  expect are_near(
    places_of(tab, ".ray circle:not(.probe)"),
    [180, 300, 360, 440, 520, 600].map(x => (x, 140)),
  )
}

test "the explanation follows the drawing as it changes" {
  tab = open_example("Pentagram")
  click_at(tab, 320, 130)
  expect explanation(tab)[..2] == ["+1", "Both rules fill it."]
  tab.click("Reverse all")
  expect explanation(tab)[0] == "−1"
  drag(tab, (320, 40), (320, 260))
  expect tab.is_visible("Outside")
}

test "the table lists each region, and a row chooses it" {
  tab = open_example("Overlapping edges")
  tab.click("Area")
  expect column(tab, 5)
    == ["outside", "9,600", "9,600", "12,800", "12,800", "12,800", "12,800", "22,400", "32,000"]
  tab.click("Winding")
  expect column(tab, 2) == ["0", "0", "+1", "+1", "+1", "+1", "+1", "+1", "+2"]
  expect column(tab, 3) == ["empty", "empty"] + List<Text>.filled(7, "filled")
  expect column(tab, 4) == ["empty", "empty"] + List<Text>.filled(6, "filled") + ["empty"]
  tab.click("Region {column(tab, 1)[8]}")
  expect explanation(tab)[0] == "+2" and tab.texts(css(".explanation code")) == ["480.5, 140.5"]
}

test "a sliver can be reached from the table, and zoomed to" {
  tab = open_example("Near miss")
  tab.click("Area")
  expect column(tab, 5)[1] == "< 0.01"
  tab.click("Region {column(tab, 1)[1]}")
  expect tab.has_text(css(".explanation"), "only 0.0000000009 from an edge")
  tab.click("Zoom to this region")
  (board, probe) = (tab.bounding_box(css("#board")), tab.bounding_box(css(".ray .probe")))
  expect tab.is_disabled("Zoom in")
  expect (probe.x + probe.width / 2.0 - board.x - board.width / 2.0).abs() < 1.0
  expect (probe.y + probe.height / 2.0 - board.y - board.height / 2.0).abs() < 1.0
}
