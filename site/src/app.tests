import test_tabs { css }
import ./page_helpers {
  are_near, choose_lens, drawn, labels, open_example, open_page, places_of, summaries,
}

with test_tabs

test "a pentagram's points are wound once and its middle twice" {
  tab = open_example("Pentagram")
  expect labels(tab).sorted() == ["+1", "+1", "+1", "+1", "+1", "+2"]
  expect summaries(tab) == ["6 regions", "fills 6 of 6", "fills 5 of 6", "in 1 of 6"]
  expect drawn(tab, "plus_1").size == 5
  expect drawn(tab, "plus_2")
    == ["320.000,344.412L240.148,285.697L271.250,190.000L368.750,190.000L399.852,285.697Z"]
}

test "each rule paints its own regions, and draws only its own boundary" {
  tab = open_example("Pentagram")
  choose_lens(tab, "Nonzero")
  expect [drawn(tab, "filled").size, drawn(tab, "boundary").size, drawn(tab, "interior").size]
    == [6, 10, 5]
  choose_lens(tab, "Even-odd")
  expect [drawn(tab, "filled").size, drawn(tab, "boundary").size, drawn(tab, "interior").size]
    == [5, 15, 0]
  choose_lens(tab, "Disagreement")
  expect [drawn(tab, "disputed").size, drawn(tab, "agreed").size] == [1, 5]
  expect [drawn(tab, "boundary").size, drawn(tab, "even_odd_only").size] == [10, 5]
}

test "overlapping edges are told apart, and add no region" {
  tab = open_example("Overlapping edges")
  expect labels(tab).sorted() == ["+1", "+1", "+1", "+1", "+1", "+1", "+2", "0"]
  expect drawn(tab, "canceled") == ["180,100L180,180", "40,360L110,360", "520,440L600,440"]
  choose_lens(tab, "Disagreement")
  expect drawn(tab, "nonzero_only") == ["440,220L520,220", "440,60L520,60"]
  expect drawn(tab, "even_odd_only") == ["440,60L440,220", "520,60L520,220"]
}

test "touching corners add no region" {
  expect labels(open_example("Touching corners")).sorted()
    == ["+1", "+1", "+1", "+1", "+1", "+1", "+2", "0", "−1"]
}

test "a region that's too small for a number gets a dot" {
  tab = open_example("Near miss")
  expect tab.count(css("#board .labels circle")) == 1
}

test "each number and each point is drawn where it belongs" {
  tab = open_page("/#1_M100_100_L200_100_L200_200_L100_200_Z_M400_300_L400_360_L460_360_L460_300_Z")
  expect labels(tab) == ["+1", "−1"]
  places = places_of(tab, ".labels text")
  expect are_near(places[..1], [(150, 150)]) and are_near(places[1..], [(430, 330)])
  expect are_near(places_of(tab, ".node")[..4], [(100, 100), (200, 100), (200, 200), (100, 200)])
}

test "each winding number has its own color, up to four turns" {
  tab = open_example("Rosette")
  for sign in ["plus", "minus"] {
    expect [1, 2, 3, 4].map(turns => drawn(tab, "{sign}_{turns}").size) == [9, 9, 9, 10]
    tab.click("Reverse all")
  }
}

test "each tab's picture is seen through its own lens" {
  tab = open_example("Pentagram")
  for i, style in ["plus_2", "interior", "filled", "disputed"] {
    expect tab.count(css(".lenses [role=tab]:nth-child({i + 1}) .{style}")) == 1
  }

  expect tab.count(css(".lenses .interior")) == 1
}

test "the page fits a phone, a tablet and a laptop" {
  tab = open_page()
  (width, height) = each((360, 740), (900, 700), (1280, 640))
  tab.resize(width, height)
  expect not tab.overflows_horizontally(css("html"))
    and not tab.overflows_horizontally(css(".regions"))
  (board, paper) = (tab.bounding_box(css("#board")), tab.bounding_box(css(".paper")))
  expect 300.0 < paper.width < board.width and paper.height < board.height
}

test "the toolbar keeps to one row at any width" {
  tab = open_page()
  for width in [360, 450, 500, 690, 900, 1200, 1245] {
    tab.resize(width, 700)
    expect tab.bounding_box(css(".toolbar")).height < 50.0
  }
}

test "clicking and typing at random breaks nothing" {
  set_time_limit(2m)
  open_page().run_random_steps(120)
}
