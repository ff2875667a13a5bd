import test_tabs { BrowserTab, css }
import ../formats/helpers { arch_and_square, far_off, icon, no_area, sliver }
import ../page_helpers {
  are_near, drawn, open_example, open_page, paste, places_of, start_drag, summaries,
}

with test_tabs

fn open_pasted(text: Str) -> BrowserTab {
  tab = open_page()
  paste(tab, text)
  tab.click("Regions")
  tab
}

fn said(tab: BrowserTab) -> List<Text> { tab.texts(css(".differences")) }

fn marked_rows(tab: BrowserTab) -> List<Text> { tab.texts(css(".regions tr:has(.mark) .row-link")) }

fn explained(tab: BrowserTab, region: Int) -> List<Text> {
  tab.click("Region {region}")
  tab.texts(css(".explanation :is(b, .original)"))
}

test "a sliver that rounding opened is marked on the board and in the list" {
  tab = open_pasted(sliver)
  expect said(tab) == ["1 region differs from the original, and 0 are too close to tell."]
  expect marked_rows(tab) == ["2"] and tab.texts(css(".regions .mark")) == ["≠ +1"]
  expect explained(tab, 2) == ["0", "The original’s number is +1."]
  [(x, y)] = places_of(tab, ".marks circle") else panic("one ring")
  [(probe_x, probe_y)] = places_of(tab, ".ray .probe") else panic("one probe")
  expect (x - probe_x).hypot(y - probe_y) < 0.5
  expect explained(tab, 0) == ["0", "The original’s number is 0."]
}

test "the marks follow the edges for each curve" {
  tab = open_page()
  paste(tab, arch_and_square)
  expect said(tab) == ["0 regions differ from the original, and 0 are too close to tell."]
  expect tab.count(css(".marks circle")) == 0
  tab.type("Edges for each curve", "1")
  tab.click("Regions")
  expect marked_rows(tab) == ["1"] and explained(tab, 1) == ["+1", "The original’s number is +2."]
  expect are_near(places_of(tab, ".marks circle"), [(250, 210)])
  expect are_near(places_of(tab, ".marks path"), [(250, 210)])
}

test "regions that are too close to tell are counted, and not marked" {
  tab = open_pasted(no_area)
  expect said(tab) == ["6 regions differ from the original, and 2 are too close to tell."]
  expect marked_rows(tab) == ["1", "2", "3", "4", "7", "8"] and tab.count(css(".marks circle")) == 6
  expect explained(tab, 5)[1] == "Its probe is so near the original that it’s too close to tell."
}

test "the marks go during a drag, and the drawing is compared with its own curves afterward" {
  tab = open_pasted(sliver)
  start_drag(tab, (100, 460), (110, 450))
  expect tab.count(css(".marks circle")) == 0 and marked_rows(tab) == []
  expect said(tab) == ["The original is compared once the drag ends."]
  tab.pointer_up()
  expect said(tab) == ["The original is just the flattened path."]
  tab.click("Undo")
  expect marked_rows(tab) == ["2"]
}

test "no sliver is too close to tell if the original is just the flattened path" {
  tab = open_example("Near miss")
  expect said(tab) == ["The original is just the flattened path."] and marked_rows(tab) == []
  tab.click("Area")
  tab.click("Region {tab.texts(css(".regions .row-link"))[1]}")
  [number, original] = tab.texts(css(".explanation :is(b, .original)")) else panic("two texts")
  expect original == "The original’s number is {number}."
}

test "data that's too far off isn't compared" {
  tab = open_pasted(far_off)
  expect said(tab) == [
    "The original isn’t compared. The data lies too far off for a browser’s floats to place it.",
  ]
  expect explained(tab, 1) == ["+1"]
}

test "a switch draws the original, closed and unrounded, and it follows a drag" {
  tab = open_pasted("M100.25 300 Q250.25 0 400.25 300")
  expect drawn(tab, "overlay") == []
  tab.click("Show original")
  expect drawn(tab, "overlay")
    == ["100.25,300C200.25,100 300.25,100 400.25,300", "400.25,300L100.25,300"]
  start_drag(tab, (400, 300), (420, 300))
  expect drawn(tab, "overlay") == ["100,300C200,100 320,100 420,300", "420,300L100,300"]
  tab.pointer_up()
  tab.click("Show original")
  expect drawn(tab, "overlay") == []
}

test "the original is drawn where the drawing was put, with true arcs" {
  tab = open_pasted(icon)
  tab.click("Show original")
  for line in drawn(tab, "overlay") {
    for pair in line.split('L') {
      (x, y) = (pair.cut(',').0.to_float() else 0.0, pair.cut(',').1?.to_float() else 0.0)
      radius = (x - 320.0).hypot(y - 240.0)
      expect radius.is_near(220.0, 0.001) or radius.is_near(121.0, 0.001)
    }
  }

  expect are_near(places_of(tab, ".overlay"), [(320, 240)])
}

test "a region that rounding removes isn't counted, though the page warns of thin regions" {
  tab = open_pasted("M0 0 H6400 V4800 H0Z M3000 2000 h4 v4 h-4Z")
  expect summaries(tab)[0] == "1 region"
  expect tab.is_visible(
    "The paths were scaled to fit the grid, and rounded. Thin regions may have come or gone."
  )
  expect said(tab) == ["0 regions differ from the original, and 0 are too close to tell."]
}
