import test_tabs { BrowserTab, css }
import ../page_helpers { drag, has_corner, labels, open_example, summaries }

with test_tabs

fn open_paths(example: Str) -> BrowserTab {
  tab = open_example(example)
  tab.click("Paths")
  tab
}

const pentagram = "M320,40\nL450,440\nL110,190\nL530,190\nL190,440 Z"

test "one path can be reversed or deleted" {
  tab = open_paths("Two rings")
  expect tab.texts(css("li .name")) == List<Text>.filled_by(4, i => "Path {i + 1} 4 points")
  tab.click("Reverse path 2")
  expect labels(tab).sorted() == ["+1", "+1", "0", "0"]
  tab.click("Delete path 3")
  expect labels(tab).sorted() == ["+1", "0", "−1"]
  tab.click("Select path 3")
  expect tab.value("x") == "405"
}

test "the slider sets how many edges a curve becomes, and can be undone" {
  tab = open_paths("Two rings")
  tab.type("Edges for each curve", "1")
  expect tab.texts(css(".flattening"))
    == ["Each curve becomes 1 edge. There are 16 in all, which split into 16 pieces."]
  tab.click("Undo")
  expect tab.value("Edges for each curve") == "16"
    and tab.has_text(css(".flattening"), "256 in all")
}

test "the path data follows the drawing, and can replace it" {
  tab = open_paths("Pentagram")
  expect tab.value("Path data") == pentagram and tab.is_disabled("Apply")
  expect tab.has_text(css(".flattening"), "5 in all, which split into 15 pieces")
  drag(tab, (320, 40), (300, 60))
  expect tab.value("Path data").starts_with("M300,60\nL450")
  tab.type("Path data", "m100 100 v200 h200 z")
  tab.click("Apply")
  expect labels(tab) == ["−1"] and tab.value("Path data") == "M100,100\nL100,300\nL300,300 Z"
  tab.click("Undo")
  expect has_corner(tab, 300, 60) and tab.value("Path data").starts_with("M300,60\nL450")
}

test "an icon is scaled up, and the page says so" {
  tab = open_paths("Pentagram")
  tab.type("Path data", "M0.5 0.5 h2 v2 z")
  tab.click("Apply")
  expect has_corner(tab, 540, 460) and tab.is_visible("The paths were scaled to fit the grid.")
}

test "bad path data is explained, and leaves the drawing alone" {
  tab = open_paths("Pentagram")
  tab.type("Path data", "M0 0 L5 x")
  expect tab.is_disabled("Apply")
  expect tab.is_visible("Expected a number at “x”.") and summaries(tab)[0] == "6 regions"
  tab.click("Revert")
  expect tab.value("Path data") == pentagram and not tab.is_visible("Expected a number at “x”.")
}

test "half-typed path data outlasts a drag and a change of tab" {
  tab = open_paths("Pentagram")
  tab.type("Path data", "M0 0 L")
  tab.click("Regions")
  drag(tab, (320, 40), (300, 60))
  tab.click("Paths")
  expect tab.value("Path data") == "M0 0 L"
  tab.click("Revert")
  expect tab.value("Path data").starts_with("M300,60\nL450")
}
