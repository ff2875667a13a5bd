import test_tabs { BrowserTab, css }
import ../page_helpers {
  click_at, drag, has_corner, labels, open_example, paste, start_drag, summaries,
}

with test_tabs

fn open_paths(example: Str) -> BrowserTab {
  tab = open_example(example)
  tab.click("Paths")
  tab
}

const pentagram = "M320,40\nL450,440\nL110,190\nL530,190\nL190,440 Z"

test "one path can be reversed or deleted" {
  tab = open_paths("Two rings")
  expect tab.texts(css("li .name")) == List<Text>.filled_by(4, i => "Path {i + 1} 4 points")
  tab.click("Reverse path 2")
  expect labels(tab).sorted() == ["+1", "+1", "0", "0"]
  tab.click("Delete path 3")
  expect labels(tab).sorted() == ["+1", "0", "−1"]
  tab.click("Select path 3")
  expect tab.value("x") == "405"
}

test "the slider sets how many edges a curve becomes, and can be undone" {
  tab = open_paths("Two rings")
  tab.type("Edges for each curve", "1")
  expect tab.texts(css(".flattening"))
    == ["Each curve becomes 1 edge. There are 16 in all, which split into 16 pieces."]
  tab.click("Undo")
  expect tab.value("Edges for each curve") == "16"
    and tab.has_text(css(".flattening"), "256 in all")
}

test "the path data follows the drawing, and can replace it" {
  tab = open_paths("Pentagram")
  expect tab.value("Path data") == pentagram and tab.is_disabled("Apply")
  expect tab.has_text(css(".flattening"), "5 in all, which split into 15 pieces")
  drag(tab, (320, 40), (300, 60))
  expect tab.value("Path data").starts_with("M300,60\nL450")
  tab.type("Path data", "m100 100 v200 h200 z")
  tab.click("Apply")
  expect labels(tab) == ["−1"] and tab.value("Path data") == "m100 100\nv200\nh200 z"
  tab.click("Undo")
  expect has_corner(tab, 300, 60) and tab.value("Path data").starts_with("M300,60\nL450")
}

test "an icon is scaled up, and the page says so" {
  tab = open_paths("Pentagram")
  tab.type("Path data", "M0.5 0.5 h2 v2 z")
  tab.click("Apply")
  expect has_corner(tab, 540, 460) and tab.is_visible("The paths were scaled to fit the grid.")
}

test "bad path data is explained, and leaves the drawing alone" {
  tab = open_paths("Pentagram")
  tab.type("Path data", "M0 0 L5 x")
  expect tab.is_disabled("Apply")
  expect tab.is_visible("Expected a number at “x”.") and summaries(tab)[0] == "6 regions"
  tab.click("Revert")
  expect tab.value("Path data") == pentagram and not tab.is_visible("Expected a number at “x”.")
}

test "path data that has a form feed is refused" {
  tab = open_paths("Pentagram")
  tab.type("Path data", "M100 100\u{c}h200 v200")
  expect tab.is_disabled("Apply") and tab.is_visible("Expected a command at “h200 v200”.")
}

test "half-typed path data outlasts a drag and a change of tab" {
  tab = open_paths("Pentagram")
  tab.type("Path data", "M0 0 L")
  tab.click("Regions")
  drag(tab, (320, 40), (300, 60))
  tab.click("Paths")
  expect tab.value("Path data") == "M0 0 L"
  tab.click("Revert")
  expect tab.value("Path data").starts_with("M300,60\nL450")
}

const square = "M100.2,100.2\nh200\nv200\nh-200"
const square_on_grid = "M100,100\nL300,100\nL300,300\nL100,300 Z"

fn open_square() -> BrowserTab {
  tab = open_example("Pentagram")
  paste(tab, "  M100.2,100.2 \t h200\n\nv200 h-200\n")
  tab
}

test "pasted data is shown as it was given until a point moves, and Undo brings it back" {
  tab = open_square()
  expect tab.value("Path data") == square and tab.is_disabled("Apply")
  click_at(tab, 100, 100)
  tab.press("right")
  expect tab.value("Path data") == square_on_grid.replace("M100", "M101")
  tab.press("left")
  expect tab.value("Path data") == square_on_grid
  for _ in 0..2 { tab.click("Undo") }
  expect tab.value("Path data") == square
  tab.click("Undo")
  tab.click("Redo")
  expect tab.value("Path data") == square
}

test "pasted data outlasts all that edits no point" {
  tab = open_square()
  tab.type("Edges for each curve", "3")
  tab.click("Select path 1")
  start_drag(tab, (300, 300), (350, 350))
  tab.press("escape")
  tab.pointer_up()
  expect tab.value("Path data") == square and tab.value("Edges for each curve") == "3"
}

test "data that rounds to the same drawing is still a step to undo" {
  tab = open_square()
  paste(tab, "M100.3,100.3 h200 v200 h-200")
  expect tab.value("Path data").starts_with("M100.3,")
  tab.click("Undo")
  expect tab.value("Path data") == square
}
