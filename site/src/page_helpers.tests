// Steps and questions that the page tests share.
import test_tabs { BrowserTab, css, open_blank_tab }

pub fn open_page(address: Str = "/") -> BrowserTab {
  tab = open_blank_tab()
  tab.resize(1360, 820)
  tab.visit(address)
  tab
}

pub fn open_example(title: Str) -> BrowserTab {
  tab = open_page()
  tab.click("Examples")
  tab.click(title)
  tab
}

// Leaves the sidebar on Paths.
pub fn paste(tab: BrowserTab, text: Str) {
  tab.click("Paths")
  tab.type("Path data", text)
  tab.click("Apply")
}

pub fn choose_lens(tab: BrowserTab, label: Str) { tab.click(css("[role=tab] strong", text: label)) }

// The winding numbers that are written on the board, from top to bottom.
pub fn labels(tab: BrowserTab) -> List<Text> { tab.texts(css("#board .labels text")) }

pub fn summaries(tab: BrowserTab) -> List<Text> { tab.texts(css(".lenses small")) }

// The outlines on the board that are drawn in one style, in sorted order.
pub fn drawn(tab: BrowserTab, style: Str) -> List<Text> {
  target = css("#board path.{style}")
  if tab.count(target) == 0 { return [] }
  outline = tab.attribute(target, "d") else ""
  outline.split('M').list()[1..].map(part => "{part}").sorted()
}

// Where a place on the grid is drawn, in pixels from the board's corner. It's measured from the
// paper, so that a mistake in the camera can't cancel itself out.
pub fn pixel_of(tab: BrowserTab, x: Int, y: Int) -> (F64, F64) {
  (board, paper) = (tab.bounding_box(css("#board")), tab.bounding_box(css("#board .paper")))
  (
    paper.x - board.x + F64(x) * paper.width / 640.0,
    paper.y - board.y + F64(y) * paper.height / 480.0,
  )
}

pub fn point_at(tab: BrowserTab, x: Int, y: Int) {
  (across, down) = pixel_of(tab, x, y)
  tab.point_at(css("#board"), across, down)
}

pub fn click_at(tab: BrowserTab, x: Int, y: Int) {
  point_at(tab, x, y)
  tab.pointer_down()
  tab.pointer_up()
}

// Presses and moves, and leaves the button down.
pub fn start_drag(tab: BrowserTab, from: (Int, Int), to: (Int, Int)) {
  point_at(tab, from.0, from.1)
  tab.pointer_down()
  point_at(tab, to.0, to.1)
}

pub fn drag(tab: BrowserTab, from: (Int, Int), to: (Int, Int)) {
  start_drag(tab, from, to)
  tab.pointer_up()
}

// Whether one of the lines that are drawn on the board ends at this point of the grid.
pub fn has_corner(tab: BrowserTab, x: Int, y: Int) -> Bool {
  drawn(tab, "edge").any(line => line.split('L').any(end => end == "{x},{y}"))
}

// The grid coordinates at which the middle of each matching element is drawn.
pub fn places_of(tab: BrowserTab, selector: Str) -> List<(F64, F64)> {
  paper = tab.bounding_box(css("#board .paper"))
  tab.bounding_boxes(css(selector)).map(
    box => (
      (box.x + box.width / 2.0 - paper.x) * 640.0 / paper.width,
      (box.y + box.height / 2.0 - paper.y) * 480.0 / paper.height,
    )
  )
}

pub fn are_near(places: [(F64, F64)], expected: [(Int, Int)]) -> Bool {
  places.size == expected.size
    and expected.all(((x, y)) => places.any(it => (it.0 - F64(x)).hypot(it.1 - F64(y)) < 2.5))
}
