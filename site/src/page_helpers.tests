// Steps and questions that the page tests share.
import test_tabs { BrowserTab, css, open_blank_tab }

pub fn open_page(address: Str = "/") -> BrowserTab {
  tab = open_blank_tab()
  tab.resize(1360, 820)
  tab.visit(address)
  tab
}

pub fn open_example(title: Str) -> BrowserTab {
  tab = open_page()
  tab.click("Examples")
  tab.click(title)
  tab
}

pub fn choose_lens(tab: BrowserTab, label: Str) { tab.click(css("[role=tab] strong", text: label)) }

// The winding numbers that are written on the board, from top to bottom.
pub fn labels(tab: BrowserTab) -> List<Text> { tab.texts(css("#board .labels text")) }

pub fn summaries(tab: BrowserTab) -> List<Text> { tab.texts(css(".lenses small")) }

// The outlines on the board that are drawn in one style, in sorted order.
pub fn drawn(tab: BrowserTab, style: Str) -> List<Text> {
  target = css("#board path.{style}")
  if tab.count(target) == 0 { return [] }
  outline = tab.attribute(target, "d") else ""
  outline.split('M').list()[1..].map(part => "{part}").sorted()
}
