import test_tabs { css }
import ../page_helpers { has_corner, open_page }

with test_tabs

const notices = [
  "The coordinates were rounded to the grid.",
  "The paths were moved onto the grid, and rounded.",
  "The paths were scaled to fit the grid, and rounded.",
]

test "however path data comes in, the page says just what was done to it" {
  set_time_limit(2m)
  (text, corner, said) = each(
    ("M0 0 L300 0 L300 200 Z", (300, 200), notices[..0]),
    ("M0 0 L300 0 L300 200.25 Z", (300, 200), notices[0..1]),
    ("M-200 0 L200 0 L200 200 Z", (520, 340), notices[1..2]),
    ("M0 0 L1200 0 L1200 400 Z", (620, 340), notices[2..3]),
  )

  is_pasted = each(true, false)
  tab = open_page(if is_pasted { "/" } else { "/#4_{text.replace(" ", "_")}" })
  if is_pasted {
    tab.click("Paths")
    tab.type("Path data", text)
    tab.click("Apply")
  }

  expect has_corner(tab, corner.0, corner.1)
  expect notices.filter(notice => tab.is_visible(notice)) == said
}
