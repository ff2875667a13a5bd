import test_tabs { css }
import ../formats/helpers { sliver }
import ../page_helpers { has_corner, open_page, paste }

with test_tabs

const notices = [
  "The coordinates were rounded to the grid. Thin regions may have come or gone.",
  "The paths were moved onto the grid.",
  "The paths were scaled to fit the grid.",
  "The paths were moved onto the grid, and rounded. Thin regions may have come or gone.",
  "The paths were scaled to fit the grid, and rounded. Thin regions may have come or gone.",
]

test "however path data comes in, the page says just what was done to it" {
  set_time_limit(2m)
  (text, corner, said) = each(
    ("M0 0 L300 0 L300 200 Z", (300, 200), notices[..0]),
    ("M0 0 L300 0 L300 200.25 Z", (300, 200), notices[0..1]),
    ("M-200 0 L200 0 L200 200 Z", (520, 340), notices[1..2]),
    ("M0 0 L1200 0 L1200 400 Z", (620, 340), notices[2..3]),
    ("M100.2 100.2 H300.2 V300.2 H100.2 Z", (300, 300), notices[0..1]),
    ("M-300 0 H200 V400 H-300 Z", (570, 440), notices[1..2]),
    ("M-30 -10 L30 10 L0 47 Z M-9 -3 L15 5 L10 -20 Z", (500, 219), notices[2..3]),
    ("M-200 0 L200 0 L200 200.25 Z", (520, 340), notices[3..4]),
    (sliver, (540, 167), notices[4..5]),
  )

  is_pasted = each(true, false)
  tab = open_page(if is_pasted { "/" } else { "/#4_{text.replace(" ", "_")}" })
  if is_pasted { paste(tab, text) }
  expect has_corner(tab, corner.0, corner.1)
  expect notices.filter(notice => tab.is_visible(notice)) == said
}
