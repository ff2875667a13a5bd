import test_tabs { BrowserTab, wait }
import ../page_helpers {
  drag, drawn, has_corner, labels, open_example, open_page, paste, summaries,
}

with test_tabs

const triangle = "/#4_M100_100_L100_300_L300_300_Z"

test "a drawing outlasts a reload" {
  tab = open_example("Pentagram")
  drag(tab, (320, 40), (300, 60))
  wait(1s)
  tab.reload()
  expect has_corner(tab, 300, 60) and summaries(tab)[0] == "6 regions"
}

test "a link opens its drawing, and the next change is copied at once" {
  tab = open_page(triangle)
  expect labels(tab) == ["−1"]
  for _ in 0..3 { tab.click("Reverse all") }
  tab.click("Copy link")
  copied = tab.copied() else ""
  expect copied.starts_with("http") and copied.ends_with("/#4_M300_300_L100_300_L100_100_Z")
}

test "a link that's followed in the same tab opens, and Back returns" {
  tab = open_example("Pentagram")
  wait(1s)
  tab.visit(triangle)
  wait(1s)
  expect labels(tab) == ["−1"]
  tab.back()
  wait(1s)
  expect labels(tab).size == 6
}

test "a damaged link is reported, and the first example shows" {
  tab = open_page("/#4_M100_100_L10")
  expect tab.is_visible("That link is damaged, so its drawing couldn’t be opened.")
  expect summaries(tab)[0] == "16 regions"
}

test "two tabs keep their own drawings" {
  (first, second) = (open_page(triangle), open_example("Pentagram"))
  wait(1s)
  first.reload()
  second.reload()
  expect labels(first) == ["−1"] and labels(second).size == 6
}

test "Back to the bare address shows the first example again" {
  tab = open_page()
  tab.visit(triangle)
  wait(1s)
  tab.back()
  wait(1s)
  expect summaries(tab)[0] == "16 regions"
}

test "Undo just after a link is opened leaves its drawing alone" {
  tab = open_page(triangle)
  tab.press("control+z")
  wait(1s)
  expect labels(tab) == ["−1"] and tab.address().ends_with(triangle)
}

test "however the page was loaded, Undo goes back through just what it has shown since" {
  set_time_limit(2m)
  tab = open_page(each("/", triangle, "/#4_", "/#damaged"))
  if each(false, true) {
    tab.press("r")
    wait(1s)
    tab.reload()
  }

  first = drawn(tab, "edge")
  tab.click("Examples")
  tab.click("Pentagram")
  second = drawn(tab, "edge")
  wait(1s)
  tab.visit("/#4_M10_10_L10_90_L90_90_Z")
  wait(1s)
  for edges in [second, first] {
    tab.click("Undo")
    expect drawn(tab, "edge") == edges
  }

  expect tab.is_disabled("Undo")
}

test "a link that has to be scaled says so" {
  tab = open_page("/#4_M0_0_L1000_0_L1000_700_Z")
  expect tab.is_visible("The paths were scaled to fit the grid.")
}

fn path_data_in(tab: BrowserTab) -> Text {
  tab.click("Paths")
  tab.value("Path data")
}

test "pasted data outlasts a reload, and its link opens it in another tab" {
  text = "M100.2,100.2\nh2e+2\nv200\nh-200"
  tab = open_page()
  paste(tab, text)
  wait(1s)
  tab.reload()
  expect path_data_in(tab) == text
  tab.click("Copy link")
  link = "/#{(tab.copied() else "").cut('#').1 else ""}"
  expect path_data_in(open_page(link)) == text
}

test "a link to pasted data is reported if it's cut, even inside a percent sign's digits" {
  tab = open_page("/#pasted_16_M100{each("%", "%2", "%2C100_h200_v200_Z")}")
  expect tab.is_visible("That link is damaged, so its drawing couldn’t be opened.")
}

test "an arc that can't be drawn is refused with the reason, in a link and in the box" {
  why = "An arc’s radius is too small for this page’s floats to enlarge it as SVG says."
  tab = open_page("/#pasted_16_M100_300_A1e-320_1e15_0_0_1_300_300Z_end")
  expect tab.is_visible("That link’s drawing couldn’t be opened. {why}")
  tab.click("Paths")
  tab.type("Path data", "M100 300 A1e-400 1e-400 0 0 1 300 300Z")
  expect tab.is_visible(why) and tab.is_disabled("Apply")
}

test "a link that's written by hand has to end in a capital Z, and stays in the address if not" {
  expect summaries(open_page("/#16_M100_100_h200_v200_Z"))[0] == "1 region"
  tab = open_page("/#16_M100_100_h200_v200_z")
  expect tab.is_visible("That link is damaged, so its drawing couldn’t be opened.")
  wait(1s)
  expect summaries(tab)[0] == "16 regions" and tab.address().ends_with("#16_M100_100_h200_v200_z")
}
