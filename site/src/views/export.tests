import json
import test_tabs { BrowserTab, css, wait }
import ../examples { Example }
import ../page_helpers { drag, open_example, open_page }

with test_tabs

fn download(tab: BrowserTab) -> Text {
  tab.click("Export test")
  tab.click("Download")
  tab.click("Close")
  tab.downloads().last()?.text() else ""
}

fn windings_in(file: Str) -> List<Int> {
  var windings = List<Int>()
  for probe in json.parse(file).at("probes").items() { windings.push(probe.at("winding").int()) }
  windings
}

test "the download has the drawing as it is now" {
  tab = open_example("Pentagram")
  drag(tab, (320, 40), (300, 60))
  file = download(tab)
  expect json.parse(file).at("path").text() == "M300,60 L450,440 L110,190 L530,190 L190,440 Z"
  expect windings_in(file).sorted() == [0, 1, 1, 1, 1, 1, 2]
  tab.click("Reverse all")
  expect windings_in(download(tab)) == windings_in(file).map(winding => -winding)
}

test "each format is downloaded under its own name" {
  tab = open_example("Pentagram")
  tab.click("Export test")
  expect tab.has_text(css("dialog"), "It has 7 probes") and tab.count(css("dialog .warning")) == 0
  for label in ["HTML page", "Web platform test"] {
    tab.click(label)
    tab.click("Download")
  }

  expect tab.downloads().map(file => file.name) == ["tangled-path.html", "tangled-path-wpt.html"]
  expect tab.downloads().map(file => file.text().contains("testharness.js")) == [false, true]
}

test "the dialog says how many of the probes check paint" {
  (bottom, count) = each((102, 1), (103, 2))
  tab = open_page("/#4_M100_100_H300_V{bottom}_H100_Z")
  tab.click("Export test")
  expect tab.has_text(css("dialog"), "It has 2 probes")
  expect tab.has_text(css("dialog"), "check paint at {count} of the probes")
}

test "a probe in a sliver is called delicate, and isn't put to the browser" {
  tab = open_example("Near miss")
  wait(1s)
  expect tab.has_text(css(".browser-check"), "with 1 skipped")
  tab.click("Export test")
  expect tab.has_text(css("dialog .warning"), "1 probe within 0.01")
}

test "a blank grid exports the one probe outside" {
  expect windings_in(download(open_example("Blank grid"))) == [0]
}

test "Chromium agrees about every example, forward and backward" {
  tab = open_example("Pentagram")
  wait(1s)
  expect tab.texts(css(".browser-check"))
    == ["This browser’s isPointInPath agrees at 7 of 7 probes."]
  for example in Example.all {
    tab.click("Examples")
    tab.click(example.title)
    for _ in 0..2 {
      wait(1s)
      expect tab.count(css(".browser-check .success")) == 1
      tab.click("Reverse all")
    }
  }
}
