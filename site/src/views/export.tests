import json
import test_tabs { css, wait }
import ../formats/helpers { arch, far_off, no_area, nothing_clear }
import ../page_helpers { click_at, drag, open_example, open_page, paste }
import ./export_helpers { download, download_original, open_original, windings_in }

with test_tabs

test "the download has the drawing as it is now" {
  tab = open_example("Pentagram")
  drag(tab, (320, 40), (300, 60))
  file = download(tab)
  expect json.parse(file).at("path").text() == "M300,60 L450,440 L110,190 L530,190 L190,440 Z"
  expect windings_in(file).sorted() == [0, 1, 1, 1, 1, 1, 2]
  tab.click("Reverse all")
  expect windings_in(download(tab)) == windings_in(file).map(winding => -winding)
}

test "each format is downloaded under its own name" {
  tab = open_example("Pentagram")
  tab.click("Export test")
  expect tab.has_text(css("dialog"), "It has 7 probes") and tab.count(css("dialog .warning")) == 0
  for label in ["HTML page", "Web platform test"] {
    tab.click(label)
    tab.click("Download")
  }

  expect tab.downloads().map(file => file.name) == ["tangled-path.html", "tangled-path-wpt.html"]
  expect tab.downloads().map(file => file.text().contains("testharness.js")) == [false, true]
}

test "the dialog says how many of the probes check paint" {
  (bottom, count) = each((102, 1), (103, 2))
  tab = open_page("/#4_M100_100_H300_V{bottom}_H100_Z")
  tab.click("Export test")
  expect tab.has_text(css("dialog"), "It has 2 probes")
  expect tab.has_text(css("dialog"), "check paint at {count} of the probes")
}

test "a blank grid exports the one probe outside" {
  expect windings_in(download(open_example("Blank grid"))) == [0]
}

fn path_in(file: Str) -> Text { json.parse(file).at("path").text() }

test "the dialog starts at Flattened each time it opens" {
  tab = open_page()
  paste(tab, arch)
  flattened = download(tab)
  expect not path_in(flattened).has('Q') and path_in(download_original(tab)) == arch
  expect download(tab) == flattened
}

test "the original's export outlasts a reload and a link, and follows an edit and Undo" {
  text = "M100.2,100.2 h200 v200 h-200"
  tab = open_page()
  paste(tab, text)
  file = download_original(tab)
  wait(1s)
  tab.reload()
  expect path_in(file) == text and download_original(tab) == file
  expect download_original(open_page("/#{tab.address().cut('#').1 else ""}")) == file
  click_at(tab, 100, 100)
  tab.press("right")
  expect path_in(download_original(tab)) == "M101,100 L300,100 L300,300 L100,300 Z"
  tab.click("Undo")
  expect download_original(tab) == file
}

test "the original's export follows the board, even while the dialog is open" {
  tab = open_page("/#4_M100.3_100_h200_v200_Z")
  open_original(tab)
  tab.visit("/#4_M100.2_100_h200_v200_Z")
  wait(1s)
  tab.click("Download")
  expect tab.downloads().map(file => path_in(file.text())) == ["M100.2 100 h200 v200 Z"]
}

test "an example that replaces pasted data is exported as drawn, after a reload too" {
  tab = open_page()
  paste(tab, arch)
  tab.click("Examples")
  tab.click("Pentagram")
  for _ in 0..2 {
    expect path_in(download_original(tab)) == "M320,40 L450,440 L110,190 L530,190 L190,440 Z"
    open_original(tab)
    expect tab.has_text(css("dialog"), "the original, as drawn,")
    wait(1s)
    tab.reload()
  }
}

test "the dialog gives both counts, and says that the original is as pasted" {
  tab = open_page()
  paste(tab, no_area)
  open_original(tab)
  expect tab.texts(css("dialog p"))[0]
    == "The path is the original, as pasted, and the answers are its own. It has 1 probe more than 1.25 from the original, with 8 probes left out. The two pages check paint at 1 of the probes."
}

test "the dialog says why an original has no file, and still has the flattened one" {
  (text, why) = each(
    (far_off, "The data lies too far off"),
    (nothing_clear, "No probe is clear"),
    ("M100,,100 H300 V300", "a stray comma"),
  )

  tab = open_page()
  paste(tab, text)
  open_original(tab)
  expect tab.has_text(css("dialog .warning"), why) and not tab.is_visible("Download")
  tab.click("Flattened")
  expect tab.is_visible("Download") and tab.count(css("dialog .warning")) == 0
}

test "a T whose handles would be off the grid is cut at its lowest point, and isn't moved" {
  tab = open_page()
  paste(tab, "M20 300 Q120 0 220 300 T420 300 Z")
  expect download_original(tab).contains(`"transform": [1, 0, 0, 1, 0, 0],`)
  expect json.parse(download(tab)).at("source").text()
    == "M20,300 C87,100 153,100 220,300 C253,400 287,450 320,450 C353,450 387,400 420,300 Z"
}
