import json
import test_tabs { BrowserTab, css, wait }
import ../examples { Example }
import ../formats/helpers {
  arch, arch_and_square, far_off, icon, joined_arc, no_area, nothing_clear, parted_arc, sliver,
  squares,
}
import ../page_helpers { click_at, drag, open_example, open_page, paste }

with test_tabs

fn download(tab: BrowserTab) -> Text {
  tab.click("Export test")
  download_and_close(tab)
}

// Downloads after the tenth in a row are held back, so the last file may be an earlier one.
fn download_and_close(tab: BrowserTab) -> Text {
  earlier = tab.downloads().size
  tab.click("Download")
  tab.click("Close")
  tab.downloads().get(earlier)?.text() else panic("the download was held back")
}

fn windings_in(file: Str) -> List<Int> {
  var windings = List<Int>()
  for probe in json.parse(file).at("probes").items() { windings.push(probe.at("winding").int()) }
  windings
}

test "the download has the drawing as it is now" {
  tab = open_example("Pentagram")
  drag(tab, (320, 40), (300, 60))
  file = download(tab)
  expect json.parse(file).at("path").text() == "M300,60 L450,440 L110,190 L530,190 L190,440 Z"
  expect windings_in(file).sorted() == [0, 1, 1, 1, 1, 1, 2]
  tab.click("Reverse all")
  expect windings_in(download(tab)) == windings_in(file).map(winding => -winding)
}

test "each format is downloaded under its own name" {
  tab = open_example("Pentagram")
  tab.click("Export test")
  expect tab.has_text(css("dialog"), "It has 7 probes") and tab.count(css("dialog .warning")) == 0
  for label in ["HTML page", "Web platform test"] {
    tab.click(label)
    tab.click("Download")
  }

  expect tab.downloads().map(file => file.name) == ["tangled-path.html", "tangled-path-wpt.html"]
  expect tab.downloads().map(file => file.text().contains("testharness.js")) == [false, true]
}

test "the dialog says how many of the probes check paint" {
  (bottom, count) = each((102, 1), (103, 2))
  tab = open_page("/#4_M100_100_H300_V{bottom}_H100_Z")
  tab.click("Export test")
  expect tab.has_text(css("dialog"), "It has 2 probes")
  expect tab.has_text(css("dialog"), "check paint at {count} of the probes")
}

test "a probe in a sliver is called delicate, and isn't put to the browser" {
  tab = open_example("Near miss")
  wait(1s)
  expect tab.has_text(css(".browser-check"), "with 1 skipped")
  tab.click("Export test")
  expect tab.has_text(css("dialog .warning"), "1 probe within 0.01")
}

test "a blank grid exports the one probe outside" {
  expect windings_in(download(open_example("Blank grid"))) == [0]
}

test "Chromium agrees about every example, forward and backward" {
  tab = open_example("Pentagram")
  wait(1s)
  expect tab.texts(css(".browser-check")) == [
    "This browser’s isPointInPath agrees at 7 of 7 probes. On the original, it agrees at 7 of 7 probes.",
  ]
  for example in Example.all {
    tab.click("Examples")
    tab.click(example.title)
    for _ in 0..2 {
      wait(1s)
      expect tab.count(css(".browser-check .success")) == 1
      tab.click("Reverse all")
    }
  }
}

fn open_original(tab: BrowserTab) {
  tab.click("Export test")
  tab.click("Original")
}

fn download_original(tab: BrowserTab) -> Text {
  open_original(tab)
  download_and_close(tab)
}

fn path_in(file: Str) -> Text { json.parse(file).at("path").text() }

test "the dialog starts at Flattened each time it opens" {
  tab = open_page()
  paste(tab, arch)
  flattened = download(tab)
  expect not path_in(flattened).has('Q') and path_in(download_original(tab)) == arch
  expect download(tab) == flattened
}

test "the original's export outlasts a reload and a link, and follows an edit and Undo" {
  text = "M100.2,100.2 h200 v200 h-200"
  tab = open_page()
  paste(tab, text)
  file = download_original(tab)
  wait(1s)
  tab.reload()
  expect path_in(file) == text and download_original(tab) == file
  expect download_original(open_page("/#{tab.address().cut('#').1 else ""}")) == file
  click_at(tab, 100, 100)
  tab.press("right")
  expect path_in(download_original(tab)) == "M101,100 L300,100 L300,300 L100,300 Z"
  tab.click("Undo")
  expect download_original(tab) == file
}

test "the original's export follows the board, even while the dialog is open" {
  tab = open_page("/#4_M100.3_100_h200_v200_Z")
  open_original(tab)
  tab.visit("/#4_M100.2_100_h200_v200_Z")
  wait(1s)
  tab.click("Download")
  expect tab.downloads().map(file => path_in(file.text())) == ["M100.2 100 h200 v200 Z"]
}

test "an example that replaces pasted data is exported as drawn, after a reload too" {
  tab = open_page()
  paste(tab, arch)
  tab.click("Examples")
  tab.click("Pentagram")
  for _ in 0..2 {
    expect path_in(download_original(tab)) == "M320,40 L450,440 L110,190 L530,190 L190,440 Z"
    open_original(tab)
    expect tab.has_text(css("dialog"), "the original, as drawn,")
    wait(1s)
    tab.reload()
  }
}

test "the dialog gives both counts, and says that the original is as pasted" {
  tab = open_page()
  paste(tab, no_area)
  open_original(tab)
  expect tab.texts(css("dialog p"))[0]
    == "The path is the original, as pasted, and the answers are its own. It has 1 probe more than 1.25 from the original, with 8 probes left out. The two pages check paint at 1 of the probes."
}

test "the dialog says why an original has no file, and still has the flattened one" {
  (text, why) = each(
    (far_off, "The data lies too far off"),
    (nothing_clear, "No probe is clear"),
    ("M100,,100 H300 V300", "a stray comma"),
  )

  tab = open_page()
  paste(tab, text)
  open_original(tab)
  expect tab.has_text(css("dialog .warning"), why) and not tab.is_visible("Download")
  tab.click("Flattened")
  expect tab.is_visible("Download") and tab.count(css("dialog .warning")) == 0
}

test "the browser is asked about the original at its clear probes, if it has any" {
  tab = open_page()
  for (text, said) in [
    (icon, "On the original, it agrees at 3 of 3 probes."),
    (sliver, "at 4 of 4 probes. On the original, it agrees at 3 of 3 probes."),
    (far_off, "It isn’t asked about the original. The data lies too far off"),
    (nothing_clear, "It isn’t asked about the original. No probe is clear."),
  ] {
    paste(tab, text)
    tab.click("Regions")
    wait(1s)
    expect tab.has_text(css(".browser-check .success"), said)
  }
}

test "the browser is asked again if only the original changes" {
  tab = open_page("/#4_M100_100_H300_V103_H100_Z")
  wait(1s)
  expect tab.has_text(css(".browser-check"), "On the original, it agrees at 2 of 2")
  tab.visit("/#4_M100_100.4_H300_V103_H100_Z")
  wait(1s)
  expect tab.has_text(css(".browser-check"), "On the original, it agrees at 1 of 1")
}

// Leaves the dialog open, at Flattened.
fn report(tab: BrowserTab, point: Str) {
  tab.click("Export test")
  tab.type("Reported point", point)
}

fn note(tab: BrowserTab) -> List<Text> { tab.texts(css(".point-note p")) }

fn last_probe_in(file: Str) -> Text {
  file.lines().last_where(line => line.contains(`"winding"`))?.trim() else ""
}

test "the dialog counts the reported point, and gives its number and fills" {
  tab = open_page()
  paste(tab, squares)
  tab.click("Export test")
  expect tab.value("Reported point") == "" and note(tab) == []
  expect tab.has_text(css("dialog"), "It has 3 probes: one in each region, and one outside. None")
  for (point, pixels, said) in [
    ("210, 290", 3, "+2, and only nonzero fills it"),
    ("110.5 290.5", 4, "+1, and both rules fill it"),
    ("-100, 10", 3, "0, and neither rule fills it"),
  ] {
    tab.type("Reported point", point)
    for (choice, counted) in [
      ("Flattened", "one in each region, one outside, and the reported point."),
      ("Original", "with 0 probes left out"),
    ] {
      tab.click(choice)
      expect note(tab) == ["The reported point’s winding number is {said}."]
      for words in ["It has 4 probes", counted, "check paint at {pixels} of the probes"] {
        expect tab.has_text(css("dialog"), words)
      }
    }
  }
}

test "each choice gives the reported point its own path's number" {
  tab = open_page("/#1_{arch_and_square.replace(" ", "_")}")
  report(tab, "250, 260")
  expect note(tab) == ["The reported point’s winding number is 0, and neither rule fills it."]
  tab.click("Original")
  expect note(tab) == ["The reported point’s winding number is +1, and both rules fill it."]
}

test "a reported point that's already a probe isn't counted twice" {
  tab = open_page()
  paste(tab, arch)
  report(tab, "250.5, 225.5")
  expect tab.has_text(css("dialog"), "It has 2 probes: one in each region, and one outside.")
  expect note(tab) == ["The reported point’s winding number is +1, and both rules fill it."]
}

test "the reported point follows the drawing, and lasts until a reload" {
  tab = open_page()
  paste(tab, squares)
  wait(1s)
  link = tab.address()
  report(tab, "210, 290")
  tab.click("Close")
  wait(1s)
  expect tab.address() == link
  paste(tab, "M100 100 H400 V400 H100 Z")
  expect windings_in(download(tab)) == [0, 1, 1]
    and windings_in(download_original(tab)) == [0, 1, 1]
  tab.click("Reverse all")
  expect windings_in(download(tab)) == [0, -1, -1]
  expect windings_in(download_original(tab)) == [0, -1, -1]
  for _ in 0..3 { tab.click("Undo") }
  tab.click("Export test")
  expect tab.value("Reported point") == "210, 290"
  wait(1s)
  tab.reload()
  tab.click("Export test")
  expect tab.value("Reported point") == ""
}

// What the dialog says of the point, which has to be the same for both paths.
fn said_of_point(tab: BrowserTab) -> Text {
  tab.click("Export test")
  said = note(tab)
  tab.click("Original")
  expect note(tab) == said
  tab.click("Close")
  said.join(" ")
}

fn outdated(place: Str) -> Text {
  "The reported point isn’t used. The path data’s coordinates have changed since it was typed. The same place is now {place}, so type that to use it."
}

test "a point isn't used while an edit or Undo has changed the box's coordinates" {
  tab = open_page()
  paste(tab, icon)
  report(tab, "12,4")
  tab.click("Close")
  expect last_probe_in(download(tab)).starts_with(`{"x": 320, "y": 64, "winding": -1,`)
  expect last_probe_in(download_original(tab)).starts_with(`{"x": 12, "y": 4, "winding": -1,`)
  tab.click("Reverse all")
  expect said_of_point(tab) == outdated("320, 64")
  files = [download(tab), download_original(tab)]
  tab.click("Undo")
  expect said_of_point(tab).contains("is −1,")
  tab.click("Redo")
  tab.click("Export test")
  expect tab.value("Reported point") == "12,4"
  tab.type("Reported point", "")
  expect note(tab) == []
  expect [download_and_close(tab), download_original(tab)] == files
  report(tab, "320, 64")
  expect last_probe_in(download_and_close(tab)).starts_with(`{"x": 320, "y": 64, "winding": 1,`)
  expect said_of_point(tab).contains("is +1,")
  tab.click("Undo")
  expect said_of_point(tab) == outdated("12, 4")
}

test "an edit puts the point out of use only if the data was moved or scaled" {
  tab = open_page()
  paste(tab, "M-100 -100 H100 V100 H-100Z")
  report(tab, "50, 50")
  tab.click("Close")
  click_at(tab, 120, 40)
  tab.press("right")
  expect said_of_point(tab) == outdated("420, 340")
  paste(tab, squares)
  report(tab, "210, 290")
  tab.click("Close")
  tab.click("Reverse all")
  expect said_of_point(tab).contains("is −2,")
}

test "the dialog says why a point isn't used, and the files are as with an empty field" {
  (point, why, why_for_original) = each(
    ("-101, 10", "more than 100 units off the grid", "more than 100 units off the grid"),
    ("210", "two numbers", "two numbers"),
    ("210, 290, 5", "two numbers", "two numbers"),
    ("here", "two numbers", "two numbers"),
    ("200, 250", "on an edge", "comes within 1.25"),
  )

  tab = open_page()
  paste(tab, squares)
  files = [download(tab), download_original(tab)]
  report(tab, point)
  expect tab.has_text(css(".point-note .warning"), why)
  tab.click("Original")
  expect tab.has_text(css(".point-note .warning"), why_for_original)
  tab.click("Close")
  expect [download(tab), download_original(tab)] == files
}

test "the dialog says that a delicate point is skipped" {
  tab = open_page()
  paste(tab, squares)
  report(tab, "200.005, 250")
  expect tab.has_text(
    css(".point-note"),
    "+2, and only nonzero fills it. It’s “delicate”, so the two",
  )
}

test "the dialog says why a point isn't used where the original has no file" {
  tab = open_page()
  paste(tab, far_off)
  report(tab, "1000300 10")
  expect tab.has_text(css(".point-note"), "is +1")
  tab.click("Original")
  expect note(tab) == ["The reported point isn’t used. A browser couldn’t draw the original."]
  expect not tab.is_visible("Download")
}

test "the reported point, and keys pressed in its field, change nothing outside the dialog" {
  tab = open_page()
  paste(tab, squares)
  tab.click("Regions")
  wait(1s)
  before = tab.screen()
  report(tab, "210, 290")
  for key in ["2", "r", "3"] { tab.press_in("Reported point", key) }
  tab.type("Reported point", "210, 290")
  tab.click("Close")
  wait(1s)
  expect tab.screen() == before
}

test "a point that's in use goes along to other path data, and an outdated one stays outdated" {
  tab = open_page()
  paste(tab, squares)
  report(tab, "12,4")
  tab.click("Close")
  paste(tab, icon)
  expect said_of_point(tab).contains("is −1,")
  tab.click("Reverse all")
  paste(tab, squares)
  expect said_of_point(tab) == outdated("320, 64")
  for _ in 0..3 { tab.click("Undo") }
  expect last_probe_in(download(tab)).starts_with(`{"x": 12, "y": 4, "winding": 0,`)
}

test "the browser isn't asked about an arc whose ends its floats would join or part" {
  (text, why) = each(
    (joined_arc, "ends are one point in a browser’s floats"),
    (parted_arc, "two points in a browser’s floats"),
  )

  tab = open_page()
  paste(tab, text)
  tab.click("Regions")
  wait(1s)
  expect tab.has_text(css(".browser-check .success"), "agrees at 2 of 2 probes. It isn’t asked")
  expect tab.has_text(css(".browser-check"), why) and tab.has_text(css(".differences"), why)
  open_original(tab)
  expect tab.has_text(css("dialog .warning"), why) and not tab.is_visible("Download")
  tab.click("Flattened")
  expect windings_in(download_and_close(tab)).size == 2
}
