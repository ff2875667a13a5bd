// The export dialog's Reported point: what's said of it, and what becomes of it.
import test_tabs { BrowserTab, css, wait }
import ../formats/helpers { arch, arch_and_square, far_off, icon, squares }
import ../page_helpers { click_at, open_page, paste, summaries }
import ./export_helpers { download, download_and_close, download_original, windings_in }

with test_tabs

// Leaves the dialog open, at Flattened.
fn report(tab: BrowserTab, point: Str) {
  tab.click("Export test")
  tab.type("Reported point", point)
}

fn note(tab: BrowserTab) -> List<Text> { tab.texts(css(".point-note p")) }

fn last_probe_in(file: Str) -> Text {
  file.lines().last_where(line => line.contains(`"winding"`))?.trim() else ""
}

test "the dialog counts the reported point, and gives its number and fills" {
  tab = open_page()
  paste(tab, squares)
  tab.click("Export test")
  expect tab.value("Reported point") == "" and note(tab) == []
  expect tab.has_text(css("dialog"), "It has 3 probes: one in each region, and one outside. None")
  for (point, pixels, said) in [
    ("210, 290", 3, "+2, and only nonzero fills it"),
    ("110.5 290.5", 4, "+1, and both rules fill it"),
    ("-100, 10", 3, "0, and neither rule fills it"),
  ] {
    tab.type("Reported point", point)
    for (choice, counted) in [
      ("Flattened", "one in each region, one outside, and the reported point."),
      ("Original", "with 0 probes left out"),
    ] {
      tab.click(choice)
      expect note(tab) == ["The reported point’s winding number is {said}."]
      for words in ["It has 4 probes", counted, "check paint at {pixels} of the probes"] {
        expect tab.has_text(css("dialog"), words)
      }
    }
  }
}

test "each choice gives the reported point its own path's number" {
  tab = open_page("/#1_{arch_and_square.replace(" ", "_")}")
  report(tab, "250, 260")
  expect note(tab) == ["The reported point’s winding number is 0, and neither rule fills it."]
  tab.click("Original")
  expect note(tab) == ["The reported point’s winding number is +1, and both rules fill it."]
}

test "a reported point that's already a probe isn't counted twice" {
  tab = open_page()
  paste(tab, arch)
  report(tab, "250.5, 225.5")
  expect tab.has_text(css("dialog"), "It has 2 probes: one in each region, and one outside.")
  expect note(tab) == ["The reported point’s winding number is +1, and both rules fill it."]
}

test "the reported point follows the drawing, and lasts until a reload" {
  tab = open_page()
  paste(tab, squares)
  wait(1s)
  link = tab.address()
  report(tab, "210, 290")
  tab.click("Close")
  wait(1s)
  expect tab.address() == link
  paste(tab, "M100 100 H400 V400 H100 Z")
  expect windings_in(download(tab)) == [0, 1, 1]
    and windings_in(download_original(tab)) == [0, 1, 1]
  tab.click("Reverse all")
  expect windings_in(download(tab)) == [0, -1, -1]
  expect windings_in(download_original(tab)) == [0, -1, -1]
  for _ in 0..3 { tab.click("Undo") }
  tab.click("Export test")
  expect tab.value("Reported point") == "210, 290"
  wait(1s)
  tab.reload()
  tab.click("Export test")
  expect tab.value("Reported point") == ""
}

// What the dialog says of the point, which has to be the same for both paths.
fn said_of_point(tab: BrowserTab) -> Text {
  tab.click("Export test")
  said = note(tab)
  tab.click("Original")
  expect note(tab) == said
  tab.click("Close")
  said.join(" ")
}

fn outdated(place: Str) -> Text {
  "The reported point isn’t used. The path data’s coordinates have changed since it was typed. The same place is now {place}, so type that to use it."
}

test "a point isn't used while an edit or Undo has changed the box's coordinates" {
  tab = open_page()
  paste(tab, icon)
  report(tab, "12,4")
  tab.click("Close")
  expect last_probe_in(download(tab)).starts_with(`{"x": 320, "y": 64, "winding": -1,`)
  expect last_probe_in(download_original(tab)).starts_with(`{"x": 12, "y": 4, "winding": -1,`)
  tab.click("Reverse all")
  expect said_of_point(tab) == outdated("320, 64")
  files = [download(tab), download_original(tab)]
  tab.click("Undo")
  expect said_of_point(tab).contains("is −1,")
  tab.click("Redo")
  tab.click("Export test")
  expect tab.value("Reported point") == "12,4"
  tab.type("Reported point", "")
  expect note(tab) == []
  expect [download_and_close(tab), download_original(tab)] == files
  report(tab, "320, 64")
  expect last_probe_in(download_and_close(tab)).starts_with(`{"x": 320, "y": 64, "winding": 1,`)
  expect said_of_point(tab).contains("is +1,")
  tab.click("Undo")
  expect said_of_point(tab) == outdated("12, 4")
}

test "an edit puts the point out of use only if the data was moved or scaled" {
  tab = open_page()
  paste(tab, "M-100 -100 H100 V100 H-100Z")
  report(tab, "50, 50")
  tab.click("Close")
  click_at(tab, 120, 40)
  tab.press("right")
  expect said_of_point(tab) == outdated("420, 340")
  paste(tab, squares)
  report(tab, "210, 290")
  tab.click("Close")
  tab.click("Reverse all")
  expect said_of_point(tab).contains("is −2,")
}

test "the dialog says why a point isn't used, and the files are as with an empty field" {
  (point, why, why_for_original) = each(
    ("-101, 10", "more than 100 units off the grid", "more than 100 units off the grid"),
    ("210", "two numbers", "two numbers"),
    ("210, 290, 5", "two numbers", "two numbers"),
    ("here", "two numbers", "two numbers"),
    ("200, 250", "on an edge", "comes within 1.25"),
  )

  tab = open_page()
  paste(tab, squares)
  files = [download(tab), download_original(tab)]
  report(tab, point)
  expect tab.has_text(css(".point-note .warning"), why)
  tab.click("Original")
  expect tab.has_text(css(".point-note .warning"), why_for_original)
  tab.click("Close")
  expect [download(tab), download_original(tab)] == files
}

test "the dialog says that a delicate point is skipped" {
  tab = open_page()
  paste(tab, squares)
  report(tab, "200.005, 250")
  expect tab.has_text(
    css(".point-note"),
    "+2, and only nonzero fills it. It’s “delicate”, so the two",
  )
}

test "the dialog says why a point isn't used where the original has no file" {
  tab = open_page()
  paste(tab, far_off)
  report(tab, "1000300 10")
  expect tab.has_text(css(".point-note"), "is +1")
  tab.click("Original")
  expect note(tab) == ["The reported point isn’t used. A browser couldn’t draw the original."]
  expect not tab.is_visible("Download")
}

test "the reported point, and keys pressed in its field, change nothing outside the dialog" {
  tab = open_page()
  paste(tab, squares)
  tab.click("Regions")
  wait(1s)
  before = tab.screen()
  report(tab, "210, 290")
  for key in ["2", "r", "3"] { tab.press_in("Reported point", key) }
  tab.type("Reported point", "210, 290")
  tab.click("Close")
  wait(1s)
  expect tab.screen() == before
}

test "a point that's in use goes along to other path data, and an outdated one stays outdated" {
  tab = open_page()
  paste(tab, squares)
  report(tab, "12,4")
  tab.click("Close")
  paste(tab, icon)
  expect said_of_point(tab).contains("is −1,")
  tab.click("Reverse all")
  paste(tab, squares)
  expect said_of_point(tab) == outdated("320, 64")
  for _ in 0..3 { tab.click("Undo") }
  expect last_probe_in(download(tab)).starts_with(`{"x": 12, "y": 4, "winding": 0,`)
}

test "each file's last line has just the marks that the reported point should have" {
  tab = open_page()
  paste(tab, squares)
  report(tab, "210.5 290.5")
  for file in [download_and_close(tab), download_original(tab)] {
    expect last_probe_in(file)
      == `{"x": 210.5, "y": 290.5, "winding": 2, "nonzero": true, "evenodd": false, "pixel": true, "reported": true}`
  }

  report(tab, "199.995, 250")
  expect last_probe_in(download_and_close(tab))
    == `{"x": 199.995000000111758708953857421875, "y": 250, "winding": 1, "nonzero": true, "evenodd": true, "delicate": true, "reported": true}`
  expect not download_original(tab).contains("reported")
}

test "the point is still used once one path of data that wasn't moved is reversed" {
  tab = open_page()
  paste(tab, squares)
  report(tab, "210, 290")
  tab.click("Close")
  tab.click("Reverse path 2")
  expect said_of_point(tab).contains("is 0,") and summaries(tab)[3] == "in 0 of 2"
  for file in [download(tab), download_original(tab)] {
    expect last_probe_in(file).starts_with(`{"x": 210, "y": 290, "winding": 0,`)
  }
}

test "in scaled data, the point outlasts a change of flattening, but not a deleted path" {
  tab = open_page()
  paste(tab, icon)
  report(tab, "12,4")
  tab.click("Close")
  tab.type("Edges for each curve", "4")
  expect said_of_point(tab).contains("is −1,")
  tab.click("Delete path 2")
  expect said_of_point(tab) == outdated("320, 64")
  tab.click("Undo")
  expect said_of_point(tab).contains("is −1,")
}

test "the point goes along to an example, and comes back with Undo" {
  tab = open_page()
  paste(tab, icon)
  report(tab, "12,4")
  tab.click("Close")
  tab.click("Examples")
  tab.click("Pentagram")
  for file in [download(tab), download_original(tab)] {
    expect last_probe_in(file).starts_with(`{"x": 12, "y": 4, "winding": 0,`)
  }

  tab.click("Undo")
  expect last_probe_in(download(tab)).starts_with(`{"x": 320, "y": 64, "winding": -1,`)
}
