import test_tabs { css, wait }
import ../examples { Example }
import ../formats/helpers { far_off, icon, joined_arc, nothing_clear, parted_arc, sliver }
import ../page_helpers { open_example, open_page, paste }
import ./export_helpers { download_and_close, open_original, windings_in }

with test_tabs

test "Chromium agrees about every example, forward and backward" {
  tab = open_example("Pentagram")
  wait(1s)
  expect tab.texts(css(".browser-check")) == [
    "This browser’s isPointInPath agrees at 7 of 7 probes. On the original, it agrees at 7 of 7 probes.",
  ]
  for example in Example.all {
    tab.click("Examples")
    tab.click(example.title)
    for _ in 0..2 {
      wait(1s)
      expect tab.count(css(".browser-check .success")) == 1
      tab.click("Reverse all")
    }
  }
}

test "a probe in a sliver is called delicate, and isn't put to the browser" {
  tab = open_example("Near miss")
  wait(1s)
  expect tab.has_text(css(".browser-check"), "with 1 skipped")
  tab.click("Export test")
  expect tab.has_text(css("dialog .warning"), "1 probe within 0.01")
}

test "the browser is asked about the original at its clear probes, if it has any" {
  tab = open_page()
  for (text, said) in [
    (icon, "On the original, it agrees at 3 of 3 probes."),
    (sliver, "at 4 of 4 probes. On the original, it agrees at 3 of 3 probes."),
    (far_off, "It isn’t asked about the original. The data lies too far off"),
    (nothing_clear, "It isn’t asked about the original. No probe is clear."),
  ] {
    paste(tab, text)
    tab.click("Regions")
    wait(1s)
    expect tab.has_text(css(".browser-check .success"), said)
  }
}

test "the browser is asked again if only the original changes" {
  tab = open_page("/#4_M100_100_H300_V103_H100_Z")
  wait(1s)
  expect tab.has_text(css(".browser-check"), "On the original, it agrees at 2 of 2")
  tab.visit("/#4_M100_100.4_H300_V103_H100_Z")
  wait(1s)
  expect tab.has_text(css(".browser-check"), "On the original, it agrees at 1 of 1")
}

test "the browser isn't asked about an arc whose ends its floats would join or part" {
  (text, why) = each(
    (joined_arc, "ends are one point in a browser’s floats"),
    (parted_arc, "two points in a browser’s floats"),
  )

  tab = open_page()
  paste(tab, text)
  tab.click("Regions")
  wait(1s)
  expect tab.has_text(css(".browser-check .success"), "agrees at 2 of 2 probes. It isn’t asked")
  expect tab.has_text(css(".browser-check"), why) and tab.has_text(css(".differences"), why)
  open_original(tab)
  expect tab.has_text(css("dialog .warning"), why) and not tab.is_visible("Download")
  tab.click("Flattened")
  expect windings_in(download_and_close(tab)).size == 2
}
