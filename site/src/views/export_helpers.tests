// Steps in the export dialog, and questions about its files, that several tests share.
import json
import test_tabs { BrowserTab }

pub fn download(tab: BrowserTab) -> Text {
  tab.click("Export test")
  download_and_close(tab)
}

// Downloads after the tenth in a row are held back, so the last file may be an earlier one.
pub fn download_and_close(tab: BrowserTab) -> Text {
  earlier = tab.downloads().size
  tab.click("Download")
  tab.click("Close")
  tab.downloads().get(earlier)?.text() else panic("the download was held back")
}

pub fn open_original(tab: BrowserTab) {
  tab.click("Export test")
  tab.click("Original")
}

pub fn download_original(tab: BrowserTab) -> Text {
  open_original(tab)
  download_and_close(tab)
}

pub fn windings_in(file: Str) -> List<Int> {
  var windings = List<Int>()
  for probe in json.parse(file).at("probes").items() { windings.push(probe.at("winding").int()) }
  windings
}
