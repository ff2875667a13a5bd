// A drawing's own path data, before anything was rounded or flattened.
import ../geometry/path { Path }
import ./path_data

// `is_pasted` is true of data that was written into a link by hand, too.
pub data Original { text: Text, is_pasted: Bool }

pub fn Original.drawn(paths: [Path]) -> Original {
  Original { text: paths.map(path_data.write_path).join(" "), is_pasted: false }
}

const line_starts = ascii_set("MmLlHhVvCcSsQqTtAa")

// The text with its commands on lines of their own, which is easier to cut down. A line only ends
// where there was a space, so the rest reads back as it was.
pub fn Original.listing(self) -> Text {
  var listing = ""
  for word in @text.words() {
    if not listing.is_empty() {
      listing.add(if line_starts.has(word[0]) { "\n" } else { " " })
    }

    listing.add(word)
  }

  listing
}

expect Original { text: "M1 2 h3v4 Q 5,6 7,8 z m1 1", is_pasted: true }.listing()
  == "M1 2\nh3v4\nQ 5,6 7,8 z\nm1 1"
