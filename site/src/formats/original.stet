// A drawing's own path data, before anything was rounded or flattened.
import ../geometry/path { Path }
import ../geometry/true_curve { TrueCurve }
import ./fitting { Fit }
import ./path_writer
import ./pen { Figure, follow }

pub data Original {
  text: Text,
  is_pasted: Bool,  // This is true of data that was written into a link by hand, too.
  fit: Fit,         // How it was moved and scaled to become the drawing.
}

// A drawing's own curves are on the grid already.
pub fn Original.drawn(paths: [Path]) -> Original {
  Original { text: paths.map(path_writer.write_path).join(" "), is_pasted: false, fit: Fit {} }
}

pub fn Original.figure(self) -> Figure {
  follow(@text) catch e { panic("an original has been read before: {e.message}") }
}

pub fn Original.curves_on_grid(self) -> List<TrueCurve> { @fit.place_curves(@figure().curves) }

const line_starts = ascii_set("MmLlHhVvCcSsQqTtAa")

// The text with its commands on lines of their own, which is easier to cut down. A line only ends
// where there was a space, so the rest reads back as it was.
pub fn Original.listing(self) -> Text {
  var listing = ""
  for word in @text.words() {
    if not listing.is_empty() {
      listing.add(if line_starts.has(word[0]) { "\n" } else { " " })
    }

    listing.add(word)
  }

  listing
}

expect Original { text: "M1 2 h3v4 Q 5,6 7,8 z m1 1", is_pasted: true, fit: Fit {} }.listing()
  == "M1 2\nh3v4\nQ 5,6 7,8 z\nm1 1"
