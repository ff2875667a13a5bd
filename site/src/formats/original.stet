// A drawing's own path data, before anything was rounded or flattened.
import ../geometry/ellipse { Sweep }
import ../geometry/path { Path }
import ../geometry/spot { Segment }
import ../geometry/true_curve { TrueCurve }
import ./commands { Command }
import ./fitting { Fit }
import ./path_data
import ./pen { follow }

// `is_pasted` is true of data that was written into a link by hand, too.
pub data Original { text: Text, is_pasted: Bool }

pub fn Original.drawn(paths: [Path]) -> Original {
  Original { text: paths.map(path_data.write_path).join(" "), is_pasted: false }
}

// The original's true curves, moved and scaled as the drawing was.
pub data Placed { fit: Fit, curves: List<TrueCurve>, commands: List<Command> }

pub fn Original.placed(self) -> Placed {
  (fit, figure) = (path_data.fit_of(@text), follow(@text)) catch e {
    panic("an original has been read before: {e.message}")
  }

  Placed { fit, curves: figure.curves.map(curve => place(curve, fit)), commands: figure.commands }
}

fn place(curve: TrueCurve, fit: Fit) -> TrueCurve {
  match curve {
    :line(line) => :line(Segment { from: fit.place(line.from), to: fit.place(line.to) })
    :cubic(a, b, c, d) => :cubic(fit.place(a), fit.place(b), fit.place(c), fit.place(d))
    :arc(sweep) => :arc(Sweep {
      ..sweep,
      from: fit.place(sweep.from),
      to: fit.place(sweep.to),
      ellipse: sweep.ellipse.scaled(fit.scale),
    })
  }
}

const line_starts = ascii_set("MmLlHhVvCcSsQqTtAa")

// The text with its commands on lines of their own, which is easier to cut down. A line only ends
// where there was a space, so the rest reads back as it was.
pub fn Original.listing(self) -> Text {
  var listing = ""
  for word in @text.words() {
    if not listing.is_empty() {
      listing.add(if line_starts.has(word[0]) { "\n" } else { " " })
    }

    listing.add(word)
  }

  listing
}

expect Original { text: "M1 2 h3v4 Q 5,6 7,8 z m1 1", is_pasted: true }.listing()
  == "M1 2\nh3v4\nQ 5,6 7,8 z\nm1 1"
