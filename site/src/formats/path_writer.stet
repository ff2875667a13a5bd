// Writes paths as the text of an SVG `d` attribute.
import ../geometry/curve { Steps }
import ../geometry/grid { Edge, Point }
import ../geometry/path { Path, flatten, is_loop, is_unbroken }
import ./plot { Plot, edges_drawn_by, plot_of, point_in, words_of }

// One line for each path, with its curves.
pub fn write(paths: [Path]) -> Text { paths.map(write_path).join("\n") }

pub fn write_path(path: Path) -> Text {
  first = path.nodes.first() else return ""
  var text = "M{pair(first.at)}"
  for index, curve in path.curves() {
    // Z draws the last line. But a reader would merge two nodes in one place, unless it's written.
    is_implied = index + 1 == path.nodes.size and curve.start != curve.end
    if not curve.is_straight() {
      text.add(" C{pair(curve.first_control)} {pair(curve.second_control)} {pair(curve.end)}")
    } else if not is_implied {
      text.add(" L{pair(curve.end)}")
    }
  }

  "{text} Z"
}

// The same paths once they're flattened, with only straight lines.
pub fn write_flattened(paths: [Path], steps: Steps) -> Text {
  claim edges_drawn_by(result) == some(flatten(paths, steps))

  var text = ""
  for done, path in paths {
    invariant edges_drawn_by(text) == some(paths[..done].flat_map(it => it.edges(steps)))

    proof is_unbroken(path, steps)
    add_loop(edit text, path.edges(steps))
  }

  text
}

// A path with no nodes is left out, since a browser would stop reading at a bare "M".
fn add_loop(edit text: Text, edges: [Edge]) {
  spec drawn = edges_drawn_by(old text) else []
  proved require edges_drawn_by(text) is not none and is_loop(edges)
  claim edges_drawn_by(text) == some(drawn + edges)

  first = edges.first() else return
  add_word(edit text, "M{pair(first.from)}")
  for i in 1..edges.size {
    invariant plot_of(words_of(text))
      == some(Plot { edges: drawn + edges[..i - 1], open: (first.from, edges[i - 1].from) })

    add_word(edit text, "L{pair(edges[i].from)}")
  }

  add_word(edit text, "Z")
}

fn add_word(edit text: Text, word: Str) {
  proved require word.size > 0 and not word.bytes.has(' ')
  claim words_of(text) == words_of(old text) + [word.bytes]

  if not text.is_empty() { text.add(" ") }
  text.add(word)
}

fn pair(point: Point) -> Text {
  claim point_in(result) == point and not result.bytes.has(' ')

  "{point.x},{point.y}"
}
