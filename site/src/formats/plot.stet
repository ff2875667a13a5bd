// What flattened path data draws. This reads the text as SVG defines it, for the claims about
// what's exported, and shares nothing with the code that writes it.
import ../geometry/grid { Edge, Point }

// The edges that the text draws, in order, or none if it's invalid or leaves a subpath open.
pub spec fn edges_drawn_by(text: [u8]) -> List<Edge>? {
  plot = try plot_of(words_of(text))
  if plot.open is none { plot.edges } else { none }
}

pub spec fn words_of(text: [u8]) -> [[u8]] {
  if text.size == 0 { [] } else { text.parts(' ') }
}

// The edges so far, and the first and latest points of a subpath that hasn't been closed yet.
pub spec data Plot { edges: List<Edge>, open: (Point, Point)? }

pub spec fn plot_of(words: [[u8]]) -> Plot? {
  word = words.last() else return Plot { edges: [], open: none }
  after_word(try plot_of(words[..words.size - 1]), word)
}

// A word is "Mx,y", "Lx,y" or "Z".
pub spec fn after_word(plot: Plot, word: [u8]) -> Plot? {
  if word.size == 0 { return none }
  (start, from) = plot.open else {
    at = try point_in(word[1..])
    return if word[0] == 'M' { Plot { edges: plot.edges, open: (at, at) } } else { none }
  }

  if word == "Z" {
    return Plot { edges: plot.edges + [Edge { from, to: start }], open: none }
  }

  to = try point_in(word[1..])
  if word[0] == 'L' {
    Plot { edges: plot.edges + [Edge { from, to }], open: (start, to) }
  } else {
    none
  }
}

pub spec fn point_in(pair: [u8]) -> Point? {
  (before, after) = pair.cut(',')
  (x, y) = (try parsed_int(before), try parsed_int(try after))
  if 0 <= x <= grid.width and 0 <= y <= grid.height { Point { x, y } } else { none }
}
