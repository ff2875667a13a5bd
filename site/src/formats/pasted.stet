// Path data that a person gave, and the paths that it became on the grid.
import ../geometry/path { Path }
import ./fitting { Fit }
import ./path_reader { Adjustment }

pub type Pasted {
  pub readonly text: Text,
  pub readonly paths: List<Path>,
  pub readonly fit: Fit,
  pub readonly adjustment: Adjustment,
}
  claim reads_as(@text, @paths, @fit)

pub spec fn reads_as(text: Str, paths: [Path], fit: Fit) -> Bool {
  path_reader.read(text) returns reading and reading.paths == paths and identical(reading.fit, fit)
}

// Only the whitespace is changed.
pub fn Pasted.read(given: Str) -> Pasted {
  text = given.words().list().join(" ")
  reading = path_reader.read(text)
  Pasted { text, paths: reading.paths, fit: reading.fit, adjustment: reading.adjustment }
}

expect Pasted.read("\n m1.50,2\t\r\n  h+3e0v4 ").text == "m1.50,2 h+3e0v4"
