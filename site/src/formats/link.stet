// A drawing as the part of an address after the `#`, such as "16_M0_0_L9_0_L9_9_Z". The first
// number is the edges for each curve, and underscores keep the rest from being percent-encoded.
// One with pasted data has that data as it was given, as in "pasted_16_m.5_0_h9v9_end".
import ../editing/drawing { Drawing }
import ../geometry/curve { Steps }
import ./pasted { Pasted }
import ./path_reader { Adjustment }
import ./path_writer

// Pasted data may have a Z anywhere, or none. So its link ends with a word that no path data has.
const pasted_start = "pasted_"
const pasted_end = "_end"

pub fn write(drawing: Drawing) -> Text {
  original = drawing.original()
  if not original.is_pasted { return write_drawn(drawing) }
  "{pasted_start}{drawing.steps}_{original.text.replace(" ", "_")}{pasted_end}"
}

// Only the last path has its Z, so a link that's cut short never ends in one. The others are closed
// anyway when they're read.
fn write_drawn(drawing: Drawing) -> Text {
  "{drawing.steps} {path_writer.write(drawing.paths)}"
    .replace(" Z\n", " ")
    .replace(" ", "_")
    .replace(",", "_")
}

// Returns none if the link has been damaged. Data that a person gave may need adjusting, and fails
// if it can't be drawn.
pub fn read(fragment: Str) -> (Drawing, Adjustment)? {
  if fragment.strip_prefix(pasted_start) is some(rest) {
    return read_as_pasted(try rest.strip_suffix(pasted_end))
  }

  // A link that was cut short could still be path data, but of another drawing.
  if not fragment.ends_with("Z") and fragment.cut('_').1 != "" { return none }

  var (drawing, adjustment) = try read_as_pasted(fragment)

  // Any link that the page wouldn't have written was written by hand.
  if write_drawn(drawing) == fragment { drawing.pasted = none }
  (drawing, adjustment)
}

fn read_as_pasted(steps_and_data: Str) -> (Drawing, Adjustment)? {
  (count, rest) = steps_and_data.cut('_')
  steps = try Steps.of(try count.to_int())
  pasted = Pasted.read((try rest).replace("_", " ")) catch e {
    if e.is_undrawable { fail e }
    return none
  }

  (Drawing.of(pasted, steps), pasted.adjustment)
}

expect read("16_M0_0_L9_0_L9_9_Z").map(it => write(it.0)) == "16_M0_0_L9_0_L9_9_Z"
expect read("4_") == (Drawing { paths: [], steps: 4 }, Adjustment {})
expect read(each("", "16", "0_M0_0_L1_1_Z", "33_", "16_M0_0_L9_0_L9_9", "16_hello_Z")) is none
