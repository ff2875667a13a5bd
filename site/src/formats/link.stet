// A drawing as the part of an address after the `#`, such as "16_M0_0_L9_0_L9_9_Z". The first
// number is the edges for each curve, and underscores keep the rest from being percent-encoded.
import ../editing/drawing { Drawing }
import ../geometry/curve { Steps }
import ./path_data { Adjustment }

// Only the last path has its Z, so a link that's cut short never ends in one. The others are closed
// anyway when they're read.
pub fn write(drawing: Drawing) -> Text {
  "{drawing.steps} {path_data.write(drawing.paths)}"
    .replace(" Z\n", " ")
    .replace(" ", "_")
    .replace(",", "_")
}

// Returns none if the link has been damaged. One that was written by hand may need adjusting.
pub fn read(fragment: Str) -> (Drawing, Adjustment)? {
  (count, rest) = fragment.cut('_')
  steps = try Steps.of(try count.to_int())
  text = (try rest).replace("_", " ")

  // A link that was cut short could still be path data, but of another drawing.
  if not text.is_empty() and not text.ends_with("Z") { return none }
  reading = path_data.read(text) catch _ { return none }
  (Drawing { paths: reading.paths, steps }, reading.adjustment)
}

expect read("16_M0_0_L9_0_L9_9_Z").map(it => write(it.0)) == "16_M0_0_L9_0_L9_9_Z"
expect read("4_") == (Drawing { paths: [], steps: 4 }, Adjustment {})
expect read(each("", "16", "0_M0_0_L1_1_Z", "33_", "16_M0_0_L9_0_L9_9", "16_hello_Z")) is none
