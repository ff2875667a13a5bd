// Where the original has another winding number than the flattened path.
import ../formats/comparison { Comparison }
import ../geometry/spot { Spot }
import ../state/comparing
import ../state/sketch
import ../state/viewing

// A sliver's outline can't be told from an edge, so each marked region's probe gets a ring too.
pub view Marks() {
  live origin = viewing.camera.to_screen(Spot { x: 0.0, y: 0.0 })
  live outlines = comparing.marked.filter(it => it > 0).map(it => copy sketch.tracing.regions[it])

  <g class="marks">
    <path
      d={@outlines.join("")}
      transform="translate({@origin.x} {@origin.y}) scale({viewing.camera.scale()})"
    />
    for number in comparing.marked {
      at = viewing.camera.to_screen(sketch.tangle.regions[number].probe.spot())
      if viewing.camera.shows(at) { <circle cx={at.x} cy={at.y} r="13"/> }
    }
  </g>
}

pub view Differences() {
  <p class="differences" class.has-marks={not comparing.marked.is_empty()}>
    {comparing.comparison.map(summary) else "The original is compared once the drag ends."}
  </p>
}

fn summary(comparison: Comparison) -> Text {
  if comparison.obstacle is some(obstacle) {
    return "The original isn’t compared. {obstacle.reason}"
  }

  if comparison.is_flattened_path { return "The original is just the flattened path." }
  differing = comparison.marked().size.with_noun("region differs", "regions differ")
  too_close = comparison.checks.count(check => check.finding == :too_close).with_noun("is", "are")
  "{differing} from the original, and {too_close} too close to tell."
}
