// The point that a bug report names, which a test case can take as one more probe.
import ../geometry/finding { clear_distance }
import ../geometry/grid { Position, ticks_per_unit }
import ../geometry/spot { Spot }
import ./path_data { Fit }

// How far past each side of the grid the point may be.
const margin = 100

// Why the point isn't used.
pub table Refusal | reason: Str {
  not_two_numbers | "It has to be two numbers, x and y, with a comma or spaces between them."
  off_the_grid    | "Placed as the drawing was, it’s more than {margin} units off the grid."
  on_an_edge      | "It’s on an edge of the flattened path, where there’s no winding number."
  not_clear       | "The original comes within {clear_distance} grid units of it, so a browser may fairly answer either way."
  no_original     | "A browser couldn’t draw the original."
}

pub data Reported {
  typed: Spot,         // In the original's coordinates.
  position: Position,  // On the grid.
}

// `fit` is how the drawing's original was moved and scaled.
pub fn Reported.read(text: Str, fit: Fit) -> Reported {
  claim if succeeds {
    -100 * ticks_per_unit <= result.position.x <= 740 * ticks_per_unit
      and -100 * ticks_per_unit <= result.position.y <= 580 * ticks_per_unit
  }

  typed = spot_in(text) else fail Refusal.not_two_numbers

  // A spot that's past the furthest position gets that one, which is refused too.
  position = fit.place(typed).nearest_position()
  if is_past_margin(position.x, grid.width) or is_past_margin(position.y, grid.height) {
    fail Refusal.off_the_grid
  }

  Reported { typed, position }
}

// Path data's scanner won't do, since it would take "210-290" or "1.5.5" for two numbers.
fn spot_in(text: Str) -> Spot? {
  parts = if text.has(',') { text.split(',').list() } else { text.words().list() }
  [x, y] = parts else return none
  Spot { x: try x.trim().to_float(), y: try y.trim().to_float() }
}

fn is_past_margin(ticks: Int, size: Int) -> Bool {
  ticks < -margin * ticks_per_unit or ticks > (size + margin) * ticks_per_unit
}
