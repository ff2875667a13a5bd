// The point that a bug report names, which a test case can take as one more probe.
import ../geometry/finding { clear_distance }
import ../geometry/grid { Position, ticks_per_unit }
import ../geometry/spot { Spot }
import ./fitting { Fit }

// How far past each side of the grid the point may be.
const margin = 100

// The field's text, and how the coordinates that it's in are placed on the grid.
pub data TypedPoint { text: Text = "", fit: Fit = Fit {} }

// Why the point isn't used.
pub type Refusal =
  | not_two_numbers
  | outdated(same_place: Text)
  | off_the_grid
  | on_an_edge
  | not_clear
  | no_original

pub fn Refusal.reason(self) -> Text {
  match self {
    :not_two_numbers => "It has to be two numbers, x and y, with a comma or spaces between them."
    :outdated(same_place) => "The path data’s coordinates have changed since it was typed. The same place is now {same_place}, so type that to use it."
    :off_the_grid => "Placed as the drawing was, it’s more than {margin} units off the grid."
    :on_an_edge => "It’s on an edge of the flattened path, where there’s no winding number."
    :not_clear => "The original comes within {clear_distance} grid units of it, so a browser may fairly answer either way."
    :no_original => "A browser couldn’t draw the original."
  }
}

pub data ReportedPoint {
  typed: Spot,         // In the original's coordinates.
  position: Position,  // On the grid.
}

// `fit` is how the drawing's original was moved and scaled.
pub fn ReportedPoint.read(point: TypedPoint, fit: Fit) -> ReportedPoint {
  // It's never read in other coordinates than its own, so it can't become another place.
  claim if succeeds {
    point.fit == fit
      and identical(spot_in(point.text), some(result.typed))
      and result.position == point.fit.place(result.typed).nearest_position()
  }

  claim if succeeds {
    -100 * ticks_per_unit <= result.position.x <= 740 * ticks_per_unit
      and -100 * ticks_per_unit <= result.position.y <= 580 * ticks_per_unit
  }

  typed = spot_in(point.text) else fail Refusal.not_two_numbers
  on_grid = point.fit.place(typed)
  if point.fit != fit {
    fail Refusal.outdated(text_for(on_grid, fit) else fail Refusal.off_the_grid)
  }

  // A spot that's past the furthest position gets that one, which is refused too.
  position = on_grid.nearest_position()
  if is_past_margin(position.x, grid.width) or is_past_margin(position.y, grid.height) {
    fail Refusal.off_the_grid
  }

  ReportedPoint { typed, position }
}

// Path data's scanner won't do, since it would take "210-290" or "1.5.5" for two numbers.
fn spot_in(text: Str) -> Spot? {
  parts = if text.has(',') { text.split(',').list() } else { text.words().list() }
  [x, y] = parts else return none
  Spot { x: try x.trim().to_float(), y: try y.trim().to_float() }
}

// What to type for a spot on the grid. There's none if it's too far off for a double.
fn text_for(on_grid: Spot, fit: Fit) -> Text? {
  "{try number_for(on_grid.x, fit.scale, fit.dx)}, {try number_for(on_grid.y, fit.scale, fit.dy)}"
}

// It has the fewest decimal places that lead to the same tick, so a float's last digits don't show.
fn number_for(on_grid: F64, scale: F64, shift: F64) -> F64? {
  number = (on_grid - shift) / scale
  if not number.is_finite() { return none }
  for places in 0..=30 {
    rounded = try number.to_fixed(places).to_float()
    if ticks_in(rounded * scale + shift) == ticks_in(on_grid) { return rounded }
  }

  number
}

fn ticks_in(units: F64) -> F64 { (units * F64(ticks_per_unit)).round() }

fn is_past_margin(ticks: Int, size: Int) -> Bool {
  ticks < -margin * ticks_per_unit or ticks > (size + margin) * ticks_per_unit
}
