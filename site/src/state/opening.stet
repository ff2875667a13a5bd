// Puts another drawing on the board.
import widgets/toasts
import ../editing/drawing { Drawing }
import ../formats/fitting { Placement }
import ../formats/path_reader { Adjustment }
import ./inspection
import ./sketch
import ./tools
import ./viewing

// Undo brings back the drawing that it replaces. The person is told of anything that was done to
// put it on the grid.
pub fn open(take drawing: Drawing, adjustment: Adjustment = Adjustment {}) {
  is_blank = drawing.paths.is_empty()
  sketch.open(drawing)
  tools.choose(if is_blank { :draw } else { :shape })
  inspection.clear()
  viewing.zoom_by(0.0)
  if notice(adjustment.placement, adjustment.is_rounded) is some(text) { toasts.show(text) }
}

const warning = "Thin regions may have come or gone."

table notice(placement: Placement, is_rounded: Bool) -> Text? {
  :kept   | false => none
  :kept   | true  => "The coordinates were rounded to the grid. {warning}"
  :moved  | false => "The paths were moved onto the grid."
  :moved  | true  => "The paths were moved onto the grid, and rounded. {warning}"
  :scaled | false => "The paths were scaled to fit the grid."
  :scaled | true  => "The paths were scaled to fit the grid, and rounded. {warning}"
}
