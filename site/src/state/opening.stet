// Puts another drawing on the board.
import widgets/toasts
import ../editing/drawing { Drawing }
import ../formats/path_data { Adjustment }
import ./inspection
import ./sketch
import ./tools
import ./viewing

// Undo brings back the drawing that it replaces. The person is told of anything that was done to
// put it on the grid.
pub fn open(take drawing: Drawing, adjustment: Adjustment = :unchanged) {
  is_blank = drawing.paths.is_empty()
  sketch.keep(drawing)
  tools.choose(if is_blank { :draw } else { :shape })
  inspection.clear()
  viewing.zoom_by(0.0)
  match adjustment {
    :unchanged => {}
    :rounded => toasts.show("The coordinates were rounded to the grid.")
    :moved => toasts.show("The paths were moved onto the grid, and rounded.")
    :scaled => toasts.show("The paths were scaled to fit the grid, and rounded.")
  }
}
