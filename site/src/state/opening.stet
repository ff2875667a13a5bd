// Puts another drawing on the board.
import ../editing/drawing { Drawing }
import ./inspection
import ./sketch
import ./tools
import ./viewing

// Undo brings back the drawing that it replaces.
pub fn open(take drawing: Drawing) {
  is_blank = drawing.paths.is_empty()
  sketch.keep(drawing)
  tools.choose(if is_blank { :draw } else { :shape })
  inspection.clear()
  viewing.zoom_by(0.0)
}
