// The original of the drawing that's on the board, and how it compares with the flattened path.
import ../formats/comparison { Check, Comparison }
import ./sketch

pub live original = sketch.drawing.original()

// There's none during a drag, so it neither slows the frames nor marks regions that have gone.
pub live comparison: Comparison? = if sketch.is_dragging {
  none
} else {
  Comparison.of(@original, sketch.tangle)
}

pub live marked: List<Size> = if @comparison is some(it) { it.marked() } else { [] }

pub fn check_at(region: Size) -> Check? { @comparison?.checks.get(region) }
