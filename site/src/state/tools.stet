// What a press on the board will do.
import ./sketch

pub table Tool | label: Str | hint: Str {
  shape        | "Shape"    | "Drag a point, a handle or a curve. Double-click a curve to add a point."
  move         | "Move"     | "Drag a path by any part of its line."
  draw         | "Draw"     | "Click to add a corner, or drag to add a smooth point."
}

pub const coarse_snap = 10

pub var tool = Tool.shape
pub var is_snapping = false

// Points that are dragged land on multiples of this.
pub live snap = if @is_snapping { coarse_snap } else { 1 }

// The Draw tool carries on from the selected node, so it has to start with none to begin a new
// path.
pub fn choose(tool: Tool) {
  if tool == :draw { sketch.select(none) }
  @tool = tool
}

// Ends the path that's being drawn. It's closed already, since every path is.
pub fn finish_path() {
  sketch.select(none)
  @tool = :shape
}

pub fn toggle_snapping() { @is_snapping = not @is_snapping }
