// What a press on the board will do.

pub table Tool | label: Str | hint: Str {
  shape        | "Shape"    | "Drag a point, a handle or a curve. Double-click a curve to add a point."
  move         | "Move"     | "Drag a path by any part of its line."
}

pub const coarse_snap = 10

pub var tool = Tool.shape
pub var is_snapping = false

// Points that are dragged land on multiples of this.
pub live snap = if @is_snapping { coarse_snap } else { 1 }

pub fn choose(tool: Tool) { @tool = tool }
pub fn toggle_snapping() { @is_snapping = not @is_snapping }
