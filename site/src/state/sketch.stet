// The drawing that's on the board, its history, and all that follows from it.
import ../display/tracing { Tracing }
import ../editing/drawing { Drawing, NodeId }
import ../editing/session { Session }
import ../examples { Example }
import ../geometry/path { flatten }
import ../geometry/tangle { Tangle }

var session = Session(Drawing { paths: Example.tangle.paths() })

// While something is dragged, this shows in place of the kept drawing.
var preview: Drawing? = none

pub live kept = @session.drawing
pub live point = @session.field.point
pub live drawing = @preview else @kept
pub live is_dragging = @drawing != @kept
live edges = flatten(@drawing.paths, @drawing.steps)
pub live tangle = Tangle.of(@edges)
pub live tracing = Tracing.of(@tangle)
pub live can_undo = @session.can_undo()
pub live can_redo = @session.can_redo()

// Makes a change as one step of the history, unless it changes only the selection.
pub fn change(make_change: fn(edit Drawing)) {
  var changed = copy @kept
  make_change(edit changed)
  keep(changed)
}

fn keep(take changed: Drawing) {
  drop_preview()
  @session.keep(changed)
}

pub fn open(take drawing: Drawing) {
  drop_preview()
  @session.open(drawing)
}

pub fn type_point(text: Str) { @session.type_point(text) }

pub fn show_preview(take drawing: Drawing) { @preview = drawing }
pub fn drop_preview() { @preview = none }

pub fn keep_preview() {
  if @preview.take() is some(changed) { keep(changed) }
}

pub fn select(id: NodeId?) { change(it => it.selected = id) }

pub fn undo() {
  drop_preview()
  @session.undo()
}

pub fn redo() {
  drop_preview()
  @session.redo()
}

pub fn forget_history() { @session.forget_history() }

// Changes the selected node, if there is one.
pub fn change_selected(make_change: fn(edit Drawing, NodeId)) {
  if copy @kept.selected is some(id) { change(it => make_change(edit it, id)) }
}
