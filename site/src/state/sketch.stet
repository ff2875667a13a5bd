// The drawing that's on the board, its history, and all that follows from it.
import extra/undo
import ../display/tracing { Tracing }
import ../editing/drawing { Drawing, NodeId }
import ../examples { Example }
import ../geometry/path { flatten }
import ../geometry/tangle { Tangle }

pub var kept = Drawing { paths: Example.tangle.paths() }

// While something is dragged, this shows in place of the kept drawing.
var preview: Drawing? = none
var history = undo.History<Drawing>.new(max_steps: 200)

pub live drawing = @preview else @kept
pub live is_dragging = @drawing != @kept
live edges = flatten(@drawing.paths, @drawing.steps)
pub live tangle = Tangle.of(@edges)
pub live tracing = Tracing.of(@tangle)
pub live can_undo = @history.can_undo()
pub live can_redo = @history.can_redo()

// Makes a change as one step of the history, unless it changes only the selection.
pub fn change(make_change: fn(edit Drawing)) {
  var changed = copy @kept
  make_change(edit changed)
  keep(changed)
}

pub fn keep(take changed: Drawing) {
  changed.forget_pasted_if_edited()
  if Drawing { ..changed, selected: @kept.selected } != @kept { @history.record(@kept) }
  (@kept, @preview) = (changed, none)
}

pub fn show_preview(take drawing: Drawing) { @preview = drawing }
pub fn drop_preview() { @preview = none }

pub fn keep_preview() {
  if @preview.take() is some(changed) { keep(changed) }
}

pub fn select(id: NodeId?) { change(it => it.selected = id) }

pub fn undo() {
  drop_preview()
  @history.undo(edit @kept)
}

pub fn redo() {
  drop_preview()
  @history.redo(edit @kept)
}

pub fn forget_history() { @history.clear() }

// Changes the selected node, if there is one.
pub fn change_selected(make_change: fn(edit Drawing, NodeId)) {
  if copy @kept.selected is some(id) { change(it => make_change(edit it, id)) }
}
